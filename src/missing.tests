import ./plain/plain_spans

// What an unheard instrument's list becomes, beside a partial log of ten bytes.
fn passed_on(list: Str) -> Text {
  ranges_outside(held_outside(parse(list), 10)).map(range => range.text()).join(", ")
}

test passed_on {
  "2-3\n"               => "2-3, 10-"
  "7-9\n"               => "7-"
  "0-0\n8-8\n10-\n"     => "0-0, 8-8, 10-"
  "2-3\n4-5\n7-8\n9-\n" => "2-5, 7-"
  "7-9\n10-\n"          => "7-"
  "0-\n"                => "0-"
  "2-3\r\n5-5"          => "2-3, 5-5, 10-"
}

test "a list that no visit could have meant is refused" {
  expect passed_on("") fails :no_ranges
  expect passed_on("3-2\n") fails :reversed
  for list in ["\n", "1-2\n\n", "3", "-", "-3", "1-2-3", "+1-2", "1- 2", "a-b", "1-2,4-5"] {
    expect passed_on(list) fails :malformed
  }

  expect passed_on("0-9223372036854775808") fails :malformed
  for list in ["4-5\n1-2", "1-4\n4-5", "1-4\n4-"] { expect passed_on(list) fails :out_of_order }
  for list in ["1-\n4-5", "10-\n10-"] { expect passed_on(list) fails :open_too_soon }
  for list in ["8-10", "10-10", "11-", "0-9223372036854775807"] {
    expect passed_on(list) fails :past_end
  }
}

test "the list that's written for held bytes reads back as just those" (is_held: List<Bool>) {
  held = plain_spans.held_where(is_held)
  list = format(ranges_of(Contact { held }))
  expect held_outside(parse(list), held.size) == held
}
