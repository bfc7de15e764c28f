// The list of a log's missing ranges, as the report and NAME.missing give it, and a later visit
// reads it.
import ./contact { Contact }
import ./held { Held }
import ./spans { Span, Spans }

// An open range has no last offset, since its log's present size was never heard.
pub data Range { first: Int, last: Int? }

// The one range of an instrument that has never been heard.
pub const all_of_a_log = "0-"

pub table Invalid | message: Str {
  no_ranges       | "no ranges are listed"
  malformed       | "each line has to be a range, such as 4-7 or 12-"
  reversed        | "a range ends before it starts"
  out_of_order    | "the ranges overlap or are out of order"
  open_too_soon   | "only the last range may be open"
  past_end        | "a range is past the end of the partial log"
}

spec fn Range.has(self, offset: Int) -> Bool {
  @first <= offset and if @last is some(last) { offset <= last }
}

pub spec fn is_listed(ranges: [Range], offset: Int) -> Bool {
  any range in ranges { range.has(offset) }
}

pub fn Range.text(self) -> Text {
  if @last is some(last) { "{@first}-{last}" } else { "{@first}-" }
}

pub fn ranges_of(contact: Contact) -> List<Range> {
  proved require contact.is_settled()
  claim every offset: Int {
    may_exist = 0 <= offset and if contact.download is some(download) { offset < download.size }
    is_listed(result, offset) == (may_exist and not contact.has_byte(offset))
  }

  download = contact.download else return ranges_outside(contact.held)
  closed(download.missing().items)
}

// A hole at the end of the file joins the open range.
fn ranges_outside(held: Held) -> List<Range> {
  holes = held.holes.items
  if holes.last() is some(hole) and hole.end == held.size {
    closed(holes[..holes.size - 1]) + [Range { first: hole.start, last: none }]
  } else {
    closed(holes) + [Range { first: held.size, last: none }]
  }
}

fn closed(holes: [Span]) -> List<Range> {
  holes.map(hole => Range { first: hole.start, last: hole.end - 1 })
}

// Returns the text of a NAME.missing, which has a line for each range.
pub fn format(ranges: [Range]) -> Text { "{ranges.map(range => range.text()).join("\n")}\n" }

pub fn is_all_of_a_log(text: Str) -> Bool { text.lines() == [all_of_a_log] }

pub fn parse(text: Str) -> List<Range> {
  text.lines().map(line => parse_range(line) else fail Invalid.malformed)
}

fn parse_range(line: Str) -> Range? {
  (start, some(end)) = line.cut('-') else return none
  first = try start.parse_digits(10)
  if end.is_empty() { return Range { first, last: none } }
  Range { first, last: try end.parse_digits(10) }
}

// Returns what's held in a partial log of this size.
pub fn held_outside(ranges: [Range], size: u32) -> Held {
  claim if succeeds {
    result.size == size
      and every offset in 0..Int(size) { result.has(offset) != is_listed(ranges, offset) }
  }

  if ranges.is_empty() { fail Invalid.no_ranges }

  var holes = Spans(), end: Size = 0
  for done, range in ranges {
    if range.first < end { fail Invalid.out_of_order }
    if range.last is some(last) {
      if last < range.first { fail Invalid.reversed }
      if last >= size { fail Invalid.past_end }
      end = last + 1
    } else {
      if done < ranges.size - 1 { fail Invalid.open_too_soon }
      if range.first > size { fail Invalid.past_end }
      end = size
    }

    if range.first < end { holes.add(Span { start: range.first, end }) }
  }

  Held(size, holes)
}
