// What the crew reads at the end of a collection.
import unicode
import ./collector { Progress }
import ./contact { Contact }
import ./instrument { Instrument }
import ./missing
import ./ranging { Fix, Micros, second }
import ./voyage { Outcome }

// This column is only shown for a visit that goes on from another.
const new_column = 3

pub fn summary(instruments: [Instrument], outcome: Outcome, is_resumed: Bool) -> Text {
  var rows: List<List<Text>> = [
    ["instrument", "range (m)", "collected", "new", "log size", "state"],
  ]
  var alignments: List<unicode.Align> = [:left, :right, :right, :right, :right, :left]
  var remarks = ""
  for index, contact in outcome.contacts {
    name = instruments[index].name
    rows.push(row(name, contact))
    if contact.is_restarted {
      remarks.add("Restarted {name}: its log has changed since the earlier visit\n")
    }

    if not contact.is_complete() {
      ranges = missing.ranges_of(contact).map(range => range.text())
      remarks.add("Missing from {name}: bytes {ranges.join(", ")}\n")
    }
  }

  if not is_resumed {
    for edit cells in rows { cells.remove(new_column) }
    alignments.remove(new_column)
  }

  var text = unicode.format_table(rows, alignments)
  if not remarks.is_empty() { text.add("\n{remarks}") }

  tally = outcome.tally
  text.add("\n{tally.packets.with_noun("packet", "packets")}, ")
  text.add("up to {tally.most_in_water} in the water at once, ")
  text.add("{tally.collisions} lost to collisions\n")
  text.add("Ship time used: {clock(outcome.time)}\n")
  text
}

// Compares the times that the two pacings took to collect the same number of bytes.
pub fn comparison(timetabled: Progress, baseline: Progress) -> Text {
  if timetabled.size == 0 {
    return "No bytes were collected, so there's no time saved.\n"
  }

  var text = "Time to collect {timetabled.size.with_noun("byte", "bytes")}\n"
  text.add("  by the timetable  {clock(timetabled.time)}\n")
  if baseline.size < timetabled.size {
    text.add("  one at a time     gave up after {baseline.size.with_noun("byte", "bytes")}\n")
    return text
  }

  // The difference is of the times as they're shown, so that the lines add up.
  saved = (whole_seconds(baseline.time) - whole_seconds(timetabled.time)) * second
  percent = (100 * (baseline.time - timetabled.time).abs() + baseline.time / 2) / baseline.time
  verdict = if timetabled.time <= baseline.time { "time saved" } else { "time lost " }
  text.add("  one at a time     {clock(baseline.time)}\n")
  text.add("  {verdict}        {clock(saved.abs())} ({percent}%)\n")
  text
}

fn row(name: Str, contact: Contact) -> List<Text> {
  proved require contact.is_settled()

  state = if contact.is_complete() {
    "complete"
  } else if contact.has_tail() {
    "tail only"
  } else if contact.is_given_up {
    "given up"
  } else {
    "out of time"
  }

  held_size = contact.held.count()
  if contact.fix is some(fix) and contact.download is some(download) {
    [
      name,
      metres(fix).with_commas(),
      download.collected_size.with_commas(),
      (download.collected_size - held_size).with_commas(),
      Int(download.size).with_commas(),
      state,
    ]
  } else {
    [name, "?", held_size.with_commas(), "0", "?", state]
  }
}

fn metres(fix: Fix) -> Int {
  ((fix.travel.shortest + fix.travel.longest) * ranging.sound_speed + second) / (2 * second)
}

fn whole_seconds(time: Micros) -> Int { (time + second / 2) / second }

fn clock(time: Micros) -> Text {
  seconds = whole_seconds(time)
  "{seconds / 3600}:{(seconds / 60 % 60).zero_pad(2)}:{(seconds % 60).zero_pad(2)}"
}

expect clock(0) == "0:00:00" and clock(59_500_000) == "0:01:00"
expect clock(93_784 * second) == "26:03:04"
