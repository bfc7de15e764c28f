// What only the plain version asks of a set of spans.
import /src/held { Held }
import /src/spans { Span, Spans }

pub fn contains(set: Spans, point: Int) -> Bool {
  set.items.any(span => span.start <= point < span.end)
}

pub fn remove(edit set: Spans, gap: Span) {
  var kept = Spans()
  for span in set.items {
    if span.start < gap.start { kept.add(Span { ..span, end: min(span.end, gap.start) }) }
    if span.end > gap.end { kept.add(Span { ..span, start: max(span.start, gap.end) }) }
  }

  set = kept
}

// Returns how much later the span has to start to be clear of the set.
pub fn wait_for_room(set: Spans, span: Span) -> Int {
  var start = span.start
  for busy in set.items {
    if start + span.size() <= busy.start { break }
    start = max(start, busy.end)
  }

  start - span.start
}

// The plain version has a flag for each byte of an earlier file.
pub fn held_where(is_held: [Bool]) -> Held {
  var holes = Spans()
  for offset, flag in is_held {
    if not flag { holes.add(Span { start: offset, end: offset + 1 }) }
  }

  Held(u32(is_held.size), holes)
}
