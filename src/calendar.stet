// Times that a packet has to keep clear of, as sorted intervals. Nearly every booking and search is
// among the last few, so both start from the end.
import ./ranging { Micros }
import ./spans { Span }

// A search always looks at this many intervals, which is quicker than deciding how many it needs.
const near = 3

// What's past is only dropped once there are this many intervals.
const most_kept = 32

// Each calendar begins with enough of these to search.
const long_ago = Span { start: Int.min_value(), end: Int.min_value() }

// `grain` is the length of the shortest packet. A smaller gap is no use, and is filled in.
pub type Calendar {
  busy: List<Span>,
  grain: Micros,
  pub readonly added: ProofOnly<List<Span>> = proof_only([]),
  pub readonly now: ProofOnly<Micros> = proof_only(0),
} where busy.size > near
  claim @grain > 0 and is_in_order(@busy)

  // Nothing that was added is forgotten until it's past.
  claim every span in @added { span.end <= @now or is_covered(@busy, span.start, span.end) }

spec fn is_in_order(times: [Span]) -> Bool {
  (every time in times { time.start <= time.end }) and every j in 0..times.size {
    every i in 0..j { times[i].end <= times[j].start }
  }
}

pub spec fn is_covered(times: [Span], start: Micros, end: Micros) -> Bool {
  any time in times { time.covers(start, end) }
}

pub fn Calendar.new(grain: Micros) -> Calendar {
  require grain > 0
  claim result.added.is_empty() and result.now == 0

  Calendar { busy: List.filled(near + 1, long_ago), grain }
}

// Returns how much later the span has to start to be clear.
pub inline fn Calendar.wait_for_room(self, span: Span) -> Micros {
  claim result >= 0
  claim if span.start >= @now {
    every time in @added { not time.overlaps(span.start + result, span.end + result) }
  }

  var start = span.start
  older = @busy[..@busy.size - near]
  if older[older.size - 1].end > start { start = first_room(older, span) }
  for i in 0..near { start = clear_of(@busy[older.size + i], start, span.size()) }
  start - span.start
}

fn first_room(busy: [Span], span: Span) -> Micros {
  proved require is_in_order(busy)
  claim result >= span.start
  claim every time in busy { not time.overlaps(result, result + span.end - span.start) }

  var first = busy.size, start = span.start
  while first > 0 and busy[first - 1].end > start { first -= 1 }
  for time in busy[first..] { start = clear_of(time, start, span.size()) }
  start
}

// Returns the first time from `start` on at which something of this length misses the busy time.
pub inline fn clear_of(busy: Span, start: Micros, length: Micros) -> Micros {
  later = max(start, busy.end)
  if busy.start < start + length { later } else { start }
}

// No later search may start before `now`.
pub inline fn Calendar.add(edit self, span: Span, now: Micros) {
  proved require span.start <= span.end, now >= @now
  claim @added == old @added + [span] and @now == now

  last = @busy[@busy.size - 1]
  if span.start < last.start {
    @insert(span)
  } else if span.start < last.end + @grain {
    @busy[@busy.size - 1].end = max(last.end, span.end)
  } else {
    if @busy.size >= most_kept { @drop_past(now) }
    @busy.push(span)
  }

  (@added, @now) = (proof_only(@added + [span]), proof_only(now))
}

fn Calendar.insert(edit self, span: Span) {
  proved require span.start <= span.end
  claim is_covered(@busy, span.start, span.end)

  var after = @busy.size
  while after > 0 and @busy[after - 1].start >= span.end + @grain { after -= 1 }
  var first = after, joined = span
  while first > 0 and @busy[first - 1].end + @grain > span.start {
    invariant every i in after..@busy.size { joined.end <= @busy[i].start }
    invariant joined.start == span.start or (first < after and joined.start == @busy[first].start)

    first -= 1
    joined = Span {
      start: min(joined.start, @busy[first].start),
      end: max(joined.end, @busy[first].end),
    }
  }

  if first == after {
    @busy.push(joined)
    for i in reverse first + 1..@busy.size { @busy[i] = @busy[i - 1] }
  } else if first + 1 < after {
    @busy.remove_range(first + 1, after)
  }

  @busy[first] = joined
}

fn Calendar.drop_past(edit self, now: Micros) {
  proved require now >= @now

  @now = proof_only(now)
  past = @busy.partition_point(time => time.end <= now)
  if past > near + 1 { @busy.remove_range(near + 1, past) }
}
