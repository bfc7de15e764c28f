import random
import ./plain/plain_spans
import ./spans { Spans }

test "a calendar finds the same room as a set that keeps every gap and all of the past" (
  seed: Int,
) {
  var rng = random.new(seed)
  grain = rng.between(1, 3)
  var calendar = Calendar(grain), set = Spans(), now = 0
  for _ in 0..300 {
    now += rng.below(20)
    busy = Span { start: 0, end: rng.between(1, 8) }.later(now + rng.below(100))
    calendar.add(busy, now)
    set.add(busy)

    packet = Span { start: 0, end: grain + rng.below(8) }.later(now + rng.below(100))
    expect calendar.wait_for_room(packet) == plain_spans.wait_for_room(set, packet)
  }
}
