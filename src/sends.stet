// When the ship transmits. It has one modem, so no two of its sends may overlap. Only a few
// requests wait for their send time, so only the last few sends can be in the way of the next.
import ./calendar
import ./ranging { Micros }
import ./spans { Span }

// Requests that wait for their send time. A few help to fill gaps, but each has an ageing fix.
const max_unsent = 3

// `latest` is in order of time, which needn't be the order that they were planned in.
pub type Sends {
  pub readonly latest: [Span; max_unsent] = [Span { start: 0, end: 0 }; max_unsent],
  pub readonly added: ProofOnly<List<Span>> = proof_only([]),
}
  claim every send in @latest { send.start <= send.end }
  claim every i in 1..max_unsent { @latest[i - 1].end <= @latest[i].start }
  claim every send in @added { send.end <= @room_from() or @latest.has(send) }

pub fn Sends.new() -> Sends { Sends {} }

// No request may be planned before this.
pub fn Sends.room_from(self) -> Micros { @latest[0].start }

// Returns how much later the request has to start to be clear.
pub inline fn Sends.wait_for_room(self, request: Span) -> Micros {
  claim result >= 0, (result == 0) == @has_room(request)

  var start = request.start
  for send in @latest { start = calendar.clear_of(send, start, request.size()) }
  start - request.start
}

pub spec fn Sends.has_room(self, request: Span) -> Bool {
  every send in @latest { not send.overlaps(request.start, request.end) }
}

// Drops the earliest of the latest sends, which is over before this one starts, and puts this one
// in its place among the rest.
pub inline fn Sends.add(edit self, request: Span) {
  require request.start >= @room_from()
  proved require request.start < request.end, @has_room(request)
  claim @added == old @added + [request]
  claim every send in @latest { send == request or (old @latest).has(send) }

  var at = 0
  while at + 1 < max_unsent and @latest[at + 1].start < request.end {
    @latest[at] = @latest[at + 1]
    at += 1
  }

  @latest[at] = request
  @added = proof_only(@added + [request])
}
