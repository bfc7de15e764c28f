// When a packet may be heard, given how old its instrument's range is.
import ./modem
import ./ranging { Drift, Fix, Micros, millisecond }
import ./spans { Span }

// What the margins have to allow for. Each arrival is followed by echoes for as long as `echo`.
pub data Conditions { drift: Drift, echo: Micros } where echo >= 0

// How long the two packets of an exchange take to transmit.
pub data AirTimes { request: Micros, reply: Micros } where request > 0, reply > 0

pub data Slot {
  request: Span,  // When the ship transmits.
  hold: Micros,   // This is whole milliseconds, as the request has to carry it.
  reply: Span,    // The whole reply reaches the ship within this.
}

pub fn heard_at_instrument(sending: Span, fix: Fix, drift: Drift) -> Span {
  travel = fix.travel_until(sending.end, drift)
  Span { start: sending.start + travel.shortest, end: sending.end + travel.longest }
}

// The hold begins when the request has been heard, so the reply inherits the request's margin.
pub fn reply_sending(
  request: Span,
  hold: Micros,
  air_time: Micros,
  fix: Fix,
  drift: Drift,
) -> Span {
  travel = fix.travel_until(request.end, drift)
  Span {
    start: request.end + travel.shortest + hold,
    end: request.end + travel.longest + hold + air_time,
  }
}

pub fn heard_at_ship(sending: Span, fix: Fix, drift: Drift) -> Span {
  // The ship goes on drifting while the sound is on its way, though too slowly to double its trip.
  caught_up = sending.end + 2 * fix.travel_until(sending.end, drift).longest
  travel = fix.travel_until(caught_up, drift)
  Span { start: sending.start + travel.shortest, end: sending.end + travel.longest }
}

// Delays a request until its window, whose margin grows meanwhile, opens at `time` or just
// short of it.
pub inline fn arriving_from(time: Micros, request: Span, fix: Fix, drift: Drift) -> Span {
  claim result.end - result.start == request.end - request.start
  claim if request.start + fix.shortest_until(request.end, drift) <= time {
    result.start >= request.start
  }

  var delayed = request
  for _ in 0..2 {
    delayed = delayed.later(time - heard_at_instrument(delayed, fix, drift).start)
  }

  delayed
}

// Returns the slot for an exchange that has the water to itself, and so needs no booking.
pub fn lone_slot(conditions: Conditions, fix: Fix, air: AirTimes, now: Micros) -> Slot {
  request = Span { start: now, end: now + air.request }

  // A nearby instrument mustn't answer into the echo of the request.
  hold = max(modem.turnaround, conditions.echo.round_up(millisecond))
  sending = reply_sending(request, hold, air.reply, fix, conditions.drift)
  Slot { request, hold, reply: heard_at_ship(sending, fix, conditions.drift) }
}

// Returns when the water can be taken as quiet, if the last reply had passed the ship by `now`.
// That reply may still be on its way to other instruments, but nothing sent after it can overtake
// it.
pub fn quiet_after(conditions: Conditions, now: Micros) -> Micros {
  rounding = 2
  now + conditions.echo + ranging.margin(conditions.drift, 2 * conditions.echo) + rounding
}
