// When a packet may be heard, given how old its instrument's range is.
import ./modem
import ./ranging { Drift, Fix, Micros, millisecond, second }
import ./spans { Span }

// What the margins have to allow for. Each arrival is followed by echoes for as long as `echo`.
pub data Conditions { drift: Drift, echo: Micros } where echo >= 0

// How long the two packets of an exchange take to transmit.
pub data AirTimes { request: Micros, reply: Micros } where request > 0, reply > 0

pub data Slot {
  request: Span,  // When the ship transmits.
  hold: Micros,   // This is whole milliseconds, as the request has to carry it.
  reply: Span,    // The whole reply reaches the ship within this.
}

// The first and last moments at which an instrument with this fix may be sending the reply.
pub spec fn Slot.first_sent(self, fix: Fix, drift: Drift) -> Micros {
  @request.end + fix.shortest_until(@request.end, drift) + @hold
}

pub spec fn Slot.last_sent(self, air_time: Micros, fix: Fix, drift: Drift) -> Micros {
  @request.end + fix.longest_until(@request.end, drift) + @hold + air_time
}

// Whether the reply's window has just the margins that this fix calls for.
pub spec fn Slot.has_margins(self, air_time: Micros, fix: Fix, drift: Drift) -> Bool {
  last_sent = @last_sent(air_time, fix, drift)
  caught_up = last_sent + 2 * fix.longest_until(last_sent, drift)
  @request.start < @request.end
    and fix.taken <= @request.end
    and @hold > 0
    and air_time > 0
    and @reply.start == @first_sent(fix, drift) + fix.shortest_until(caught_up, drift)
    and @reply.end == last_sent + fix.longest_until(caught_up, drift)
}

// A window leaves room for the ship to have drifted on both legs, ever since the fix was taken.
pub proof fn window_allows_for_age(slot: Slot, air_time: Micros, fix: Fix, drift: Drift) {
  require slot.has_margins(air_time, fix, drift)
  claim (slot.reply.end - slot.reply.start - air_time) * second
    >= 2 * (drift * (slot.request.end - fix.taken))
}

// Of two exchanges that go by one fix, the later never has the narrower window. It has a wider one
// if the ship could have changed the range by a microsecond between their requests.
pub proof fn window_widens_with_age(
  sooner: Slot,
  later: Slot,
  air_time: Micros,
  fix: Fix,
  drift: Drift,
) {
  require sooner.has_margins(air_time, fix, drift), later.has_margins(air_time, fix, drift)
  require sooner.request.end <= later.request.end
  require sooner.request.end + sooner.hold <= later.request.end + later.hold

  spec growth = (later.reply.end - later.reply.start) - (sooner.reply.end - sooner.reply.start)
  claim growth >= 0
  claim if drift * (later.request.end - sooner.request.end) >= second { growth > 0 }
}

pub fn heard_at_instrument(sending: Span, fix: Fix, drift: Drift) -> Span {
  travel = fix.travel_until(sending.end, drift)
  Span { start: sending.start + travel.shortest, end: sending.end + travel.longest }
}

// The hold begins when the request has been heard, so the reply inherits the request's margin.
pub fn reply_sending(
  request: Span,
  hold: Micros,
  air_time: Micros,
  fix: Fix,
  drift: Drift,
) -> Span {
  travel = fix.travel_until(request.end, drift)
  Span {
    start: request.end + travel.shortest + hold,
    end: request.end + travel.longest + hold + air_time,
  }
}

pub fn heard_at_ship(sending: Span, fix: Fix, drift: Drift) -> Span {
  // The ship goes on drifting while the sound is on its way, though too slowly to double its trip.
  caught_up = sending.end + 2 * fix.travel_until(sending.end, drift).longest
  travel = fix.travel_until(caught_up, drift)
  Span { start: sending.start + travel.shortest, end: sending.end + travel.longest }
}

// Delays a request until its window, whose margin grows meanwhile, opens at `time` or just
// short of it.
pub inline fn arriving_from(time: Micros, request: Span, fix: Fix, drift: Drift) -> Span {
  claim result.end - result.start == request.end - request.start
  claim if request.start + fix.shortest_until(request.end, drift) <= time {
    result.start >= request.start
  }

  var delayed = request
  for _ in 0..2 {
    delayed = delayed.later(time - heard_at_instrument(delayed, fix, drift).start)
  }

  delayed
}

// Returns the slot for an exchange that has the water to itself, and so needs no booking.
pub fn lone_slot(conditions: Conditions, fix: Fix, air: AirTimes, now: Micros) -> Slot {
  claim result.request.start == now, result.request.end == now + air.request
  claim result.has_margins(air.reply, fix, conditions.drift), result.hold >= conditions.echo

  request = Span { start: now, end: now + air.request }

  // A nearby instrument mustn't answer into the echo of the request.
  hold = max(modem.turnaround, conditions.echo.round_up(millisecond))
  sending = reply_sending(request, hold, air.reply, fix, conditions.drift)
  Slot { request, hold, reply: heard_at_ship(sending, fix, conditions.drift) }
}

// Returns when the water can be taken as quiet, if the last reply had passed the ship by `now`.
// That reply may still be on its way to other instruments, but nothing sent after it can overtake
// it.
pub fn quiet_after(conditions: Conditions, now: Micros) -> Micros {
  claim result == now + conditions.settling_time()

  rounding = 2
  now + conditions.echo + ranging.margin(conditions.drift, 2 * conditions.echo) + rounding
}

pub spec fn Conditions.settling_time(self) -> Micros {
  @echo + ranging.most_change(@drift, 2 * @echo) + 2
}
