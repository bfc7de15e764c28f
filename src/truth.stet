// For proofs only: what really happens in the water, which the ship never sees. It's any course at
// all that keeps to the stated drift, and not just the simulated one.
import ./places { Place }
import ./ranging { Fix, Micros, is_within_drift, most_change, second }
import ./spans { Span }
import ./windows { Conditions, Slot }

pub spec data Truth {
  conditions: Conditions,
  reach: Micros,
  moorings: List<Place>,
  ranges: List<List<Micros>>,  // Between each instrument and the ship, at each microsecond.
}

// The ship lies still before its list of ranges begins, and after it ends.
pub spec fn Truth.range(self, instrument: Int, time: Micros) -> Micros {
  opaque

  ranges = @ranges.get(instrument) else return 0
  ranges.get(min(max(time, 0), ranges.size - 1)) else 0
}

// The travel time between two instruments.
pub spec fn spacing(moorings: [Place], from: Int, to: Int) -> Micros {
  if 0 <= from < moorings.size and 0 <= to < moorings.size {
    places.travel_time(moorings[from], moorings[to])
  } else {
    0
  }
}

// All that's assumed of the ship's course. Each travel time is rounded to a microsecond.
pub spec fn Truth.is_as_stated(self) -> Bool { @keeps_to_drift() and @has_no_shortcut() }

pub spec fn Truth.keeps_to_drift(self) -> Bool {
  opaque

  every instrument in 0..@moorings.size {
    every sooner: Int {
      every later: Int {
        first = @range(instrument, sooner)
        first >= 0
          and if sooner <= later {
            is_within_drift(first, @range(instrument, later), later - sooner, @conditions.drift)
          }
      }
    }
  }
}

// Sound goes straight, so going by way of a third modem is never quicker.
pub spec fn Truth.has_no_shortcut(self) -> Bool {
  opaque

  every a in 0..@moorings.size {
    every b in 0..@moorings.size {
      every time: Int { @is_triangle(a, b, time) }
    }
  }
}

pub spec fn Truth.is_triangle(self, a: Int, b: Int, time: Micros) -> Bool {
  between = spacing(@moorings, a, b)
  0 <= between <= @range(a, time) + @range(b, time) + 1
    and @range(b, time) <= @range(a, time) + between + 1
}

// Whether a sound that an instrument makes at `sent` meets the ship at `heard`. The ship is moving,
// so the rounding may put the meeting a microsecond either way.
pub spec fn Truth.meets_ship(self, instrument: Int, sent: Micros, heard: Micros) -> Bool {
  any moment: Int {
    heard - 1 <= moment <= heard + 1 and heard == sent + @range(instrument, moment)
  }
}

// An exchange's request or its reply. `at_ship` is when the ship really sends or hears it.
pub spec data Sound {
  instrument: Size,
  slot: Slot,
  air_time: Micros,
  is_reply: Bool,
  at_ship: Span,
}

// An instrument counts its hold from when it has heard the whole request.
pub spec fn Truth.reply_start(self, sound: Sound) -> Micros {
  sound.slot.request.end + @range(sound.instrument, sound.slot.request.end) + sound.slot.hold
}

// Whether the sound is where the water would take it. An instrument out of reach doesn't reply.
pub spec fn Truth.carries(self, sound: Sound) -> Bool {
  sent = @reply_start(sound)
  sound.instrument < @moorings.size
    and if sound.is_reply {
      @range(sound.instrument, sound.slot.request.start) <= @reach
        and @meets_ship(sound.instrument, sent, sound.at_ship.start)
        and @meets_ship(sound.instrument, sent + sound.air_time, sound.at_ship.end)
    } else {
      sound.at_ship == sound.slot.request
    }
}

// When an instrument starts and stops hearing a sound. Its own reaches it with no delay.
pub spec fn Truth.start_at(self, listener: Int, sound: Sound) -> Micros {
  if sound.is_reply {
    @reply_start(sound) + spacing(@moorings, sound.instrument, listener)
  } else {
    sound.slot.request.start + @range(listener, sound.slot.request.start)
  }
}

pub spec fn Truth.end_at(self, listener: Int, sound: Sound) -> Micros {
  if sound.is_reply {
    @start_at(listener, sound) + sound.air_time
  } else {
    sound.slot.request.end + @range(listener, sound.slot.request.end)
  }
}

// Whether a sound, or its echo, is heard at another's receiver while that one is arriving. Every
// sound counts here, however far it has come.
pub spec fn Truth.drowns(self, noise: Sound, wanted: Sound) -> Bool {
  echo = @conditions.echo
  if wanted.is_reply {
    return wanted.at_ship.overlaps(noise.at_ship.start, noise.at_ship.end + echo)
  }

  at = wanted.instrument
  @start_at(at, noise) < @end_at(at, wanted) and @start_at(at, wanted) < @end_at(at, noise) + echo
}

// Whether the true range is inside the fix's bounds at every moment from this one on.
pub spec fn Truth.bears_out(self, instrument: Int, fix: Fix, from: Micros) -> Bool {
  fix.travel.longest > 0 and every time: Int {
    if time >= from { @is_inside(instrument, fix, time) }
  }
}

pub spec fn Truth.is_inside(self, instrument: Int, fix: Fix, time: Micros) -> Bool {
  drift = @conditions.drift
  fix.shortest_until(time, drift) <= @range(instrument, time) <= fix.longest_until(time, drift)
}

// The assumptions can be met, and don't rule a collision out by themselves. Here the ship lies a
// second from its one instrument, and calls it again just as the reply comes in.
pub proof fn a_careless_ship_has_collisions(truth: Truth, reply: Sound, request: Sound) {
  spec call = Span { start: 0, end: 100 }
  spec answer = Span { start: 2_000_200, end: 2_000_700 }

  require truth.moorings.size == 1, spacing(truth.moorings, 0, 0) == 0
  require truth.ranges == [[second]], truth.reach == second
  require reply.is_reply, reply.instrument == 0, reply.at_ship == answer
  require reply.slot.request == call, reply.slot.hold == 100, reply.air_time == 500
  require not request.is_reply, request.instrument == 0
  require request.slot.request == answer, request.at_ship == answer

  claim truth.is_as_stated(), truth.carries(reply), truth.carries(request)
  claim truth.drowns(request, reply)

  prove truth.range(0, answer.start) == second, truth.range(0, answer.end) == second
}

proof fn range_drifts(truth: Truth, instrument: Size, sooner: Micros, later: Micros) {
  require truth.keeps_to_drift(), instrument < truth.moorings.size
  require Int.min_value() <= sooner <= later <= Int.max_value()

  spec first = truth.range(instrument, sooner)
  spec last = truth.range(instrument, later)
  claim first >= 0, last >= 0, is_within_drift(first, last, later - sooner, truth.conditions.drift)
}

proof fn sound_goes_straight(truth: Truth, a: Size, b: Size, time: Micros) {
  require truth.has_no_shortcut(), a < truth.moorings.size, b < truth.moorings.size
  require Int.min_value() <= time <= Int.max_value()
  claim truth.is_triangle(a, b, time)
}

// The moment that `meets_ship` speaks of.
spec fn Truth.meeting(self, instrument: Int, sent: Micros, heard: Micros) -> Micros {
  opaque

  require @meets_ship(instrument, sent, heard)
  claim Int.min_value() <= result <= Int.max_value()
  claim heard - 1 <= result <= heard + 1, heard == sent + @range(instrument, result)

  for moment in [heard - 1, heard] {
    if Int.min_value() <= moment <= Int.max_value() and heard == sent + @range(instrument, moment) {
      return moment
    }
  }

  heard + 1
}

// A fix that's measured from a real reply holds from then on.
pub proof fn measured_fix_holds(truth: Truth, reply: Sound, fix: Fix) {
  require truth.is_as_stated(), reply.is_reply, truth.carries(reply), reply.slot.hold > 0
  require fix.is_from_round_trip(reply.slot.request.end, reply.slot.hold, reply.at_ship.start)
  claim truth.bears_out(reply.instrument, fix, reply.at_ship.start + 1)

  // The range has drifted from each leg's, and the fix is the mean of the two.
  (asked, heard) = (reply.slot.request.end, reply.at_ship.start)
  met = truth.meeting(reply.instrument, truth.reply_start(reply), heard)
  prove every time: Int {
    if time > heard { truth.is_inside(reply.instrument, fix, time) }
  } by {
    range_drifts(truth, reply.instrument, asked, time)  // Since the request's leg.
    range_drifts(truth, reply.instrument, met, time)    // Since the reply's.
  }
}

// So does the fix for an instrument that hasn't been measured, if it replies at all.
pub proof fn reach_fix_holds(truth: Truth, reply: Sound, fix: Fix) {
  require truth.is_as_stated(), reply.is_reply, truth.carries(reply)
  require fix.is_within_reach(reply.slot.request.start, truth.reach)
  claim truth.bears_out(reply.instrument, fix, reply.slot.request.start)
}

pub proof fn reply_keeps_to_its_window(truth: Truth, reply: Sound, fix: Fix) {
  require truth.is_as_stated(), reply.is_reply, truth.carries(reply)
  require reply.slot.has_margins(reply.air_time, fix, truth.conditions.drift)
  require truth.bears_out(reply.instrument, fix, reply.slot.request.start)
  claim reply.slot.reply.covers(reply.at_ship.start, reply.at_ship.end)

  (drift, sent) = (truth.conditions.drift, truth.reply_start(reply))
  first = truth.meeting(reply.instrument, sent, reply.at_ship.start)
  last = truth.meeting(reply.instrument, sent + reply.air_time, reply.at_ship.end)
  prove truth.is_inside(reply.instrument, fix, reply.slot.request.end)
  prove truth.is_inside(reply.instrument, fix, first), truth.is_inside(reply.instrument, fix, last)

  // The ship is too slow to double the trip.
  last_sent = reply.slot.last_sent(reply.air_time, fix, drift)
  longest = fix.longest_until(last_sent, drift)
  prove last <= last_sent + 2 * longest
}

// Nothing that's sent once the water has settled meets a sound that had passed the ship before.
pub proof fn quiet_water_is_clear(truth: Truth, past: Sound, next: Sound) {
  require truth.is_as_stated(), truth.carries(past), truth.carries(next)
  require next.slot.request.start < next.slot.request.end, next.slot.hold > 0
  require past.at_ship.end + truth.conditions.settling_time() <= next.slot.request.start
  claim not truth.drowns(past, next), not truth.drowns(next, past)

  // The past sound is over first at the ship, and at each one's instrument.
  follows_its_request(truth, next)
  nothing_overtakes(truth, past, next, past.instrument)
  nothing_overtakes(truth, past, next, next.instrument)  // The same goes for the other's.
}

pub proof fn follows_its_request(truth: Truth, sound: Sound) {
  require truth.is_as_stated(), truth.carries(sound)
  claim spacing(truth.moorings, sound.instrument, sound.instrument) >= 0
  claim if sound.is_reply {
    sound.at_ship.start >= sound.slot.request.end + sound.slot.hold
  }
}

proof fn nothing_overtakes(truth: Truth, past: Sound, next: Sound, listener: Size) {
  require truth.is_as_stated(), truth.carries(past), truth.carries(next)
  require listener < truth.moorings.size
  require next.slot.request.start < next.slot.request.end, next.slot.hold > 0
  require past.at_ship.end + truth.conditions.settling_time() <= next.slot.request.start
  claim truth.end_at(listener, past) + truth.conditions.echo <= truth.start_at(listener, next)

  // Each can be taken to go by way of the ship, and to be there at these moments.
  passed = if past.is_reply {
    truth.meeting(past.instrument, truth.reply_start(past) + past.air_time, past.at_ship.end)
  } else {
    past.at_ship.end
  }

  sent = if next.is_reply { next.slot.request.end } else { next.slot.request.start }
  sound_goes_straight(truth, past.instrument, listener, passed)
  sound_goes_straight(truth, next.instrument, listener, sent)
  range_drifts(truth, listener, passed, sent)
}
