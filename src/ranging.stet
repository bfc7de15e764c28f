// What the ship knows of an instrument's range, which is always given as the time that sound takes.

// A length of time, or a time since the collection began, in microseconds.
pub type Micros = Int

pub const millisecond = 1000
pub const second = 1_000_000
pub const sound_speed = 1500  // In metres a second.

// How fast the ship can change a travel time, in microseconds a second.
pub type Drift = Int where 0 <= it <= 10_000

// Bounds on a one-way travel time. Both ends are possible.
pub data Travel { shortest: Micros, longest: Micros } where 0 <= shortest <= longest

pub spec fn Travel.allows(self, time: Micros) -> Bool { @shortest <= time <= @longest }

// A range measurement, and when it was taken.
pub data Fix { taken: Micros, travel: Travel }

// Measures a range from the time between the end of a request and the start of its reply.
pub fn Fix.from_round_trip(asked: Micros, hold: Micros, heard: Micros) -> Fix {
  require 0 <= asked, 0 <= hold, asked + hold <= heard
  claim result.is_from_round_trip(asked, hold, heard)

  // The ship moves between the two legs, so this is their mean, and dates from halfway between
  // them. The clock's rounding adds a microsecond on each side.
  both_legs = heard - asked - hold
  travel = Travel { shortest: max(both_legs / 2 - 1, 0), longest: both_legs.ceil_div(2) + 1 }
  Fix { taken: (asked + heard) / 2, travel }
}

pub spec fn Fix.is_from_round_trip(self, asked: Micros, hold: Micros, heard: Micros) -> Bool {
  both_legs = heard - asked - hold
  both_legs >= 0
    and asked + heard - 1 <= 2 * @taken <= asked + heard
    and both_legs - 3 <= 2 * @travel.shortest <= max(both_legs - 2, 0)
    and both_legs + 2 <= 2 * @travel.longest <= both_legs + 3
}

// All that's known with no measurement: an instrument that hears the ship is within its reach.
pub fn Fix.within_reach(now: Micros, reach: Micros) -> Fix {
  require reach >= 0
  claim result.is_within_reach(now, reach)

  Fix { taken: now, travel: Travel { shortest: 0, longest: reach + 1 } }
}

pub spec fn Fix.is_within_reach(self, now: Micros, reach: Micros) -> Bool {
  @taken == now and @travel.shortest == 0 and @travel.longest == reach + 1
}

// Returns the most that a travel time can change in this long.
pub fn margin(drift: Drift, age: Micros) -> Micros {
  require age >= 0
  claim drift * age <= result * second < drift * age + second
  claim result == most_change(drift, age)

  // This is `ceil_div`, without the branches that a signed number needs.
  Int((u64(drift * age) + second - 1) / second)
}

// Returns bounds that hold at every moment from the measurement until this time.
pub fn Fix.travel_until(self, time: Micros, drift: Drift) -> Travel {
  require time >= @taken
  claim result.shortest == @shortest_until(time, drift)
  claim result.longest == @longest_until(time, drift)

  slack = margin(drift, time - @taken)
  Travel { shortest: max(@travel.shortest - slack, 0), longest: @travel.longest + slack }
}

// These are `margin` and `travel_until` for proofs, where no number can overflow.
pub spec fn most_change(drift: Drift, age: Micros) -> Micros {
  opaque

  claim drift * age <= result * second < drift * age + second
  claim if age >= 0 { result >= 0 }

  (drift * age).ceil_div(second)
}

pub spec fn Fix.shortest_until(self, time: Micros, drift: Drift) -> Micros {
  max(@travel.shortest - most_change(drift, time - @taken), 0)
}

pub spec fn Fix.longest_until(self, time: Micros, drift: Drift) -> Micros {
  @travel.longest + most_change(drift, time - @taken)
}

pub proof fn change_grows_with_age(drift: Drift, younger: Micros, older: Micros) {
  about most_change(drift, younger), most_change(drift, older)

  require younger <= older

  claim most_change(drift, younger) <= most_change(drift, older)
}

// Whether a ship that keeps to its drift could see these two travel times, this long apart. Each
// is rounded to a microsecond.
pub spec fn is_within_drift(first: Micros, later: Micros, elapsed: Micros, drift: Drift) -> Bool {
  (max(first - later, later - first) - 1) * second <= drift * elapsed
}

// An older measurement never has narrower bounds, and they widen as fast as the ship can drift.
pub proof fn margin_widens_with_age(fix: Fix, drift: Drift, sooner: Micros, later: Micros) {
  require fix.taken <= sooner <= later

  claim fix.travel_until(later, drift).shortest <= fix.travel_until(sooner, drift).shortest
  claim fix.travel_until(later, drift).longest >= fix.travel_until(sooner, drift).longest
  claim if drift * (later - sooner) >= second {
    fix.travel_until(later, drift).longest > fix.travel_until(sooner, drift).longest
  }
}

// However the ship moves within its drift, the true travel time stays inside the bounds. `out` and
// `back` are the true times of the measurement's two legs, and `actual` is the one at `moment`.
pub proof fn true_range_is_inside_the_margin(
  drift: Drift,
  asked: Micros,
  out: Micros,
  hold: Micros,
  back: Micros,
  heard: Micros,
  actual: Micros,
  moment: Micros,
  until: Micros,
) {
  require 0 <= asked, 0 <= out, 0 <= hold, 0 <= back, 0 <= actual
  require heard == asked + out + hold + back, heard <= moment <= until
  require is_within_drift(out, actual, moment - asked, drift)
  require is_within_drift(back, actual, moment - heard, drift)

  claim Fix.from_round_trip(asked, hold, heard).travel_until(until, drift).allows(actual)
}
