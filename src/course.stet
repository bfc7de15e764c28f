// Where the simulated ship really is, and how long sound takes between it and each mooring.
//
// Times are whole microseconds. So each is first estimated, with a bound on its error, and is only
// worked out in full if that error could change how it rounds.
import hint
import math { tau }
import ./places { Place, travel_time }
import ./ranging { Micros }
import ./spans { Span }

// The ship drifts round a circle of this radius, in metres, so each range both grows and shrinks.
const watch_circle = 300.0

// Estimates measure lengths in microseconds of travel, and angles in steps.
const metre = F64(ranging.second) / F64(ranging.sound_speed)
const radius = watch_circle * metre
const step_count = 256
const step = tau / F64(step_count)
const sines: List<F64> = List.filled_by(step_count + step_count / 4, i => (F64(i) * step).sin())

// The square of a mooring's range is
// `mean_square - swing * cos(phase + how far the ship has turned)`.
type Mooring {
  place: Place,
  mean_square: F64,
  swing: F64,
  phase: F64,
  rounding: F64,  // The most that an estimate loses to rounding, and to the series for a cosine.
  bend: F64,      // Times the square of a time, the most that the range strays from its tangent.
}

// An estimate of a range at one moment, and of how fast it's changing.
type Tangent { range: F64, slope: F64, error: F64 }

pub type Course {
  speed: F64,      // In metres a second.
  mach: F64,       // The same, as a share of the speed of sound. No slope is steeper.
  turn_rate: F64,  // In radians a microsecond.
  first_bearing: F64,
  first_sine: F64,
  first_cosine: F64,
  moorings: List<Mooring>,
}

pub fn Course.new(speed: F64, first_bearing: F64, moorings: [Place]) -> Course {
  require 0.0 <= speed <= 15.0

  mach = speed / F64(ranging.sound_speed)
  Course {
    speed,
    mach,
    turn_rate: mach / radius,
    first_bearing,
    first_sine: first_bearing.sin(),
    first_cosine: first_bearing.cos(),
    moorings: moorings.map(place => Mooring(place, first_bearing, mach)),
  }
}

fn Mooring.new(place: Place, first_bearing: F64, mach: F64) -> Mooring {
  east = place.east * metre + radius * first_bearing.sin()
  north = place.north * metre + radius * first_bearing.cos()
  depth = place.depth * metre
  from_centre = east.hypot(north)
  nearest = depth.hypot(from_centre - radius)
  Mooring {
    place,
    mean_square: from_centre * from_centre + depth * depth + radius * radius,
    swing: 2.0 * radius * from_centre,
    phase: (first_bearing - east.atan2(north)) / step,
    rounding: 0.0005 * (1.0 + radius / nearest),
    bend: 0.55 * mach * mach * (1.0 / radius + 1.0 / nearest),
  }
}

// Returns when a mooring hears what the ship sends.
pub inline fn Course.at_mooring(self, index: Size, sending: Span) -> Span {
  mooring = @moorings[index]
  tangent = @tangent(mooring, sending.end)
  length = F64(sending.size())
  first_trip = settled(
    tangent.range - tangent.slope * length,
    tangent.error + mooring.bend * length * length,
  ) else @trip_from_ship(mooring.place, sending.start)
  last_trip = settled(tangent.range, tangent.error) else @trip_from_ship(mooring.place, sending.end)
  Span { start: sending.start + first_trip, end: sending.end + last_trip }
}

// Returns when the ship hears what a mooring sends. Any guess at the travel time gives the same
// answer, but a close one gives it sooner.
pub inline fn Course.at_ship(self, index: Size, sending: Span, guess: Micros) -> Span {
  mooring = @moorings[index]
  Span {
    start: @reaches_ship(mooring, sending.start, guess),
    end: @reaches_ship(mooring, sending.end, guess),
  }
}

// The ship moves while the sound travels, so this follows the tangent to where the two meet.
inline fn Course.reaches_ship(self, mooring: Mooring, sent: Micros, guess: Micros) -> Micros {
  tangent = @tangent(mooring, sent + guess)
  gap = tangent.range - F64(guess)
  trip = tangent.range + gap * tangent.slope * (1.0 + tangent.slope)

  // The last term is for the rest of that series, and for the rounded guesses of `trip_to_ship`.
  error = tangent.error + mooring.bend * gap * gap + @mach * (2.0 * @mach * @mach * gap.abs() + 1.5)
  sent + (settled(trip, error) else @trip_to_ship(mooring.place, sent))
}

inline fn Course.tangent(self, mooring: Mooring, time: Micros) -> Tangent {
  turned = @turn_rate * F64(time)
  steps = mooring.phase + turned * (1.0 / step)
  whole_steps = steps.round_half_even()
  at = (whole_steps.to_int() else panic("a bearing is finite")) & (step_count - 1)
  rest = (steps - whole_steps) * step
  square = rest * rest
  rest_sine = rest - rest * (1.0 / 6.0) * square
  rest_cosine = 1.0 - square * (0.5 - square * (1.0 / 24.0))
  sine = sines[at] * rest_cosine + sines[at + step_count / 4] * rest_sine
  cosine = sines[at + step_count / 4] * rest_cosine - sines[at] * rest_sine
  range = (mooring.mean_square - mooring.swing * cosine).sqrt()
  Tangent {
    range,
    slope: 0.5 * mooring.swing * @turn_rate * sine / range,
    error: mooring.rounding + turned * (radius * 2e-15),  // A large angle has lost some digits.
  }
}

// Returns what every number within `error` of the estimate rounds to, if they agree.
inline fn settled(estimate: F64, error: F64) -> Micros? {
  nearest = estimate.round_half_even()
  if (estimate - nearest).abs() < 0.5 - error { nearest.to_int() } else { none }
}

fn Course.trip_from_ship(self, place: Place, sent: Micros) -> Micros {
  hint.no_inline()
  travel_time(@ship_at(sent), place)
}

// Each guess is over a hundred times closer than the last.
fn Course.trip_to_ship(self, place: Place, sent: Micros) -> Micros {
  hint.no_inline()
  var guess = 0
  for _ in 0..6 {
    better = travel_time(place, @ship_at(sent + guess))
    if better == guess { break }
    guess = better
  }

  guess
}

fn Course.ship_at(self, time: Micros) -> Place {
  bearing = @first_bearing + @speed * F64(time) / F64(ranging.second) / watch_circle
  Place {
    east: watch_circle * (bearing.sin() - @first_sine),
    north: watch_circle * (bearing.cos() - @first_cosine),
    depth: 0.0,
  }
}
