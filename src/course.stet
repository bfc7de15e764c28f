// Where the simulated ship really is, and how long sound takes between it and each mooring.
//
// Times are whole microseconds. So each is first estimated, with a bound on its error, and is only
// worked out in full if that error could change how it rounds.
import math { tau }
import ./places { Place, travel_time }
import ./ranging { Micros }
import ./spans { Span }

// The ship drifts round a circle of this radius, in metres, so each range both grows and shrinks.
const watch_circle = 300.0

// Estimates measure lengths in microseconds of travel, and angles in steps.
const metre = F64(ranging.second) / F64(ranging.sound_speed)
const radius = watch_circle * metre
const step_count = 256
const step = tau / F64(step_count)
const sines: List<F64> = List.filled_by(step_count + step_count / 4, i => (F64(i) * step).sin())

// The square of a mooring's range is
// `mean_square - swing * cos(phase + how far the ship has turned)`.
type Mooring {
  place: Place,
  mean_square: F64,
  swing: F64,
  phase: F64,
  rounding: F64,  // The most that an estimate loses to rounding, and to the series for a cosine.
  twist: F64,     // Times the cube of a time, the most that the range strays from a curve.
}

// A parabola that follows a range for a while before and after one moment.
type Curve { range: F64, slope: F64, bend: F64, twist: F64, error: F64 }

pub type Course {
  speed: F64,      // In metres a second.
  mach: F64,       // The same, as a share of the speed of sound. No slope is steeper.
  turn_rate: F64,  // In radians a microsecond.
  first_bearing: F64,
  first_sine: F64,
  first_cosine: F64,
  moorings: List<Mooring>,
}

pub fn Course.new(speed: F64, first_bearing: F64, moorings: [Place]) -> Course {
  require 0.0 <= speed <= 15.0

  mach = speed / F64(ranging.sound_speed)
  Course {
    speed,
    mach,
    turn_rate: mach / radius,
    first_bearing,
    first_sine: first_bearing.sin(),
    first_cosine: first_bearing.cos(),
    moorings: moorings.map(place => Mooring(place, first_bearing, mach)),
  }
}

spec fn Course.is_as_made(self) -> Bool {
  0.0 <= @speed <= 15.0
    and identical(self, Course(@speed, @first_bearing, @moorings.map(mooring => mooring.place)))
}

fn Mooring.new(place: Place, first_bearing: F64, mach: F64) -> Mooring {
  east = place.east * metre + radius * first_bearing.sin()
  north = place.north * metre + radius * first_bearing.cos()
  depth = place.depth * metre
  from_centre = east.hypot(north)
  nearest = depth.hypot(from_centre - radius)
  Mooring {
    place,
    mean_square: from_centre * from_centre + depth * depth + radius * radius,
    swing: 2.0 * radius * from_centre,
    phase: (first_bearing - east.atan2(north)) / step,
    rounding: 0.0005 * (1.0 + radius / nearest),
    twist: 0.2 * mach.powi(3)
      * (1.0 / (radius * radius) + 3.0 / (radius * nearest) + 3.0 / (nearest * nearest)),
  }
}

// Returns when a mooring hears what the ship sends.
pub inline fn Course.at_mooring(self, index: Size, sending: Span) -> Span {
  tested claim if @is_as_made() {
    place = @moorings[index].place
    result.start == sending.start + @trip_from_ship(place, sending.start)
      and result.end == sending.end + @trip_from_ship(place, sending.end)
  }

  mooring = @moorings[index]
  curve = @curve(mooring, sending.end)
  earlier = -F64(sending.size())
  first_trip = settled(curve.range_after(earlier), curve.error_after(earlier))
    else @trip_from_ship(mooring.place, sending.start)
  last_trip = settled(curve.range, curve.error) else @trip_from_ship(mooring.place, sending.end)
  Span { start: sending.start + first_trip, end: sending.end + last_trip }
}

// Returns when the ship hears what a mooring sends. Any guess at the travel time gives the same
// answer, but a close one gives it sooner.
pub inline fn Course.at_ship(self, index: Size, sending: Span, guess: Micros) -> Span {
  tested claim if @is_as_made() {
    place = @moorings[index].place
    result.start == sending.start + @trip_to_ship(place, sending.start)
      and result.end == sending.end + @trip_to_ship(place, sending.end)
  }

  mooring = @moorings[index]
  curve = @curve(mooring, sending.end + guess)
  last_trip = @meeting(curve, -F64(guess)) else @trip_to_ship(mooring.place, sending.end)
  first_trip =
    @meeting(curve, -F64(guess + sending.size())) else @trip_to_ship(mooring.place, sending.start)
  Span { start: sending.start + first_trip, end: sending.end + last_trip }
}

// The ship moves while a sound travels, so this follows the curve to where the two meet. `sent`
// counts from the curve's moment.
inline fn Course.meeting(self, curve: Curve, sent: F64) -> Micros? {
  roughly = sent + curve.range
  trip = curve.slope.mul_add(curve.slope * roughly, curve.range_after(roughly))

  // The last terms are for the later corrections, and for the rounded guesses of `trip_to_ship`.
  rest = roughly.abs() * (2.0 * @mach * @mach + 4.0 * (curve.bend * roughly).abs())
  settled(trip, curve.error_after(roughly) + @mach * (rest + 1.5))
}

inline fn Course.curve(self, mooring: Mooring, time: Micros) -> Curve {
  steps = (@turn_rate * (1.0 / step)).mul_add(F64(time), mooring.phase)
  whole_steps = steps.round_half_even()
  at = (whole_steps.to_int() else panic("a bearing is finite")) & (step_count - 1)
  rest = steps - whole_steps
  square = rest * rest
  rest_sine = rest * square.mul_add(-step * step * step / 6.0, step)
  rest_cosine =
    square.mul_add(square.mul_add(step * step * step * step / 24.0, -step * step / 2.0), 1.0)
  (whole_sine, whole_cosine) =
    (mooring.swing * sines[at], mooring.swing * sines[at + step_count / 4])
  sine = whole_sine.mul_add(rest_cosine, whole_cosine * rest_sine)
  cosine = whole_cosine.mul_add(rest_cosine, -whole_sine * rest_sine)

  range_squared = mooring.mean_square - cosine
  range = range_squared.sqrt()
  half_inverse = range * (0.5 / range_squared)  // The division needn't wait for the root.
  slope = @turn_rate * sine * half_inverse
  Curve {
    range,
    slope,
    bend: slope.mul_add(-slope, 0.5 * @turn_rate * @turn_rate * cosine) * half_inverse,
    twist: mooring.twist,
    // A large angle has lost digits.
    error: steps.abs().mul_add(step * radius * 2e-15, mooring.rounding),
  }
}

inline fn Curve.range_after(self, time: F64) -> F64 {
  time.mul_add(time.mul_add(@bend, @slope), @range)
}

inline fn Curve.error_after(self, time: F64) -> F64 {
  (time * time).mul_add(@twist * time.abs(), @error)
}

// Returns what every number within `error` of the estimate rounds to, if they agree.
inline fn settled(estimate: F64, error: F64) -> Micros? {
  nearest = estimate.round_half_even()
  if (estimate - nearest).abs() < 0.5 - error { nearest.to_int() } else { none }
}

fn Course.trip_from_ship(self, place: Place, sent: Micros) -> Micros {
  travel_time(@ship_at(sent), place)
}

// Each guess is over a hundred times closer than the last.
fn Course.trip_to_ship(self, place: Place, sent: Micros) -> Micros {
  var guess = 0
  for _ in 0..6 {
    better = travel_time(place, @ship_at(sent + guess))
    if better == guess { break }
    guess = better
  }

  guess
}

fn Course.ship_at(self, time: Micros) -> Place {
  bearing = @first_bearing + @speed * F64(time) / F64(ranging.second) / watch_circle
  Place {
    east: watch_circle * (bearing.sin() - @first_sine),
    north: watch_circle * (bearing.cos() - @first_cosine),
    depth: 0.0,
  }
}
