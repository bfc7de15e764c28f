import random
import ./ranging { second }

test "the ship changes a range at its full speed, and no faster" {
  place = Place { east: 1500.0, north: 0.0, depth: 0.0 }
  course = Course(1.5, 4.0, [place])
  trips = List.filled_by(1300, i => travel_time(course.ship_at(i * second), place))
  fastest = List.filled_by(1299, i => (trips[i + 1] - trips[i]).abs()).max()
  expect trips[0] == second and fastest is some(change) and 999 <= change <= 1001
}

// Moorings are anywhere from on the ship's circle to across the world, for up to 300 years.
test "an estimate never changes a time" (seed: Int) {
  var rng = random.new(seed)
  metres = [0.0, 1.0, 300.0, 7000.0, 1e5, 2e7][rng.below(6)]
  place = Place {
    east: metres * (2.0 * rng.float() - 1.0),
    north: metres * (2.0 * rng.float() - 1.0),
    depth: [0.0, 10.0, 4000.0][rng.below(3)],
  }

  var course = Course([0.0, 0.01, 0.5, 3.0, 15.0][rng.below(5)], tau * rng.float(), [place])
  for _ in 0..500 {
    start = rng.below(Int(10).pow(rng.between(6, 16)))
    request = Span { start, end: start + 1 + rng.below(Int(10).pow(rng.between(4, 8))) }
    expect course.at_mooring(0, request) == Span {
      start: request.start + course.trip_from_ship(place, request.start),
      end: request.end + course.trip_from_ship(place, request.end),
    }

    reply = request.later(rng.below(Int(10).pow(rng.between(4, 9))))
    expect course.at_ship(0, reply, course.trip_from_ship(place, request.end)) == Span {
      start: reply.start + course.trip_to_ship(place, reply.start),
      end: reply.end + course.trip_to_ship(place, reply.end),
    }
  }
}

// Two neighbouring microseconds can both fit a fast ship, and the estimate mustn't choose.
test "an estimate gives way when the trip is close to half a microsecond" {
  place = Place { east: 3000.0, north: 1000.0, depth: 500.0 }
  course = Course(15.0, 1.0, [place])
  for i in 0..10_000 {
    reply = Span { start: 0, end: 1000 }.later(i * second)
    trip = course.trip_to_ship(place, reply.end)
    expect course.at_ship(0, reply, guess: trip).end == reply.end + trip
  }
}

// The proof that nothing collides assumes these of any sea (see truth.stet).
test "the ship keeps to its drift, sound takes no shortcut, and a reply meets the ship" (
  seed: Int,
) {
  var rng = random.new(seed)
  metres = [0.01, 300.0, 7000.0, 1e5][rng.below(4)]
  moorings = List.filled_by(2, _ => Place {
    east: metres * (2.0 * rng.float() - 1.0),
    north: metres * F64(rng.below(2)) * rng.float(),
    depth: [0.0, 4000.0][rng.below(2)],
  })

  drift = [0, 1, 334, 10_000][rng.below(4)]
  course = Course(F64(drift) * 0.0015, tau * rng.float(), moorings)
  between = travel_time(moorings[0], moorings[1])
  expect travel_time(moorings[0], moorings[0]) == 0
  for _ in 0..300 {
    time = rng.below(Int(10).pow(rng.between(0, 14)))
    elapsed = rng.below(Int(10).pow(rng.between(1, 9)))
    range = course.trip_from_ship(moorings[0], time)
    change = (course.trip_from_ship(moorings[0], time + elapsed) - range).abs()
    expect (change - 1) * second <= drift * elapsed

    other_range = course.trip_from_ship(moorings[1], time)
    expect between <= range + other_range + 1 and other_range <= range + between + 1

    trip = course.trip_to_ship(moorings[0], time)
    expect [-1, 0, 1].any(slip => course.trip_from_ship(moorings[0], time + trip + slip) == trip)
  }
}
