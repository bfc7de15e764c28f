import ./plain/plain_sea
import ./ranging { millisecond, second }

const still = Water {
  ship_speed: 0.0,
  echo: 50 * millisecond,
  reach: 4 * second,
  packet_loss: 0.0,
  bit_error_rate: 0.0,
  seed: 1,
}

// These are 1, 2 and 5 seconds from the ship, in a line.
fn line_of_three(water: Water) -> Sea {
  Sea(water, [1500.0, 3000.0, 7500.0].map(east => Place { east, north: 0.0, depth: 0.0 }))
}

fn ms(start: Int, end: Int) -> Span { Span { start: start * millisecond, end: end * millisecond } }

fn packet(label: Size) -> Packet { Packet { label, size: 125 } }

fn Sea.next_arrival(edit self, until: Micros, edit flips: List<Size>) -> Arrival? {
  while @is_due(until) {
    if @deliver(edit flips) is some(arrival) { return arrival }
  }

  none
}

fn Sea.all_arrivals(edit self) -> List<Arrival> {
  var arrivals = List<Arrival>(), flips = List<Size>()
  while @next_arrival(Int.max_value(), edit flips) is some(arrival) { arrivals.push(arrival) }
  arrivals
}

test "packets cross in the water, and arrive after their travel time" {
  var sea = line_of_three(still)
  sea.send_request(1, ms(0, 100), packet(1))
  sea.send_reply(1, ms(10, 110), packet(2))

  var flips = List<Size>()
  expect sea.next_arrival(2_099_999, edit flips) is none
  expect sea.all_arrivals() == [
    Arrival { to: :instrument(1), time: ms(2000, 2100), packet: packet(1) },
    Arrival { to: :ship, time: ms(2010, 2110), packet: packet(2) },
  ]
  expect sea.tally == Tally { packets: 2, collisions: 0, most_in_water: 2 }
}

test "an overlap loses both packets, and an echo loses the later one" {
  for (start, collisions) in [(1099, 2), (1100, 1), (1149, 1), (1150, 0)] {
    var sea = line_of_three(still)
    sea.send_reply(1, ms(0, 100), packet(1))
    sea.send_reply(0, ms(start, start + 100), packet(2))
    expect sea.all_arrivals().size == 2 - collisions and sea.tally.collisions == collisions
  }
}

test "a station can't hear while it transmits" {
  var sea = line_of_three(still)
  sea.send_reply(0, ms(0, 100), packet(1))
  sea.send_request(1, ms(1090, 1190), packet(2))
  expect sea.all_arrivals().map(arrival => arrival.packet.label) == [2]
}

test "a reply to the ship drowns a request at another instrument" {
  var sea = line_of_three(still)
  sea.send_reply(1, ms(0, 100), packet(1))
  sea.send_request(0, ms(0, 100), packet(2))
  expect sea.all_arrivals().map(arrival => arrival.packet.label) == [1]
}

test "a short sound at the start of a long packet isn't forgotten by its end" {
  var sea = line_of_three(still)
  sea.send_reply(1, ms(0, 60_000), packet(1))
  sea.send_request(2, ms(2000, 2010), packet(2))
  expect sea.all_arrivals().is_empty() and sea.tally.collisions == 1
}

test "an instrument out of reach is neither heard nor in the way" {
  var sea = line_of_three(still)
  sea.send_reply(2, ms(0, 100), packet(1))
  sea.send_reply(0, ms(4000, 4100), packet(2))
  expect sea.all_arrivals().map(arrival => arrival.packet.label) == [2]
}

// The third instrument is out of reach, so its packets only count while they're being sent.
test "the most in the water is the most that are on their way at any moment" (seed: Int) {
  var rng = random.new(seed), sea = line_of_three(still), flights = List<Span>()
  for label in 0..rng.below(12) {
    instrument = rng.below(3)
    start = 500 * rng.below(20)
    sending = ms(start, start + 500)
    flights.push(sending.widened(after: [second, 2 * second, 0][instrument]))
    if rng.chance(0.5) {
      sea.send_request(instrument, sending, packet(label))
    } else {
      sea.send_reply(instrument, sending, packet(label))
    }
  }

  _ = sea.all_arrivals()
  counts = flights.map(flight => flights.count(other => other.start <= flight.start < other.end))
  expect sea.tally.most_in_water == (counts.max() else 0)
}

test "packets are lost and bits are flipped at about their rates" {
  var sea = line_of_three(Water { ..still, packet_loss: 0.2, bit_error_rate: 0.001 })
  var heard = 0, flipped = 0, flips = List<Size>()
  for i in 0..2000 {
    sea.send_request(0, ms(1000 * i, 1000 * i + 100), packet(i))
    while sea.next_arrival(Int.max_value(), edit flips) is not none {
      heard += 1
      flipped += flips.size
    }
  }

  expect 1530 < heard < 1670 and 1450 < flipped < 1750
}

// Nothing is planned here, so packets collide. Places and times are on a grid, to within a
// microsecond or two, so that many arrivals end together or only just touch.
test "the sea delivers just what the plain version does" (seed: Int) {
  var rng = random.new(seed)
  tick = 100 * millisecond
  water = Water {
    ship_speed: [0.0, 0.0, 0.5, 15.0][rng.below(4)],
    echo: tick * rng.below(3),
    reach: [2, 60][rng.below(2)] * second,
    packet_loss: 0.2,
    bit_error_rate: [0.0, 0.001, 0.02, 0.5][rng.below(4)],
    seed,
  }

  moorings = List.filled_by(5, _ => Place {
    east: 150.0 * F64(rng.between(-25, 25)),
    north: 0.0,
    depth: 0.0,
  })

  pause = [3, 30, 100][rng.below(3)]
  jitter = rng.between(1, 3)
  var sea = Sea(water, moorings), plain = plain_sea.Sea(water, moorings)
  var now = 0, flips = List<Size>()
  for label in 0..300 {
    start = now + tick * rng.below(40) + rng.below(jitter)
    sending = Span { start, end: start + tick * [1, 1, 2, 30][rng.below(4)] }
    instrument = rng.below(moorings.size)
    zeros = List.filled(12, u8(0))
    if rng.chance(0.5) {
      sea.send_request(instrument, sending, Packet { label, size: 12 })
      plain.transmit(:ship, :instrument(instrument), sending, zeros)
    } else {
      sea.send_reply(instrument, sending, Packet { label, size: 12 })
      plain.transmit(:instrument(instrument), :ship, sending, zeros)
    }

    now += tick * rng.below(pause)
    while plain.next_arrival(now) is some(expected) {
      arrival = sea.next_arrival(now, edit flips) else panic("an arrival is missing")
      expect arrival.time == expected.time and "{arrival.to}" == "{expected.to}"
      var bytes = copy zeros
      for bit in flips { bytes[bit / 8] ^= u8(1) << (bit % 8) }
      expect bytes == expected.bytes
    }

    expect sea.next_arrival(now, edit flips) is none and sea.tally == plain.tally
  }
}
