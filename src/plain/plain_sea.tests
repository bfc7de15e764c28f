// The simulated water. It works out every arrival from where things really are, and shares no
// margin or calendar with the planner, so a mistake in a plan shows up here as a collision.
import math { tau }
import random
import /src/places { Place, travel_time }
import /src/ranging { Micros }
import /src/sea { Tally, Water }
import /src/spans { Span }

// The ship drifts round a circle of this radius, in metres, so each range both grows and shrinks.
const watch_circle = 300.0

pub type Station = ship | instrument(Size)

pub data Arrival { to: Station, time: Span, bytes: List<u8> }

type Sound {
  id: Int,
  sending: Span,
  first_place: Place,  // Where the sender was at the start, and at the end.
  last_place: Place,
  at_ship: Span,
  lands: Micros,  // When its end reaches its receiver.
}

// There's no arrival if the receiver is out of reach.
type Delivery { id: Int, lands: Micros, arrival: Arrival? }

pub type Sea {
  water: Water,
  moorings: List<Place>,
  rng: random.Rng,
  first_bearing: F64,
  sounds: List<Sound> = [],  // All that may yet overlap an arrival.
  deliveries: Heap<Delivery> = Heap(),
  longest_arrival: Micros = 0,
  pub readonly tally: Tally = Tally {},
}

pub fn Sea.new(water: Water, take moorings: List<Place>) -> Sea {
  var rng = random.new(water.seed)
  first_bearing = tau * rng.float()
  Sea { water, moorings, rng, first_bearing }
}

// A transmission can be handed over early, but not after an arrival that ends later than it starts.
pub fn Sea.transmit(edit self, from: Station, to: Station, sending: Span, take bytes: List<u8>) {
  first_place = @place_of(from, sending.start)
  last_place = @place_of(from, sending.end)
  at_ship = if from is :ship {
    sending
  } else {
    Span {
      start: @reaches_ship(first_place, sending.start),
      end: @reaches_ship(last_place, sending.end),
    }
  }

  var sound = Sound {
    id: @tally.packets,
    sending,
    first_place,
    last_place,
    at_ship,
    lands: sending.end,
  }

  @tally.packets += 1
  var arrival: Arrival? = none
  if @heard_at(sound, to) is some(time) {
    sound.lands = time.end
    @longest_arrival = max(@longest_arrival, time.size())
    arrival = Arrival { to, time, bytes }
  }

  @deliveries.push(Delivery { id: sound.id, lands: sound.lands, arrival }, ends_sooner)
  @sounds.push(sound)
}

// Returns the next packet that a receiver has picked up by this time. It may have flipped bits.
pub fn Sea.next_arrival(edit self, until: Micros) -> Arrival? {
  while @deliveries.peek() is some(next) and next.lands <= until {
    delivery = @deliveries.pop(ends_sooner) else panic("there was one to peek at")
    @take_stock(delivery.lands)
    var arrival = delivery.arrival else continue
    if @collides(delivery.id, arrival) {
      @tally.collisions += 1
    } else if not @rng.chance(@water.packet_loss) {
      flip_bits(edit arrival.bytes, @water.bit_error_rate, edit @rng)
      return arrival
    }
  }

  none
}

fn ends_sooner(a: Delivery, b: Delivery) -> Bool { a.lands < b.lands }

// Forgets the sounds that died away before any arrival that's still to end, and counts the rest.
fn Sea.take_stock(edit self, now: Micros) {
  too_old = now - @longest_arrival - @water.reach - @water.echo
  @sounds.retain(sound => sound.sending.end > too_old)
  in_water = @sounds.count(sound => sound.sending.start < now <= sound.lands)
  @tally.most_in_water = max(@tally.most_in_water, in_water)
}

// A receiver's own transmission reaches it with no delay, so it collides like any other sound.
fn Sea.collides(self, id: Int, arrival: Arrival) -> Bool {
  wanted = arrival.time
  @sounds.any(
    sound => sound.sending.start < wanted.end
      and sound.id != id
      and @heard_at(sound, arrival.to) is some(noise)
      and noise.start < wanted.end
      and wanted.start < noise.end + @water.echo
  )
}

// Returns none if the station is out of reach.
fn Sea.heard_at(self, sound: Sound, station: Station) -> Span? {
  time = match station {
    :ship => sound.at_ship
    :instrument(index) => Span {
      start: sound.sending.start + travel_time(sound.first_place, @moorings[index]),
      end: sound.sending.end + travel_time(sound.last_place, @moorings[index]),
    }
  }

  trip = max(time.start - sound.sending.start, time.end - sound.sending.end)
  if trip <= @water.reach { time } else { none }
}

// The ship moves while the sound travels. Each guess is over a hundred times closer than the last.
fn Sea.reaches_ship(self, source: Place, sent: Micros) -> Micros {
  var guess = sent
  for _ in 0..6 {
    better = sent + travel_time(source, @place_of(:ship, guess))
    if better == guess { break }
    guess = better
  }

  guess
}

fn Sea.place_of(self, station: Station, time: Micros) -> Place {
  if station is :instrument(index) { return @moorings[index] }

  bearing = @first_bearing + @water.ship_speed * F64(time) / F64(ranging.second) / watch_circle
  Place {
    east: watch_circle * (bearing.sin() - @first_bearing.sin()),
    north: watch_circle * (bearing.cos() - @first_bearing.cos()),
    depth: 0.0,
  }
}

// Draws the distance to each flipped bit, which is much quicker than a draw for every bit.
fn flip_bits(edit bytes: [u8], rate: F64, edit rng: random.Rng) {
  if rate == 0.0 { return }

  var bit = 0
  loop {
    clean_bits = ((1.0 - rng.float()).ln() / (1.0 - rate).ln()).floor()
    bit += clean_bits.to_int() else panic("a rate is at least one in a million")
    if bit >= 8 * bytes.size { return }
    bytes[bit / 8] ^= u8(1) << (bit % 8)
    bit += 1
  }
}
