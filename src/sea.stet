// The simulated water. It works out every arrival from where things really are, and shares no
// margin or calendar with the planner, so a mistake in a plan shows up here as a collision.
import math { tau }
import random
import ./course { Course }
import ./places { Place, travel_time }
import ./ranging { Micros }
import ./spans { Span }

pub type Station = ship | instrument(Size)

pub data Water {
  ship_speed: F64,      // In metres a second.
  echo: Micros,         // How long a sound rings on wherever it's heard.
  reach: Micros,        // A sound that has travelled for longer isn't heard at all.
  packet_loss: F64,     // The chance that a receiver misses a whole packet.
  bit_error_rate: F64,  // The chance that a bit is flipped.
  seed: Int,
}

// The sea needs only a packet's size in bytes. Its label is the sender's way to know it again.
pub data Packet { label: Size, size: Size }

pub data Arrival { to: Station, time: Span, packet: Packet }

pub data Tally {
  packets: Int = 0,
  collisions: Int = 0,     // Packets that were lost under another sound at their receiver.
  most_in_water: Int = 0,  // The most packets that were on their way at once.
}

type Sound {
  id: Int,
  sending: Span,
  from: Station,
  at_ship: Span,
  lands: Micros,  // When its end reaches its receiver.
}

type Delivery { id: Int, arrival: Arrival }

pub type Sea {
  water: Water,
  moorings: List<Place>,
  rng: random.Rng,
  course: Course,
  last_trips: List<Micros>,  // That of the latest request to each instrument.
  ln_clean_chance: F64,      // The logarithm of the chance that a bit isn't flipped.
  sounds: List<Sound> = [],  // All that may yet overlap an arrival.
  deliveries: Heap<Delivery> = Heap(),
  longest_arrival: Micros = 0,
  pub readonly tally: Tally = Tally {},
}

pub fn Sea.new(water: Water, take moorings: List<Place>) -> Sea {
  var rng = random.new(water.seed)
  course = Course(water.ship_speed, tau * rng.float(), moorings)
  last_trips = List.filled(moorings.size, 0)
  Sea {
    water,
    moorings,
    rng,
    course,
    last_trips,
    ln_clean_chance: (1.0 - water.bit_error_rate).ln(),
  }
}

// A transmission can be handed over early, but not after an arrival that ends later than it starts.
pub fn Sea.transmit(edit self, from: Station, to: Station, sending: Span, packet: Packet) {
  at_ship = if from is :instrument(index) {
    @course.at_ship(index, sending, @last_trips[index])
  } else {
    sending
  }

  var sound = Sound { id: @tally.packets, sending, from, at_ship, lands: sending.end }
  @tally.packets += 1
  if @heard_at(sound, to) is some(time) {
    sound.lands = time.end
    if to is :instrument(index) { @last_trips[index] = time.end - sending.end }
    @longest_arrival = max(@longest_arrival, time.size())
    @deliveries.push(Delivery { id: sound.id, arrival: Arrival { to, time, packet } }, ends_sooner)
  }

  @sounds.push(sound)
}

// Returns the next packet that a receiver has picked up by this time.
// `flips` gets the positions of its flipped bits, in order.
pub fn Sea.next_arrival(edit self, until: Micros, edit flips: List<Size>) -> Arrival? {
  while @deliveries.peek() is some(next) and next.arrival.time.end <= until {
    delivery = @deliveries.pop(ends_sooner) else panic("there was one to peek at")
    @take_stock(delivery.arrival.time.end)
    if @collides(delivery) {
      @tally.collisions += 1
    } else if not @rng.chance(@water.packet_loss) {
      @draw_flips(8 * delivery.arrival.packet.size, edit flips)
      return delivery.arrival
    }
  }

  none
}

fn ends_sooner(a: Delivery, b: Delivery) -> Bool { a.arrival.time.end < b.arrival.time.end }

// Forgets the sounds that died away before any arrival that's still to end, and counts the rest.
fn Sea.take_stock(edit self, now: Micros) {
  too_old = now - @longest_arrival - @water.reach - @water.echo
  @sounds.retain(sound => sound.sending.end > too_old)
  in_water = @sounds.count(sound => sound.sending.start < now <= sound.lands)
  @tally.most_in_water = max(@tally.most_in_water, in_water)
}

// A receiver's own transmission reaches it with no delay, so it collides like any other sound.
fn Sea.collides(self, delivery: Delivery) -> Bool {
  wanted = delivery.arrival.time
  @sounds.any(
    sound => sound.sending.start < wanted.end
      and sound.id != delivery.id
      and @heard_at(sound, delivery.arrival.to) is some(noise)
      and noise.start < wanted.end
      and wanted.start < noise.end + @water.echo
  )
}

// Returns none if the station is out of reach.
fn Sea.heard_at(self, sound: Sound, station: Station) -> Span? {
  time = match station {
    :ship => sound.at_ship
    :instrument(index) => match sound.from {
      :ship => @course.at_mooring(index, sound.sending)
      :instrument(sender) => sound.sending.later(travel_time(@moorings[sender], @moorings[index]))
    }
  }

  trip = max(time.start - sound.sending.start, time.end - sound.sending.end)
  if trip <= @water.reach { time } else { none }
}

// Draws the distance to each flipped bit, which is much quicker than a draw for every bit.
fn Sea.draw_flips(edit self, bits: Int, edit flips: List<Size>) {
  flips.clear()
  rate = @water.bit_error_rate
  if rate == 0.0 { return }

  var bit = 0
  loop {
    // The chance of a flip in n bits is at most n times the rate, so most draws need no logarithm.
    // The extra bit allows for rounding.
    draw = @rng.float()
    if draw > F64(bits - bit + 1) * rate { return }

    clean_bits = ((1.0 - draw).ln() / @ln_clean_chance).floor()
    bit += clean_bits.to_int() else panic("a rate is at least one in a million")
    if bit >= bits { return }
    flips.push(bit)
    bit += 1
  }
}
