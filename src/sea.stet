// The simulated water. It works out every arrival from where things really are, and shares no
// margin or calendar with the planner, so a mistake in a plan shows up here as a collision.
//
// A sea can also leave the watch for collisions to a second one, which hears the same sounds later
// on another thread. The first one's arrivals are then right unless the second finds a collision.
import math { tau }
import random
import ./course { Course }
import ./lookout { Lookout }
import ./places { Place, travel_time }
import ./ranging { Micros }
import ./spans { Span }

pub type Station = ship | instrument(Size)

pub data Water {
  ship_speed: F64,      // In metres a second.
  echo: Micros,         // How long a sound rings on wherever it's heard.
  reach: Micros,        // A sound that has travelled for longer isn't heard at all.
  packet_loss: F64,     // The chance that a receiver misses a whole packet.
  bit_error_rate: F64,  // The chance that a bit is flipped.
  seed: Int,
}

// The sea needs only a packet's size in bytes. Its label is the sender's way to know it again.
pub data Packet { label: Size, size: Size }

pub data Arrival { to: Station, time: Span, packet: Packet }

pub data Tally {
  packets: Int = 0,
  collisions: Int = 0,     // Packets that were lost under another sound at their receiver.
  most_in_water: Int = 0,  // The most packets that were on their way at once.
}

// Old sounds are forgotten each time that this many more have been made.
const forget_every = 64

type Sound {
  instrument: Size,
  is_reply: Bool,
  packet: Packet,
  sending: Span,
  arrival: Span,        // At its receiver, if that's within reach.
  handed_over: Micros,  // When the latest arrival before that ended.
}

pub type Watch = at_once | later

// Sounds that are still to be checked, and how far their sea has got.
pub type Recording { sounds: List<Sound>, until: Micros }

pub fn Recording.new() -> Recording { Recording { sounds: [], until: 0 } }

// Sounds are numbered from 0, in the order that they're handed over. One whose receiver is out of
// reach is lost as soon as it has been sent.
type Delivery { end: Micros, sound: Size }

type Noise {
  rng: random.Rng,
  packet_loss: F64,
  bit_error_rate: F64,
  ln_clean_chance: F64,  // The logarithm of the chance that a bit isn't flipped.
}

pub type Sea {
  water: Water,
  moorings: List<Place>,
  noise: Noise,
  course: Course,
  last_trips: List<Micros>,  // That of the latest request to each instrument.
  lookout: Lookout?,         // This is none if the watch is kept later.
  unchecked: List<Sound> = [],
  sounds: List<Sound> = [],  // The latest, including all that may yet overlap an arrival.
  forgotten: Size = 0,
  deliveries: Heap<Delivery> = Heap(),
  longest_arrival: Micros = 0,
  now: Micros = 0,  // When the latest arrival ended.
  pub readonly tally: Tally = Tally {},
}

pub fn Sea.new(water: Water, take moorings: List<Place>, watch: Watch = :at_once) -> Sea {
  var rng = random.new(water.seed)
  course = Course(water.ship_speed, tau * rng.float(), moorings)
  last_trips = List.filled(moorings.size, 0)
  noise = Noise {
    rng,
    packet_loss: water.packet_loss,
    bit_error_rate: water.bit_error_rate,
    ln_clean_chance: (1.0 - water.bit_error_rate).ln(),
  }

  lookout = if watch is :at_once { Lookout(water, moorings) } else { none }
  Sea { water, lookout, moorings, noise, course, last_trips }
}

// A transmission can be handed over early, but not after an arrival that ends later than it starts.
pub simd fn Sea.send_request(edit self, instrument: Size, sending: Span, packet: Packet) {
  arrival = @course.at_mooring(instrument, sending)
  @last_trips[instrument] = arrival.end - sending.end
  @add(Sound { instrument, is_reply: false, packet, sending, arrival, handed_over: @now })
}

pub simd fn Sea.send_reply(edit self, instrument: Size, sending: Span, packet: Packet) {
  arrival = @course.at_ship(instrument, sending, @last_trips[instrument])
  @add(Sound { instrument, is_reply: true, packet, sending, arrival, handed_over: @now })
}

inline fn Sea.add(edit self, sound: Sound) {
  number = @tally.packets
  if number % forget_every == 0 { @forget() }
  @tally.packets += 1
  @sounds.push(sound)
  will_arrive = @arrives(sound)
  if will_arrive {
    @longest_arrival = max(@longest_arrival, sound.arrival.size())
  }

  end = if will_arrive { sound.arrival.end } else { sound.sending.end }
  @deliveries.push(Delivery { end, sound: number }, ends_sooner)

  edit watcher = @lookout else return @unchecked.push(sound)
  if not will_arrive {
    watcher.raise_alarm(sound.sending.end)  // Others may still hear it.
  } else if sound.is_reply {
    watcher.note_reply(sound.instrument, sound.sending, sound.arrival)
  } else {
    watcher.note_request(sound.sending, sound.arrival)
  }
}

// Returns the sounds since the last call, and goes on in the memory of `spare`.
// There are none if the watch is kept at once.
pub fn Sea.take_recording(edit self, take spare: Recording) -> Recording {
  spare.sounds.clear()
  sounds = replace(edit @unchecked, take spare.sounds)
  Recording { sounds, until: @now }
}

// Keeps the watch for another sea. What it finds is in this one's tally.
pub simd fn Sea.check(edit self, recording: Recording) {
  for sound in recording.sounds {
    while @is_due(sound.handed_over) { _ = @is_drowned(@land()) }
    @add(sound)
  }

  while @is_due(recording.until) { _ = @is_drowned(@land()) }
}

// Drops the first sounds, if they died away before any arrival that's still to end.
fn Sea.forget(edit self) {
  too_old = @now - @longest_arrival - @water.reach - @water.echo
  count = @sounds.find_where(sound => sound.sending.end > too_old) else @sounds.size
  @sounds.remove_range(0, count)
  @forgotten += count
}

// Whether a packet has reached its receiver, or been lost, by this time.
pub inline fn Sea.is_due(self, time: Micros) -> Bool {
  @deliveries.peek() is some(next) and next.end <= time
}

// Returns the next packet to reach its receiver, or none if that's lost. `flips` gets the positions
// of its flipped bits, in order.
pub simd fn Sea.deliver(edit self, edit flips: List<Size>) -> Arrival? {
  at = @land()
  if @lookout is not none and @is_drowned(at) { return none }

  sound = @sounds[at]
  if not @arrives(sound) or @noise.loses_packet() { return none }

  @noise.draw_flips(8 * sound.packet.size, edit flips)
  Arrival { to: sound.receiver(), time: sound.arrival, packet: sound.packet }
}

// Moves on to the end of the next arrival, and returns its place among the sounds.
inline fn Sea.land(edit self) -> Size {
  delivery = @deliveries.pop(ends_sooner) else panic("a packet is due")
  @now = delivery.end
  delivery.sound - @forgotten
}

// Whether the sound that has just landed was lost under another. This also updates the tally.
simd fn Sea.is_drowned(edit self, at: Size) -> Bool {
  // The lookout's shortcut gives the answer that a search of every sound would.
  tested claim result == (@arrives(@sounds[at]) and @collides(at))

  if @deliveries.size >= @tally.most_in_water {
    @tally.most_in_water = max(@tally.most_in_water, @count_in_water())
  }

  sound = @sounds[at]
  if not @arrives(sound) { return false }

  edit watcher = @lookout else panic("this sea keeps the watch")
  is_clear = if sound.is_reply {
    watcher.is_clear_at_ship(sound.arrival)
  } else {
    watcher.is_clear_at_mooring(sound.instrument, sound.arrival)
  }

  has_collided = not is_clear and @collides(at)
  @tally.collisions += Int(has_collided)
  has_collided
}

// Returns the lowest label of the packets that have yet to arrive.
pub fn Sea.first_label(self) -> Size? {
  @deliveries.unordered().map(next => @sounds[next.sound - @forgotten].packet.label).min()
}

fn ends_sooner(a: Delivery, b: Delivery) -> Bool { a.end < b.end }

fn Sound.receiver(self) -> Station {
  if @is_reply { :ship } else { :instrument(@instrument) }
}

// Every sound in the water is the one that has just landed, or has yet to.
fn Sea.count_in_water(self) -> Int {
  1 + @deliveries.unordered()
    .sum(next => Int(@sounds[next.sound - @forgotten].sending.start < @now))
}

fn Sea.arrives(self, sound: Sound) -> Bool { @is_within_reach(sound.sending, sound.arrival) }

// A receiver's own transmission reaches it with no delay, so it collides like any other sound.
fn Sea.collides(self, at: Size) -> Bool {
  wanted = @sounds[at].arrival
  too_old = wanted.start - @water.reach - @water.echo
  for other, sound in @sounds {
    if other == at or sound.sending.end <= too_old or sound.sending.start >= wanted.end { continue }
    noise = @heard_at(sound, @sounds[at].receiver())
    if noise.start < wanted.end
        and wanted.start < noise.end + @water.echo
        and @is_within_reach(sound.sending, noise) {
      return true
    }
  }

  false
}

fn Sea.heard_at(self, sound: Sound, station: Station) -> Span {
  match station {
    :ship => if sound.is_reply { sound.arrival } else { sound.sending }
    :instrument(index) if sound.is_reply =>
      sound.sending.later(travel_time(@moorings[sound.instrument], @moorings[index]))
    :instrument(index) => @course.at_mooring(index, sound.sending)
  }
}

fn Sea.is_within_reach(self, sending: Span, heard: Span) -> Bool {
  max(heard.start - sending.start, heard.end - sending.end) <= @water.reach
}

fn Noise.loses_packet(edit self) -> Bool { @rng.chance(@packet_loss) }

// Draws the distance to each flipped bit, which is much quicker than a draw for every bit.
inline fn Noise.draw_flips(edit self, bits: Int, edit flips: List<Size>) {
  flips.clear()
  if @bit_error_rate == 0.0 { return }

  var bit = 0
  loop {
    // The chance of a flip in n bits is at most n times the rate, so most draws need no logarithm.
    // The extra bit allows for rounding.
    draw = @rng.float()
    if draw > F64(bits - bit + 1) * @bit_error_rate { return }

    bit += @clean_bits(draw)
    if bit >= bits { return }
    flips.push(bit)
    bit += 1
  }
}

fn Noise.clean_bits(self, draw: F64) -> Int {
  ((1.0 - draw).ln() / @ln_clean_chance).floor().to_int()
    else panic("a rate is at least one in a million")
}
