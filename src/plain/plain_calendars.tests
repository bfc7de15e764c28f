// A calendar for each modem of when sound may reach it. A packet is only booked where it spoils no
// other, and no other spoils it. Nothing here knows about ranges or drift.
import /src/ranging { Micros }
import /src/spans { Span, Spans }

// When a packet may be heard at each station. At its sender, that's when it's being transmitted.
pub data Footprint { receiver: Size, windows: List<Span> }
  where receiver < windows.size, every window in windows { window.start < window.end }

pub fn Footprint.arrival(self) -> Span { @windows[@receiver] }

// Whether one packet, or its echo, may be heard at another's receiver while that one is arriving.
spec fn spoils(noise: Footprint, wanted: Footprint, echo: Micros) -> Bool {
  heard = noise.windows[wanted.receiver]
  arrival = wanted.windows[wanted.receiver]
  heard.start < arrival.end and arrival.start < heard.end + echo
}

// Sounds that nobody at a station wants may overlap each other, so it has two sets of times.
type Calendar { noisy: Spans, listening: Spans }

pub type Calendars {
  stations: List<Calendar>,
  echo: Micros,
  now: Micros,
  booked: ProofOnly<List<Footprint>>,
} where echo >= 0
  claim every packet in @booked { packet.windows.size == @stations.size }

  // No packet that was ever booked spoils another.
  claim every i, noise in @booked {
    every j, wanted in @booked { i == j or not spoils(noise, wanted, @echo) }
  }

  // The calendars hold all of each booking that's still to come.
  claim every packet in @booked { is_recorded(packet, @stations, @echo, @now) }

spec fn is_recorded(packet: Footprint, stations: [Calendar], echo: Micros, now: Micros) -> Bool {
  packet.windows.size == stations.size
    and every at, calendar in stations { calendar.records(packet, at, echo, now) }
}

spec fn Calendar.records(self, packet: Footprint, at: Int, echo: Micros, now: Micros) -> Bool {
  every time: Int {
    (if now <= time and packet.windows[at].start <= time < packet.windows[at].end + echo {
      @noisy.has(time)
    })
      and (if now <= time and at == packet.receiver and packet.windows[at].has(time) {
        @listening.has(time)
      })
  }
}

pub fn Calendars.new(station_count: Size, echo: Micros, now: Micros) -> Calendars {
  require echo >= 0

  stations = List.filled(station_count, Calendar { noisy: Spans(), listening: Spans() })
  Calendars { stations, echo, now, booked: proof_only([]) }
}

// Books the packet and returns none, or else returns a wait that it needs at the least.
pub fn Calendars.book(edit self, packet: Footprint) -> Micros? {
  require packet.windows.size == @stations.size
  require every window in packet.windows { window.start >= @now }
  claim if result is some(wait) {
    wait > 0 and @booked == old @booked
  } else {
    @booked == old @booked + [packet]
  }

  wait = @wait_needed(packet)
  if wait > 0 { return wait }

  prove every other in @booked {
    not spoils(packet, other, @echo) and not spoils(other, packet, @echo)
  } by {
    room_means_no_overlap(packet, other, @stations, @echo, @now)
  }

  record(edit @stations, packet, @echo)
  @booked = proof_only(@booked + [packet])
  none
}

// Drops what's in the past, to keep the calendars short.
pub fn Calendars.advance_to(edit self, now: Micros) {
  claim @booked == old @booked

  if now <= @now { return }
  past = Span { start: @now, end: now }
  for edit calendar in @stations {
    calendar.noisy.remove(past)
    calendar.listening.remove(past)
  }

  @now = now
}

fn Calendars.wait_needed(self, packet: Footprint) -> Micros {
  require packet.windows.size == @stations.size
  claim result >= 0
  claim if result == 0 {
    every at, calendar in @stations { calendar.has_room(packet, at, @echo) }
  }

  var wait = @stations[packet.receiver].noisy.wait_for_room(packet.arrival())
  for at, calendar in @stations {
    wait = max(wait, calendar.listening.wait_for_room(with_echo(packet.windows[at], @echo)))
  }

  wait
}

spec fn Calendar.has_room(self, packet: Footprint, at: Int, echo: Micros) -> Bool {
  window = packet.windows[at]
  every time: Int {
    (if window.start <= time < window.end + echo { not @listening.has(time) })
      and (if at == packet.receiver and window.has(time) { not @noisy.has(time) })
  }
}

// If two windows overlap, they share the later start, and the calendars would have shown that.
proof fn room_means_no_overlap(
  packet: Footprint,
  other: Footprint,
  stations: [Calendar],
  echo: Micros,
  now: Micros,
) {
  require echo >= 0, packet.windows.size == stations.size, is_recorded(other, stations, echo, now)
  require every window in packet.windows { window.start >= now }
  require every at, calendar in stations { calendar.has_room(packet, at, echo) }
  claim not spoils(packet, other, echo) and not spoils(other, packet, echo)

  theirs = max(packet.windows[other.receiver].start, other.windows[other.receiver].start)
  prove if spoils(packet, other, echo) { stations[other.receiver].listening.has(theirs) }
  ours = max(packet.windows[packet.receiver].start, other.windows[packet.receiver].start)
  prove if spoils(other, packet, echo) { stations[packet.receiver].noisy.has(ours) }
}

fn record(edit stations: [Calendar], packet: Footprint, echo: Micros) {
  require packet.windows.size == stations.size, echo >= 0

  for at, window in packet.windows { stations[at].noisy.add(with_echo(window, echo)) }
  stations[packet.receiver].listening.add(packet.arrival())
}

fn with_echo(window: Span, echo: Micros) -> Span { Span { ..window, end: window.end + echo } }

type Station = Int where 0 <= it < 3
type Offset = Int where 0 <= it <= 30
type Length = Int where 1 <= it <= 5
type Echo = Int where 0 <= it <= 3
type Step = send(to: Station, starts: [Offset; 3], length: Length) | pass(Length)

fn footprint(receiver: Station, starts: [Int], length: Int) -> Footprint {
  Footprint { receiver, windows: starts.map(start => Span { start, end: start + length }) }
}

// Tries each microsecond of the wanted packet's arrival.
fn is_heard_during(noise: Footprint, wanted: Footprint, echo: Int) -> Bool {
  heard = noise.windows[wanted.receiver]
  for time in wanted.windows[wanted.receiver].start..wanted.windows[wanted.receiver].end {
    if heard.start <= time < heard.end + echo { return true }
  }

  false
}

fn fits(packet: Footprint, booked: [Footprint], echo: Int) -> Bool {
  not booked.any(
    other => is_heard_during(other, packet, echo) or is_heard_during(packet, other, echo)
  )
}

test "a packet is booked just when it fits, and a wait skips no time that would fit" (
  echo: Echo,
  steps: List<Step>,
) {
  var calendars = Calendars(3, echo, 0), booked = List<Footprint>(), now = 0
  for step in steps {
    match step {
      :pass(time) => {
        now += time
        calendars.advance_to(now)
      }
      :send(to, starts, length) => {
        packet = footprint(to, starts.map(start => now + start), length)
        if calendars.book(packet) is some(wait) {
          for sooner in 0..wait {
            expect not fits(
              footprint(to, starts.map(start => now + start + sooner), length),
              booked,
              echo,
            )
          }
        } else {
          expect fits(packet, booked, echo)
          booked.push(packet)
        }
      }
    }
  }
}

test "two stations may send to each other at once, and their packets cross" {
  var calendars = Calendars(2, 2, 0)
  expect calendars.book(footprint(1, [0, 100], 10)) is none
  expect calendars.book(footprint(0, [100, 0], 10)) is none
}

test "a station can't send while it's listening, or so soon before that its echo lasts" {
  var calendars = Calendars(2, 2, 0)
  expect calendars.book(footprint(1, [0, 100], 10)) is none
  expect calendars.book(footprint(0, [205, 105], 10)) == 5
  expect calendars.book(footprint(0, [189, 89], 10)) == 21
  expect calendars.book(footprint(0, [188, 88], 10)) is none
}
