// A calendar for each modem of when sound may reach it. A packet is only booked where it spoils no
// other, and no other spoils it. Nothing here knows about ranges or drift.
import /src/ranging { Micros }
import /src/spans { Span, Spans }
import ./plain_spans { wait_for_room }

// When a packet may be heard at each station. At its sender, that's when it's being transmitted.
pub data Footprint { receiver: Size, windows: List<Span> }
  where receiver < windows.size, every window in windows { window.start < window.end }

pub fn Footprint.arrival(self) -> Span { @windows[@receiver] }

// Sounds that nobody at a station wants may overlap each other, so it has two sets of times.
type Calendar { noisy: Spans, listening: Spans }

pub type Calendars { stations: List<Calendar>, echo: Micros, now: Micros } where echo >= 0

pub fn Calendars.new(station_count: Size, echo: Micros, now: Micros) -> Calendars {
  require echo >= 0

  stations = List.filled(station_count, Calendar { noisy: Spans(), listening: Spans() })
  Calendars { stations, echo, now }
}

// Books the packet and returns none, or else returns a wait that it needs at the least.
pub fn Calendars.book(edit self, packet: Footprint) -> Micros? {
  require packet.windows.size == @stations.size
  require every window in packet.windows { window.start >= @now }

  wait = @wait_needed(packet)
  if wait > 0 { return wait }

  record(edit @stations, packet, @echo)
  none
}

// Drops what's in the past, to keep the calendars short.
pub fn Calendars.advance_to(edit self, now: Micros) {
  if now <= @now { return }
  past = Span { start: @now, end: now }
  for edit calendar in @stations {
    plain_spans.remove(edit calendar.noisy, past)
    plain_spans.remove(edit calendar.listening, past)
  }

  @now = now
}

pub fn Calendars.wait_needed(self, packet: Footprint) -> Micros {
  require packet.windows.size == @stations.size

  var wait = wait_for_room(@stations[packet.receiver].noisy, packet.arrival())
  for at, calendar in @stations {
    wait = max(wait, wait_for_room(calendar.listening, with_echo(packet.windows[at], @echo)))
  }

  wait
}

fn record(edit stations: [Calendar], packet: Footprint, echo: Micros) {
  require packet.windows.size == stations.size, echo >= 0

  for at, window in packet.windows { stations[at].noisy.add(with_echo(window, echo)) }
  stations[packet.receiver].listening.add(packet.arrival())
}

fn with_echo(window: Span, echo: Micros) -> Span { Span { ..window, end: window.end + echo } }

type Station = Int where 0 <= it < 3
type Offset = Int where 0 <= it <= 30
type Length = Int where 1 <= it <= 5
type Echo = Int where 0 <= it <= 3
type Step = send(to: Station, starts: [Offset; 3], length: Length) | pass(Length)

fn footprint(receiver: Station, starts: [Int], length: Int) -> Footprint {
  Footprint { receiver, windows: starts.map(start => Span { start, end: start + length }) }
}

// Tries each microsecond of the wanted packet's arrival.
fn is_heard_during(noise: Footprint, wanted: Footprint, echo: Int) -> Bool {
  heard = noise.windows[wanted.receiver]
  for time in wanted.windows[wanted.receiver].start..wanted.windows[wanted.receiver].end {
    if heard.start <= time < heard.end + echo { return true }
  }

  false
}

fn fits(packet: Footprint, booked: [Footprint], echo: Int) -> Bool {
  not booked.any(
    other => is_heard_during(other, packet, echo) or is_heard_during(packet, other, echo)
  )
}

test "a packet is booked just when it fits, and a wait skips no time that would fit" (
  echo: Echo,
  steps: List<Step>,
) {
  var calendars = Calendars(3, echo, 0), booked = List<Footprint>(), now = 0
  for step in steps {
    match step {
      :pass(time) => {
        now += time
        calendars.advance_to(now)
      }
      :send(to, starts, length) => {
        packet = footprint(to, starts.map(start => now + start), length)
        if calendars.book(packet) is some(wait) {
          for sooner in 0..wait {
            expect not fits(
              footprint(to, starts.map(start => now + start + sooner), length),
              booked,
              echo,
            )
          }
        } else {
          expect fits(packet, booked, echo)
          booked.push(packet)
        }
      }
    }
  }
}

test "two stations may send to each other at once, and their packets cross" {
  var calendars = Calendars(2, 2, 0)
  expect calendars.book(footprint(1, [0, 100], 10)) is none
  expect calendars.book(footprint(0, [100, 0], 10)) is none
}

test "a station can't send while it's listening, or so soon before that its echo lasts" {
  var calendars = Calendars(2, 2, 0)
  expect calendars.book(footprint(1, [0, 100], 10)) is none
  expect calendars.book(footprint(0, [205, 105], 10)) == 5
  expect calendars.book(footprint(0, [189, 89], 10)) == 21
  expect calendars.book(footprint(0, [188, 88], 10)) is none
}
