type Station = Int where 0 <= it < 3
type Offset = Int where 0 <= it <= 30
type Length = Int where 1 <= it <= 5
type Echo = Int where 0 <= it <= 3
type Step = send(to: Station, starts: [Offset; 3], length: Length) | pass(Length)

fn footprint(receiver: Station, starts: [Int], length: Int) -> Footprint {
  Footprint { receiver, windows: starts.map(start => Span { start, end: start + length }) }
}

// Tries each microsecond of the wanted packet's arrival.
fn is_heard_during(noise: Footprint, wanted: Footprint, echo: Int) -> Bool {
  heard = noise.windows[wanted.receiver]
  for time in wanted.windows[wanted.receiver].start..wanted.windows[wanted.receiver].end {
    if heard.start <= time < heard.end + echo { return true }
  }

  false
}

fn fits(packet: Footprint, booked: [Footprint], echo: Int) -> Bool {
  not booked.any(
    other => is_heard_during(other, packet, echo) or is_heard_during(packet, other, echo)
  )
}

test "a packet is booked just when it fits, and a wait skips no time that would fit" (
  echo: Echo,
  steps: List<Step>,
) {
  var calendars = Calendars(3, echo, 0), booked = List<Footprint>(), now = 0
  for step in steps {
    match step {
      :pass(time) => {
        now += time
        calendars.advance_to(now)
      }
      :send(to, starts, length) => {
        packet = footprint(to, starts.map(start => now + start), length)
        if calendars.book(packet) is some(wait) {
          for sooner in 0..wait {
            expect not fits(
              footprint(to, starts.map(start => now + start + sooner), length),
              booked,
              echo,
            )
          }
        } else {
          expect fits(packet, booked, echo)
          booked.push(packet)
        }
      }
    }
  }
}

test "two stations may send to each other at once, and their packets cross" {
  var calendars = Calendars(2, 2, 0)
  expect calendars.book(footprint(1, [0, 100], 10)) is none
  expect calendars.book(footprint(0, [100, 0], 10)) is none
}

test "a station can't send while it's listening, or so soon before that its echo lasts" {
  var calendars = Calendars(2, 2, 0)
  expect calendars.book(footprint(1, [0, 100], 10)) is none
  expect calendars.book(footprint(0, [205, 105], 10)) == 5
  expect calendars.book(footprint(0, [189, 89], 10)) == 21
  expect calendars.book(footprint(0, [188, 88], 10)) is none
}
