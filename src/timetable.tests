import random
import ./plain/plain_timetable
import ./ranging { Drift, Travel, second }
import ./windows { lone_slot, quiet_after }

const calm = Conditions { drift: 0, echo: 50 * millisecond }
const usual_air = AirTimes { request: 100 * millisecond, reply: second }

// Within the stated drift, the timetable has to keep requests apart without being told of them.
const no_sends = Sends()

fn exact_fix(travel: Micros) -> Fix {
  Fix { taken: 0, travel: Travel { shortest: travel, longest: travel } }
}

fn ms(start: Int, end: Int) -> Span { Span { start: start * millisecond, end: end * millisecond } }

test "a near instrument's whole exchange fits inside the wait for a far one" {
  fixes: List<Fix> = [exact_fix(3 * second), exact_fix(second)]
  var timetable = Timetable(calm, fixes, [[0, 3 * second], [3 * second, 0]])

  expect timetable.book(0, usual_air, 0, no_sends)
    == Slot { request: ms(0, 100), hold: 20_000, reply: ms(6120, 7120) }
  expect timetable.book(1, usual_air, 0, no_sends)
    == Slot { request: ms(150, 250), hold: 20_000, reply: ms(2270, 3270) }
}

test "a reply is held until the one before it and its echo are over" {
  fixes: List<Fix> = [exact_fix(2 * second), exact_fix(2 * second)]
  var timetable = Timetable(calm, fixes, [[0, 4 * second], [4 * second, 0]])

  expect timetable.book(0, usual_air, 0, no_sends).reply == ms(4120, 5120)
  expect timetable.book(1, usual_air, 0, no_sends)
    == Slot { request: ms(150, 250), hold: 920_000, reply: ms(5170, 6170) }
}

test "a request crosses a reply from the same instrument, and doesn't arrive while that's sent" {
  var timetable = Timetable(calm, [exact_fix(2 * second)], [[0]])

  // The reply is sent from 2.12 s to 3.12 s, and is in the water until 5.12 s.
  expect timetable.book(0, usual_air, 0, no_sends).reply == ms(4120, 5120)
  expect timetable.book(0, usual_air, 0, no_sends).request == ms(1170, 1270)
}

test "a reply that outlasts its round trip waits for three more requests" {
  var timetable = Timetable(calm, [exact_fix(second / 2)], [[0]])
  slots = List.filled_by(5, _ => timetable.book(0, usual_air, 0, no_sends))
  expect slots[0] == Slot { request: ms(0, 100), hold: 470_000, reply: ms(1570, 2570) }
  expect slots[3].request == ms(450, 550) and slots[4].request.start >= slots[3].reply.end
}

test "an older fix gets a wider window, and a new one narrows it again" {
  drifting = Conditions { ..calm, drift: 1000 }
  var timetable = Timetable(drifting, [exact_fix(2 * second)], [[0]])
  expect timetable.book(0, usual_air, 0, no_sends).reply.size() / millisecond == 1014
  expect timetable.book(0, usual_air, 100 * second, no_sends).reply.size() / millisecond == 1415

  timetable.set_fix(0, Fix { ..exact_fix(2 * second), taken: 200 * second })
  expect timetable.book(0, usual_air, 200 * second, no_sends).reply.size() / millisecond == 1014
}

test "a lone exchange waits out its own echo, and allows for any range within reach" {
  expect lone_slot(calm, exact_fix(0), usual_air, 0).reply == ms(150, 1150)
  expect lone_slot(calm, Fix.within_reach(0, 5 * second), usual_air, 0).reply
    == Span { start: 150_000, end: 11_150_002 }
}

type Member = Int where 0 <= it < 3
type Tenths = Int where 0 <= it <= 30
data Ask { member: Member, pause: Tenths, reply_length: Tenths }

// An instrument on a line along which the ship moves at its full drift, starting from 0.
data Mooring { distance: Tenths, is_ahead: Bool }

fn Mooring.place(self) -> F64 {
  F64(@distance * 100_000) * if @is_ahead { 1.0 } else { -1.0 }
}

fn rounded(time: F64) -> Int { time.round().to_int() else panic("a time is finite") }

// When a sound that's made at this time is heard. Station 3 is the ship, and places are in
// microseconds of travel.
fn true_arrival(moorings: [Mooring], drift: Drift, from: Int, to: Int, time: Int) -> Int {
  speed = F64(drift) / 1e6
  source = if from == 3 { speed * F64(time) } else { moorings[from].place() }
  if to != 3 { return time + rounded((moorings[to].place() - source).abs()) }

  gap = source - speed * F64(time)
  time + rounded(if gap >= 0.0 { gap / (1.0 + speed) } else { -gap / (1.0 - speed) })
}

data Sent { from: Int, to: Int, start: Int, end: Int }

test "at the full drift, replies keep to their windows and nothing overlaps" (
  moorings: [Mooring; 3],
  drift: Drift,
  echo: Tenths,
  asks: List<Ask>,
) {
  conditions = Conditions { drift, echo: echo * 10_000 }
  fixes = moorings.map(mooring => exact_fix(mooring.distance * 100_000))
  spacing = moorings.map(a => moorings.map(b => rounded((a.place() - b.place()).abs())))
  var timetable = Timetable(conditions, fixes, spacing), now = 0, packets = List<Sent>()
  for ask in asks.first_items(30) {
    now += ask.pause * 100_000
    air = AirTimes { request: 70_000, reply: 1 + ask.reply_length * 100_000 }
    slot = timetable.book(ask.member, air, now, no_sends)
    expect slot.request.start >= now and slot.hold % millisecond == 0

    start = true_arrival(moorings, drift, 3, ask.member, slot.request.end) + slot.hold
    expect slot.reply.start <= true_arrival(moorings, drift, ask.member, 3, start)
    expect true_arrival(moorings, drift, ask.member, 3, start + air.reply) <= slot.reply.end
    packets.push(Sent { from: 3, to: ask.member, start: slot.request.start, end: slot.request.end })
    packets.push(Sent { from: ask.member, to: 3, start, end: start + air.reply })
  }

  for i, wanted in packets {
    start = true_arrival(moorings, drift, wanted.from, wanted.to, wanted.start)
    end = true_arrival(moorings, drift, wanted.from, wanted.to, wanted.end)
    for j, noise in packets {
      expect i == j
        or end <= true_arrival(moorings, drift, noise.from, wanted.to, noise.start)
        or true_arrival(moorings, drift, noise.from, wanted.to, noise.end) + conditions.echo
          <= start
    }
  }
}

test "once the water is quiet, a request can't catch up with the last reply's echo" (
  moorings: [Mooring; 2],
  drift: Drift,
  echo: Tenths,
  sent: Tenths,
) {
  conditions = Conditions { drift, echo: echo * 100_000 }
  reply_end = sent * 100_000
  send = quiet_after(conditions, true_arrival(moorings, drift, 0, 3, reply_end))
  for to in 0..2 {
    expect true_arrival(moorings, drift, 0, to, reply_end) + conditions.echo
      <= true_arrival(moorings, drift, 3, to, send)
  }
}

// The fixes and the spacing needn't agree with any real sea. Small units make ties likely.
test "every slot is the one that the plain version books" (seed: Int) {
  var rng = random.new(seed)
  unit = [1, 500, 100_000][rng.below(3)]
  conditions = Conditions { drift: [0, 334, 10_000][rng.below(3)], echo: unit * rng.below(3) }
  places = List.filled_by(1 + rng.below(max_members), _ => rng.below(32))
  spacing = places.map(a => places.map(b => unit * (a ^ b)))
  fixes = places.map(_ => exact_fix(unit * rng.below(50)))
  var fast = Timetable(conditions, fixes, spacing, shortest_packet: unit), now = 0
  var plain = plain_timetable.Timetable(conditions, fixes, spacing, now)
  var sends = List<Span>(), latest = Sends()
  has_one_modem = each(false, true)
  for _ in 0..200 {
    now += unit * rng.below(1 + rng.below(50))
    member = rng.below(places.size)
    if rng.chance(0.5) {
      fix = Fix { ..exact_fix(unit * rng.below(50)), taken: now }
      fast.set_fix(member, fix)
      plain.set_fix(member, fix)
    }

    air = AirTimes { request: unit * rng.between(1, 2), reply: unit * rng.between(1, 10) }
    slot = fast.book(member, air, now, latest)
    expect slot == plain.book(member, air, now, sends)
    if has_one_modem {
      sends.push(slot.request)
      latest.add(slot.request)
      now = max(now, latest.room_from())
    }
  }
}
