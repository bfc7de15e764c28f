// Picks when to send each request, and how long its instrument should hold the reply, so that many
// packets can share the water. An instrument needs no clock of its own beyond that countdown.
import ./plain_calendars { Calendars, Footprint }
import /src/modem
import /src/ranging { Drift, Fix, Micros, millisecond }
import /src/spans { Span }
import /src/windows { AirTimes, Conditions, Slot }

// How many more requests a long reply leaves room for, before it begins.
const followers = 3

// A timetable for a group of instruments, its members. In its calendars, the ship comes after them.
pub type Timetable {
  conditions: Conditions,
  fixes: List<Fix>,
  spacing: List<List<Micros>>,
  calendars: Calendars,
}

// `spacing[a][b]` is the travel time between two members. The water has to be quiet from `now` on.
pub fn Timetable.new(
  conditions: Conditions,
  take fixes: List<Fix>,
  take spacing: List<List<Micros>>,
  now: Micros,
) -> Timetable {
  calendars = Calendars(fixes.size + 1, conditions.echo, now)
  Timetable { conditions, fixes, spacing, calendars }
}

// Slots that are already booked keep the margins of the older fix, which still hold.
pub fn Timetable.set_fix(edit self, member: Size, fix: Fix) { @fixes[member] = fix }

// Books the earliest request that fits, and then the earliest reply after the least hold.
pub fn Timetable.book(edit self, member: Size, air: AirTimes, now: Micros, sends: [Span]) -> Slot {
  @calendars.advance_to(now)

  // Margins grow as a packet moves later, so each new time needs a new footprint.
  var request = Span { start: now, end: now + air.request }
  while @book_request(member, request, sends) is some(wait) {
    request = Span { start: request.start + wait, end: request.end + wait }
  }

  var hold = @least_hold(@fixes[member], request, air.reply)
  loop {
    reply = @reply_footprint(member, request, hold, air.reply)

    // allow(slow-guard): it checks one window for each station, as the booking itself does.
    wait = @calendars.book(reply) else return Slot { request, hold, reply: reply.arrival() }
    hold += wait.round_up(millisecond)
  }
}

// Books the request and returns none, or else returns a wait. One that would fit, but for the
// ship's other sends, waits until they're over and the water is quiet.
fn Timetable.book_request(edit self, member: Size, request: Span, sends: [Span]) -> Micros? {
  packet = @request_footprint(member, request)
  var start = request.start
  while sends.first_where(send => send.start < start + request.size() and start < send.end)
      is some(clash) {
    start = clash.end
  }

  if start > request.start and @calendars.wait_needed(packet) == 0 {
    return quiet_after(@conditions, start) - request.start
  }

  @calendars.book(packet)
}

// Returns the slot for an exchange that has the water to itself, and so needs no booking.
pub fn lone_slot(conditions: Conditions, fix: Fix, air: AirTimes, now: Micros) -> Slot {
  request = Span { start: now, end: now + air.request }

  // A nearby instrument mustn't answer into the echo of the request.
  hold = max(modem.turnaround, conditions.echo.round_up(millisecond))
  sending = reply_sending(request, hold, air.reply, fix, conditions.drift)
  Slot { request, hold, reply: heard_at_ship(sending, fix, conditions.drift) }
}

// Returns when the water can be taken as quiet, if the last reply had passed the ship by `now`.
// That reply may still be on its way to other instruments, but nothing sent after it can overtake
// it.
pub fn quiet_after(conditions: Conditions, now: Micros) -> Micros {
  rounding = 2
  now + conditions.echo + ranging.margin(conditions.drift, 2 * conditions.echo) + rounding
}

// A reply that outlasts the round trip is heard at the ship while it's still being sent, so no
// request can cross it. It waits for a few more to arrive, or each would need a round trip to
// itself.
fn Timetable.least_hold(self, fix: Fix, request: Span, reply_time: Micros) -> Micros {
  if reply_time + request.size() < 2 * fix.travel.shortest { return modem.turnaround }

  room = heard_at_instrument(request, fix, @conditions.drift).size() + @conditions.echo
  (modem.turnaround + followers * room).round_up(millisecond)
}

fn Timetable.request_footprint(self, member: Size, request: Span) -> Footprint {
  var windows = List<Span>()
  windows.reserve(@fixes.size + 1)
  for fix in @fixes {
    windows.push(heard_at_instrument(request, fix, @conditions.drift))
  }

  windows.push(request)
  Footprint { receiver: member, windows }
}

fn Timetable.reply_footprint(
  self,
  member: Size,
  request: Span,
  hold: Micros,
  air_time: Micros,
) -> Footprint {
  sending = reply_sending(request, hold, air_time, @fixes[member], @conditions.drift)
  var windows = List<Span>()
  windows.reserve(@fixes.size + 1)
  for travel in @spacing[member] {
    windows.push(Span { start: sending.start + travel, end: sending.end + travel })
  }

  windows.push(heard_at_ship(sending, @fixes[member], @conditions.drift))
  Footprint { receiver: @fixes.size, windows }
}

fn heard_at_instrument(sending: Span, fix: Fix, drift: Drift) -> Span {
  travel = fix.travel_until(sending.end, drift)
  Span { start: sending.start + travel.shortest, end: sending.end + travel.longest }
}

// The hold begins when the request has been heard, so the reply inherits the request's margin.
fn reply_sending(request: Span, hold: Micros, air_time: Micros, fix: Fix, drift: Drift) -> Span {
  travel = fix.travel_until(request.end, drift)
  Span {
    start: request.end + travel.shortest + hold,
    end: request.end + travel.longest + hold + air_time,
  }
}

fn heard_at_ship(sending: Span, fix: Fix, drift: Drift) -> Span {
  // The ship goes on drifting while the sound is on its way, though too slowly to double its trip.
  caught_up = sending.end + 2 * fix.travel_until(sending.end, drift).longest
  travel = fix.travel_until(caught_up, drift)
  Span { start: sending.start + travel.shortest, end: sending.end + travel.longest }
}
