// Picks when to send each request, and how long its instrument should hold the reply, so that many
// packets can share the water. An instrument needs no clock of its own beyond that countdown.
import ./calendar { Calendar, is_covered }
import ./modem
import ./overheard { Footprint, Overheard }
import ./ranging { Drift, Fix, Micros, millisecond }
import ./sends { Sends }
import ./spans { Span }
import ./windows {
  AirTimes, Conditions, Slot, arriving_from, heard_at_instrument, heard_at_ship, reply_sending,
}

pub const max_members = 8

// How many more requests a long reply leaves room for, before it begins.
const followers = 3

// A request to a member, or its reply, and when each modem may hear it. Its sender hears it for as
// long as it may be transmitting.
pub spec data Booking { member: Size, is_reply: Bool, at_ship: Span, at_members: Footprint }
  where member < max_members

// Whether one packet, or its echo, may be heard at another's receiver while that one is arriving.
pub spec fn Booking.spoils(self, wanted: Booking, echo: Micros) -> Bool {
  if wanted.is_reply {
    return wanted.at_ship.overlaps(@at_ship.start, @at_ship.end + echo)
  }

  wanted.is_drowned_by(@at_members, echo)
}

pub spec fn Booking.is_drowned_by(self, noise: Footprint, echo: Micros) -> Bool {
  not @is_reply
    and noise.starts[@member] < @at_members.ends[@member]
    and @at_members.starts[@member] < noise.ends[@member] + echo
}

pub spec fn Booking.misses(self, other: Booking, echo: Micros) -> Bool {
  not @spoils(other, echo) and not other.spoils(self, echo)
}

// Whether this is that request, with the margins that each member's fix calls for.
pub spec fn Booking.is_request_of(self, request: Span, fixes: [Fix], drift: Drift) -> Bool {
  not @is_reply
    and @at_ship == request
    and fixes.size <= max_members
    and every other, fix in fixes {
      @at_members.starts[other] == request.start + fix.shortest_until(request.end, drift)
        and @at_members.ends[other] == request.end + fix.longest_until(request.end, drift)
    }
}

// Whether this is the slot's reply. `spacing` has the travel time from its sender to each member.
pub spec fn Booking.is_reply_of(
  self,
  slot: Slot,
  air_time: Micros,
  fix: Fix,
  drift: Drift,
  spacing: [Micros],
) -> Bool {
  @is_reply
    and @at_ship == slot.reply
    and spacing.size == max_members
    and every other, travel in spacing {
      @at_members.starts[other] == slot.first_sent(fix, drift) + travel
        and @at_members.ends[other] == slot.last_sent(air_time, fix, drift) + travel
    }
}

// A timetable for a group of instruments, its members. A packet mustn't arrive during another sound
// or its echo, or be heard anywhere so late before a wanted one that its own echo would reach it.
// So the calendars hold sounds with an echo after them, and wanted arrivals with one before.
pub type Timetable {
  pub readonly conditions: Conditions,
  shortest_packet: Micros,
  pub readonly fixes: List<Fix>,
  pub readonly spacing: List<[Micros; max_members]>,
  widest_spacing: Micros,
  ship_listening: Calendar,
  ship_busy: Calendar,  // When it's listening, or hears any sound.
  listening: [Calendar; max_members],
  listening_until: [Micros; max_members] = [0; max_members],
  requests: Overheard,
  replies: Overheard,
  pub readonly booked: ProofOnly<List<Booking>> = proof_only([]),
  pub readonly now: Micros = 0,
} where fixes.size <= max_members
  // No packet that was ever booked spoils another.
  claim every j, later in @booked {
    every i in 0..j { @booked[i].misses(later, @conditions.echo) }
  }

  // The calendars hold every booking.
  claim every packet in @booked {
    echo = @conditions.echo
    Span { start, end } = packet.at_ship
    packet.member < @fixes.size
      and if packet.is_reply {
        is_covered(@ship_listening.added, start - echo, end)
          and is_covered(@ship_busy.added, start - echo, end + echo)
          and @replies.added.has(packet.at_members)
      } else {
        Footprint { starts, ends } = packet.at_members
        at = packet.member
        is_covered(@listening[at].added, starts[at] - echo, ends[at])
          and ends[at] <= @listening_until[at]
          and is_covered(@ship_busy.added, start, end + echo)
          and @requests.added.has(packet.at_members)
      }
  }

  // None of them has dropped anything that's still to come.
  claim @ship_listening.now <= @now, @ship_busy.now <= @now
  claim @requests.now <= @now, @replies.now <= @now
  claim every member in 0..max_members { @listening[member].now <= @now }

  claim @requests.echo == @conditions.echo, @replies.echo == @conditions.echo
  claim @requests.members == @fixes.size, @replies.members == @fixes.size
  claim every row in @spacing {
    every travel in row { 0 <= travel <= @widest_spacing }
  }

// `spacing[a][b]` is the travel time between two members, either way. The water has to be quiet
// from the first booking on.
pub fn Timetable.new(
  conditions: Conditions,
  take fixes: List<Fix>,
  take spacing: List<List<Micros>>,
  shortest_packet: Micros = 1,
) -> Timetable {
  require spacing.all(row => row.all(travel => travel >= 0))
  claim result.conditions == conditions, result.fixes == fixes
  claim result.booked.is_empty(), result.now == 0
  claim result.spacing.size == spacing.size
  claim every a, row in spacing { row.is_prefix_of(result.spacing[a]) }

  empty = Calendar(shortest_packet)
  rows = spacing.map(row => padded(row))
  widest_spacing = widest(rows)
  silent = Overheard(conditions.echo, fixes.size)
  Timetable {
    conditions,
    shortest_packet,
    fixes,
    spacing: rows,
    widest_spacing,
    ship_listening: empty,
    ship_busy: empty,
    listening: [empty; max_members],
    requests: silent,
    replies: silent,
  }
}

fn padded(times: [Micros]) -> [Micros; max_members] {
  claim times.is_prefix_of(result)
  claim every i in times.size..max_members { result[i] == 0 }

  var row = [0; max_members]
  row[..times.size].copy_from(times)
  row
}

fn widest(spacing: [[Micros; max_members]]) -> Micros {
  claim every row in spacing {
    every travel in row { travel <= result }
  }

  var most = 0
  for row in spacing {
    for travel in row { most = max(most, travel) }
  }

  most
}

// Slots that are already booked keep the margins of the older fix, which still hold.
pub fn Timetable.set_fix(edit self, member: Size, fix: Fix) {
  claim member < @fixes.size and @fixes == (old @fixes).with_item_at(member, fix)

  @fixes[member] = fix
}

// Books the earliest request that fits, and then the earliest reply after the least hold. The
// request keeps clear of `sends`, which the caller has to add it to if it's sent.
pub fn Timetable.book(edit self, member: Size, air: AirTimes, now: Micros, sends: Sends) -> Slot {
  require min(air.request, air.reply) >= @shortest_packet, now >= @now
  spec count = old @booked.size
  spec drift = old @conditions.drift
  claim member < @fixes.size, member < @spacing.size, @now == now
  claim result.request.start >= now, result.request.end == result.request.start + air.request
  claim result.has_margins(air.reply, @fixes[member], drift)
  claim sends.has_room(result.request)

  // What's booked is the slot that's returned.
  claim @booked.size == count + 2, @booked[..count] == old @booked
  claim @booked[count].member == member, @booked[count + 1].member == member
  claim @booked[count].is_request_of(result.request, @fixes, drift)
  claim @booked[count + 1].is_reply_of(result, air.reply, @fixes[member], drift, @spacing[member])

  @book_reply(member, @book_request(member, air.request, now, sends), air.reply, now)
}

// Margins only grow as a packet moves later, so a wait skips no time that would fit, but each new
// time has to be tried again. The calendars that most often cause a wait are tried first.
simd fn Timetable.book_request(
  edit self,
  member: Size,
  air_time: Micros,
  now: Micros,
  sends: Sends,
) -> Span {
  proved require now >= @now, air_time > 0
  claim @now == now, result.start >= now, result.end == result.start + air_time
  claim sends.has_room(result)
  claim @booked.last() is some(packet)
    and @booked == old @booked + [packet]
    and packet.member == member
    and packet.is_request_of(result, @fixes, @conditions.drift)

  Conditions { drift, echo } = @conditions
  @now = now
  @requests.advance_to(now, passed_by: now - echo - air_time)
  @replies.advance_to(now, passed_by: now - echo - air_time)

  // The latest requests are nearly always in the way, so the search begins behind them.
  var request = Span { start: now, end: now + air_time }, footprint = Footprint {}
  soonest = heard_at_instrument(request, @fixes[member], drift)
  first_wait = @requests.wait_needed(member, soonest)
  request =
    arriving_from(soonest.start + first_wait, request.later(first_wait), @fixes[member], drift)
  loop {
    invariant request.start >= now and request.end == request.start + air_time

    request = request.later(@ship_listening.wait_for_room(request))
    arrival = heard_at_instrument(request, @fixes[member], drift)
    var wait = @requests.wait_needed(member, arrival)
    if wait == 0 { wait = @replies.wait_needed(member, arrival) }
    if wait > 0 {
      request = arriving_from(arrival.start + wait, request.later(wait), @fixes[member], drift)
      continue
    }

    var last_heard = now
    for other, fix in @fixes {
      window = heard_at_instrument(request, fix, drift)
      (footprint.starts[other], footprint.ends[other]) = (window.start, window.end)
      last_heard = max(last_heard, window.end)
    }

    wait = @wait_for_listeners(footprint)
    if wait == 0 { wait = wait_for_modem(sends, request, @conditions) }
    if wait == 0 {
      spec packet = Booking { member, is_reply: false, at_ship: request, at_members: footprint }
      prove every other in @booked { other.misses(packet, echo) }
      @ship_busy.add(request.widened(after: echo), now)
      @listening[member].add(arrival.widened(before: echo), now)
      @listening_until[member] = max(@listening_until[member], arrival.end)
      @requests.add(request.end, footprint, Span { ..request, end: last_heard })
      @booked = proof_only(@booked + [packet])
      return request
    }

    request = request.later(wait)
  }
}

simd fn Timetable.book_reply(
  edit self,
  member: Size,
  request: Span,
  air_time: Micros,
  now: Micros,
) -> Slot {
  proved require now == @now, now <= request.start < request.end, air_time > 0
  claim member < @fixes.size, member < @spacing.size, result.request == request
  claim result.has_margins(air_time, @fixes[member], @conditions.drift)
  claim @booked.last() is some(packet)
    and @booked == old @booked + [packet]
    and packet.member == member
    and packet.is_reply_of(result, air_time, @fixes[member], @conditions.drift, @spacing[member])

  Conditions { drift, echo } = @conditions
  fix = @fixes[member]
  unheld = reply_sending(request, 0, air_time, fix, drift)
  var hold = @least_hold(fix, request, air_time), footprint = Footprint {}
  loop {
    invariant hold > 0

    sending = unheld.later(hold)
    reply = heard_at_ship(sending, fix, drift)
    var wait = @ship_busy.wait_for_room(reply)
    if wait == 0 {
      for other, travel in @spacing[member] {
        (footprint.starts[other], footprint.ends[other]) =
          (sending.start + travel, sending.end + travel)
      }

      wait = @wait_for_listeners(footprint)
    }

    if wait == 0 {
      spec packet = Booking { member, is_reply: true, at_ship: reply, at_members: footprint }
      @ship_listening.add(reply.widened(before: echo), now)
      @ship_busy.add(reply.widened(before: echo, after: echo), now)
      @replies.add(reply.end, footprint, sending.widened(after: @widest_spacing))
      @booked = proof_only(@booked + [packet])
      return Slot { request, hold, reply }
    }

    hold += wait.round_up(millisecond)
  }
}

// Within the stated drift, requests that arrive apart were sent apart. Beyond it, a new fix can
// move an arrival so far that they weren't. The later one then waits out the other, and its echo.
inline fn wait_for_modem(sends: Sends, request: Span, conditions: Conditions) -> Micros {
  wait = sends.wait_for_room(request)
  if wait == 0 {
    0
  } else {
    windows.quiet_after(conditions, request.start + wait) - request.start
  }
}

// Returns a wait that a packet needs at the least, or 0 if it would spoil no request.
inline fn Timetable.wait_for_listeners(self, noise: Footprint) -> Micros {
  proved require every member in 0..@fixes.size { noise.starts[member] >= @now }
  claim result >= 0
  claim if result == 0 {
    every packet in @booked { not packet.is_drowned_by(noise, @conditions.echo) }
  }

  var listeners: u64 = 0, wait = 0
  for member in 0..max_members {
    invariant every i in 0..member {
      has_bit(listeners, i) or noise.starts[i] >= @listening_until[i]
    }

    listeners |= if noise.starts[member] < @listening_until[member] { u64(1) << member } else { 0 }
  }

  while listeners != 0 {
    invariant wait > 0 or every packet in @booked {
      has_bit(listeners, packet.member) or not packet.is_drowned_by(noise, @conditions.echo)
    }

    member = listeners.trailing_zeros()
    heard = Span { start: noise.starts[member], end: noise.ends[member] }
    wait = max(wait, @listening[member].wait_for_room(heard))
    listeners &= listeners - 1
  }

  wait
}

spec fn has_bit(bits: u64, at: Int) -> Bool {
  require 0 <= at < max_members

  (bits & (u64(1) << at)) != 0
}

// A reply that outlasts the round trip is heard at the ship while it's still being sent, so no
// request can cross it. It waits for a few more to arrive, or each would need a round trip to
// itself.
fn Timetable.least_hold(self, fix: Fix, request: Span, reply_time: Micros) -> Micros {
  if reply_time + request.size() < 2 * fix.travel.shortest { return modem.turnaround }

  room = heard_at_instrument(request, fix, @conditions.drift).size() + @conditions.echo
  (modem.turnaround + followers * room).round_up(millisecond)
}
