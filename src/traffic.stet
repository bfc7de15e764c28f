// All that the ship has put in the water. An exchange either has the water to itself, or is booked
// in its group's timetable, and each new spell of either kind waits for the water to be quiet.
import ./logbook { Hearing, Logbook, Plan, Share, is_measured }
import ./places { Place }
import ./ranging { Fix, Micros }
import ./sends { Sends }
import ./sorted_queue { SortedQueue }
import ./spans { Span }
import ./timetable { Timetable }
import ./truth
import ./windows { AirTimes, Conditions, Slot }

// No reply's window may end after `ship_time`.
pub data Limits {
  conditions: Conditions,
  reach: Micros,
  shortest_packet: Micros,
  ship_time: Micros,
}

// Exchanges are numbered from 0. A member is an instrument's place in the group.
pub type Traffic {
  pub readonly limits: Limits,
  moorings: List<Place>,
  fixes: List<Fix?>,
  pub readonly group: List<Size> = [],
  timetable: Timetable? = none,  // The latest spell's, unless that was a lone exchange.
  pub readonly sends: Sends = Sends(),
  pub readonly exchange_count: Size = 0,
  pub readonly under_way: SortedQueue<Size> = SortedQueue(),  // By the end of the reply's window.
  pub readonly now: Micros = 0,
  quiet_from: Micros = 0,  // When the water was last quiet, or will be.
  pub readonly log: ProofOnly<Logbook>,
}
  // So `logbook.no_packet_is_drowned` holds of all that was ever sent.
  claim @log.is_orderly()

  // No two of the ship's transmissions overlap, whatever it has heard and however it has drifted.
  claim every j, later in @log.plans {
    Span { start, end } = later.slot.request
    every i in 0..j { not @log.plans[i].slot.request.overlaps(start, end) }
  }

  claim every plan in @log.plans { @sends.added.has(plan.slot.request) }
  claim every send in @sends.latest {
    send.end <= @now or any plan in @log.plans { plan.slot.request == send }
  }

  claim every exchange, plan in @log.plans {
    plan.slot.request.end <= if @is_under_way(exchange) { plan.slot.reply.end } else { @now }
  }

  claim @log.conditions == @limits.conditions, @log.reach == @limits.reach
  claim identical(@log.moorings, @moorings), @log.plans.size == @exchange_count, @now >= 0
  claim every instrument, latest in @fixes {
    if latest is some(fix) { is_measured(@log.heard, instrument, fix, @now) }
  }

  claim every entry in @under_way.entries() {
    @log.plans.get(entry.value) is some(plan)
      and plan.slot.reply.end == entry.key
      and plan.group == @group
  }

  claim every j, entry in @under_way.entries() {
    every i in 0..j { @under_way.entries()[i].value != entry.value }
  }

  claim every exchange in 0..@log.plans.size {
    @is_under_way(exchange) or @log.is_over_by(exchange, @now)
  }

  // Each exchange will have died away by `quiet_from`, unless it belongs to a spell that's going
  // on.
  claim every exchange, plan in @log.plans {
    @has_died_away(exchange)
      or (not @is_idle() and if @timetable is some(current) { plan.is_in(current, @group) })
  }

  claim if not @is_idle() and @timetable is some(current) { @can_book_in(current) }

pub spec fn Traffic.is_under_way(self, exchange: Int) -> Bool {
  any entry in @under_way.entries() { entry.value == exchange }
}

spec fn Traffic.has_died_away(self, exchange: Int) -> Bool {
  require 0 <= exchange < @log.plans.size

  @log.is_over_by(exchange, @quiet_from - @limits.conditions.settling_time())
}

// Whether this is a timetable for the group, with measured fixes and the true spacing.
spec fn Traffic.can_book_in(self, current: Timetable) -> Bool {
  current.conditions == @limits.conditions
    and current.now <= max(@now, @quiet_from)
    and current.fixes.size == @group.size
    and current.spacing.size == @group.size
    and every member, instrument in @group {
      is_measured(@log.heard, instrument, current.fixes[member], @now)
        and every other, listener in @group {
          current.spacing[member][other] == truth.spacing(@moorings, instrument, listener)
        }
    }
}

// Whether this slot, if there is one, is all that has been sent since `before`.
pub spec fn Traffic.has_sent(
  self,
  before: Traffic,
  sent: Slot?,
  member: Size,
  air: AirTimes,
) -> Bool {
  (was, waiting) = (before.under_way.entries(), @under_way.entries())
  @log.heard == before.log.heard
    and if sent is some(slot) {
      @log.plans.last() is some(plan)
        and @log.plans == before.log.plans + [plan]
        and plan.slot == slot
        and plan.air_time == air.reply
        and plan.group == @group
        and plan.member == member
        and slot.request.end == slot.request.start + air.request
        and slot.reply.end <= @limits.ship_time
        and any at in 0..waiting.size {
          waiting[at].value == before.exchange_count and waiting.without(at) == was
        }
    } else {
      @log.plans == before.log.plans and waiting == was
    }
}

pub fn Traffic.new(limits: Limits, moorings: [Place]) -> Traffic {
  claim result.limits == limits, result.exchange_count == 0, result.is_idle()
  claim identical(result.log.moorings, moorings)

  Traffic {
    limits,
    moorings,
    fixes: List.filled(moorings.size, none),
    log: proof_only(Logbook { conditions: limits.conditions, reach: limits.reach, moorings }),
  }
}

pub fn Traffic.is_idle(self) -> Bool { @under_way.is_empty() }

pub fn Traffic.earliest_send(self, now: Micros) -> Micros { max(now, @quiet_from) }

pub fn Traffic.set_group(edit self, take group: List<Size>) {
  require @is_idle()

  @group = group
}

// Returns none if the ship time is too short. If the member's fix is in doubt, the window allows
// for the whole reach.
pub fn Traffic.send_alone(
  edit self,
  member: Size,
  is_in_doubt: Bool,
  air: AirTimes,
  now: Micros,
) -> Slot? {
  proved require @is_idle()
  claim @has_sent(old self, result, member, air)

  @advance_to(now)
  start = @earliest_send(now)
  fix = @lone_fix(@group[member], is_in_doubt, start)
  slot = windows.lone_slot(@limits.conditions, fix, air, start)
  if slot.reply.end > @limits.ship_time { return none }

  @timetable = none
  @begin(
    slot,
    proof_only(Plan { group: @group, member, slot, air_time: air.reply, fix, share: none }),
  )
  slot
}

fn Traffic.lone_fix(self, instrument: Size, is_in_doubt: Bool, start: Micros) -> Fix {
  if @fixes[instrument] is some(fix)
      and not is_in_doubt
      and fix.travel_until(start, @limits.conditions.drift).longest < @limits.reach {
    fix
  } else {
    Fix.within_reach(start, @limits.reach)
  }
}

// Returns none if the ship time is too short.
pub fn Traffic.send_booked(edit self, member: Size, air: AirTimes, now: Micros) -> Slot? {
  claim @has_sent(old self, result, member, air)

  @advance_to(now)
  start = @earliest_send(now)
  if @is_idle() { @open_timetable() }
  edit current = @timetable else panic("nothing is sent during a lone exchange")
  spec count = current.booked.size
  slot = current.book(member, air, start, @sends)
  spec share = Share {
    fixes: current.fixes,
    spacing: current.spacing[member],
    request: current.booked[count],
    reply: current.booked[count + 1],
  }

  if slot.reply.end > @limits.ship_time { return none }

  spec plan = Plan {
    group: @group,
    member,
    slot,
    air_time: air.reply,
    fix: share.fixes[member],
    share,
  }

  @begin(slot, proof_only(plan))
  slot
}

fn Traffic.open_timetable(edit self) {
  proved require @is_idle()
  claim @timetable is some(current) and @can_book_in(current)

  fixes = @group.map(member => @fixes[member] else panic("members are measured first"))
  moorings = @group.map(member => @moorings[member])
  spacing = moorings.map(from => moorings.map(to => places.travel_time(from, to)))
  @timetable = Timetable(@limits.conditions, fixes, spacing, @limits.shortest_packet)
}

inline fn Traffic.begin(edit self, slot: Slot, plan: ProofOnly<Plan>) {
  proved require slot == plan.slot, plan.group == @group, @log.is_careful(plan)
  proved require every exchange in 0..@log.plans.size { @log.is_out_of_the_way(exchange, plan) }
  proved require if @timetable is some(current) {
    @can_book_in(current) and plan.is_in(current, @group)
  }

  proved require @sends.has_room(slot.request)

  claim @log.plans == old @log.plans + [plan], @log.heard == old @log.heard
  claim any at in 0..@under_way.size() {
    @under_way.entries()[at].value == old @exchange_count
      and @under_way.entries().without(at) == (old self).under_way.entries()
  }

  @log = proof_only(@log.with_plan(plan))
  @sends.add(slot.request)
  _at = @under_way.add(slot.reply.end, @exchange_count)
  prove @under_way.entries().without(_at) == (old self).under_way.entries()
  @exchange_count += 1
}

// Ends the exchange at this place in `under_way`, whose reply arrived during `time`. Returns the
// range that it measured.
pub fn Traffic.hear(edit self, at: Size, member: Size, slot: Slot, time: Span) -> Fix {
  require time.start < time.end
  spec exchange = (old self).under_way.entries()[at].value
  proved require at < @under_way.size()
  proved require @log.plans[exchange].member == member, @log.plans[exchange].slot == slot
  claim @log.plans == old @log.plans
  claim @log.heard
    == old @log.heard + [Hearing { exchange, reply: @log.plans[exchange].sound(true, time) }]
  claim @under_way.entries() == (old self).under_way.entries().without(at)

  @advance_to(time.end)
  fix = Fix.from_round_trip(slot.request.end, slot.hold, time.start)
  @log = proof_only(@log.with_reply(exchange, time))
  @fixes[@group[member]] = fix
  if edit @timetable is some(current) { current.set_fix(member, fix) }
  @end(at)
  fix
}

pub fn Traffic.is_overdue(self, now: Micros) -> Bool {
  not @is_idle() and @under_way.first_key() <= now
}

// Ends the exchange that's most overdue, and returns it.
pub fn Traffic.expire(edit self, now: Micros) -> Size {
  proved require @is_overdue(now)
  claim identical(@log, old @log), result == (old self).under_way.entries()[0].value
  claim @under_way.entries() == (old self).under_way.entries().without(0)

  @advance_to(now)
  @end(0)
}

inline fn Traffic.end(edit self, at: Size) -> ignorable Size {
  proved require at < @under_way.size(), @log.is_over_by(@under_way.entries()[at].value, @now)
  proved require @log.plans[@under_way.entries()[at].value].slot.request.end <= @now
  claim result == (old self).under_way.entries()[at].value
  claim @under_way.entries() == (old self).under_way.entries().without(at)

  exchange = @under_way.remove(at).value
  if @under_way.is_empty() { @quiet_from = windows.quiet_after(@limits.conditions, @now) }
  exchange
}

inline fn Traffic.advance_to(edit self, now: Micros) {
  require now >= @now
  claim @now == now

  @now = now
}
