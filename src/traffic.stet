// All that the ship has put in the water. An exchange either has the water to itself, or is booked
// in its group's timetable, and each new spell of either kind waits for the water to be quiet.
import ./places { Place }
import ./ranging { Fix, Micros }
import ./sorted_queue { SortedQueue }
import ./spans { Span }
import ./timetable { Timetable }
import ./windows { AirTimes, Conditions, Slot }

// No reply's window may end after `ship_time`.
pub data Limits {
  conditions: Conditions,
  reach: Micros,
  shortest_packet: Micros,
  ship_time: Micros,
}

// Exchanges are numbered from 0. A member is an instrument's place in the group.
pub type Traffic {
  pub readonly limits: Limits,
  moorings: List<Place>,
  fixes: List<Fix?>,
  pub readonly group: List<Size> = [],
  timetable: Timetable? = none,  // The latest spell's, unless that was a lone exchange.
  pub readonly exchange_count: Size = 0,
  pub readonly under_way: SortedQueue<Size> = SortedQueue(),  // By the end of the reply's window.
  now: Micros = 0,
  quiet_from: Micros = 0,  // When the water was last quiet, or will be.
}

pub fn Traffic.new(limits: Limits, moorings: [Place]) -> Traffic {
  Traffic { limits, moorings, fixes: List.filled(moorings.size, none) }
}

pub fn Traffic.is_idle(self) -> Bool { @under_way.is_empty() }

pub fn Traffic.earliest_send(self, now: Micros) -> Micros { max(now, @quiet_from) }

pub fn Traffic.set_group(edit self, take group: List<Size>) { @group = group }

// Returns none if the ship time is too short. If the member's fix is in doubt, the window allows
// for the whole reach.
pub fn Traffic.send_alone(
  edit self,
  member: Size,
  is_in_doubt: Bool,
  air: AirTimes,
  now: Micros,
) -> Slot? {
  @advance_to(now)
  start = @earliest_send(now)
  fix = @lone_fix(@group[member], is_in_doubt, start)
  slot = windows.lone_slot(@limits.conditions, fix, air, start)
  if slot.reply.end > @limits.ship_time { return none }

  @timetable = none
  @begin(slot)
  slot
}

fn Traffic.lone_fix(self, instrument: Size, is_in_doubt: Bool, start: Micros) -> Fix {
  if @fixes[instrument] is some(fix)
      and not is_in_doubt
      and fix.travel_until(start, @limits.conditions.drift).longest < @limits.reach {
    fix
  } else {
    Fix.within_reach(start, @limits.reach)
  }
}

// Returns none if the ship time is too short.
pub fn Traffic.send_booked(edit self, member: Size, air: AirTimes, now: Micros) -> Slot? {
  @advance_to(now)
  start = @earliest_send(now)
  if @is_idle() { @open_timetable() }
  edit current = @timetable else panic("nothing is sent during a lone exchange")
  slot = current.book(member, air, start)
  if slot.reply.end > @limits.ship_time { return none }

  @begin(slot)
  slot
}

fn Traffic.open_timetable(edit self) {
  fixes = @group.map(member => @fixes[member] else panic("members are measured first"))
  moorings = @group.map(member => @moorings[member])
  spacing = moorings.map(from => moorings.map(to => places.travel_time(from, to)))
  @timetable = Timetable(@limits.conditions, fixes, spacing, @limits.shortest_packet)
}

inline fn Traffic.begin(edit self, slot: Slot) {
  @under_way.add(slot.reply.end, @exchange_count)
  @exchange_count += 1
}

// Ends the exchange at this place in `under_way`, whose reply arrived during `time`. Returns the
// range that it measured.
pub fn Traffic.hear(edit self, at: Size, member: Size, slot: Slot, time: Span) -> Fix {
  require time.start < time.end

  @advance_to(time.end)
  fix = Fix.from_round_trip(slot.request.end, slot.hold, time.start)
  @fixes[@group[member]] = fix
  if edit @timetable is some(current) { current.set_fix(member, fix) }
  @end(at)
  fix
}

pub fn Traffic.is_overdue(self, now: Micros) -> Bool {
  not @is_idle() and @under_way.first_key() <= now
}

// Ends the exchange that's most overdue, and returns it.
pub fn Traffic.expire(edit self, now: Micros) -> Size {
  @advance_to(now)
  @end(0)
}

inline fn Traffic.end(edit self, at: Size) -> ignorable Size {
  exchange = @under_way.remove(at).value
  if @under_way.is_empty() { @quiet_from = windows.quiet_after(@limits.conditions, @now) }
  exchange
}

inline fn Traffic.advance_to(edit self, now: Micros) {
  require now >= @now

  @now = now
}
