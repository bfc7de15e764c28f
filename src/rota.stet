// Whom the ship serves. It chooses a group of instruments, whose members take turns. Once a member
// is done, the ship lets the exchanges under way finish, so that the group can be chosen again.
import ./contact { Contact }
import ./ledger { Ledger }
import ./ranging { Micros }
import ./timetable
import ./traffic { Traffic }

// Instruments take turns in a group of this many. In a larger one, fixes would grow old between
// turns.
const group_size = timetable.max_members

// A free place has to be filled within 100 requests, but the group only changes while nothing is
// under way. Logs of like sizes end together, so this many more are booked before the ship pauses.
const requests_before_regroup = 64

// A newcomer's first request is in the new group's first round, but later ones can be sent sooner.
// So only this many are booked until that round has gone. The rest of the 100 allow for requests
// that were still unsent when the place fell free, and for another regrouping during the round.
const requests_after_regroup = 24

// Turns go in the order of the list, even from one group to the next. `next_member` is the first
// in the group after the instrument that was last asked, or else the group's size.
data Turn { last_asked: Int = -1, next_member: Size = 0 }

// The counts of exchanges when a place fell free that's still to be given out, and when one last
// was. Both can matter at once, since another can fall free during a newcomer's first round.
data Handover { freed_at: Size? = none, refilled_at: Size? = none }

pub type Rota {
  is_fetching: Bool = false,  // Otherwise the group is just an instrument that's being called.
  turn: Turn = Turn {},
  handover: Handover = Handover {},
}

pub fn Rota.new() -> Rota { Rota {} }

// Every instrument is called before any log is fetched, so that the sizes are known even if time
// runs out. One that stays silent gets the rest of its tries last, where they hold up no other.
pub fn Rota.regroup(edit self, contacts: [Contact], edit traffic: Traffic) {
  // Only the members have changed since they were chosen, so they would be chosen again.
  if @is_fetching and traffic.group.all(member => contacts[member].has_work()) { return }

  unheard = next_to_call(contacts)
  is_calling = unheard is some(next) and not contacts[next].is_in_doubt()
  var group = if is_calling { List<Size>() } else { first_to_fetch(contacts) }
  @is_fetching = not group.is_empty()
  if not @is_fetching and unheard is some(next) { group.push(next) }
  @turn.next_member = group.count(instrument => instrument <= @turn.last_asked)
  traffic.set_group(group)
  if @handover.freed_at is not none { @handover = Handover { refilled_at: traffic.exchange_count } }
}

// Each instrument gets its first calls in a row, and those that miss them all then take turns.
fn next_to_call(contacts: [Contact]) -> Size? {
  var next: Size? = none, fewest_calls = Int.max_value()
  for instrument, contact in contacts {
    if contact.fix is not none or contact.is_given_up { continue }
    if not contact.is_in_doubt() { return instrument }
    if contact.misses < fewest_calls { (next, fewest_calls) = (instrument, contact.misses) }
  }

  next
}

fn first_to_fetch(contacts: [Contact]) -> List<Size> {
  var chosen = List<Size>()
  for instrument, contact in contacts {
    if chosen.size == group_size { break }
    if contact.is_to_be_fetched() { chosen.push(instrument) }
  }

  chosen
}

// Returns the member of the group to ask next.
pub fn Rota.next_turn(self, contacts: [Contact], group: [Size]) -> Size? {
  var member = @turn.next_member
  for _ in group {
    if member == group.size { member = 0 }
    if contacts[group[member]].has_work() { return member }
    member += 1
  }

  none
}

pub fn Rota.end_turn(edit self, member: Size, instrument: Size) {
  @turn = Turn { last_asked: instrument, next_member: member + 1 }
}

// A member is done. That only starts a handover if another instrument is waiting for its place.
pub fn Rota.free_place(edit self, contacts: [Contact], traffic: Traffic) {
  if @handover.freed_at is not none { return }

  last_member = traffic.group[traffic.group.size - 1]
  if contacts[last_member + 1..].any(contact => contact.is_to_be_fetched()) {
    @handover.freed_at = traffic.exchange_count
  }
}

// Whether another request now could keep an instrument waiting too long for a free place.
pub fn Rota.has_to_give_way(self, traffic: Traffic, ledger: Ledger, now: Micros) -> Bool {
  count = traffic.exchange_count
  if @handover.freed_at is some(freed) and count >= freed + requests_before_regroup { return true }

  first = @handover.refilled_at else return false
  count == first + requests_after_regroup and traffic.under_way.entries().any(entry => {
    entry.value < first + group_size and ledger.record_of(entry.value).slot.request.start > now
  })
}
