// The ship's side of a collection: whom to ask for what, and what to do about losses. All that it
// learns of the sea is the bytes that it hears, and when.
import ./plain_download { Download }
import /src/ledger { Record }
import /src/modem
import /src/places { Place }
import /src/ranging { Fix, Micros }
import /src/settings { FrameCount, Settings }
import /src/spans { Span }
import ./plain_timetable { Timetable }
import /src/windows { AirTimes, Slot }
import /src/collector { Progress }
import ./plain_wire
import /src/wire { Piece, ReplyHead, Request }

// Instruments take turns in a group of this many. In a larger one, fixes would grow old between
// turns.
const group_size = 8

// More exchanges than this would book replies so far ahead that their margins cost more than is
// won.
const max_under_way = 32

// Requests that wait for their send time. A few help to fill gaps, but each has an ageing fix.
const max_unsent = 3

// A free place has to be filled within 100 requests. These are the most that are booked before the
// group changes, and then before all of its first round has been sent.
const requests_before_regroup = 64
const requests_after_regroup = 24

// After this many misses in a row, the instrument may not be where its fix says.
const misses_before_doubt = 3

// What the ship knows of one instrument. It has a fix and a download from its first reply on.
pub data Contact {
  place: Place,
  earlier: List<u8?>,
  is_restarted: Bool = false,
  fix: Fix? = none,
  download: Download? = none,
  misses: Int = 0,       // Exchanges in a row that brought nothing.
  lone_misses: Int = 0,  // Those of them that had the water to themselves.
  is_given_up: Bool = false,
}

// A request for the modem to transmit.
pub data Order { instrument: Size, slot: Slot, packet: List<u8> }

// An exchange that's under way. `record` is its place in the history.
type Exchange { instrument: Size, pieces: List<Piece>, slot: Slot, is_lone: Bool, record: Size }

pub type Collector {
  settings: Settings,
  pub readonly contacts: List<Contact>,
  pub readonly progress: Progress = Progress {},
  pub readonly history: List<Record> = [],
  under_way: List<Exchange> = [],
  group: List<Size> = [],
  timetable: Timetable? = none,  // The group's, from its first booking until the water is quiet.
  last_asked: Int = -1,
  freed_at: Size? = none,     // The history's size when a place fell free for one that's waiting.
  refilled_at: Size? = none,  // Its size when such a place was last given out.
  quiet_from: Micros = 0,     // When the water was last quiet, or will be.
}

pub fn Collector.new(settings: Settings, moorings: [Place], earlier: [List<u8?>]) -> Collector {
  require moorings.size <= plain_wire.max_instruments

  contacts = List.filled_by(moorings.size, i => Contact { place: moorings[i], earlier: earlier[i] })
  Collector { settings, contacts }
}

// Returns a request to send, or none if there's nothing to do until the next event.
pub fn Collector.plan(edit self, now: Micros) -> Order? {
  if @freed_at is none and @has_free_place() { @freed_at = @history.size }
  if @under_way.is_empty() { @regroup() } else if not @has_room(now) { return none }
  instrument = try @next_turn()
  start = max(now, @quiet_from)
  is_lone = @needs_lone_exchange(@contacts[instrument], start)
  if is_lone and not @under_way.is_empty() { return none }

  pieces = @contacts[instrument].ask(@settings.frames)
  air = air_times(pieces, @settings.bit_rate)
  slot = if is_lone {
    fix = @contacts[instrument].lone_fix(@settings, start)
    plain_timetable.lone_slot(@settings.conditions, fix, air, start)
  } else {
    @book(instrument, air, start)
  }

  if slot.reply.end > @settings.ship_time {
    @contacts[instrument].ask_again(pieces)
    return none
  }

  @history.push(Record {
    instrument,
    slot,
    fix_age: @contacts[instrument].fix.map(fix => slot.request.start - fix.taken),
    margin: slot.reply.size() - air.reply,
    asked_size: pieces.sum(piece => Int(piece.size)),
  })

  exchange = Exchange { instrument, pieces, slot, is_lone, record: @history.size - 1 }
  packet = plain_wire.encode_request(exchange.request())
  @under_way.push(exchange)
  @last_asked = instrument
  Order { instrument, slot, packet }
}

// Returns when to call `expire` and `plan` if nothing is heard, or none if the collection is over.
pub fn Collector.next_wake(self, now: Micros) -> Micros? {
  (try @under_way.min_by(exchange => exchange.next_event(now))).next_event(now)
}

// Takes in a packet that arrived during `time`. One that can't be matched to a request is dropped.
pub fn Collector.hear(edit self, time: Span, packet: [u8], has_changed: [Bool]) {
  head = plain_wire.decode_reply_head(packet) else return
  at = @under_way.find_where(exchange => exchange.is_answered_by(head, time)) else return
  exchange = @under_way.remove(at)

  fix = Fix.from_round_trip(exchange.slot.request.end, exchange.slot.hold, time.start)
  if edit @timetable is some(plan) { plan.set_fix(member_of(@group, exchange.instrument), fix) }

  edit contact = @contacts[exchange.instrument]
  contact.fix = fix
  var received = 0
  if edit contact.download is some(download) {
    plain_wire.read_frames(packet, head.address, exchange.pieces, (frame, contents) => {
      if contents is some(bytes) {
        download.store(frame.start, bytes)
        received += bytes.size
      } else {
        download.ask_again(frame)
      }
    })
  } else {
    contact.is_restarted = has_changed[exchange.instrument]
    var download = Download(head.log_size)
    for offset, held in contact.earlier {
      if held is some(byte) and not contact.is_restarted { download.hold(offset, byte) }
    }

    download.ask_only_for_last(@settings.tail)
    contact.download = download
  }

  @history[exchange.record].heard = time.start
  @history[exchange.record].received_size = received
  if received > 0 {
    @progress = Progress { size: @progress.size + received, time: time.end }
  }

  @close(exchange, is_fruitful: received > 0 or exchange.pieces.is_empty(), now: time.end)
}

// Gives up on each reply whose window has passed, so that its frames are planned again.
pub fn Collector.expire(edit self, now: Micros) {
  while @under_way.find_where(exchange => exchange.slot.reply.end <= now) is some(at) {
    exchange = @under_way.remove(at)
    @contacts[exchange.instrument].ask_again(exchange.pieces)
    @close(exchange, is_fruitful: false, now: now)
  }
}

fn Collector.close(edit self, exchange: Exchange, is_fruitful: Bool, now: Micros) {
  if @under_way.is_empty() {
    @quiet_from = plain_timetable.quiet_after(@settings.conditions, now)
  }

  // Many requests can be lost together for one cause, so only lone ones use up the tries.
  edit contact = @contacts[exchange.instrument]
  contact.misses = if is_fruitful { 0 } else { contact.misses + 1 }
  contact.lone_misses = if is_fruitful { 0 } else { contact.lone_misses + Int(exchange.is_lone) }
  contact.is_given_up = contact.lone_misses >= @settings.tries
}

// Whether a member is done, while another instrument that has been heard is waiting.
fn Collector.has_free_place(self) -> Bool {
  wanted = @first_with_work(@contacts.size, contact => contact.fix is not none)
  wanted.any(instrument => @group.all(member => member < instrument))
    and @group.any(
      member => not wanted.has(member) and @under_way.all(exchange => exchange.instrument != member)
    )
}

// With exchanges under way and no timetable, one of them has the water to itself.
fn Collector.has_room(self, now: Micros) -> Bool {
  if @freed_at is some(freed) and @history.size >= freed + requests_before_regroup { return false }

  if @refilled_at is some(first)
      and @history.size >= first + requests_after_regroup
      and @history[first..first + group_size].any(record => record.slot.request.start > now) {
    return false
  }

  @timetable is not none
    and @under_way.size < max_under_way
    and @under_way.count(exchange => exchange.slot.request.start > now) < max_unsent
}

fn Collector.book(edit self, instrument: Size, air: AirTimes, now: Micros) -> Slot {
  if @timetable is none { @timetable = @group_timetable(now) }
  edit plan = @timetable else panic("it was just made")
  sends = @under_way.map(exchange => exchange.slot.request)
  plan.book(member_of(@group, instrument), air, now, sends)
}

fn Collector.group_timetable(self, now: Micros) -> Timetable {
  fixes = @group.map(member => @contacts[member].fix else panic("members are measured first"))
  moorings = @group.map(member => @contacts[member].place)
  spacing = moorings.map(from => moorings.map(to => places.travel_time(from, to)))
  Timetable(@settings.conditions, fixes, spacing, now)
}

fn member_of(group: [Size], instrument: Size) -> Size {
  group.find(instrument) else panic("the group only changes while nothing is under way")
}

// Every instrument is called before any log is fetched, so that the sizes are known even if time
// runs out. One that stays silent gets the rest of its tries last, where they hold up no other.
fn Collector.regroup(edit self) {
  if @freed_at.take() is not none { @refilled_at = @history.size }
  @timetable = none
  @group =
    @first_with_work(1, contact => contact.fix is none and contact.misses < misses_before_doubt)
  if @group.is_empty() {
    @group = @first_with_work(group_size, contact => contact.fix is not none)
  }

  if @group.is_empty() {
    @group = @first_with_work(@contacts.size, _ => true)
      .sorted_by(silent => @history.count(call => call.instrument == silent))
    @group.truncate(1)
  }
}

fn Collector.first_with_work(self, count: Size, is_chosen: fn(Contact) -> Bool) -> List<Size> {
  var chosen = List<Size>()
  for instrument, contact in @contacts {
    if chosen.size == count { break }
    if is_chosen(contact) and contact.has_work() { chosen.push(instrument) }
  }

  chosen
}

// A lone exchange ends as soon as its reply comes, however wide its window. So it's the cheaper way
// to renew a fix whose margin would waste much of the group's longest round trip.
fn Collector.needs_lone_exchange(self, contact: Contact, now: Micros) -> Bool {
  fix = contact.fix else return true
  if @settings.pacing is :one_at_a_time or contact.misses >= misses_before_doubt { return true }

  // The reply may come after all that are booked, and booking it only pays if another can follow.
  var turn = now
  for exchange in @under_way { turn = max(turn, exchange.slot.reply.end) }
  full_reply = modem.air_time(Int(@settings.frames) * plain_wire.frame_size, @settings.bit_rate)
  age = turn + 2 * full_reply - fix.taken

  // A window has a margin at both ends, for each of two legs.
  4 * ranging.margin(@settings.conditions.drift, age) > @longest_round_trip() / 2
}

fn Collector.longest_round_trip(self) -> Micros {
  var longest = 0
  for member in @group {
    if @contacts[member].fix is some(fix) { longest = max(longest, 2 * fix.travel.longest) }
  }

  longest
}

fn Collector.next_turn(self) -> Size? {
  @group.first_where(instrument => instrument > @last_asked and @contacts[instrument].has_work())
    else @group.first_where(instrument => @contacts[instrument].has_work())
}

// Tags repeat, but only long after an exchange is over.
fn Exchange.tag(self) -> u16 { u16.wrap(@record) }

fn Exchange.request(self) -> Request {
  hold_ms = u32(@slot.hold / ranging.millisecond)
  Request { address: u8(@instrument), tag: @tag(), hold_ms, pieces: @pieces }
}

fn Exchange.next_event(self, now: Micros) -> Micros {
  if @slot.request.start > now { @slot.request.start } else { @slot.reply.end }
}

fn Exchange.is_answered_by(self, head: ReplyHead, time: Span) -> Bool {
  head.tag == @tag()
    and head.address == @instrument
    and time.start >= @slot.request.end + @slot.hold
}

fn air_times(pieces: [Piece], bit_rate: modem.BitRate) -> AirTimes {
  AirTimes {
    request: modem.air_time(plain_wire.request_size(pieces), bit_rate),
    reply: modem.air_time(plain_wire.reply_size(pieces), bit_rate),
  }
}

pub fn Contact.is_complete(self) -> Bool { @download is some(download) and download.is_complete() }

fn Contact.has_work(self) -> Bool {
  not @is_given_up
    and (@download is none or (@download is some(download) and download.has_unasked()))
}

// Until its log's size is known, an instrument is asked for no pieces, which just measures it.
fn Contact.ask(edit self, frames: FrameCount) -> List<Piece> {
  if edit @download is some(download) { download.ask(frames) } else { [] }
}

fn Contact.ask_again(edit self, pieces: [Piece]) {
  if edit @download is some(download) {
    for piece in pieces { download.ask_again(piece.span()) }
  }
}

// Returns the fix to wait by, for an exchange that has the water to itself.
fn Contact.lone_fix(self, settings: Settings, now: Micros) -> Fix {
  if @fix is some(fix)
      and @misses < misses_before_doubt
      and fix.travel_until(now, settings.conditions.drift).longest < settings.reach {
    fix
  } else {
    Fix.within_reach(now, settings.reach)
  }
}
