// The ship's side of a collection: it plans each request, takes in the replies, and asks again for
// what's lost. All that it learns of the sea is what it hears, and when.
import ./contact { Contact, LogStatus }
import ./download
import ./held { Held }
import ./ledger { Exchange, Ledger, Record }
import ./logbook { Plan }
import ./modem
import ./places { Place }
import ./ranging { Micros }
import ./rota { Rota }
import ./settings { Settings }
import ./spans { Span }
import ./traffic { Limits, Traffic }
import ./windows { AirTimes, Slot }
import ./wire { Piece }

// More exchanges than this would book replies so far ahead that their margins cost more than is
// won.
const max_under_way = 32

// How many bytes have been collected, and when the last of them came.
pub data Progress { size: Int = 0, time: Micros = 0 }

// A request of `size` bytes, for the modem to transmit. Exchanges are numbered from 0.
pub data Order { exchange: Size, instrument: Size, slot: Slot, size: Int }

// What an instrument sends in answer to a request, and how long after hearing it.
pub data Reply { hold: Micros, size: Int, air_time: Micros }

// An exchange, and its place among those that are under way.
pub data Match { exchange: Size, at: Size }

pub type Collector {
  settings: Settings,
  full_reply: Micros,       // How long the most frames in one reply take.
  air_times: List<Micros>,  // For each size of packet.
  pub readonly contacts: List<Contact>,
  pub readonly progress: Progress = Progress {},
  pub readonly ledger: Ledger = Ledger(),
  asking: List<Piece> = [],  // The pieces of the request that's being planned.
  pub readonly traffic: Traffic,
  rota: Rota = Rota(),
  // `plan` has nothing to send sooner, unless an exchange ends.
  pub readonly room_from: Micros = 0,
}
  claim @traffic.limits.ship_time == @settings.ship_time

  // The records, which the requests are made from, are of the exchanges in the logbook.
  claim @ledger.count() == @traffic.log.plans.size
  claim every exchange, plan in @traffic.log.plans {
    if @ledger.has(exchange) { follows(@ledger.exchange(exchange), plan) }
  }

  // The bytes that a download has under way are just those of the exchanges that are under way.
  claim every entry in @traffic.under_way.entries() { is_awaited(entry.value, @ledger, @contacts) }

  claim every instrument, contact in @contacts {
    every exchange: Size {
      contact.asked_by(exchange).is_empty()
        or (@traffic.is_under_way(exchange)
          and @traffic.log.plans[exchange].instrument() == instrument)
    }
  }

  claim every contact in @contacts {
    if contact.download is some(download) {
      download.tail_start == max(Int(download.size) - @settings.tail, 0)
    }
  }

  claim every pub method { @settings.tail == old @settings.tail }

  // Only a reply can change which bytes have been collected, or what's known of a log's size.
  claim every pub method except [hear] {
    @contacts.size == old @contacts.size and every instrument, was in old @contacts {
      @contacts[instrument].download?.size == was.download?.size and every offset: Int {
        @contacts[instrument].has_byte(offset) == was.has_byte(offset)
      }
    }
  }

spec fn is_awaited(exchange: Size, ledger: Ledger, contacts: [Contact]) -> Bool {
  if not ledger.has(exchange) { return false }

  record = ledger.record_of(exchange)
  contact = contacts.get(record.instrument) else return false
  asked = contact.asked_by(exchange)
  asked == ledger.asked_in(exchange) and record.asked_size == asked.sum(piece => Int(piece.size))
}

spec fn follows(exchange: Exchange, plan: Plan) -> Bool {
  exchange.member == plan.member
    and exchange.record.instrument == plan.instrument()
    and exchange.record.slot == plan.slot
    and exchange.record.margin == plan.slot.reply.end - plan.slot.reply.start - plan.air_time
}

pub fn Collector.new(settings: Settings, moorings: [Place], holdings: [Held]) -> Collector {
  require moorings.size <= wire.max_instruments, holdings.size == moorings.size
  claim result.traffic.log.conditions == settings.conditions,
    result.traffic.log.reach == settings.reach
  claim identical(result.traffic.log.moorings, moorings)
  claim result.settings.tail == settings.tail

  // The ship starts with just the bytes that are held.
  claim result.contacts.size == holdings.size and every instrument, contact in result.contacts {
    not contact.is_restarted
      and every offset: Int { contact.has_byte(offset) == holdings[instrument].has(offset) }
  }

  longest = wire.reply_size([Piece { offset: 0, size: u16(settings.frames) * wire.frame_size }])
  air_times = List.filled_by(longest + 1, size => modem.air_time(size, settings.bit_rate))
  limits = Limits {
    conditions: settings.conditions,
    reach: settings.reach,
    shortest_packet: air_times[min(wire.request_size([]), wire.reply_size([]))],
    ship_time: settings.ship_time,
  }

  Collector {
    settings,
    air_times,
    full_reply: modem.air_time(Int(settings.frames) * wire.frame_size, settings.bit_rate),
    contacts: holdings.map(held => Contact { held }),
    traffic: Traffic(limits, moorings),
  }
}

// Returns a request to send, or none if there's nothing to do until the next event.
pub fn Collector.plan(edit self, now: Micros) -> Order? {
  // No reply is asked for that could end after the ship has to leave.
  claim if result is some(order) { order.slot.reply.end <= old @settings.ship_time }

  // Whatever is to be sent is in the logbook, where it's clear of all the rest.
  claim if result is some(order) {
    order.exchange == old @traffic.log.plans.size
      and @traffic.log.plans.get(order.exchange) is some(plan)
      and plan.slot == order.slot
      and plan.instrument() == order.instrument
  }

  // No byte is asked for that the ship has, from this visit or an earlier one.
  claim if result is some(order) {
    @contacts.get(order.instrument) is some(contact) and every offset: Int {
      not (wire.is_among(@ledger.asked_in(order.exchange), offset) and contact.has_byte(offset))
    }
  }

  // Nor is any that's before its log's tail.
  claim if result is some(order) {
    every offset: Int {
      if wire.is_among(@ledger.asked_in(order.exchange), offset) {
        @contacts.get(order.instrument) is some(contact)
          and contact.download is some(download)
          and download.size - @settings.tail <= offset < download.size
      }
    }
  }

  if now < @room_from { return none }
  if @traffic.is_idle() {
    @rota.regroup(@contacts, edit @traffic)
  } else if @rota.has_to_give_way(@traffic, @ledger, now) {
    return none
  }

  member = try @rota.next_turn(@contacts, @traffic.group)
  instrument = @traffic.group[member]
  is_lone = @needs_lone_exchange(@contacts[instrument], @traffic.earliest_send(now))
  if is_lone and not @traffic.is_idle() { return none }

  exchange = @exchange_count()
  @asking.clear()
  @contacts[instrument].ask(proof_only(exchange), @settings.frames, edit @asking)
  request_size = wire.request_size(@asking)
  reply_size = wire.reply_size(@asking)
  asked_size = @asking.sum(piece => Int(piece.size))
  air = AirTimes { request: @air_times[request_size], reply: @air_times[reply_size] }
  sent = if is_lone {
    @traffic.send_alone(member, @contacts[instrument].is_in_doubt(), air, now)
  } else {
    @traffic.send_booked(member, air, now)
  }

  slot = sent else {
    @contacts[instrument].ask_again(proof_only(exchange), @asking)
    return none
  }

  record = Record {
    instrument,
    slot,
    fix_age: @contacts[instrument].fix.map(fix => slot.request.start - fix.taken),
    margin: slot.reply.size() - air.reply,
    asked_size,
  }

  @ledger.add(Exchange { record, member, reply_size, is_lone }, @asking)
  is_full = is_lone or @traffic.under_way.size() == max_under_way
  @room_from = if is_full { Int.max_value() } else { @traffic.sends.room_from() }
  @rota.end_turn(member, instrument)
  Order { exchange, instrument, slot, size: request_size }
}

pub fn Collector.exchange_count(self) -> Size { @traffic.exchange_count }

// Every exchange before the one that this returns is over.
pub fn Collector.first_under_way(self) -> Size {
  claim every entry in @traffic.under_way.entries() { result <= entry.value }

  @traffic.under_way.entries().min_by(entry => entry.value)?.value else @exchange_count()
}

pub fn Collector.forget_before(edit self, exchange: Size) {
  proved require every entry in @traffic.under_way.entries() { exchange <= entry.value }

  @ledger.forget_before(exchange)
}

pub fn Collector.request_of(self, exchange: Size) -> wire.Request {
  record = @ledger.record_of(exchange)
  wire.Request {
    address: u8(record.instrument),
    tag: tag_of(exchange),
    hold_ms: u32(record.slot.hold / ranging.millisecond),
    pieces: @ledger.pieces_of(exchange),
  }
}

// Returns the reply that the exchange's request asks for.
pub fn Collector.reply_of(self, exchange: Size) -> Reply {
  claim @traffic.log.plans.get(exchange) is some(plan)
    and result.hold == plan.slot.hold
    and result.air_time == plan.air_time

  record = @ledger.record_of(exchange)
  size = @ledger.exchange(exchange).reply_size
  Reply { hold: record.slot.hold, size, air_time: record.slot.reply.size() - record.margin }
}

// Tags repeat, but only long after an exchange is over.
pub fn tag_of(exchange: Size) -> u16 { u16.wrap(exchange) }

// Returns when to call `expire` and `plan` if nothing is heard, or none if the collection is over.
pub fn Collector.next_wake(self, now: Micros) -> Micros? {
  if @traffic.is_idle() { return none }

  var wake = @traffic.under_way.first_key()
  if now < @room_from { return min(wake, @room_from) }
  for send in @traffic.sends.latest {
    wake = min(wake, if send.start > now { send.start } else { wake })
  }

  wake
}

// Returns the exchange that a reply seems to answer, to pass to `hear`. A reply that can't be
// matched to a request is dropped.
pub fn Collector.match_reply(self, head: wire.ReplyHead, time: Span) -> Match? {
  claim if result is some(matched) {
    @is_waiting_for(matched) and wire.are_in_order(@ledger.asked_in(matched.exchange))
  }

  waiting = @traffic.under_way.entries()
  at = try waiting.find_where(entry => @is_answered_by(entry.value, head, time))
  Match { exchange: waiting[at].value, at }
}

pub spec fn Collector.is_waiting_for(self, matched: Match) -> Bool {
  @traffic.under_way.entries().get(matched.at) is some(entry) and entry.value == matched.exchange
}

// Takes in a reply that arrived during `time`. `lost` has the frames that failed their checks.
pub fn Collector.hear(edit self, matched: Match, time: Span, log: LogStatus, lost: [Span]) {
  proved require @is_waiting_for(matched),
    wire.are_parts_of(lost, @ledger.asked_in(matched.exchange))

  // Just the bytes that were asked for, and weren't lost, are added to those that were collected.
  // None is dropped, unless this reply restarts its log.
  spec answered = (old @ledger).record_of(matched.exchange)
  spec asked = (old @ledger).asked_in(matched.exchange)
  claim @contacts.size == old @contacts.size and every instrument, was in old @contacts {
    restarts = instrument == answered.instrument
      and was.download is none
      and (log.has_changed or log.size < was.held.size)
    @contacts[instrument].is_restarted == (was.is_restarted or restarts) and every offset: Int {
      has_come = instrument == answered.instrument
        and wire.is_among(asked, offset)
        and not any frame in lost { frame.has(offset) }
      @contacts[instrument].has_byte(offset)
        == ((was.has_byte(offset) and not restarts) or has_come)
    }
  }

  // A log's size, and so its tail, is fixed by its first reply.
  claim @contacts.size == old @contacts.size and every instrument, was in old @contacts {
    is_first = instrument == answered.instrument and was.download is none
    @contacts[instrument].download?.size
      == if is_first { some(log.size) } else { was.download?.size }
  }

  Match { exchange, at } = matched
  member = @ledger.exchange(exchange).member
  record = @ledger.record_of(exchange)
  edit contact = @contacts[record.instrument]
  contact.fix = @traffic.hear(at, member, record.slot, time)
  var received = 0
  if edit contact.download is some(download) {
    received = download.receive(proof_only(exchange), record.asked_size, lost)
  } else {
    contact.start_download(log, @settings.tail)
  }

  is_fruitful = received > 0 or record.asked_size == 0
  @ledger.note_reply(exchange, time.start, received)
  if received > 0 {
    @progress = Progress { size: @progress.size + received, time: time.end }
  }

  @close(exchange, is_fruitful)
}

// Gives up on each reply whose window has passed, so that its frames are planned again.
pub fn Collector.expire(edit self, now: Micros) {
  while @traffic.is_overdue(now) { @expire_first(now) }
}

fn Collector.expire_first(edit self, now: Micros) {
  proved require @traffic.is_overdue(now)

  exchange = @traffic.expire(now)
  instrument = @ledger.record_of(exchange).instrument
  @contacts[instrument].ask_again(proof_only(exchange), @ledger.pieces_of(exchange))
  @close(exchange, is_fruitful: false)
}

fn Collector.close(edit self, exchange: Size, is_fruitful: Bool) {
  @room_from = @traffic.sends.room_from()

  is_lone = @ledger.exchange(exchange).is_lone
  instrument = @ledger.record_of(exchange).instrument
  edit contact = @contacts[instrument]
  contact.count_exchange(is_fruitful, is_lone, @settings.tries)
  if not contact.has_work() and not @awaits_reply_from(instrument) {
    @rota.free_place(@contacts, @traffic)
  }
}

fn Collector.awaits_reply_from(self, instrument: Size) -> Bool {
  @traffic.under_way.entries().any(entry => @ledger.record_of(entry.value).instrument == instrument)
}

// A lone exchange ends as soon as its reply comes, however wide its window. So it's the cheaper way
// to renew a fix whose margin would waste much of the group's longest round trip.
fn Collector.needs_lone_exchange(self, contact: Contact, now: Micros) -> Bool {
  fix = contact.fix else return true
  if @settings.pacing is :one_at_a_time or contact.is_in_doubt() { return true }

  // The reply may come after all that are booked, and booking it only pays if another can follow.
  turn = max(now, @traffic.under_way.entries().last()?.key else now)
  age = turn + 2 * @full_reply - fix.taken

  // A window has a margin at both ends, for each of two legs. The instrument's own trip is usually
  // enough to settle it.
  waste = 4 * ranging.margin(@settings.conditions.drift, age)
  waste > fix.travel.longest and waste > @longest_round_trip() / 2
}

fn Collector.longest_round_trip(self) -> Micros {
  var longest = 0
  for member in @traffic.group {
    if @contacts[member].fix is some(fix) { longest = max(longest, 2 * fix.travel.longest) }
  }

  longest
}

fn Collector.is_answered_by(self, exchange: Size, head: wire.ReplyHead, time: Span) -> Bool {
  record = @ledger.record_of(exchange)
  head.tag == tag_of(exchange)
    and head.address == record.instrument
    and time.start >= record.slot.request.end + record.slot.hold
}

pub proof fn idle_collector_is_settled(ship: Collector) {
  require ship.traffic.is_idle()
  claim every contact in ship.contacts { contact.is_settled() } by {
    if contact.download is some(log) { download.is_settled_with_no_requests(log) }
  }
}
