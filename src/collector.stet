// The ship's side of a collection: whom to ask for what, and what to do about losses. All that it
// learns of the sea is the bytes that it hears, and when.
import ./download { Download }
import ./modem
import ./places { Place }
import ./ranging { Fix, Micros }
import ./spans { Span }
import ./timetable { AirTimes, Conditions, Slot }
import ./wire { Piece }

// Instruments take turns in a group of this many. In a larger one, fixes would grow old between
// turns.
const group_size = 8

// After this many misses in a row, the instrument may not be where its fix says.
const misses_before_doubt = 3

pub type FrameCount = u8 where 1 <= it <= 64
pub type Tries = Int where it >= 1

pub data Settings {
  conditions: Conditions,
  bit_rate: modem.BitRate,
  reach: Micros,
  frames: FrameCount,  // The most in one reply.
  tries: Tries,
  ship_time: Micros,
}

// What the ship knows of one instrument. It has a fix and a download from its first reply on.
pub data Contact {
  place: Place,
  fix: Fix? = none,
  download: Download? = none,
  misses: Int = 0,  // Exchanges in a row that brought nothing.
  is_given_up: Bool = false,
}

// A request for the modem to transmit.
pub data Order { instrument: Size, slot: Slot, packet: List<u8> }

type Exchange { instrument: Size, tag: u16, pieces: List<Piece>, slot: Slot }

pub type Collector {
  settings: Settings,
  pub readonly contacts: List<Contact>,
  pub readonly collected_size: Int = 0,
  under_way: List<Exchange> = [],
  group: List<Size> = [],
  last_asked: Int = -1,
  next_tag: u16 = 0,
  quiet_from: Micros = 0,  // This only holds while nothing is under way.
}

pub fn Collector.new(settings: Settings, moorings: [Place]) -> Collector {
  require moorings.size <= wire.max_instruments

  Collector { settings, contacts: moorings.map(place => Contact { place }) }
}

// Returns a request to send, or none if there's nothing to do until the next event.
pub fn Collector.plan(edit self, now: Micros) -> Order? {
  // No reply is asked for that could end after the ship has to leave.
  claim if result is some(order) { order.slot.reply.end <= old @settings.ship_time }

  if not @under_way.is_empty() { return none }
  @regroup()
  instrument = try @next_turn()

  pieces = @contacts[instrument].ask(@settings.frames)
  start = max(now, @quiet_from)
  fix = @contacts[instrument].lone_fix(@settings, start)
  slot = timetable.lone_slot(@settings.conditions, fix, @settings.air_times(pieces), start)
  if slot.reply.end > @settings.ship_time {
    @contacts[instrument].ask_again(pieces)
    return none
  }

  request = wire.Request {
    address: u8(instrument),
    tag: @next_tag,
    hold_ms: u32(slot.hold / ranging.millisecond),
    pieces,
  }

  packet = wire.encode_request(request)
  @under_way.push(Exchange { instrument, tag: @next_tag, pieces, slot })
  @next_tag = @next_tag +% 1
  @last_asked = instrument
  Order { instrument, slot, packet }
}

// Returns when to call `expire` and `plan` if nothing is heard, or none if the collection is over.
pub fn Collector.next_wake(self) -> Micros? {
  @under_way.min_by(exchange => exchange.slot.reply.end)?.slot.reply.end
}

// Takes in a packet that arrived during `time`. One that can't be matched to a request is dropped.
pub fn Collector.hear(edit self, time: Span, packet: [u8]) {
  head = wire.decode_reply_head(packet) else return
  at = @under_way.find_where(exchange => exchange.is_answered_by(head, time)) else return
  exchange = @under_way.remove(at)

  edit contact = @contacts[exchange.instrument]
  contact.fix = Fix.from_round_trip(exchange.slot.request.end, exchange.slot.hold, time.start)
  var received = 0
  if edit contact.download is some(download) {
    wire.read_frames(packet, head.address, exchange.pieces, (frame, contents) => {
      if contents is some(bytes) {
        download.store(frame.start, bytes)
        received += bytes.size
      } else {
        download.ask_again(frame)
      }
    })
  } else {
    contact.download = Download(head.log_size)
  }

  @collected_size += received
  @close(exchange, is_fruitful: received > 0 or exchange.pieces.is_empty(), now: time.end)
}

// Gives up on each reply whose window has passed, so that its frames are planned again.
pub fn Collector.expire(edit self, now: Micros) {
  while @under_way.find_where(exchange => exchange.slot.reply.end <= now) is some(at) {
    exchange = @under_way.remove(at)
    @contacts[exchange.instrument].ask_again(exchange.pieces)
    @close(exchange, is_fruitful: false, now: now)
  }
}

fn Collector.close(edit self, exchange: Exchange, is_fruitful: Bool, now: Micros) {
  @quiet_from = timetable.quiet_after(@settings.conditions, now)
  edit contact = @contacts[exchange.instrument]
  contact.misses = if is_fruitful { 0 } else { contact.misses + 1 }
  contact.is_given_up = contact.misses >= @settings.tries
}

// Every instrument is measured before any log is fetched, so that all the sizes are known even if
// time runs out.
fn Collector.regroup(edit self) {
  @group.clear()
  if @contacts.find_where(contact => contact.fix is none and contact.has_work()) is some(unheard) {
    @group.push(unheard)
    return
  }

  for instrument, contact in @contacts {
    if @group.size == group_size { break }
    if contact.has_work() { @group.push(instrument) }
  }
}

fn Collector.next_turn(self) -> Size? {
  @group.first_where(instrument => instrument > @last_asked and @contacts[instrument].has_work())
    else @group.first_where(instrument => @contacts[instrument].has_work())
}

fn Exchange.is_answered_by(self, head: wire.ReplyHead, time: Span) -> Bool {
  head.tag == @tag and head.address == @instrument and time.start >= @slot.request.end + @slot.hold
}

fn Settings.air_times(self, pieces: [Piece]) -> AirTimes {
  AirTimes {
    request: modem.air_time(wire.request_size(pieces), @bit_rate),
    reply: modem.air_time(wire.reply_size(pieces), @bit_rate),
  }
}

fn Contact.has_work(self) -> Bool {
  not @is_given_up
    and (@download is none or (@download is some(download) and download.has_unasked()))
}

// Until its log's size is known, an instrument is asked for no pieces, which just measures it.
fn Contact.ask(edit self, frames: FrameCount) -> List<Piece> {
  if edit @download is some(download) { download.ask(frames) } else { [] }
}

fn Contact.ask_again(edit self, pieces: [Piece]) {
  if edit @download is some(download) {
    for piece in pieces { download.ask_again(piece.span()) }
  }
}

// Returns the fix to wait by, for an exchange that has the water to itself.
fn Contact.lone_fix(self, settings: Settings, now: Micros) -> Fix {
  if @fix is some(fix)
      and @misses < misses_before_doubt
      and fix.travel_until(now, settings.conditions.drift).longest < settings.reach {
    fix
  } else {
    Fix.within_reach(now, settings.reach)
  }
}
