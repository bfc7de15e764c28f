// The ship's records of its exchanges, and the pieces that each asked for. Exchanges are numbered
// from 0, and keep their numbers when earlier ones are forgotten.
import ./ranging { Micros }
import ./spans { Span }
import ./windows { Slot }
import ./wire { Piece }

// How an exchange was planned, and how it went.
pub data Record {
  instrument: Size,
  slot: Slot,
  fix_age: Micros?,  // At the send time. It's none if the instrument hadn't been measured.
  margin: Micros,    // How much longer the reply's window is than the reply.
  asked_size: Int,
  heard: Micros? = none,
  received_size: Int = 0,
}

// Records in the order that they were planned. None that's still to come was sent before
// `complete_until`.
pub data Records { items: List<Record>, complete_until: Micros }

// `member` is its instrument's place in the group, which only changes while nothing is under way.
pub data Exchange { record: Record, member: Size, reply_size: Int, is_lone: Bool }

// `pieces` is where the exchange's pieces are in the ledger's one list of them.
type Row { exchange: Exchange, pieces: Span }

pub type Ledger { pub readonly forgotten: Size = 0, rows: List<Row> = [], pieces: List<Piece> = [] }
  claim every j, later in @rows {
    0 <= later.pieces.start <= later.pieces.end <= @pieces.size
      and every i in 0..j { @rows[i].pieces.start <= later.pieces.start }
  }

pub fn Ledger.new() -> Ledger { Ledger {} }

// This includes those that have been forgotten.
pub spec fn Ledger.count(self) -> Int { @forgotten + @rows.size }

pub spec fn Ledger.has(self, number: Int) -> Bool { @forgotten <= number < @count() }

fn Ledger.index_of(self, number: Size) -> Int { number - @forgotten }

pub fn Ledger.exchange(self, number: Size) -> read Exchange { @rows[@index_of(number)].exchange }

pub fn Ledger.record_of(self, number: Size) -> read Record { @exchange(number).record }

pub fn Ledger.pieces_of(self, number: Size) -> [Piece] {
  claim result == @asked_in(number)

  place = @rows[@index_of(number)].pieces
  @pieces[place.start..place.end]
}

pub spec fn Ledger.asked_in(self, number: Size) -> [Piece] {
  place = @rows.get(@index_of(number))?.pieces else return []
  @pieces[place.start..place.end]
}

pub fn Ledger.add(edit self, exchange: Exchange, pieces: [Piece]) {
  start = @pieces.size
  @pieces.extend(pieces)
  @rows.push(Row { exchange, pieces: Span { start, end: @pieces.size } })
}

pub fn Ledger.note_reply(edit self, number: Size, heard: Micros, received_size: Int) {
  edit record = @rows[@index_of(number)].exchange.record
  record.heard = heard
  record.received_size = received_size
}

// Returns the records that `forget_before` would drop, in the memory of `items`.
pub fn Ledger.records_before(self, number: Size, now: Micros, take items: List<Record>) -> Records {
  count = @index_of(number)
  var complete_until = now
  for later in @rows[count..] {
    complete_until = min(complete_until, later.exchange.record.slot.request.start)
  }

  items.clear()
  items.reserve_exact(count.round_up(64))
  for earlier in @rows[..count] { items.push(earlier.exchange.record) }
  Records { items, complete_until }
}

pub fn Ledger.forget_before(edit self, number: Size) {
  @rows.remove_range(0, @index_of(number))
  @forgotten = number
  first_piece = @rows.first()?.pieces.start else @pieces.size
  @pieces.remove_range(0, first_piece)
  for edit kept in @rows { kept.pieces = kept.pieces.later(-first_piece) }
}
