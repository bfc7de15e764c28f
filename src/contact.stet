// What the ship knows of one instrument, and has of its log.
import ./download { Download, TailSize }
import ./held { Held }
import ./ranging { Fix }
import ./settings { FrameCount, Tries }
import ./wire { Piece }

// After this many misses in a row, the instrument may not be where its fix says.
const misses_before_doubt = 3

// An instrument has a fix and a download from its first reply on.
pub data Contact {
  fix: Fix? = none,
  download: Download? = none,
  held: Held = Held.nothing(),
  is_restarted: Bool = false,  // Its log had changed, so nothing is held any more.
  misses: Int = 0,             // Exchanges in a row that brought nothing.
  lone_misses: Int = 0,        // Those of them that had the water to themselves.
  is_given_up: Bool = false,
}

// What an instrument's first reply reveals of its log.
pub data LogStatus { size: u32, has_changed: Bool }

pub fn Contact.is_complete(self) -> Bool {
  claim result == @has_every_byte()

  @download is some(download) and download.is_complete()
}

pub fn Contact.has_tail(self) -> Bool {
  proved require @is_settled()
  claim result
    == (@download is some(download) and every offset in 0..Int(download.size) {
      offset < download.tail_start or download.has_byte(offset)
    })

  @download is some(download) and download.has_tail()
}

// An instrument that was never heard may have any number of bytes.
pub spec fn Contact.has_every_byte(self) -> Bool {
  @download is some(download)
    and every offset in 0..Int(download.size) { download.has_byte(offset) }
}

pub spec fn Contact.has_byte(self, offset: Int) -> Bool {
  if @download is some(download) { download.has_byte(offset) } else { @held.has(offset) }
}

pub spec fn Contact.is_settled(self) -> Bool {
  if @download is some(download) { download.is_settled() }
}

pub spec fn Contact.asked_by(self, exchange: Size) -> [Piece] {
  if @download is some(download) { download.asked_by(exchange) } else { [] }
}

spec fn Contact.keeps_other_requests(self, before: Contact, exchange: Size) -> Bool {
  every other: Size {
    other == exchange or @asked_by(other) == before.asked_by(other)
  }
}

pub fn Contact.start_download(edit self, log: LogStatus, tail: TailSize) {
  if log.has_changed or log.size < @held.size {
    @held = Held.nothing()
    @is_restarted = true
  }

  @download = Download(log.size, @held, tail)
}

// Many requests can be lost together for one cause, so only lone ones use up the tries.
pub fn Contact.count_exchange(edit self, is_fruitful: Bool, is_lone: Bool, tries: Tries) {
  @misses = if is_fruitful { 0 } else { @misses + 1 }
  @lone_misses = if is_fruitful { 0 } else { @lone_misses + Int(is_lone) }
  @is_given_up = @lone_misses >= tries
}

pub fn Contact.is_in_doubt(self) -> Bool { @misses >= misses_before_doubt }

pub fn Contact.is_to_be_fetched(self) -> Bool { @fix is not none and @has_work() }

pub fn Contact.has_work(self) -> Bool {
  not @is_given_up
    and (@download is none or (@download is some(download) and download.has_unasked()))
}

// Until its log's size is known, an instrument is asked for no pieces, which just measures it.
pub fn Contact.ask(
  edit self,
  exchange: ProofOnly<Size>,
  frames: FrameCount,
  edit pieces: List<Piece>,
) {
  proved require @asked_by(exchange).is_empty()
  claim pieces == old pieces + @asked_by(exchange), @keeps_other_requests(old self, exchange)

  if edit @download is some(download) { download.ask(exchange, frames, edit pieces) }
}

pub fn Contact.ask_again(edit self, exchange: ProofOnly<Size>, pieces: [Piece]) {
  proved require pieces == @asked_by(exchange)
  claim @asked_by(exchange).is_empty(), @keeps_other_requests(old self, exchange)

  if edit @download is some(download) { download.ask_again(exchange, pieces) }
}
