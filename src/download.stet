// How much of one log the ship has, and which parts of it are still to be asked for.
import ./backlog { Backlog }
import ./byte_states { State, marked }
import ./held { Held }
import ./spans { Span, Spans }
import ./wire { Piece, are_in_order, are_parts_of, is_among }

// How many bytes at the end of each log are wanted. The most is all of any log.
pub type TailSize = Int where 1 <= it <= wire.max_log_size

pub type Download {
  pub readonly size: u32,
  pub readonly tail_start: ProofOnly<Int>,
  pub readonly collected_size: Int = 0,
  backlog: Backlog,
  skipped: Spans,
  pub readonly states: ProofOnly<List<State>>,
  // What each exchange that's under way has asked for.
  requests: ProofOnly<SpecMap<Size, List<Piece>>> = proof_only(SpecMap()),
}
  // Each byte is in just one state, and the count, the backlog and the requests all agree with it.
  claim @states.size == @size, @backlog.size == @size
  claim @collected_size == @states.count(state => state is :collected)
  claim every offset, state in @states { (state is :unasked) == @backlog.has(offset) }
  claim every offset: Int {
    (@states.get(offset) is some(:skipped)) == @skipped.has(offset)
  }
  claim every exchange: Size {
    pieces = @asked_by(exchange)
    are_in_order(pieces)
      and (every piece in pieces { piece.end() <= @backlog.fresh })
      and every offset, state in @states {
        (state == :under_way(exchange)) == is_among(pieces, offset)
      }
  }

  // Just the missing bytes before the tail are skipped, so none of those is ever under way.
  claim every offset, state in @states {
    (state is :skipped) == (offset < @tail_start and state is not :collected)
  }

pub spec fn Download.asked_by(self, exchange: Size) -> [Piece] { @requests.get(exchange) else [] }

pub spec fn Download.has_byte(self, offset: Int) -> Bool { @states.get(offset) is some(:collected) }

// Whether no byte is under way.
pub spec fn Download.is_settled(self) -> Bool {
  every state in @states { state is not :under_way(_) }
}

pub proof fn is_settled_with_no_requests(download: Download) {
  require every exchange: Size { download.asked_by(exchange).is_empty() }
  claim download.is_settled()
}

// The bytes that are held count as collected from the start, even those before the tail.
pub fn Download.new(
  size: u32,
  held: Held = Held.nothing(),
  tail: TailSize = wire.max_log_size,
) -> Download {
  proved require held.size <= size
  claim result.size == size,
    result.tail_start == max(Int(size) - tail, 0),
    every offset, state in result.states {
      state
        == if held.has(offset) {
          :collected
        } else if offset + tail < size {
          :skipped
        } else {
          :unasked
        }
    }

  claim every exchange: Size { result.asked_by(exchange).is_empty() }

  tail_start = max(Int(size) - tail, 0)
  var gaps = held.gaps(size)
  var collected_size = Int(size)
  spec var states = range_list(0, size).map(_ => State.collected)
  for done, gap in gaps.items {
    invariant states.size == size, collected_size == states.count(state => state is :collected)
    invariant every offset, state in states {
      in_gap = if offset < tail_start { State.skipped } else { :unasked }
      state == if any i in 0..done { gaps.items[i].has(offset) } { in_gap } else { :collected }
    }

    collected_size -= gap.size()
    spec cut = tail_start.clamp(gap.start, gap.end)
    spec states = byte_states.filled(states, gap.start, cut, :skipped)
    spec states = byte_states.filled(states, cut, gap.end, :unasked)
  }

  skipped = gaps.take_before(tail_start)
  Download {
    size,
    tail_start: proof_only(tail_start),
    collected_size,
    backlog: Backlog(size, gaps),
    skipped,
    states: proof_only(states),
  }
}

pub fn Download.is_complete(self) -> Bool {
  claim result == every state in @states { state is :collected }

  @collected_size == @size
}

pub fn Download.has_tail(self) -> Bool {
  proved require @is_settled()
  claim result == every offset, state in @states { offset < @tail_start or state is :collected }

  not @has_unasked()
}

pub fn Download.has_unasked(self) -> Bool {
  claim result == any state in @states { state is :unasked }

  not @backlog.is_empty()
}

pub fn Download.skipped_or_unasked(self) -> Spans {
  claim every offset: Int {
    result.has(offset) == (@states.get(offset) is some(:skipped | :unasked))
  }

  @backlog.added_to(@skipped)
}

pub fn Download.missing(self) -> Spans {
  proved require @is_settled()
  claim every offset: Int {
    result.has(offset) == (0 <= offset < @size and not @has_byte(offset))
  }

  @skipped_or_unasked()
}

// Adds the earliest frames that haven't been asked for.
pub fn Download.ask(
  edit self,
  exchange: ProofOnly<Size>,
  max_frames: u8,
  edit pieces: List<Piece>,
) {
  proved require @asked_by(exchange).is_empty()
  claim pieces == old pieces + @asked_by(exchange), @keeps_other_requests(old self, exchange)
  claim if max_frames > 0 and (old self).has_unasked() { pieces.size > old pieces.size }
  claim every offset, state in old @states {
    if is_among(@asked_by(exchange), offset) { state is :unasked } else { @states[offset] == state }
  }

  @backlog.take_frames(max_frames, edit pieces)

  spec asked = pieces[old pieces.size..]
  @states = proof_only(marked(@states, asked, :under_way(exchange)))
  @requests = proof_only(@requests.with_entry(exchange, asked))
}

pub spec fn Download.keeps_other_requests(self, before: Download, exchange: Size) -> Bool {
  every other: Size {
    other == exchange or @asked_by(other) == before.asked_by(other)
  }
}

// Takes back all the pieces of an exchange that brought nothing.
pub fn Download.ask_again(edit self, exchange: ProofOnly<Size>, pieces: [Piece]) {
  proved require pieces == @asked_by(exchange)
  claim @asked_by(exchange).is_empty(), @keeps_other_requests(old self, exchange)
  claim every offset, state in old @states {
    @states[offset] == if is_among(pieces, offset) { :unasked } else { state }
  }

  for done, piece in pieces {
    invariant every offset: Int {
      @backlog.has(offset) == ((old self).backlog.has(offset) or is_among(pieces[..done], offset))
    }

    @backlog.put_back(piece.span())
  }

  @states = proof_only(marked(@states, pieces, :unasked))
  @requests = proof_only(@requests.without(exchange))
}

// Takes in a reply, apart from its lost frames. Returns how many bytes it brought.
pub fn Download.receive(
  edit self,
  exchange: ProofOnly<Size>,
  asked_size: Int,
  lost: [Span],
) -> Int {
  spec asked = (old self).asked_by(exchange)
  proved require asked_size == asked.sum(piece => Int(piece.size)), are_parts_of(lost, asked)
  claim @asked_by(exchange).is_empty(), @keeps_other_requests(old self, exchange)
  claim result == @collected_size - old @collected_size

  // Just the bytes that came are collected, and the lost ones are to be asked for again.
  claim every offset, state in old @states {
    @states[offset] == state.after_reply(asked, lost, offset)
  }

  // The proof takes the whole reply to have come, and then takes back each lost frame.
  var received = asked_size
  spec var states = marked(@states, asked, :collected)
  for done, frame in lost {
    invariant states.size == @size
    invariant @collected_size + received == states.count(state => state is :collected)
    invariant every offset, state in states {
      state == @states[offset].after_reply(asked, lost[..done], offset)
        and (state is :unasked) == @backlog.has(offset)
    }

    prove every offset in frame.start..frame.end { states[offset] is :collected }
    @backlog.put_back(frame)
    received -= frame.size()
    spec states = byte_states.filled(states, frame.start, frame.end, :unasked)
  }

  @collected_size += received
  @states = proof_only(states)
  @requests = proof_only(@requests.without(exchange))
  if @is_complete() { @backlog.free_memory() }
  received
}
