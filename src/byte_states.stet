// For proofs only: what has become of each byte of a log.
import ./spans { Span }
import ./wire { Piece, are_in_order, is_among }

// A skipped byte lies before the log's tail, and is never to be asked for.
pub type State = skipped | unasked | under_way(exchange: Size) | collected

// What a reply to these pieces, with these frames lost, makes of the byte at this offset.
pub spec fn State.after_reply(self, asked: [Piece], lost: [Span], offset: Int) -> State {
  if any frame in lost { frame.has(offset) } { return :unasked }
  if is_among(asked, offset) { :collected } else { self }
}

spec fn collected_in(states: [State]) -> Int { states.count(state => state is :collected) }

// The states, with each from `start` up to `end` replaced.
pub spec fn filled(states: [State], start: Int, end: Int, new: State) -> [State] {
  opaque

  require 0 <= start <= end <= states.size
  decreases end - start
  claim result.size == states.size
  claim every offset, state in states {
    result[offset] == if start <= offset < end { new } else { state }
  }

  claim if every offset in start..end { states[offset] is not :collected } {
    collected_in(result) - collected_in(states) == if new is :collected { end - start } else { 0 }
  }

  claim if new is not :collected and every offset in start..end { states[offset] is :collected } {
    collected_in(result) - collected_in(states) == start - end
  }

  if start == end {
    states
  } else {
    filled(states, start, end - 1, new).with_item_at(end - 1, new)
  }
}

// The states, with each that's in one of these pieces replaced.
pub spec fn marked(states: [State], pieces: [Piece], new: State) -> [State] {
  opaque

  require every piece in pieces { piece.end() <= states.size }
  claim result.size == states.size
  claim every offset, state in states {
    result[offset] == if is_among(pieces, offset) { new } else { state }
  }

  spec are_missing = every offset, state in states {
    not (is_among(pieces, offset) and state is :collected)
  }

  claim if are_in_order(pieces) and are_missing {
    collected_in(result) - collected_in(states)
      == if new is :collected { pieces.sum(piece => Int(piece.size)) } else { 0 }
  }

  last = pieces.last() else return states
  filled(marked(states, pieces[..pieces.size - 1], new), last.offset, last.end(), new)
}
