// The parts of one log that are still to be asked for.
import ./sorted_queue { SortedQueue }
import ./spans { Span, Spans }
import ./wire { Piece, are_in_order, is_among }

// The gaps may be many, so they're kept apart from `lost`, which is only quick while it's short.
pub type Backlog {
  pub readonly size: u32,                  // The whole log's.
  gaps: Spans,                             // All that was to be asked for at first.
  pub readonly fresh: u32 = 0,             // Nothing from this offset on has been asked for yet.
  next_gap: Size = 0,                      // The first that ends after `fresh`.
  lost: SortedQueue<Int> = SortedQueue(),  // The end of each part to ask for again, by its start.
} where fresh <= size
  claim @gaps.is_within(@size), @next_gap <= @gaps.items.size
  claim every i, gap in @gaps.items { (i < @next_gap) == (gap.end <= @fresh) }
  claim every part in @lost.entries() { 0 <= part.key < part.value <= @fresh }
  claim every j, later in @lost.entries() {
    every i in 0..j { @lost.entries()[i].value <= later.key }
  }

pub fn Backlog.new(size: u32, take gaps: Spans) -> Backlog {
  proved require gaps.is_within(size)
  claim result.size == size, every offset: Int { result.has(offset) == gaps.has(offset) }

  Backlog { size, gaps }
}

pub spec fn Backlog.has(self, offset: Int) -> Bool {
  (@fresh <= offset and @gaps.has(offset))
    or any part in @lost.entries() { part.key <= offset < part.value }
}

pub fn Backlog.is_empty(self) -> Bool {
  claim result == every offset in 0..Int(@size) { not @has(offset) }

  prove @lost.is_empty() or @has(@lost.entries()[0].key)
  prove if @gaps.items.get(@next_gap) is some(gap) { @has(gap.end - 1) }
  @next_gap == @gaps.items.size and @lost.is_empty()
}

// This is only quick if the spans that it's given come before the backlog's.
pub fn Backlog.added_to(self, take all: Spans) -> Spans {
  claim every offset: Int {
    result.has(offset) == ((old all).has(offset) or @has(offset))
  }

  for part in @lost.entries() { all.add(Span { start: part.key, end: part.value }) }

  for gap in @gaps.items[@next_gap..] { all.add(Span { ..gap, start: max(gap.start, @fresh) }) }
  all
}

// Moves the earliest frames to `pieces`, so a loss is mended before new ground.
pub fn Backlog.take_frames(edit self, max_frames: u8, edit pieces: List<Piece>) {
  claim (old pieces).is_prefix_of(pieces), @has_given(old self, pieces[old pieces.size..])
  claim if max_frames > 0 and not (old self).is_empty() { pieces.size > old pieces.size }

  first_piece = pieces.size
  var room = Int(max_frames) * wire.frame_size
  while room > 0 and not @is_empty() {
    invariant (old pieces).is_prefix_of(pieces), @has_given(old self, pieces[first_piece..])

    piece = if @lost.is_empty() { @take_fresh(room) } else { @take_lost(room) }
    add_piece(edit pieces, first_piece, piece)
    room -= Int(piece.size).round_up(wire.frame_size)
  }
}

// Whether just these pieces have left the backlog, and they were the first in it.
pub spec fn Backlog.has_given(self, before: Backlog, given: [Piece]) -> Bool {
  are_in_order(given)
    and before.fresh <= @fresh
    and (every piece in given { piece.end() <= @fresh })
    and (every piece in given {
      every part in @lost.entries() { piece.end() <= part.key }
    })
    and every offset: Int {
      before.has(offset) == (@has(offset) or is_among(given, offset))
    }
}

inline fn Backlog.take_lost(edit self, room: Int) -> Piece {
  proved require room > 0
  claim result.size > 0, result.end() <= @fresh, result.offset == (old self).lost.entries()[0].key
  claim every part in @lost.entries() { result.end() <= part.key }
  claim every offset: Int {
    (old self).has(offset) == (@has(offset) or result.has(offset))
  }

  part = @lost.remove(0)
  size = min(part.value - part.key, room)
  if part.key + size < part.value { @lost.add(part.key + size, part.value) }
  Piece { offset: u32(part.key), size: u16(size) }
}

inline fn Backlog.take_fresh(edit self, room: Int) -> Piece {
  proved require room > 0
  claim result.size > 0, old @fresh <= result.offset, result.end() == @fresh
  claim every offset: Int {
    (old self).has(offset) == (@has(offset) or result.has(offset))
  }

  gap = @gaps.items[@next_gap]
  start = max(gap.start, @fresh)
  size = min(gap.end - start, room)
  @fresh = u32(start + size)
  if @fresh == gap.end { @next_gap += 1 }
  Piece { offset: u32(start), size: u16(size) }
}

// Pieces of one request that touch are joined.
inline fn add_piece(edit pieces: List<Piece>, first_piece: Size, piece: Piece) {
  spec before = (old pieces)[first_piece..]
  proved require first_piece <= pieces.size, are_in_order(before), piece.size > 0
  proved require every earlier in before { earlier.end() <= piece.offset }
  claim pieces.size > first_piece, pieces[..first_piece] == (old pieces)[..first_piece]
  claim are_in_order(pieces[first_piece..])
  claim every each in pieces[first_piece..] { each.end() <= piece.end() }
  claim every offset: Int {
    is_among(pieces[first_piece..], offset) == (is_among(before, offset) or piece.has(offset))
  }

  if pieces.size > first_piece and pieces[pieces.size - 1].span().end == piece.offset {
    pieces[pieces.size - 1].size += piece.size
  } else {
    pieces.push(piece)
  }
}

pub fn Backlog.put_back(edit self, part: Span) {
  proved require 0 <= part.start < part.end <= @fresh
  proved require every offset in part.start..part.end { not @has(offset) }
  claim every offset: Int { @has(offset) == ((old self).has(offset) or part.has(offset)) }

  // Two parts that overlapped would share the later one's start.
  prove not @has(part.end - 1)
  prove every other in @lost.entries() { not part.overlaps(other.key, other.value) } by {
    prove not (part.has(max(part.start, other.key)) and @has(max(part.start, other.key)))
  }

  @lost.add(part.start, part.end)
}

pub fn Backlog.free_memory(edit self) {
  claim every offset: Int { @has(offset) == (old self).has(offset) }

  if @lost.is_empty() { @lost = SortedQueue() }
}
