// How much of one log the ship has, and which parts of it are still to be asked for.
import ./spans { Span, Spans }
import ./sorted_queue { SortedQueue }
import ./wire { Piece }

pub type Download {
  pub readonly size: u32,
  pub readonly collected_size: Int = 0,
  fresh: u32 = 0,                          // Nothing from this offset on has been asked for yet.
  lost: SortedQueue<Int> = SortedQueue(),  // The end of each part to ask for again, by its start.
} where fresh <= size

pub fn Download.new(size: u32) -> Download { Download { size } }

pub fn Download.is_complete(self) -> Bool { @collected_size == @size }

pub fn Download.has_unasked(self) -> Bool { @fresh < @size or not @lost.is_empty() }

// Once no exchange is under way, this is all that's missing.
pub fn Download.unasked(self) -> Spans {
  var unasked = Spans()
  for part in @lost.entries() { unasked.add(Span { start: part.key, end: part.value }) }
  if @fresh < @size { unasked.add(Span { start: @fresh, end: @size }) }
  unasked
}

// Adds the earliest frames that haven't been asked for, so a loss is mended before new ground.
pub fn Download.ask(edit self, max_frames: u8, edit pieces: List<Piece>) {
  first_piece = pieces.size
  var room = Int(max_frames) * wire.frame_size
  while room > 0 and not @lost.is_empty() {
    part = @lost.remove(0)
    size = min(part.value - part.key, room)
    if part.key + size < part.value { @lost.add(part.key + size, part.value) }
    add_piece(edit pieces, first_piece, Piece { offset: u32(part.key), size: u16(size) })
    room -= size.round_up(wire.frame_size)
  }

  size = u16(min(Int(@size - @fresh), room))
  if size > 0 {
    add_piece(edit pieces, first_piece, Piece { offset: @fresh, size })
  }

  @fresh += size
}

// Pieces of one request that touch are joined.
inline fn add_piece(edit pieces: List<Piece>, first_piece: Size, piece: Piece) {
  if pieces.size > first_piece and pieces[pieces.size - 1].span().end == piece.offset {
    pieces[pieces.size - 1].size += piece.size
  } else {
    pieces.push(piece)
  }
}

// Takes back a part that was asked for and didn't come.
pub fn Download.ask_again(edit self, lost: Span) {
  require lost.start < lost.end

  @lost.add(lost.start, lost.end)
}

// Counts bytes that were asked for, and have come.
pub fn Download.receive(edit self, size: Int) {
  @collected_size += size
  if @is_complete() { @lost = SortedQueue() }  // It was empty, and this frees its memory.
}
