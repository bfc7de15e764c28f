// How much of one log the ship has, and which parts of it are still to be asked for.
import ./backlog { Backlog }
import ./spans { Span, Spans }
import ./wire { Piece }

pub type Download { pub readonly size: u32, pub readonly collected_size: Int = 0, backlog: Backlog }

pub fn Download.new(size: u32) -> Download { Download { size, backlog: Backlog(size) } }

pub fn Download.is_complete(self) -> Bool { @collected_size == @size }

pub fn Download.has_unasked(self) -> Bool { not @backlog.is_empty() }

// Once no exchange is under way, this is all that's missing.
pub fn Download.unasked(self) -> Spans { @backlog.spans() }

pub fn Download.ask(edit self, max_frames: u8, edit pieces: List<Piece>) {
  @backlog.take_frames(max_frames, edit pieces)
}

// Takes back a part that was asked for and didn't come.
pub fn Download.ask_again(edit self, lost: Span) { @backlog.put_back(lost) }

// Counts bytes that were asked for, and have come.
pub fn Download.receive(edit self, size: Int) {
  @collected_size += size
  if @is_complete() { @backlog.free_memory() }
}
