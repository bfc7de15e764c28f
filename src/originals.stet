// The instruments' own logs. The simulation needs only their sizes, so a large one is left on the
// disk, and read a chunk at a time.
import io
import ./spans { Span }
import ./wire

const chunk_size = 64 * 1024

pub type Original = held(List<u8>) | on_disk(path: Path, first_seen: io.Stat)

// This tells a log that can't be read from a copy that can't be written.
pub data Unreadable { error: io.Error }

// A pipe can't be read twice, and a small file may be one whose size isn't what it says.
pub fn Original.open(path: Path) -> Original {
  stat = io.stat(path)
  if stat is some(file) and file.kind is :file and chunk_size < file.size <= wire.max_log_size {
    _ = io.open(path)
    :on_disk(path, file)
  } else {
    :held(io.read(path, max_bytes: wire.max_log_size))
  }
}

pub fn Original.size(self) -> u32 {
  match self {
    :held(bytes) => u32(bytes.size)
    :on_disk(_, first_seen) => u32(first_seen.size)
  }
}

// Fails unless the whole log can be read.
pub fn Original.check(self) {
  @read([], _ => {})
}

// Passes on the whole log, with zeros in the holes, which have to be in order.
pub fn Original.read(self, holes: [Span], add: fn([u8]) fails io.Error) {
  match self {
    :held(bytes) => {
      var chunk = copy bytes
      blank(edit chunk, 0, holes)
      add(chunk)
    }
    :on_disk(path, first_seen) => {
      file = io.open(path) catch error { fail Unreadable { error } }
      var buffer = List.filled(chunk_size, u8(0))
      for offset in 0..first_seen.size by chunk_size {
        edit chunk = buffer.first_items(first_seen.size - offset)
        size = file.read_at(offset, edit chunk) catch error { fail Unreadable { error } }
        if size < chunk.size { fail Unreadable { error: file.error(:changed) } }
        blank(edit chunk, offset, holes)
        add(chunk)
      }

      stat = file.stat() catch error { fail Unreadable { error } }
      if has_changed(first_seen, stat) { fail Unreadable { error: file.error(:changed) } }
    }
  }
}

// As in `io.read`, a file that has grown is taken to have been added to.
fn has_changed(before: io.Stat, after: io.Stat) -> Bool {
  not after.is_same_file(before) or (after.size <= before.size and after != before)
}

fn blank(edit chunk: [u8], offset: Int, holes: [Span]) {
  for hole in holes[holes.partition_point(passed => passed.end <= offset)..] {
    if hole.start >= offset + chunk.size { break }
    chunk[max(hole.start - offset, 0)..min(hole.end - offset, chunk.size)].fill(0)
  }
}
