// The instruments' own logs, and an earlier visit's copies. The simulation needs only their sizes,
// so a large one is left on the disk, and read a chunk at a time.
import io
import ./fingerprint { Fingerprint, Rereading }
import ./spans { Spans }
import ./wire

const chunk_size = 64 * 1024

pub type LargeFile = Fingerprint where it.size() > chunk_size

pub type Original = in_memory(List<u8>) | on_disk(LargeFile)

// This tells a log that can't be read from a copy that can't be written.
pub data Unreadable { error: io.Error }

// A pipe can't be read twice, and a small file may be one whose size isn't what it says.
pub fn Original.open(path: Path) -> Original {
  stat = io.stat(path)
  if stat is some(file) and file.kind is :file and chunk_size < file.size <= wire.max_log_size {
    :on_disk(Fingerprint(path, file))
  } else {
    :in_memory(io.open(path).read_all(max_bytes: wire.max_log_size))
  }
}

pub fn Original.size(self) -> u32 {
  match self {
    :in_memory(bytes) => u32(bytes.size)
    :on_disk(file) => u32(file.size())
  }
}

// Fails if the log can't be read again, or has been cut, replaced or altered since it was opened.
// One that's in memory always passes.
pub fn Original.check(self) {
  @read(Spans(), _ => {})
}

// Whether this log is at least as long as an earlier copy, and the same outside that one's holes.
pub fn Original.continues(self, earlier: Original, holes: Spans) -> Bool {
  claim never uses files except [files.read]
  claim every log: List<u8>, saved: List<u8> {
    if succeeds and @holds(log) and earlier.holds(saved) {
      result
        == (log.size >= saved.size
          and every offset, byte in saved { holes.has(offset) or byte == log[offset] })
    }
  }

  if @size() < earlier.size() { return false }

  var done = 0
  while done < earlier.size() {
    invariant 0 <= done <= earlier.size()
    invariant every log: List<u8>, saved: List<u8> {
      if @holds(log) and earlier.holds(saved) {
        every offset in 0..done { holes.has(offset) or saved[offset] == log[offset] }
      }
    }

    size = min(earlier.size() - done, chunk_size)
    if @excerpt(done, size, holes) != earlier.excerpt(done, size, holes) { return false }
    done += size
  }

  true
}

spec fn Original.holds(self, contents: [u8]) -> Bool {
  match self {
    :in_memory(bytes) => contents == bytes
    :on_disk(file) => contents.size == file.size() and io.holds(file.path.display(), contents)
  }
}

fn Original.excerpt(self, offset: Int, size: Size, holes: Spans) -> List<u8> {
  var chunk = match self {
    :in_memory(bytes) => copy bytes[offset..offset + size]
    :on_disk(file) =>
      io.open(file.path).read_exact(offset, size) else fail io.error(file.path, :changed)
  }

  blank(edit chunk, offset, holes)
  chunk
}

// Passes on the whole log, with zeros in the holes. It refuses the same files as `check`, but may
// only do so after the last chunk, so no chunk can be trusted until it has returned.
pub fn Original.read(self, holes: Spans, add: fn([u8]) fails io.Error) {
  // The chunks follow one another, from the log's first byte to its last.
  claim before pass_on(offset, _, _) { has_passed_on(offset) }
  claim if succeeds {
    match self {
      :in_memory(bytes) => has_passed_on(bytes.size)
      :on_disk(file) => has_passed_on(file.size())
    }
  }

  // Each chunk has the original's bytes, if nothing changes the file meanwhile.
  claim before pass_on(offset, chunk, _) {
    match self {
      :in_memory(bytes) => is_copied(chunk, bytes, offset, holes)
      :on_disk(file) => every contents: List<u8> {
        if io.holds(file.path.display(), contents) { is_copied(chunk, contents, offset, holes) }
      }
    }
  }

  match self {
    :in_memory(bytes) => {
      var chunk = copy bytes
      blank(edit chunk, 0, holes)
      pass_on(0, chunk, add)
    }
    :on_disk(file) => {
      var reading = or_unreadable(() => Rereading(file))
      var buffer = List.filled(chunk_size, u8(0))
      for offset in 0..file.size() by chunk_size {
        edit chunk = buffer.first_items(file.size() - offset)
        or_unreadable(() => reading.fill(offset, edit chunk))
        blank(edit chunk, offset, holes)
        pass_on(offset, chunk, add)
      }

      or_unreadable(() => reading.finish())
    }
  }
}

fn or_unreadable<T: Owned>(step: fn() -> T fails io.Error) -> T {
  step() catch error { fail Unreadable { error } }
}

// A claim can't name the calls of `add`, but it can name these.
fn pass_on(_offset: Int, chunk: [u8], add: fn([u8]) fails io.Error) { add(chunk) }

spec fn has_passed_on(size: Int) -> Bool {
  (size == 0 and not pass_on called)
    or (last pass_on(offset, chunk, _) returned _ and offset + chunk.size == size)
}

spec fn is_copied(chunk: [u8], log: [u8], offset: Int, holes: Spans) -> Bool {
  0 <= offset and offset + chunk.size <= log.size and every i, byte in chunk {
    byte == if holes.has(offset + i) { 0 } else { log[offset + i] }
  }
}

fn blank(edit chunk: [u8], offset: Int, holes: Spans) {
  claim every i, byte in old chunk {
    chunk[i] == if holes.has(offset + i) { 0 } else { byte }
  }

  for hole in holes.items[holes.items.partition_point(passed => passed.end <= offset)..] {
    if hole.start >= offset + chunk.size { break }
    chunk[max(hole.start - offset, 0)..min(hole.end - offset, chunk.size)].fill(0)
  }
}
