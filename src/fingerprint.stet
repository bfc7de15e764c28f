// Tells whether a file that's read for a second time has been cut, replaced or altered since the
// first. Touching it or adding to it doesn't count.
import io
import xxh

// A file's size and time can't tell a log that was touched or added to from one that was rewritten,
// so `checksum` is of the bytes that it had at first.
pub type Fingerprint { pub readonly path: Path, first_seen: io.Stat, checksum: u64 }

pub fn Fingerprint.new(path: Path, first_seen: io.Stat) -> Fingerprint {
  Fingerprint { path, first_seen, checksum: checksum_of(io.open(path), first_seen.size) }
}

pub fn Fingerprint.size(self) -> Int { @first_seen.size }

fn checksum_of(file: io.File, size: Size) -> u64 {
  var hash = xxh.Xxh64()
  file.read_with(0, size, chunk => hash.add(chunk))
  hash.digest()
}

// One pass through the bytes that a file had at first. Fill each chunk in order, and then finish.
pub type Rereading { expected: Fingerprint, file: io.File, at_start: io.Stat, hash: xxh.Xxh64 }

pub fn Rereading.new(expected: Fingerprint) -> Rereading {
  file = io.open(expected.path)
  at_start = file.stat()
  Rereading { expected, file, at_start, hash: xxh.Xxh64() }
}

// Fails if the file has been cut.
pub fn Rereading.fill(edit self, offset: Int, edit chunk: [u8]) {
  size = @file.read_at(offset, edit chunk)
  if size < chunk.size { fail @file.error(:changed) }
  @hash.add(chunk)
}

// Fails unless the bytes that were read are the first ones, and the file still has them.
pub fn Rereading.finish(self) {
  if not @is_still_intact() or @hash.digest() != @expected.checksum { fail @file.error(:changed) }
}

// A write during the pass may have been to a part that had already been read, which only a second
// hash can find. But a write changes the file's time, so that hash is skipped if the time and size
// are as they were at the start of the pass. A write that hides from those can't spoil a copy:
// either the pass read it, and its own hash differs, or it came too late to be copied.
fn Rereading.is_still_intact(self) -> Bool {
  at_end = io.stat(@expected.path) else return false
  if not at_end.is_same_file(@expected.first_seen) { return false }

  at_end == @at_start or checksum_of(@file, @expected.size()) == @expected.checksum
}
