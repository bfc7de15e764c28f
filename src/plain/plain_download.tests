// The ship's copy of one log, and which parts of it are still to come.
import /src/spans { Span, Spans }
import ./plain_spans
import ./plain_wire
import /src/wire { Piece }

pub type Download {
  pub readonly bytes: List<u8>,  // Those that are missing are zeros.
  pub readonly missing: Spans,
  unasked: Spans,  // What's missing of the tail, and isn't in a request that's under way.
}

pub fn Download.new(size: u32) -> Download {
  claim result.bytes.size == size
  claim every offset: Int { result.missing.has(offset) == (0 <= offset < size) }

  var whole = Spans()
  if size > 0 { whole.add(Span { start: 0, end: size }) }
  Download { bytes: List.filled(size, u8(0)), missing: whole, unasked: whole }
}

pub fn Download.is_complete(self) -> Bool {
  claim if result {
    every offset: Int { not @missing.has(offset) }
  }

  @missing.items.is_empty()
}

pub fn Download.collected_size(self) -> Int {
  @bytes.size - @missing.items.sum(span => span.size())
}

pub fn Download.has_unasked(self) -> Bool { not @unasked.items.is_empty() }

// Chooses the earliest frames that haven't been asked for, so a loss is mended before new ground.
pub fn Download.ask(edit self, max_frames: u8) -> List<Piece> {
  claim @bytes == old @bytes and @missing == old @missing

  var pieces = List<Piece>(), frames_left = Int(max_frames)
  while frames_left > 0 and @unasked.items.first() is some(first) {
    size = min(first.size(), frames_left * plain_wire.frame_size)
    piece = Piece { offset: u32(first.start), size: u16(size) }
    plain_spans.remove(edit @unasked, piece.span())
    pieces.push(piece)
    frames_left -= size.ceil_div(plain_wire.frame_size)
  }

  pieces
}

// Takes back a part that was asked for and didn't come.
pub fn Download.ask_again(edit self, lost: Span) {
  require lost.start < lost.end
  claim @bytes == old @bytes and @missing == old @missing

  @unasked.add(lost)
}

pub fn Download.store(edit self, start: Size, contents: [u8]) {
  require contents.size > 0, start + contents.size <= @bytes.size
  claim @bytes == (old @bytes)[..start] + contents + (old @bytes)[start + contents.size..]
  claim every offset: Int {
    @missing.has(offset)
      == ((old @missing).has(offset) and not (start <= offset < start + contents.size))
  }

  end = start + contents.size
  @bytes[start..end].copy_from(contents)
  plain_spans.remove(edit @missing, Span { start, end })
}

// Takes a byte from an earlier visit.
pub fn Download.hold(edit self, offset: Size, byte: u8) {
  @store(offset, [byte])
  plain_spans.remove(edit @unasked, Span { start: offset, end: offset + 1 })
}

pub fn Download.ask_only_for_last(edit self, count: Int) {
  if @bytes.size > count {
    plain_spans.remove(edit @unasked, Span { start: 0, end: @bytes.size - count })
  }
}

// Whether each byte that isn't listed as missing is the original's. Only a simulation can ask this.
pub fn Download.matches(self, original: [u8]) -> Bool {
  claim result == @is_copy_of(original)

  if @bytes.size != original.size { return false }
  for offset, byte in original {
    if @bytes[offset] != byte and not plain_spans.contains(@missing, offset) { return false }
  }

  true
}

spec fn Download.is_copy_of(self, original: [u8]) -> Bool {
  @bytes.size == original.size
    and every offset, byte in original { @missing.has(offset) or @bytes[offset] == byte }
}

test "a wrong byte or size is noticed, but a missing byte isn't compared" {
  var download = Download(3)
  download.store(0, [1, 2])
  expect download.matches([1, 2, 3])
  expect not download.matches([1, 9, 3]) and not download.matches([1, 2])
}

test "storing true parts keeps a true copy, and a lost part is asked for again" (
  original: [u8; 100],
) {
  var download = Download(100)
  expect download.ask(2) == [Piece { offset: 0, size: 100 }]
  download.ask_again(Span { start: 0, end: 64 })
  download.store(64, original[64..])
  expect download.matches(original) and not download.is_complete()

  expect download.ask(2) == [Piece { offset: 0, size: 64 }]
  download.store(0, original[..64])
  expect download.bytes == original and download.is_complete()
}
