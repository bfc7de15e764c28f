// The bytes of one log that the ship has from earlier visits.
import ./spans { Span, Spans }

// `size` is that of the earlier visit's file. The log may have grown since.
pub type Held { pub readonly size: u32, pub readonly holes: Spans }
  claim @holes.is_within(@size)

pub fn Held.new(size: u32, take holes: Spans) -> Held {
  proved require holes.is_within(size)

  Held { size, holes }
}

pub fn Held.nothing() -> Held { Held(0, Spans()) }

pub spec fn Held.has(self, offset: Int) -> Bool { 0 <= offset < @size and not @holes.has(offset) }

pub fn Held.count(self) -> Int { @size - @holes.items.sum(hole => hole.size()) }

// What's left to fetch of a log that now has this size: the holes, and its growth.
pub fn Held.gaps(self, log_size: u32) -> Spans {
  proved require @size <= log_size
  claim result.is_within(log_size)
  claim every offset: Int {
    result.has(offset) == (0 <= offset < log_size and not @has(offset))
  }

  var gaps = @holes
  if @size < log_size { gaps.add(Span { start: @size, end: log_size }) }
  gaps
}
