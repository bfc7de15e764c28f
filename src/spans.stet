// Sets of whole numbers, kept as sorted intervals so that a binary search finds any place in them.
// A log's missing bytes are listed this way.

// The numbers from start up to, but not including, end.
pub data Span { start: Int, end: Int }

pub fn Span.size(self) -> Int { @end - @start }

pub fn Span.later(self, by: Int) -> Span { Span { start: @start + by, end: @end + by } }

pub fn Span.widened(self, before: Int = 0, after: Int = 0) -> Span {
  Span { start: @start - before, end: @end + after }
}

pub spec fn Span.has(self, point: Int) -> Bool { @start <= point < @end }

pub spec fn Span.covers(self, start: Int, end: Int) -> Bool { @start <= start and end <= @end }

pub spec fn Span.overlaps(self, start: Int, end: Int) -> Bool { @start < end and start < @end }

pub type Spans { pub readonly items: List<Span> = [] }
  claim every span in @items { span.start < span.end }

  // They're in order, and no two touch, so each set has just one form.
  claim every j in 0..@items.size {
    every i in 0..j { @items[i].end < @items[j].start }
  }

pub fn Spans.new() -> Spans {
  claim result.items.is_empty()

  Spans {}
}

pub spec fn Spans.has(self, point: Int) -> Bool {
  any span in @items { span.has(point) }
}

pub spec fn Spans.is_within(self, size: Int) -> Bool {
  every span in @items { 0 <= span.start and span.end <= size }
}

// Returns the index of the first span that ends after this point.
fn Spans.first_ending_after(self, point: Int) -> Size {
  claim result <= @items.size
  claim every i, span in @items { (i < result) == (span.end <= point) }

  @items.partition_point(span => span.end <= point)
}

// Returns the index of the first span that starts after this point.
fn Spans.first_starting_after(self, point: Int) -> Size {
  claim result <= @items.size
  claim every i, span in @items { (i < result) == (span.start <= point) }

  @items.partition_point(span => span.start <= point)
}

pub fn Spans.add(edit self, span: Span) {
  require span.start < span.end
  claim every point: Int { @has(point) == ((old self).has(point) or span.has(point)) }

  first = @first_ending_after(span.start - 1)
  after = @first_starting_after(span.end)
  if first == after {
    @items.insert(first, span)
  } else {
    @items[first] = Span {
      start: min(span.start, @items[first].start),
      end: max(span.end, @items[after - 1].end),
    }

    @items.remove_range(first + 1, after)
  }
}

// Removes all that's before this point, and returns it.
pub fn Spans.take_before(edit self, cut: Int) -> Spans {
  claim every point: Int { result.has(point) == ((old self).has(point) and point < cut) }
  claim every point: Int { @has(point) == ((old self).has(point) and point >= cut) }

  count = @first_ending_after(cut)
  var taken = Spans { items: copy @items[..count] }
  if count < @items.size and @items[count].start < cut {
    taken.add(Span { ..@items[count], end: cut })
    @items[count].start = cut
  }

  @items.remove_range(0, count)
  taken
}
