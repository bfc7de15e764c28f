// A short queue that's kept in order of a key. Most entries join near its back and leave from its
// front, and then hardly anything has to move.

// Entries that have left are only cleared away once there are this many.
const most_left = 64

pub data Entry<T: Plain> { key: Int, value: T }

pub type SortedQueue<T: Plain> { slots: List<Entry<T>>, left: Size } where left <= slots.size
  claim every j in @left..@slots.size {
    every i in @left..j { @slots[i].key <= @slots[j].key }
  }

pub fn SortedQueue.new<T: Plain>() -> SortedQueue<T> {
  claim result.entries().is_empty()

  SortedQueue { slots: [], left: 0 }
}

pub fn SortedQueue.entries(self) -> [Entry<T>] {
  claim every j in 0..result.size {
    every i in 0..j { result[i].key <= result[j].key }
  }

  @slots[@left..]
}

pub fn SortedQueue.size(self) -> Size { @slots.size - @left }

pub fn SortedQueue.is_empty(self) -> Bool { @left == @slots.size }

// Returns the largest Int if the queue is empty.
pub fn SortedQueue.first_key(self) -> Int {
  if @is_empty() { Int.max_value() } else { @slots[@left].key }
}

// Returns the position of the entry, which is after any others of the same key.
pub inline fn SortedQueue.add(edit self, key: Int, value: T) -> ignorable Size {
  spec before = (old self).entries()
  claim result <= before.size
  claim identical(@entries(), before[..result] + [Entry { key, value }] + before[result..])
  claim every i, entry in before { (i < result) == (entry.key <= key) }

  if @left >= most_left { @clear_away() }

  var at = @slots.size
  @slots.push(Entry { key, value })
  while at > @left and @slots[at - 1].key > key {
    @slots[at] = @slots[at - 1]
    at -= 1
  }

  @slots[at] = Entry { key, value }
  at - @left
}

pub inline fn SortedQueue.remove(edit self, at: Size) -> ignorable Entry<T> {
  require at < @size()
  claim identical(result, (old self).entries()[at])
  claim identical(@entries(), (old self).entries().without(at))

  entry = @slots[@left + at]
  for i in reverse @left..@left + at { @slots[i + 1] = @slots[i] }
  @left += 1
  entry
}

// Removes the entries up to and including this key.
pub inline fn SortedQueue.remove_until(edit self, key: Int) {
  spec before = (old self).entries()
  claim @size() <= before.size and identical(@entries(), before[before.size - @size()..])
  claim every i, entry in before { (i < before.size - @size()) == (entry.key <= key) }

  while not @is_empty() and @slots[@left].key <= key { @left += 1 }
}

fn SortedQueue.clear_away(edit self) { @slots.remove_range(0, replace(edit @left, 0)) }
