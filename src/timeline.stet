// A short queue that's kept in order of time. Most entries join near its back and leave from its
// front, and then hardly anything has to move.
import hint
import ./ranging { Micros }

// Later than anything that happens.
pub const end_of_time: Micros = Int.max_value()

// Entries that have left are only cleared away once there are this many.
const most_left = 64

pub data Entry<T: Plain> { time: Micros, value: T }

pub type Timeline<T: Plain> { slots: List<Entry<T>>, left: Size } where left <= slots.size

pub fn Timeline.new<T: Plain>() -> Timeline<T> { Timeline { slots: [], left: 0 } }

pub fn Timeline.entries(self) -> [Entry<T>] { @slots[@left..] }

pub fn Timeline.size(self) -> Size { @slots.size - @left }

pub fn Timeline.is_empty(self) -> Bool { @left == @slots.size }

pub fn Timeline.first_time(self) -> Micros {
  if @is_empty() { end_of_time } else { @slots[@left].time }
}

// The entry goes after any others of the same time.
pub inline fn Timeline.add(edit self, time: Micros, value: T) {
  if @left >= most_left { @clear_away() }

  var at = @slots.size
  @slots.push(Entry { time, value })
  while at > @left and @slots[at - 1].time > time {
    @slots[at] = @slots[at - 1]
    at -= 1
  }

  @slots[at] = Entry { time, value }
}

pub inline fn Timeline.remove(edit self, at: Size) -> ignorable Entry<T> {
  require at < @size()

  entry = @slots[@left + at]
  for i in reverse @left..@left + at { @slots[i + 1] = @slots[i] }
  @left += 1
  entry
}

// Removes the entries up to and including this time.
pub inline fn Timeline.remove_until(edit self, time: Micros) {
  while not @is_empty() and @slots[@left].time <= time { @left += 1 }
}

fn Timeline.clear_away(edit self) {
  hint.no_inline()
  @slots.remove_range(0, replace(edit @left, 0))
}
