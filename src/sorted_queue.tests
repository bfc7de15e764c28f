type Rank = Int where 0 <= it < 20
type Step = add(Rank) | remove(u8) | remove_until(Rank)

test "a queue agrees with a list that's sorted after each step" (steps: List<Step>) {
  var queue = SortedQueue<Int>(), list = List<Entry<Int>>()

  // The steps are repeated, so that enough entries leave to be cleared away.
  for i, step in steps.first_items(30).repeat(30) {
    match step {
      :add(key) => {
        queue.add(key, i)
        list.push(Entry { key, value: i })
        list.sort_by(entry => entry.key)
      }
      :remove(which) => if list.size > 0 {
        at = Int(which) % list.size
        expect queue.remove(at) == list.remove(at)
      }
      :remove_until(key) => {
        queue.remove_until(key)
        list.retain(entry => entry.key > key)
      }
    }

    expect queue.entries() == list and queue.size() == list.size
    expect queue.first_key() == (list.first()?.key else Int.max_value())
  }
}
