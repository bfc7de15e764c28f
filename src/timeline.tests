type Time = Int where 0 <= it < 20
type Step = add(Time) | remove(u8) | remove_until(Time)

test "a timeline agrees with a list that's sorted after each step" (steps: List<Step>) {
  var timeline = Timeline<Int>(), list = List<Entry<Int>>()

  // The steps are repeated, so that enough entries leave to be cleared away.
  for i, step in steps.first_items(30).repeat(30) {
    match step {
      :add(time) => {
        timeline.add(time, i)
        list.push(Entry { time, value: i })
        list.sort_by(entry => entry.time)
      }
      :remove(which) => if list.size > 0 {
        at = Int(which) % list.size
        expect timeline.remove(at) == list.remove(at)
      }
      :remove_until(time) => {
        timeline.remove_until(time)
        list.retain(entry => entry.time > time)
      }
    }

    expect timeline.entries() == list and timeline.size() == list.size
    expect timeline.first_time() == (list.first()?.time else end_of_time)
  }
}
