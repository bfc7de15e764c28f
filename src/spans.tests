import ./plain/plain_spans

type Point = Int where 0 <= it < 40
type Length = Int where 1 <= it <= 8

type Step =
  | add(Point, Length)
  | remove(Point, Length)
  | take_before(Point)
  | find_room(Point, Length)

// The runs of true in a list of flags.
fn runs(flags: [Bool]) -> List<Span> {
  var found = List<Span>()
  for point, is_set in flags {
    if not is_set { continue }
    if point > 0 and flags[point - 1] {
      found[found.size - 1].end += 1
    } else {
      found.push(Span { start: point, end: point + 1 })
    }
  }

  found
}

test "a set agrees with a plain list of flags" (steps: List<Step>) {
  var set = Spans(), flags = [false; 64]
  for step in steps {
    match step {
      :add(start, length) => {
        set.add(Span { start, end: start + length })
        flags[start..start + length].fill(true)
      }
      :remove(start, length) => {
        plain_spans.remove(edit set, Span { start, end: start + length })
        flags[start..start + length].fill(false)
      }
      :take_before(cut) => {
        expect set.take_before(cut).items == runs(flags[..cut])
        flags[..cut].fill(false)
      }
      :find_room(start, length) => {
        var wait = 0
        while flags[start + wait..start + wait + length].has(true) { wait += 1 }
        expect plain_spans.wait_for_room(set, Span { start, end: start + length }) == wait
      }
    }

    expect set.items == runs(flags)
  }

  for point, is_set in flags { expect plain_spans.contains(set, point) == is_set }
}

test "a span fits a gap of just its size, and skips a smaller one" {
  var set = Spans()
  for start in [0, 14, 29] { set.add(Span { start, end: start + 10 }) }

  expect plain_spans.wait_for_room(set, Span { start: 0, end: 4 }) == 10
  expect plain_spans.wait_for_room(set, Span { start: 0, end: 5 }) == 24
  expect plain_spans.wait_for_room(set, Span { start: 0, end: 6 }) == 39
}
