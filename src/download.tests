import ./plain/plain_spans

fn Download.asked(edit self, exchange: Size, max_frames: u8) -> List<Piece> {
  var pieces = List<Piece>()
  @ask(proof_only(exchange), max_frames, edit pieces)
  pieces
}

test "lost frames are asked for first, in the same request as new ones" {
  var download = Download(1000)
  expect download.asked(0, 4) == [Piece { offset: 0, size: 256 }]
  expect download.asked(1, 4) == [Piece { offset: 256, size: 256 }]

  expect download.receive(proof_only(0), 256, [Span { start: 64, end: 128 }]) == 192
  expect download.asked(2, 4) == [Piece { offset: 64, size: 64 }, Piece { offset: 512, size: 192 }]
  expect download.asked(3, 8) == [Piece { offset: 704, size: 296 }]
  expect not download.has_unasked() and download.collected_size == 192
}

test "holes are asked for earliest first, and one that touches the growth shares its frames" {
  var holes = Spans()
  for (start, end) in [(3, 4), (10, 80), (290, 300)] { holes.add(Span { start, end }) }
  var download = Download(400, Held(300, holes))
  expect download.collected_size == 219

  expect download.asked(0, 2) == [Piece { offset: 3, size: 1 }, Piece { offset: 10, size: 64 }]
  expect download.asked(1, 2) == [Piece { offset: 74, size: 6 }, Piece { offset: 290, size: 64 }]
  expect download.asked(2, 2) == [Piece { offset: 354, size: 46 }]
  expect not download.has_unasked()
}

test "a tail's frames count from its first byte, and a lost one joins the bytes before it" {
  var download = Download(300, tail: 150)
  expect download.asked(0, 2) == [Piece { offset: 150, size: 128 }]
  expect download.receive(proof_only(0), 128, [Span { start: 150, end: 214 }]) == 64
  expect download.skipped_or_unasked().items
    == [Span { start: 0, end: 214 }, Span { start: 278, end: 300 }]

  expect download.asked(1, 8) == [Piece { offset: 150, size: 64 }, Piece { offset: 278, size: 22 }]
  expect not download.has_unasked()
}

test "before the tail, held bytes are kept and holes are left" {
  var holes = Spans()
  for (start, end) in [(3, 4), (10, 80)] { holes.add(Span { start, end }) }
  var download = Download(100, Held(90, holes), tail: 30)
  expect download.asked(0, 8) == [Piece { offset: 70, size: 10 }, Piece { offset: 90, size: 10 }]
  expect download.skipped_or_unasked().items
    == [Span { start: 3, end: 4 }, Span { start: 10, end: 70 }]
  expect download.collected_size == 19
}

test "an empty log is complete at once" {
  var download = Download(0)
  expect download.is_complete() and download.asked(0, 8).is_empty()
}

type LogSize = u32 where it <= 700
type ShortTail = Int where 1 <= it <= 700
type FrameCount = u8 where 1 <= it <= 4

// Each bit of `damage` says whether one frame of the reply is lost.
type Step = ask(FrameCount) | arrives(u8, damage: u8) | is_lost(u8)

test "each byte is collected, skipped, under way or still to be asked for, and just one of those" (
  is_held: List<Bool>,
  growth: LogSize,
  tail: ShortTail,
  steps: List<Step>,
) {
  var arrived = is_held + List.filled(growth, false)
  tail_size = each(tail, wire.max_log_size)
  var download = Download(u32(arrived.size), plain_spans.held_where(is_held), tail_size)
  var under_way = List<(Size, List<Piece>)>()
  for number, step in steps {
    match step {
      :ask(frames) => {
        pieces = download.asked(number, frames)
        expect pieces.all(piece => arrived.size - piece.offset <= tail_size)
        under_way.push((number, pieces))
      }
      :arrives(which, damage) if under_way.size > 0 => {
        (_exchange, pieces) = under_way.remove(which % under_way.size)
        frames = frames_of(pieces)
        var lost = List<Span>()
        for i, frame in frames {
          if (damage >> i) & 1 == 1 {
            lost.push(frame)
          } else {
            arrived[frame.start..frame.end].fill(true)
          }
        }

        _ = download.receive(proof_only(_exchange), frames.sum(frame => frame.size()), lost)
      }
      :is_lost(which) if under_way.size > 0 => {
        (_exchange, pieces) = under_way.remove(which % under_way.size)
        download.ask_again(proof_only(_exchange), pieces)
      }
      else => {}
    }
  }

  missing =
    under_way.flat_map(((_, pieces)) => frames_of(pieces)) + download.skipped_or_unasked().items
  for offset, has_arrived in arrived { expect times_in(missing, offset) == Int(not has_arrived) }

  expect download.collected_size == arrived.count(has_arrived => has_arrived)
  expect download.is_complete() == not arrived.has(false)
}

fn frames_of(pieces: [Piece]) -> List<Span> {
  var frames = List<Span>()
  for piece in pieces {
    Span { start, end } = piece.span()
    for at in start..end by 64 { frames.push(Span { start: at, end: min(at + 64, end) }) }
  }

  frames
}

fn times_in(list: [Span], offset: Int) -> Int {
  list.count(span => span.start <= offset < span.end)
}
