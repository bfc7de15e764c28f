fn Download.asked(edit self, max_frames: u8) -> List<Piece> {
  var pieces = List<Piece>()
  @ask(max_frames, edit pieces)
  pieces
}

test "lost frames are asked for first, in the same request as new ones" {
  var download = Download(1000)
  expect download.asked(4) == [Piece { offset: 0, size: 256 }]
  expect download.asked(4) == [Piece { offset: 256, size: 256 }]

  download.ask_again(Span { start: 64, end: 128 })
  expect download.asked(4) == [Piece { offset: 64, size: 64 }, Piece { offset: 512, size: 192 }]
  expect download.asked(8) == [Piece { offset: 704, size: 296 }]
  expect not download.has_unasked() and download.collected_size == 0
}

test "an empty log is complete at once" {
  var download = Download(0)
  expect download.is_complete() and download.asked(8).is_empty()
}

type LogSize = u32 where it <= 700
type FrameCount = u8 where 1 <= it <= 4
type Step = ask(FrameCount) | arrives(u8) | is_lost(u8)

test "each byte is collected, under way or still to be asked for, and just one of those" (
  size: LogSize,
  steps: List<Step>,
) {
  var download = Download(size), under_way = List<Span>(), arrived = List.filled(size, false)
  for step in steps {
    match step {
      :ask(frames) => under_way.append(download.asked(frames).map(piece => piece.span()))
      :arrives(which) if under_way.size > 0 => {
        span = under_way.remove(which % under_way.size)
        download.receive(span.size())
        arrived[span.start..span.end].fill(true)
      }
      :is_lost(which) if under_way.size > 0 => {
        download.ask_again(under_way.remove(which % under_way.size))
      }
      else => {}
    }
  }

  missing = under_way + download.unasked().items
  for offset, has_arrived in arrived { expect times_in(missing, offset) == Int(not has_arrived) }

  expect download.collected_size == arrived.count(has_arrived => has_arrived)
  expect download.is_complete() == not arrived.has(false)
}

fn times_in(list: [Span], offset: Int) -> Int {
  list.count(span => span.start <= offset < span.end)
}
