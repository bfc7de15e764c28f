import random
import ./plain/plain_wire { encode_reply, flips_between, read_frames }

const log: List<u8> = List.filled_by(300, i => u8.wrap(i * 7))
const pieces: List<Piece> = [Piece { offset: 0, size: 64 }, Piece { offset: 192, size: 108 }]
const request = Request { address: 3, tag: 0x0102, hold_ms: 500, pieces }

// The offsets of the frames that pass their checks. Each has to match the log.
fn intact_frames(packet: [u8], address: u8, asked: [Piece]) -> List<Int> {
  var offsets = List<Int>()
  read_frames(packet, address, asked, (frame, contents) => {
    if contents is some(bytes) {
      expect bytes == log[frame.start..frame.end]
      offsets.push(frame.start)
    }
  })

  offsets
}

test "the format, worked by hand" {
  expect encode_request(request)[..20]
    == ['Q', 3, 1, 2, 0, 0, 1, 244, 0, 0, 0, 0, 0, 64, 0, 0, 0, 192, 0, 108]

  reply = encode_reply(request, log)
  expect reply[..8] == ['R', 3, 1, 2, 0, 0, 1, 44]
  expect reply[12..76] == log[..64]
  expect reply.size == 12 + 68 + 68 + 48 and reply.size == reply_size(pieces)
}

test "a request reads back as it was written" (sent: Request) {
  packet = encode_request(sent)
  expect packet.size == request_size(sent.pieces)
  expect decode_request(packet) == sent
}

test "a reply reads back as it was written" {
  reply = encode_reply(request, log)
  expect decode_reply_head(reply) == ReplyHead { address: 3, tag: 0x0102, log_size: 300 }
  expect intact_frames(reply, 3, pieces) == [0, 192, 256]
}

test "a request with any bit flipped is refused" {
  packet = encode_request(request)
  for bit in 0..8 * packet.size { expect decode_request(flipped(packet, [bit])) is none }
}

test "a flipped bit in a reply spoils just its head or its frame" {
  reply = encode_reply(request, log)
  for bit in 0..8 * reply.size {
    damaged = flipped(reply, [bit])
    expected: List<Int> = match bit / 8 {
      0..=11 => [0, 192, 256]
      12..=79 => [192, 256]
      80..=147 => [0, 256]
      else => [0, 192]
    }

    expect (decode_reply_head(damaged) is none) == (bit / 8 < 12)
    expect intact_frames(damaged, 3, pieces) == expected
  }
}

test "a reply that's cut short keeps its whole frames" {
  reply = encode_reply(request, log)
  for size in 0..reply.size {
    expect intact_frames(reply[..size], 3, pieces).size == Int(size >= 80) + Int(size >= 148)
  }
}

test "a frame isn't taken for another instrument's, or for another offset" {
  reply = encode_reply(request, log)
  expect intact_frames(reply, 4, pieces).is_empty()
  expect intact_frames(reply, 3, [Piece { offset: 64, size: 64 }]).is_empty()
}

test "neither kind of packet passes for the other" {
  ping = Request { ..request, pieces: [] }
  expect decode_reply_head(encode_request(ping)) is none
  expect decode_request(encode_reply(ping, log)) is none
}

// The flips alone have to give what the plain version finds by checking the damaged bytes.
fn expect_same_as_plain(asked: [Piece], sent: [Piece], flips: [Size]) {
  reply = flipped(encode_reply(Request { ..request, pieces: sent }, log), flips)
  var expected = Damage {}, found = Damage {}
  read_frames(reply, 3, asked, (frame, contents) => {
    if contents is some(bytes) {
      if bytes != log[frame.start..frame.end] { expected.unnoticed.push(frame) }
    } else {
      expected.noticed.push(frame)
    }
  })

  found.find_in_wrong_reply(asked, sent, flips)
  expect found == expected
  if asked == sent {
    found.find(asked, flips)
    expect found == expected
  }

  head = ReplyHead { address: 3, tag: 0x0102, log_size: 300 }
  expect head.as_heard(flips) == plain_wire.decode_reply_head(reply)
}

test "the flips say which frames are damaged" (seed: Int, flip_count: u8) {
  var rng = random.new(seed)
  sent = List.filled_by(rng.below(4), _ => Piece {
    offset: u32(rng.below(100)),
    size: u16(rng.below(200)),
  })

  bits = List.filled_by(8 * reply_size(sent), bit => Size(bit))
  flips = rng.sample(bits, flip_count % 16).sorted()
  expect_same_as_plain(sent, sent, flips)
  expect_same_as_plain(sent.first_items(1) + pieces, sent, flips)
}

test "damage that gets past a frame's check is found, in a full frame or a short one" {
  offset = each(0, 63, 200, 256, 299)
  forged = encode_reply(request, flipped(log, [8 * offset]))
  flips = flips_between(encode_reply(request, log), forged)
  start = offset / 64 * 64
  var found = Damage {}
  found.find(pieces, flips)
  expect found == Damage { unnoticed: [Span { start, end: min(start + 64, log.size) }] }
  expect_same_as_plain(pieces, pieces, flips)
}

test "damage that gets past the check of a request or a head is believed" {
  other = Request { ..request, tag: 9 }
  expect request.as_heard(flips_between(encode_request(request), encode_request(other))) == other
  flips = flips_between(encode_reply(request, log), encode_reply(other, log))
  expect ReplyHead { address: 3, tag: 0x0102, log_size: 300 }.as_heard(flips)?.tag == 9
}
