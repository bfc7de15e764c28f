// The bytes that go through the water. Numbers are big-endian, and each check is a CRC-32C.
//
// A request, from the ship:
//   1 byte    'Q'
//   1 byte    the instrument's address
//   2 bytes   a tag, which the reply repeats
//   4 bytes   how many milliseconds to hold the reply, from the end of the request
//   6 bytes   for each piece of the log that's wanted: its offset (4) and its size (2)
//   4 bytes   the check
//
// A reply:
//   1 byte    'R'
//   1 byte    the instrument's address
//   2 bytes   the tag
//   4 bytes   the size of the whole log
//   4 bytes   the check
//   the rest  the pieces in order, each cut into frames of up to 64 bytes
//
// Each frame ends with a check of its own, so a flipped bit costs one frame and not the packet.
// That check also covers the address and the frame's offset, which aren't sent, so a frame can't
// be taken for another part of a log.
//
// A CRC is linear: whether a damaged frame passes its check depends on which bits were flipped, and
// not on what the frame held. So the simulation works from the flips, which are bit positions in a
// packet in rising order, and only spells out a request or a head that has some.
import crc
import ./spans { Span }

pub const frame_size = 64
pub const max_instruments = 256
pub const max_log_size = 0xffff_ffff

const check_size = 4
const head_size = 8
const piece_size = 6
const head_bits = 8 * (head_size + check_size)

// For each bit of a full frame and its check, how flipping it changes the difference between the
// check that's heard and the right one. A shorter frame uses the end of the list.
const flip_effects: List<u32> = List.filled_by(8 * (frame_size + check_size), bit => {
  zeros = List.filled(frame_size + check_size, u8(0))
  frame = flipped(zeros, [bit])
  crc.crc32c(0, frame[..frame_size])
    ^ crc.crc32c(0, zeros[..frame_size])
    ^ frame.load_be32(frame_size)
})

// The frames of a reply that didn't come intact. An unnoticed one passed its check all the same.
pub data Damage { noticed: List<Span> = [], unnoticed: List<Span> = [] }

pub data Piece { offset: u32, size: u16 }
pub data Request { address: u8, tag: u16, hold_ms: u32, pieces: List<Piece> }
pub data ReplyHead { address: u8, tag: u16, log_size: u32 }

pub fn Piece.span(self) -> Span { Span { start: @offset, end: Int(@offset) + @size } }

pub spec fn Piece.end(self) -> Int { Int(@offset) + @size }

pub spec fn Piece.has(self, offset: Int) -> Bool { @offset <= offset < @end() }

pub spec fn is_among(pieces: [Piece], offset: Int) -> Bool {
  any piece in pieces { piece.has(offset) }
}

// None is empty, and none starts before another that's ahead of it has ended.
pub spec fn are_in_order(pieces: [Piece]) -> Bool {
  every j, later in pieces {
    later.size > 0 and every i in 0..j { pieces[i].end() <= later.offset }
  }
}

// Whether each frame is inside one of the pieces, and they're in order with none repeated.
pub spec fn are_parts_of(frames: [Span], pieces: [Piece]) -> Bool {
  every j, frame in frames {
    frame.start < frame.end
      and (every i in 0..j { frames[i].end <= frame.start })
      and any piece in pieces { piece.offset <= frame.start and frame.end <= piece.end() }
  }
}

fn Piece.framed_size(self) -> Int { @size + check_size * Int(@size).ceil_div(frame_size) }

pub fn request_size(pieces: [Piece]) -> Int { head_size + piece_size * pieces.size + check_size }

pub fn reply_size(pieces: [Piece]) -> Int {
  head_size + check_size + pieces.sum(piece => piece.framed_size())
}

pub fn encode_request(request: Request) -> List<u8> {
  var packet: List<u8> = ['Q', request.address]
  packet.put_be16(request.tag)
  packet.put_be32(request.hold_ms)
  for piece in request.pieces {
    packet.put_be32(piece.offset)
    packet.put_be16(piece.size)
  }

  packet.put_be32(crc.crc32c(0, packet))
  packet
}

// Returns none if the packet is damaged, or isn't a request.
pub fn decode_request(packet: [u8]) -> Request? {
  claim never panics

  body = try checked_body(packet, 'Q')
  if (body.size - head_size) % piece_size != 0 { return none }
  pieces = List.filled_by((body.size - head_size) / piece_size, i => {
    at = head_size + i * piece_size
    Piece { offset: body.load_be32(at), size: body.load_be16(at + 4) }
  })

  Request { address: body[1], tag: body.load_be16(2), hold_ms: body.load_be32(4), pieces }
}

fn encode_reply_head(head: ReplyHead) -> List<u8> {
  var packet: List<u8> = ['R', head.address]
  packet.put_be16(head.tag)
  packet.put_be32(head.log_size)
  packet.put_be32(crc.crc32c(0, packet))
  packet
}

// Returns none if the start of the packet is damaged, or it isn't a reply.
pub fn decode_reply_head(packet: [u8]) -> ReplyHead? {
  claim never panics

  body = try checked_body(try packet.slice(0, head_size + check_size), 'R')
  ReplyHead { address: body[1], tag: body.load_be16(2), log_size: body.load_be32(4) }
}

// Returns what an instrument makes of a request with these flips.
pub fn Request.as_heard(self, flips: [Size]) -> Request? {
  decode_request(flipped(encode_request(self), flips))
}

// Returns what the ship makes of the head of a reply with these flips.
pub inline fn ReplyHead.as_heard(self, flips: [Size]) -> ReplyHead? {
  if flips.is_empty() or flips[0] >= head_bits { self } else { @damaged(flips) }
}

fn ReplyHead.damaged(self, flips: [Size]) -> ReplyHead? {
  decode_reply_head(flipped(encode_reply_head(self), flips[..flips.count(bit => bit < head_bits)]))
}

// Lists each frame of a reply that has any of these flips.
pub inline fn Damage.find(edit self, pieces: [Piece], flips: [Size]) {
  claim if are_in_order(pieces) { are_parts_of(@noticed, pieces) }

  @noticed.clear()
  @unnoticed.clear()
  if flips.is_empty() { return }

  full_bits = 8 * (frame_size + check_size)
  var next: Size = 0, piece_start = head_bits
  while next < flips.size and flips[next] < head_bits { next += 1 }
  for piece in pieces {
    piece_end = piece_start + 8 * piece.framed_size()
    while next < flips.size and flips[next] < piece_end {
      invariant next >= flips.size or flips[next] >= piece_start
      invariant if are_in_order(pieces) {
        are_parts_of(@noticed, pieces) and every earlier in @noticed {
          earlier.end <= piece.end()
            and if next < flips.size and flips[next] < piece_end {
              earlier.end <= piece.offset + (flips[next] - piece_start) / full_bits * frame_size
            }
        }
      }

      frame = (flips[next] - piece_start) / full_bits
      frame_end = min(piece_start + (frame + 1) * full_bits, piece_end)
      var difference: u32 = 0
      while next < flips.size and flips[next] < frame_end {
        difference ^= flip_effects[full_bits - (frame_end - flips[next])]
        next += 1
      }

      start = Int(piece.offset) + frame * frame_size
      end = min(start + frame_size, piece.span().end)
      edit list = if difference == 0 { @unnoticed } else { @noticed }
      list.push(Span { start, end })
    }

    piece_start = piece_end
  }
}

// The same, for a reply to other pieces than were asked for, as follows unnoticed damage to a
// request or a head. A frame is taken to fail its check unless it's where the ship looks for it.
pub fn Damage.find_in_wrong_reply(edit self, asked: [Piece], sent: [Piece], flips: [Size]) {
  claim if are_in_order(asked) { are_parts_of(@noticed, asked) }

  self = Damage {}
  sent_frames = placed_frames(sent)
  asked_frames = placed_frames(asked)
  for done, (at, frame) in asked_frames {
    invariant if are_in_order(asked) {
      are_parts_of(@noticed, asked)
        and every earlier in @noticed { done > 0 and earlier.end <= asked_frames[done - 1].1.end }
    }

    var own = Damage {}
    own.find(asked, flips.filter(bit => at <= bit / 8 < at + frame.size() + check_size))
    if not sent_frames.has((at, frame)) or not own.noticed.is_empty() {
      @noticed.push(frame)
    } else if not own.unnoticed.is_empty() {
      @unnoticed.push(frame)
    }
  }
}

// Returns each frame's place in a reply, and in the log.
fn placed_frames(pieces: [Piece]) -> List<(Int, Span)> {
  claim if are_in_order(pieces) { are_parts_of(result.map(placed => placed.1), pieces) }

  var frames = List<(Int, Span)>(), at = head_size + check_size
  for done, piece in pieces {
    invariant if are_in_order(pieces) {
      are_parts_of(frames.map(placed => placed.1), pieces)
        and every earlier in frames { done > 0 and earlier.1.end <= pieces[done - 1].end() }
    }

    whole = piece.span()
    for start in whole.start..whole.end by frame_size {
      invariant if are_in_order(pieces) {
        are_parts_of(frames.map(placed => placed.1), pieces)
          and every earlier in frames { earlier.1.end <= min(start, whole.end) }
      }

      frame = Span { start, end: min(start + frame_size, whole.end) }
      frames.push((at, frame))
      at += frame.size() + check_size
    }
  }

  frames
}

fn flipped(take packet: List<u8>, flips: [Size]) -> List<u8> {
  for bit in flips { packet[bit / 8] ^= u8(1) << (bit % 8) }
  packet
}

// Returns the packet without its check, if that's right and the packet is of this kind.
fn checked_body(packet: [u8], kind: u8) -> [u8]? {
  claim if result is some(body) { body.size >= head_size }

  if packet.size < head_size + check_size or packet[0] != kind { return none }
  body = packet[..packet.size - check_size]
  if packet.load_be32(body.size) == crc.crc32c(0, body) { body } else { none }
}
