// The bytes that go through the water. Numbers are big-endian, and each check is a CRC-32C.
//
// A request, from the ship:
//   1 byte    'Q'
//   1 byte    the instrument's address
//   2 bytes   a tag, which the reply repeats
//   4 bytes   how many milliseconds to hold the reply, from the end of the request
//   6 bytes   for each piece of the log that's wanted: its offset (4) and its size (2)
//   4 bytes   the check
//
// A reply:
//   1 byte    'R'
//   1 byte    the instrument's address
//   2 bytes   the tag
//   4 bytes   the size of the whole log
//   4 bytes   the check
//   the rest  the pieces in order, each cut into frames of up to 64 bytes
//
// Each frame ends with a check of its own, so a flipped bit costs one frame and not the packet.
// That check also covers the address and the frame's offset, which aren't sent, so a frame can't
// be taken for another part of a log.
import crc
import /src/spans { Span }
import /src/wire { Piece, ReplyHead, Request }

pub const frame_size = 64
pub const max_instruments = 256
pub const max_log_size = 0xffff_ffff

const check_size = 4
const head_size = 8
const piece_size = 6

pub fn request_size(pieces: [Piece]) -> Int { head_size + piece_size * pieces.size + check_size }

pub fn reply_size(pieces: [Piece]) -> Int {
  var size = head_size + check_size
  for piece in pieces {
    size += piece.size + check_size * Int(piece.size).ceil_div(frame_size)
  }

  size
}

pub fn encode_request(request: Request) -> List<u8> {
  var packet: List<u8> = ['Q', request.address]
  packet.put_be16(request.tag)
  packet.put_be32(request.hold_ms)
  for piece in request.pieces {
    packet.put_be32(piece.offset)
    packet.put_be16(piece.size)
  }

  packet.put_be32(crc.crc32c(0, packet))
  packet
}

// Returns none if the packet is damaged, or isn't a request.
pub fn decode_request(packet: [u8]) -> Request? {
  claim never panics

  body = try checked_body(packet, 'Q')
  if (body.size - head_size) % piece_size != 0 { return none }
  pieces = List.filled_by((body.size - head_size) / piece_size, i => {
    at = head_size + i * piece_size
    Piece { offset: body.load_be32(at), size: body.load_be16(at + 4) }
  })

  Request { address: body[1], tag: body.load_be16(2), hold_ms: body.load_be32(4), pieces }
}

pub fn encode_reply(request: Request, log: [u8]) -> List<u8> {
  require log.size <= max_log_size
  require request.pieces.all(piece => piece.span().end <= log.size)

  var packet = List<u8>()
  packet.reserve(reply_size(request.pieces))
  packet.extend(['R', request.address])
  packet.put_be16(request.tag)
  packet.put_be32(u32(log.size))
  packet.put_be32(crc.crc32c(0, packet))
  each_frame(request.pieces, frame => {
    contents = log[frame.start..frame.end]
    packet.extend(contents)
    packet.put_be32(frame_check(request.address, frame.start, contents))
  })

  packet
}

// Returns none if the start of the packet is damaged, or it isn't a reply.
pub fn decode_reply_head(packet: [u8]) -> ReplyHead? {
  claim never panics

  body = try checked_body(try packet.slice(0, head_size + check_size), 'R')
  ReplyHead { address: body[1], tag: body.load_be16(2), log_size: body.load_be32(4) }
}

// Calls visit for each frame that was asked for, with its bytes, or none if it's damaged or cut
// off.
pub fn read_frames(packet: [u8], address: u8, pieces: [Piece], visit: fn(Span, [u8]?)) {
  var at = head_size + check_size
  each_frame(pieces, frame => {
    end = at + frame.size()
    is_intact = packet.be32(end) is some(check)
      and check == frame_check(address, frame.start, packet[at..end])
    visit(frame, if is_intact { packet[at..end] } else { none })
    at = end + check_size
  })
}

// Returns the packet without its check, if that's right and the packet is of this kind.
fn checked_body(packet: [u8], kind: u8) -> [u8]? {
  if packet.size < head_size + check_size or packet[0] != kind { return none }
  body = packet[..packet.size - check_size]
  if packet.load_be32(body.size) == crc.crc32c(0, body) { body } else { none }
}

inline fn each_frame(pieces: [Piece], visit: fn(Span)) {
  for piece in pieces {
    whole = piece.span()
    for start in whole.start..whole.end by frame_size {
      visit(Span { start, end: min(start + frame_size, whole.end) })
    }
  }
}

fn frame_check(address: u8, offset: Int, contents: [u8]) -> u32 {
  place = (u64(address) << 32) | u64(offset)
  crc.crc32c(crc.crc32c(0, place.be_bytes()), contents)
}

// The bits in which two packets differ.
pub fn flips_between(first: [u8], second: [u8]) -> List<Size> {
  List
    .filled_by(8 * first.size, bit => Size(bit))
    .filter(bit => ((first[bit / 8] ^ second[bit / 8]) >> (bit % 8)) & 1 == 1)
}
