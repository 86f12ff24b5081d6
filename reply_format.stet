// The format of a reply. Numbers are little-endian.
//
//   It starts with "CHR3" if the block ran, or "CHX3" if it was refused. Then a u64 names the
//   block. That's the XXH64 hash, with a seed of 0, of all its bytes as they were received.
//
//   If the block ran, each call then has one of these:
//     0, and its result if that was requested    it succeeded
//     1, and a u32 code                          it failed
//     2                                          it was skipped
//     3                                          it was not needed
//
//   If it was refused, there's a byte for the Fault, and the u32 index of the call at fault, which
//   is 0xffffffff if there's none.
//
//   Either way, it ends with the u64 checksum of all the rest, as checksum.stet defines it.

part of chained

const reply_magic: u32 = "CHR3".bytes.load_le32(0)
const refusal_magic: u32 = "CHX3".bytes.load_le32(0)
const reply_header_size = 12
const refusal_size = reply_header_size + 5 + checksum_size
const done_mark: u8 = 0
const failed_mark: u8 = 1
const skipped_mark: u8 = 2
const not_needed_mark: u8 = 3
const no_call: u32 = 0xffff_ffff

fn put_reply_header(magic: u32, block: [u8], edit reply: List<u8>) {
  reply.put_le32(magic)
  reply.put_le64(xxh.xxh64(block))
}

fn put_refusal(refusal: Refusal, block: [u8], edit reply: List<u8>) {
  put_reply_header(refusal_magic, block, edit reply)
  reply.push(u8(Int(refusal.fault)))
  reply.put_le32(refusal.call else no_call)
  put_checksum(edit reply)
}

fn read_refusal(bytes: [u8]) -> Refusal? {
  if bytes.le32(0) != refusal_magic or bytes.size != refusal_size { return none }
  body = bytes[reply_header_size..]
  call = body.load_le32(1)
  Refusal { fault: try Fault.all.get(body[0]), call: if call == no_call { none } else { call } }
}
