// The format of a reply. Numbers are little-endian.
//
//   If the block ran, "CHR1", and then for each call one of these:
//     0, and its result if that was requested    it succeeded
//     1, and a u32 code                          it failed
//     2                                          it was skipped
//
//   If the block was refused, "CHX1", a byte for the Fault, and the u32 index of the call at fault,
//   which is 0xffffffff if there's none.

part of chained

const reply_magic: u32 = "CHR1".bytes.load_le32(0)
const refusal_magic: u32 = "CHX1".bytes.load_le32(0)
const done_mark: u8 = 0
const failed_mark: u8 = 1
const skipped_mark: u8 = 2
const no_call: u32 = 0xffff_ffff

fn put_refusal(refusal: Refusal, edit reply: List<u8>) {
  reply.put_le32(refusal_magic)
  reply.push(u8(Int(refusal.fault)))
  reply.put_le32(refusal.call else no_call)
}
