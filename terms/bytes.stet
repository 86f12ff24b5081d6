// Ways to speak of the bytes of any message.

part of chained

// Whether the message ends with the checksum of all the bytes before that.
spec fn is_sealed(message: [u8]) -> Bool {
  opaque

  end = message.size - 8
  end >= 0 and message.load_le64(end) == xxh.xxh64_spec(message[..end], 0)
}

spec fn is_same_outside(before: [u8], after: [u8], start: Int, end: Int) -> Bool {
  after.size == before.size
    and every byte in 0..after.size { start <= byte < end or after[byte] == before[byte] }
}

spec fn bytes_at(bytes: [u8], at: Int, size: Int) -> [u8] {
  if 0 <= at <= at + size <= bytes.size { bytes[at..at + size] } else { [] }
}

spec fn number16(block: [u8], at: Int) -> Int {
  if 0 <= at <= block.size - 2 { block[at] + 256 * block[at + 1] } else { 0 }
}

spec fn number32(block: [u8], at: Int) -> Int {
  number16(block, at) + 65536 * number16(block, at + 2)
}
