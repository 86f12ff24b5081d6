// Each block, reply and refusal ends with a checksum, so that one which changed on its way is
// noticed. That's the XXH64 hash, with a seed of 0, of all the bytes before it. It catches
// accidents, and not forgeries.

part of chained

const checksum_size = 8

// Fills in the checksum, which the message has room for at its end.
fn seal(edit message: [u8]) {
  require message.size >= checksum_size
  spec end = message.size - 8
  claim is_sealed(message) and message[..end] == (old message)[..end]

  at = message.size - checksum_size
  message.store_le64(at, xxh.xxh64(message[..at]))
}

fn put_checksum(edit message: List<u8>) {
  message.grow_by(checksum_size, 0)
  seal(edit message)
}

fn has_right_checksum(message: [u8]) -> Bool {
  claim result == is_sealed(message)

  at = message.size - checksum_size
  message.le64(at) is some(checksum) and checksum == xxh.xxh64(message[..at])
}
