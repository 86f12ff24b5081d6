// The tests' own way to write and change a message's bytes. It mustn't use the package's.
import chained { Chain }
import xxh

// Returns these bytes with their checksum after them.
pub fn sealed(bytes: [u8]) -> List<u8> { concat([bytes, xxh.xxh64(bytes).le_bytes()]) }

// Returns a message that a test has changed, as it would be if its sender had written it that way.
pub fn resealed(message: [u8]) -> List<u8> { sealed(message[..message.size - 8]) }

// Returns the reply as it would be if it named the chain's block, so that a test can read the rest.
pub fn readdressed(reply: [u8], chain: Chain) -> List<u8> {
  sealed(concat([reply[..4], xxh.xxh64(chain.pack()).le_bytes(), body_of(reply)]))
}

// Returns what lies between a reply's header and its checksum.
pub fn body_of(reply: [u8]) -> [u8] { reply[12..reply.size - 8] }

// A reply that names this chain's block, and has these reports and a right checksum.
pub fn reply_saying(chain: Chain, reports: [u8]) -> List<u8> {
  sealed(concat(["CHR3", xxh.xxh64(chain.pack()).le_bytes(), reports]))
}

// The same for the refusal of a block.
pub fn refusal_saying(block: [u8], reason: [u8]) -> List<u8> {
  sealed(concat(["CHX3", xxh.xxh64(block).le_bytes(), reason]))
}
