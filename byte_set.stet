// A set of positions in a block, with one bit for each. It stands in for bitset's BitSet, since a
// proof can't tell from that whether two ranges overlap.
//
// Keep these names internal. If a `pub` function had a `proved require`, each user of the package
// would have to prove all of its claims again, for their own handler.

internal type ByteSet { words: List<u64> }

internal fn ByteSet.new() -> ByteSet { ByteSet { words: [] } }

// The set has room for the positions below this.
internal spec fn ByteSet.size(self) -> Int { 64 * @words.size }

internal spec fn ByteSet.has(self, byte: Int) -> Bool {
  0 <= byte < @size() and has_bit(@words[byte / 64], byte % 64)
}

// Empties the set, and makes room for a block of this size.
internal fn ByteSet.reset(edit self, size: u32) {
  claim @size() >= size and every byte: Int { not @has(byte) }
  claim never panics

  @words.clear()
  @words.grow_by(Int(size).ceil_div(64), 0)
}

// Adds a range, unless the set has some of it. It then returns false, and may have added a part.
internal fn ByteSet.add(edit self, start: Size, end: Size) -> Bool {
  proved require start <= end <= @size()
  claim never panics
  claim terminates
  claim @size() == (old self).size()
  claim result == every byte in start..end { not (old self).has(byte) }
  claim if result {
    every byte: Int { @has(byte) == ((old self).has(byte) or start <= byte < end) }
  }

  var at = start
  while at < end {
    invariant start <= at <= end and @size() == (old self).size()

    (word, low) = (at / 64, at % 64)
    high = min(end - 64 * word, 64)
    if not add_bits(edit @words[word], low, high) { return false }

    at = 64 * word + high
  }

  true
}

// Sets the bits from `low` up to `high`, unless one of them is set already.
inline fn add_bits(edit word: u64, low: Int, high: Int) -> Bool {
  require 0 <= low < high <= 64
  claim result == every bit in low..high { not has_bit(old word, bit) }
  claim every bit in 0..64 {
    has_bit(word, bit) == (has_bit(old word, bit) or (result and low <= bit < high))
  }

  mask = (u64.max_value() <<% low) & (u64.max_value() >> (64 - high))
  if (word & mask) != 0 { return false }

  word |= mask
  true
}
