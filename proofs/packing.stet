// Helps to prove that a packed block is valid, and says what its chain does.

part of chained

// Whether the block has its header, its wires, and the entries and values of `count` calls.
spec fn Chain.has_packed(self, block: [u8], count: Int) -> Bool {
  opaque

  block.size == @block_size
    and 0 <= count <= @calls.size
    and @has_header(block)
    and @has_wires(block, @wires.size)
    and every index in 0..count { @has_entry(block, index) and @has_values(block, index) }
}

spec fn Chain.has_header(self, block: [u8]) -> Bool {
  has_valid_header(@service, block)
    and number32(block, 16) == @calls.size
    and number32(block, 20) == @wires.size
}

spec fn Chain.has_wires(self, block: [u8], count: Int) -> Bool {
  every index in 0..min(count, @wires.size) {
    is_wire_at(block, 24 + 13 * @calls.size + 8 * index, @wires[index])
  }
}

spec fn is_wire_at(block: [u8], at: Int, wire: Wire) -> Bool {
  opaque

  0 <= at <= block.size - 8 and wire_in(block, at) == wire
}

spec fn Chain.has_entry(self, block: [u8], index: Int) -> Bool {
  opaque

  0 <= index < @calls.size and is_entry_at(block, 24 + 13 * index, @listed_call(index))
}

spec fn is_entry_at(block: [u8], at: Int, call: Listed) -> Bool {
  0 <= at <= block.size - 13
    and number16(block, at) == call.method
    and number16(block, at + 2) == call.wires.size
    and number32(block, at + 4) == call.arguments_at
    and number32(block, at + 8) == call.result_at
    and block[at + 12] == call.requested
}

spec fn Chain.has_values(self, block: [u8], index: Int) -> Bool {
  opaque

  call = @given.get(index) else return false
  at = @arguments_at(index)
  every byte in at..at + call.values.size {
    not @is_placed(index, byte) or block.get(byte) == call.values[byte - at]
  }
}

proof fn wire_is_kept(before: [u8], after: [u8], at: Int, wire: Wire) {
  require is_wire_at(before, at, wire), after.size == before.size
  require every byte in at..at + 8 { after.get(byte) == before.get(byte) }
  claim is_wire_at(after, at, wire)
}

proof fn header_is_kept(chain: Chain, before: [u8], after: [u8]) {
  require chain.has_header(before), after.size == before.size
  require every byte in 0..24 { after[byte] == before[byte] }
  claim chain.has_header(after)
}

proof fn entry_is_kept(chain: Chain, before: [u8], after: [u8], index: Int) {
  require chain.has_entry(before, index), after.size == before.size

  spec at = 24 + 13 * index

  require every byte in at..at + 13 { after.get(byte) == before.get(byte) }

  claim chain.has_entry(after, index)
}

// Whether nothing has changed but one call's entry, and the arguments that it doesn't share.
spec fn Chain.differs_only_in_call(self, before: [u8], after: [u8], index: Int) -> Bool {
  after.size == before.size and every byte in 0..after.size {
    after[byte] == before[byte] or 0 <= byte - 24 - 13 * index < 13 or @is_placed(index, byte)
  }
}

proof fn values_are_kept(chain: Chain, before: [u8], after: [u8], earlier: Int, index: Int) {
  require 0 <= earlier < index < chain.calls.size
  require chain.has_values(before, earlier), chain.differs_only_in_call(before, after, index)
  claim chain.has_values(after, earlier)

  records_are_inside(chain, earlier)
  prove every byte in 0..after.size {
    not (chain.is_placed(earlier, byte) and chain.is_placed(index, byte))
  } by {
    records_are_apart(chain, earlier, index, byte)
  }
}

proof fn one_more_is_packed(chain: Chain, before: [u8], after: [u8], index: Int) {
  require 0 <= index < chain.calls.size
  require chain.has_packed(before, index), chain.differs_only_in_call(before, after, index)
  require chain.has_entry(after, index), chain.has_values(after, index)
  claim chain.has_packed(after, index + 1)

  records_are_inside(chain, index)

  header_is_kept(chain, before, after)
  prove every number, wire in chain.wires {
    is_wire_at(after, 24 + 13 * chain.calls.size + 8 * number, wire)
  } by {
    wire_is_kept(before, after, 24 + 13 * chain.calls.size + 8 * number, wire)
  }

  prove every earlier in 0..index {
    chain.has_entry(after, earlier) and chain.has_values(after, earlier)
  } by {
    entry_is_kept(chain, before, after, earlier)
    values_are_kept(chain, before, after, earlier, index)
  }
}

proof fn sealing_keeps_packed(chain: Chain, before: [u8], after: [u8]) {
  require chain.has_packed(before, chain.calls.size)
  require is_same_outside(before, after, chain.data_end(), chain.block_size)
  claim chain.has_packed(after, chain.calls.size)

  prove every number, wire in chain.wires {
    is_wire_at(after, 24 + 13 * chain.calls.size + 8 * number, wire)
  }

  prove every index in 0..chain.calls.size {
    chain.has_entry(after, index) and chain.has_values(after, index)
  } by {
    entry_is_kept(chain, before, after, index)
    records_are_inside(chain, index)
  }
}

proof fn entry_is_packed(chain: Chain, block: [u8], count: Int, index: Int) {
  require chain.has_packed(block, count), 0 <= index < count
  claim index < chain.calls.size and is_entry_at(block, 24 + 13 * index, chain.listed_call(index))
}

// The bytes that the earlier calls don't share come first.
proof fn unshared_is_prefix(given: [Given], sharings: [Sharing?], count: Int, total: Int) {
  require 0 <= count <= total <= given.size, given.size == sharings.size
  decreases total
  claim unshared_before(given, sharings, count)
    .is_prefix_of(unshared_before(given, sharings, total))

  if count < total { unshared_is_prefix(given, sharings, count, total - 1) }
}

proof fn wires_start_in_step(chain: Chain, block: [u8], index: Int) {
  require chain.has_packed(block, chain.calls.size), 0 <= index <= chain.calls.size
  decreases index
  claim wires_start(block, index)
    == 24 + 13 * chain.calls.size + 8 * chain.given[..index].flat_map(call => call.wires).size

  if index > 0 { wires_start_in_step(chain, block, index - 1) }
}

proof fn call_reads_back(chain: Chain, block: [u8], index: Int) {
  require chain.has_packed(block, chain.calls.size), 0 <= index < chain.calls.size
  claim call_in(block, index) == chain.listed_call(index)

  entry_is_packed(chain, block, chain.calls.size, index)
  wires_start_in_step(chain, block, index)
  wires = chain.given[index].wires
  prove chain.wires
    == chain.given[..index].flat_map(call => call.wires)
      + wires
      + chain.given[index + 1..].flat_map(call => call.wires)
}

proof fn value_reads_back(chain: Chain, block: [u8], index: Int, offset: Int) {
  require chain.has_packed(block, chain.calls.size), 0 <= index < chain.calls.size

  spec call = chain.given[index]

  require 0 <= offset < call.values.size

  claim is_wired(chain.service, call.method, call.wires, offset)
    or block.get(chain.arguments_at(index) + offset) == call.values[offset]

  unfold chain.has_packed(block, chain.calls.size)
  unfold chain.has_values(block, index)
  if not chain.is_placed(index, chain.arguments_at(index) + offset) {
    the_rest_is_shared(chain, index, chain.arguments_at(index) + offset)
  }
}

proof fn packed_block_is_valid(chain: Chain, block: [u8]) {
  require chain.has_packed(block, chain.calls.size), is_sealed(block)
  claim calls_in(block) == chain.listed()
    and is_valid(chain.service, block)
    and chain.is_packed_in(block)

  prove every index in 0..chain.calls.size { calls_in(block)[index] == chain.listed()[index] } by {
    call_reads_back(chain, block, index)
  }

  prove calls_in(block) == chain.listed()

  wires_start_in_step(chain, block, chain.calls.size)
  prove every index in 0..chain.calls.size {
    is_sound(chain.service, chain.listed(), index, chain.data_at(), chain.data_end())
  } by {
    listed_call_is_sound(chain, index)
  }

  prove every index, call in chain.given {
    every offset, byte in call.values {
      is_wired(chain.service, call.method, call.wires, offset)
        or block.get(chain.arguments_at(index) + offset) == byte
    }
  } by {
    value_reads_back(chain, block, index, offset)
  }
}
