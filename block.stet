// The format of a block. Numbers are little-endian, and positions count from the block's start.
//
//   header   4 bytes   "CHB3"
//            u32       the size of the whole block
//            u64       the service's fingerprint
//            u32       the number of calls
//            u32       the number of wires
//   calls    u16       the method's position in the service
//            u16       how many of the wires lead into this call
//            u32       where its arguments are
//            u32       where its result will be
//            u8        1 if its result is requested, and otherwise 0
//   wires    u32       the earlier call that it comes from
//            u16       the field of that call's result
//            u16       the argument that it leads to
//   data     any size  arguments, and room for results
//   end      u64       the checksum of all the rest, as checksum.stet defines it
//
// Calls run in the order of their table. Wires are sorted by the call that they lead into, and then
// by argument.
//
// A wait or a watch is a wire that carries no value. Its argument is 0xffff, so it follows the
// call's other wires, and its field is 0 for a wait and 1 for a watch. No method has that argument.
//
// Records may lie anywhere in the data, but each byte can belong to only one result or argument.
// The exception is that a wired argument may lie exactly on its source, and then shares its bytes.

part of chained

const block_magic: u32 = "CHB3".bytes.load_le32(0)
const header_size = 24
const call_size = 13
const wire_size = 8
const empty_block_size = header_size + checksum_size
const max_block_size = 0xffff_ffff
const no_argument: u16 = 0xffff
const wait_field: u16 = 0
const watch_field: u16 = 1

type Header { magic: u32, size: u32, fingerprint: u64, call_count: u32, wire_count: u32 }
type CallEntry { method: u16, wire_count: u16, arguments_at: u32, result_at: u32, requested: u8 }
type Wire { from_call: u32, from_field: u16, to_field: u16 }

fn Wire.wait(call: u32) -> Wire {
  Wire { from_call: call, from_field: wait_field, to_field: no_argument }
}

fn Wire.watch(call: u32) -> Wire {
  Wire { from_call: call, from_field: watch_field, to_field: no_argument }
}

fn Wire.has_value(self) -> Bool { @to_field != no_argument }

fn Wire.is_watch(self) -> Bool { @to_field == no_argument and @from_field == watch_field }

fn call_position(call: u32) -> Size { header_size + Int(call) * call_size }

fn Header.wires_at(self) -> Size { call_position(@call_count) }

fn Header.data_at(self) -> Size { @wires_at() + Int(@wire_count) * wire_size }

fn Header.data_end(self) -> Int { Int(@size) - checksum_size }

fn Header.load(block: [u8]) -> Header {
  bytes = block[..header_size]
  Header {
    magic: bytes.load_le32(0),
    size: bytes.load_le32(4),
    fingerprint: bytes.load_le64(8),
    call_count: bytes.load_le32(16),
    wire_count: bytes.load_le32(20),
  }
}

fn Header.store(self, edit block: [u8]) {
  edit bytes = block[..header_size]
  bytes.store_le32(0, @magic)
  bytes.store_le32(4, @size)
  bytes.store_le64(8, @fingerprint)
  bytes.store_le32(16, @call_count)
  bytes.store_le32(20, @wire_count)
}

fn CallEntry.load(block: [u8], at: Size) -> CallEntry {
  bytes = block[at..at + call_size]
  CallEntry {
    method: bytes.load_le16(0),
    wire_count: bytes.load_le16(2),
    arguments_at: bytes.load_le32(4),
    result_at: bytes.load_le32(8),
    requested: bytes[12],
  }
}

fn CallEntry.store(self, edit block: [u8], at: Size) {
  claim every call: Listed {
    if is_entry_for(self, call) { is_entry_at(block, at, call) }
  }

  claim is_same_outside(old block, block, at, at + 13)

  edit bytes = block[at..at + call_size]
  bytes.store_le16(0, @method)
  bytes.store_le16(2, @wire_count)
  bytes.store_le32(4, @arguments_at)
  bytes.store_le32(8, @result_at)
  bytes[12] = @requested
}

fn Wire.load(block: [u8], at: Size) -> Wire {
  bytes = block[at..at + wire_size]
  Wire {
    from_call: bytes.load_le32(0),
    from_field: bytes.load_le16(4),
    to_field: bytes.load_le16(6),
  }
}

fn Wire.store(self, edit block: [u8], at: Size) {
  claim is_wire_at(block, at, self) and is_same_outside(old block, block, at, at + 8)

  edit bytes = block[at..at + wire_size]
  bytes.store_le32(0, @from_call)
  bytes.store_le16(4, @from_field)
  bytes.store_le16(6, @to_field)
}
