// Writes a chain's calls into a block, in the format that block.stet describes.

part of chained

pub fn Chain.pack(self) -> List<u8> {
  claim never panics
  claim is_valid(@service, result) and @is_packed_in(result) and calls_in(result) == @listed()

  var block = List<u8>()
  @pack_into(edit block)
  block
}

// Like pack, but replaces the contents of a list and reuses its memory.
pub fn Chain.pack_into(self, edit block: List<u8>) {
  claim never panics
  claim is_valid(@service, block) and @is_packed_in(block) and calls_in(block) == @listed()

  proof slots_fill_data(self)
  header = Header {
    magic: block_magic,
    size: @block_size,
    fingerprint: @service.fingerprint,
    call_count: u32(@calls.size),
    wire_count: u32(@wires.size),
  }

  block.clear()
  block.grow_by(@block_size, 0)
  header.store(edit block)
  for index, wire in @wires {
    invariant block.size == @block_size and @has_header(block) and @has_wires(block, index)

    spec before = block
    wire.store(edit block, header.wires_at() + index * wire_size)
    proof header_is_kept(self, before, block)
    prove every earlier in 0..index {
      is_wire_at(block, header.wires_at() + 8 * earlier, @wires[earlier])
    } by {
      wire_is_kept(before, block, header.wires_at() + 8 * earlier, @wires[earlier])
    }
  }

  spec sharings = sharings_of(@calls)
  var free_at = header.data_at(), unpacked = @arguments[..]
  for index in 0..@calls.size {
    invariant block.size == @block_size and @has_packed(block, index) and free_at == @slot_at(index)
    invariant @arguments == unshared_before(@given, sharings, index) + unpacked

    proof unshared_is_prefix(@given, sharings, index + 1, @calls.size)
    spec before = block
    (free_at, unpacked) = @pack_call(index, free_at, unpacked, edit block)
    proof one_more_is_packed(self, before, block, index)
  }

  spec unsealed = block
  seal(edit block)
  proof sealing_keeps_packed(self, unsealed, block)
  proof packed_block_is_valid(self, block)
}

// Writes a call's entry and its unshared arguments, which `unpacked` starts with. Returns where the
// next call's slot starts, and the rest of `unpacked`.
inline fn Chain.pack_call(
  self,
  index: Size,
  slot_at: Size,
  unpacked: [u8],
  edit block: [u8],
) -> (Size, [u8]) {
  from unpacked
  spec unshared = unshared_of(@given[index].values, @calls[index].sharing)
  proved require index < @calls.size
    and slot_at == @slot_at(index)
    and unshared.is_prefix_of(unpacked)
  proved require block.size == @block_size and @has_packed(block, index)
  claim never panics
  claim result.0 == @slot_at(index + 1) and unpacked == unshared + result.1
  claim @has_entry(block, index) and @has_values(block, index)
  claim @differs_only_in_call(old block, block, index)

  proof {
    sharing_has_room(self, index)
    records_are_inside(self, index)
  }

  call = @calls[index]
  layouts = @service.layouts[call.method]
  var arguments_at = slot_at, free_at = slot_at, rest = unpacked
  if call.sharing is some(sharing) {
    proof entry_is_packed(self, block, index, sharing.from_call)
    source = CallEntry.load(block, call_position(sharing.from_call))
    shared_at = Int(source.result_at) + sharing.from_offset
    arguments_at = shared_at - sharing.head
    rest = place(rest, sharing.head, edit block, arguments_at)
    rest = place(rest, sharing.tail, edit block, shared_at + sharing.shared)
  } else {
    rest = place(rest, layouts.arguments.size, edit block, arguments_at)
    free_at += layouts.arguments.size
  }

  entry = CallEntry {
    method: call.method,
    wire_count: call.wire_count,
    arguments_at: u32(arguments_at),
    result_at: u32(free_at + call.room_before),
    requested: if call.is_requested { 1 } else { 0 },
  }

  entry.store(edit block, call_position(u32(index)))

  (Int(entry.result_at) + layouts.result.size + call.room_after, rest)
}

// Copies the first `size` of the bytes into the block, and returns the rest.
fn place(bytes: [u8], size: u32, edit block: [u8], at: Size) -> [u8] {
  from bytes

  block[at..at + size].copy_from(bytes[..size])
  bytes[size..]
}
