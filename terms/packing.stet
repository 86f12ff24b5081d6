// What a chain's block says, where each record goes in it, and which bytes may be shared.

part of chained

// Whether the block lists the chain's calls and no others, with the values that they were given.
spec fn Chain.is_packed_in(self, block: [u8]) -> Bool {
  calls = calls_in(block)
  calls.size == @given.size and every index, call in calls {
    call.method == @given[index].method
      and call.wires == @given[index].wires
      and (call.requested == 1) == @calls[index].is_requested
      and every offset, byte in @given[index].values {
        is_wired(@service, call.method, call.wires, offset)
          or block.get(call.arguments_at + offset) == byte
      }
  }
}

// The calls as the chain's block lists them.
spec fn Chain.listed(self) -> [Listed] {
  opaque

  claim result.size == @calls.size
  claim every index in 0..result.size { result[index] == @listed_call(index) }

  range_list(0, @calls.size).map(index => @listed_call(index))
}

spec fn Chain.listed_call(self, index: Int) -> Listed {
  require 0 <= index < @calls.size

  Listed {
    method: @given[index].method,
    arguments_at: @arguments_at(index),
    result_at: @result_at(index),
    requested: if @calls[index].is_requested { 1 } else { 0 },
    wires: @given[index].wires,
  }
}

spec fn Chain.data_at(self) -> Int { 24 + 13 * @calls.size + 8 * @wires.size }

spec fn Chain.slot_at(self, index: Int) -> Int {
  opaque

  @data_at() + @calls[..index.clamp(0, @calls.size)].sum(call => slot_size(@service, call))
}

spec fn Chain.result_at(self, index: Int) -> Int {
  call = @calls.get(index) else return 0
  @slot_at(index) + lone_size(@service, call) + call.room_before
}

spec fn Chain.arguments_at(self, index: Int) -> Int {
  sharing = @calls.get(index)?.sharing else return @slot_at(index)
  @result_at(sharing.from_call) + sharing.from_offset - sharing.head
}

// Whether the chain keeps each call's unshared bytes, and has room for each in a block of this
// size.
spec fn are_shared_well(
  service: Service,
  given: [Given],
  calls: [Recorded],
  unshared: [u8],
  size: Int,
) -> Bool {
  given.size == calls.size
    and unshared == unshared_before(given, sharings_of(calls), given.size)
    and size
      == 24
        + 13 * calls.size
        + 8 * given.flat_map(call => call.wires).size
        + calls.sum(call => slot_size(service, call))
        + 8
    and have_room(calls)
    and every index, call in calls {
      if call.sharing is some(sharing) {
        lies_on_source(service, given[..index], given[index], sharing)
      }
    }
}

spec fn sharings_of(calls: [Recorded]) -> [Sharing?] { calls.map(call => call.sharing) }

// The bytes that the first `count` calls don't share.
spec fn unshared_before(given: [Given], sharings: [Sharing?], count: Int) -> [u8] {
  if not (0 < count <= min(given.size, sharings.size)) { return [] }
  unshared_before(given, sharings, count - 1)
    + unshared_of(given[count - 1].values, sharings[count - 1])
}

spec fn unshared_of(values: [u8], sharing: Sharing?) -> [u8] {
  chosen = sharing else return values
  values[..min(chosen.head, values.size)] + values[min(chosen.head + chosen.shared, values.size)..]
}

// A call's slot in the block has its arguments, unless it shares, and then its result and its room.
spec fn slot_size(service: Service, call: Recorded) -> Int {
  lone_size(service, call) + call.room_before + result_size(service, call.method) + call.room_after
}

spec fn lone_size(service: Service, call: Recorded) -> Int {
  if call.sharing is none { arguments_size(service, call.method) } else { 0 }
}

// Whether each head and each tail has a room to itself.
spec fn have_room(calls: [Recorded]) -> Bool {
  opaque

  every index, call in calls {
    if call.sharing is some(sharing) {
      sharing.from_call < index
        and (sharing.head == 0 or calls[sharing.from_call].room_before == sharing.head)
        and (sharing.tail == 0 or calls[sharing.from_call].room_after == sharing.tail)
        and every earlier in 0..index { not compete(calls[earlier].sharing, sharing) }
    }
  }
}

spec fn compete(one: Sharing?, other: Sharing) -> Bool {
  one is some(sharing)
    and sharing.from_call == other.from_call
    and ((sharing.head > 0 and other.head > 0) or (sharing.tail > 0 and other.tail > 0))
}

// Whether each shared byte belongs to an argument that lies exactly on its wire's source.
spec fn lies_on_source(service: Service, earlier: [Given], call: Given, sharing: Sharing) -> Bool {
  opaque

  source = earlier.get(sharing.from_call) else return false
  sticks_out(sharing, arguments_size(service, call.method), result_size(service, source.method))
    and every offset in sharing.head..sharing.head + sharing.shared {
      any wire in call.wires {
        argument_span(service, call.method, wire.to_field).has(offset)
          and is_aligned(service, source.method, call.method, wire, sharing)
      }
    }
}

// Whether the shared bytes are in the source's result, and the others stick out past its ends.
spec fn sticks_out(sharing: Sharing, arguments: Int, source: Int) -> Bool {
  sharing.head + sharing.shared + sharing.tail == arguments
    and sharing.from_offset + sharing.shared <= source
    and (sharing.head == 0 or sharing.from_offset == 0)
    and (sharing.tail == 0 or sharing.from_offset + sharing.shared == source)
}

spec fn is_aligned(
  service: Service,
  source: Int,
  method: Int,
  wire: Wire,
  sharing: Sharing,
) -> Bool {
  wire.from_call == sharing.from_call
    and result_span(service, source, wire.from_field).offset - sharing.from_offset
      == argument_span(service, method, wire.to_field).offset - sharing.head
}
