// Helps to prove that the places where a chain's records go in its block are sound.

part of chained

spec fn Chain.data_end(self) -> Int { @block_size - 8 }

// Whether the byte is in the part of the call's arguments that isn't shared.
spec fn Chain.is_placed(self, index: Int, byte: Int) -> Bool {
  call = @calls.get(index) else return false
  offset = byte - @arguments_at(index)
  0 <= offset < arguments_size(@service, call.method)
    and not (call.sharing is some(sharing)
      and sharing.head <= offset < sharing.head + sharing.shared)
}

spec fn Chain.is_result(self, index: Int, byte: Int) -> Bool {
  @calls.get(index) is some(call)
    and @result_at(index) <= byte < @result_at(index) + result_size(@service, call.method)
}

proof fn slots_fill_data(chain: Chain) {
  claim chain.slot_at(0) == chain.data_at() and chain.slot_at(chain.calls.size) == chain.data_end()
  claim chain.data_at() <= chain.data_end()
}

proof fn slots_rise(chain: Chain, earlier: Int, later: Int) {
  require 0 <= earlier <= later <= chain.calls.size
  decreases later
  claim chain.slot_at(earlier) <= chain.slot_at(later)

  if earlier < later { slots_rise(chain, earlier, later - 1) }
}

proof fn slots_are_apart(chain: Chain, one: Int, other: Int) {
  require 0 <= one < chain.calls.size, 0 <= other < chain.calls.size
  claim one == other
    or chain.slot_at(one) + slot_size(chain.service, chain.calls[one]) <= chain.slot_at(other)
    or chain.slot_at(other) + slot_size(chain.service, chain.calls[other]) <= chain.slot_at(one)

  if one != other { slots_rise(chain, min(one, other) + 1, max(one, other)) }
}

// The call whose slot has this one's arguments.
spec fn Chain.host_of(self, index: Int) -> Int {
  if @calls.get(index)?.sharing is some(sharing) { sharing.from_call } else { index }
}

proof fn sharing_has_room(chain: Chain, index: Int) {
  require 0 <= index < chain.calls.size

  spec call = chain.calls[index]
  claim if call.sharing is some(sharing) {
    sharing.from_call < index
      and (sharing.head == 0 or chain.calls[sharing.from_call].room_before == sharing.head)
      and (sharing.tail == 0 or chain.calls[sharing.from_call].room_after == sharing.tail)
      and sticks_out(
        sharing,
        arguments_size(chain.service, call.method),
        result_size(chain.service, chain.calls[sharing.from_call].method),
      )
  }
}

proof fn slot_is_inside(chain: Chain, index: Int) {
  require 0 <= index < chain.calls.size
  claim chain.data_at()
    <= chain.slot_at(index)
    <= chain.data_end() - slot_size(chain.service, chain.calls[index])
}

proof fn records_are_inside(chain: Chain, index: Int) {
  require 0 <= index < chain.calls.size
  claim is_inside(chain.service, chain.listed_call(index), chain.data_at(), chain.data_end())

  slot_is_inside(chain, index)
}

proof fn records_are_apart(chain: Chain, one: Int, other: Int, byte: Int) {
  require 0 <= one < chain.calls.size, 0 <= other < chain.calls.size
  claim not (chain.is_placed(one, byte) and chain.is_result(other, byte))
  claim one == other or not (chain.is_result(one, byte) and chain.is_result(other, byte))
  claim one == other or not (chain.is_placed(one, byte) and chain.is_placed(other, byte))

  sharing_has_room(chain, one)
  slots_are_apart(chain, one, other)
  slots_are_apart(chain, chain.host_of(one), other)
  slots_are_apart(chain, chain.host_of(one), chain.host_of(other))
}

// A byte of the arguments that isn't placed is wired, and lies on its source.
proof fn the_rest_is_shared(chain: Chain, index: Int, byte: Int) {
  require 0 <= index < chain.calls.size

  spec calls = chain.listed()
  spec call = calls[index]

  require call.arguments_at <= byte < call.arguments_at + arguments_size(chain.service, call.method)
  require not chain.is_placed(index, byte)

  claim not owns_as_argument(chain.service, calls, call, byte)
  claim is_wired(chain.service, call.method, call.wires, byte - call.arguments_at)

  if chain.calls[index].sharing is some(sharing) {
    unfold lies_on_source(chain.service, chain.given[..index], chain.given[index], sharing)
  }
}

proof fn owned_is_placed(chain: Chain, index: Int, byte: Int) {
  require 0 <= index < chain.calls.size

  spec calls = chain.listed()
  claim owns_as_result(chain.service, calls[index], byte) == chain.is_result(index, byte)
  claim if owns_as_argument(chain.service, calls, calls[index], byte) {
    chain.is_placed(index, byte)
  }

  if owns_as_argument(chain.service, calls, calls[index], byte)
      and not chain.is_placed(index, byte) {
    the_rest_is_shared(chain, index, byte)
  }
}

proof fn byte_has_one_owner(chain: Chain, index: Int, byte: Int) {
  require 0 <= index < chain.calls.size

  spec calls = chain.listed()
  spec service = chain.service
  claim not (owns_as_result(service, calls[index], byte)
    and owns_as_argument(service, calls, calls[index], byte))
  claim every earlier in 0..index {
    not (owns(service, calls, calls[index], byte) and owns(service, calls, calls[earlier], byte))
  } by {
    owned_is_placed(chain, earlier, byte)
    records_are_apart(chain, index, earlier, byte)
    records_are_apart(chain, earlier, index, byte)
  }

  owned_is_placed(chain, index, byte)
  records_are_apart(chain, index, index, byte)
}

// Every chain's calls would pass the receiver's check, at the places that they're given here.
proof fn listed_call_is_sound(chain: Chain, index: Int) {
  require 0 <= index < chain.calls.size

  spec calls = chain.listed()
  claim is_sound(chain.service, calls, index, chain.data_at(), chain.data_end())

  records_are_inside(chain, index)

  prove every byte: Int {
    not (owns_as_result(chain.service, calls[index], byte)
        and owns_as_argument(chain.service, calls, calls[index], byte))
      and not (owns(chain.service, calls, calls[index], byte)
        and is_taken(chain.service, calls, index, byte))
  } by {
    byte_has_one_owner(chain, index, byte)
  }
}
