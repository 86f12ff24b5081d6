// What a block says, and when it's valid. This follows the description of the format in block.stet,
// and must never call the code that it judges.

part of chained

// A call as a block lists it, along with the wires that lead into it.
spec data Listed {
  method: u16,
  arguments_at: Int,
  result_at: Int,
  requested: u8,
  wires: List<Wire>,
}

// Whether the block is for this service, its checksum is right, its tables add up, and each of its
// calls is sound.
spec fn is_valid(service: Service, block: [u8]) -> Bool {
  calls = calls_in(block)
  has_valid_header(service, block)
    and is_sealed(block)
    and wires_start(block, calls.size) == data_start(block)
    and every index in 0..calls.size {
      is_sound(service, calls, index, data_start(block), data_end(block))
    }
}

spec fn has_valid_header(service: Service, block: [u8]) -> Bool {
  data_start(block) <= data_end(block)
    and number32(block, 0) == block_magic
    and number32(block, 4) == block.size
    and block.load_le64(8) == service.fingerprint
}

spec fn is_sound(service: Service, calls: [Listed], index: Int, start: Int, end: Int) -> Bool {
  0 <= index < calls.size
    and is_inside(service, calls[index], start, end)
    and is_well_wired(service, calls, index)
    and has_no_overlap(service, calls, index)
}

// Whether the call's method exists, and both of its records are in the block's data.
spec fn is_inside(service: Service, call: Listed, start: Int, end: Int) -> Bool {
  call.method < service.layouts.size
    and call.requested <= 1
    and start <= call.arguments_at <= end - arguments_size(service, call.method)
    and start <= call.result_at <= end - result_size(service, call.method)
}

// Whether the call's wires are all sound, and those that carry values come first, and lead to
// different arguments in order.
spec fn is_well_wired(service: Service, calls: [Listed], index: Int) -> Bool {
  opaque

  call = calls.get(index) else return false
  every number, wire in call.wires {
    is_sound_wire(service, calls, index, wire)
      and every earlier in 0..number { may_follow(call.wires[earlier], wire) }
  }
}

spec fn may_follow(earlier: Wire, wire: Wire) -> Bool {
  earlier.to_field < wire.to_field or not carries_value(wire)
}

// Whether a wire into a call comes from an earlier one, and is a wait, is a watch, or joins two
// fields of the same type.
spec fn is_sound_wire(service: Service, calls: [Listed], index: Int, wire: Wire) -> Bool {
  wire.from_call < index < calls.size
    and can_join(service, calls[wire.from_call].method, calls[index].method, wire)
}

spec fn can_join(service: Service, source: Int, target: Int, wire: Wire) -> Bool {
  if not carries_value(wire) { return wire == wait_for(wire.from_call) or is_watch(wire) }
  result_type(service, source, wire.from_field) is some(type_id)
    and argument_type(service, target, wire.to_field) == type_id
}

spec fn carries_value(wire: Wire) -> Bool { wire.to_field != 0xffff }

spec fn wait_for(call: u32) -> Wire { Wire { from_call: call, from_field: 0, to_field: 0xffff } }

spec fn watch_on(call: u32) -> Wire { Wire { from_call: call, from_field: 1, to_field: 0xffff } }

spec fn is_watch(wire: Wire) -> Bool { wire == watch_on(wire.from_call) }

// Whether each byte that the call owns belongs to just one of its records, and to no earlier call.
spec fn has_no_overlap(service: Service, calls: [Listed], index: Int) -> Bool {
  opaque

  call = calls.get(index) else return false
  every byte: Int {
    not (owns_as_result(service, call, byte) and owns_as_argument(service, calls, call, byte))
      and not (owns(service, calls, call, byte) and is_taken(service, calls, index, byte))
  }
}

// Whether one of the first `count` calls owns the byte.
spec fn is_taken(service: Service, calls: [Listed], count: Int, byte: Int) -> Bool {
  any index in 0..min(count, calls.size) { owns(service, calls, calls[index], byte) }
}

spec fn owns(service: Service, calls: [Listed], call: Listed, byte: Int) -> Bool {
  owns_as_result(service, call, byte) or owns_as_argument(service, calls, call, byte)
}

spec fn owns_as_result(service: Service, call: Listed, byte: Int) -> Bool {
  call.result_at <= byte < call.result_at + result_size(service, call.method)
}

// A call owns the bytes of its arguments, except those that lie exactly on their wire's source.
spec fn owns_as_argument(service: Service, calls: [Listed], call: Listed, byte: Int) -> Bool {
  call.arguments_at <= byte < call.arguments_at + arguments_size(service, call.method)
    and not any wire in call.wires { shares(route_of(service, calls, call, wire), byte) }
}

spec fn shares(route: Route, byte: Int) -> Bool {
  route.from_at == route.to_at and route.to_at <= byte < route.to_at + route.size
}

// Where a wire's two ends are in the block. One with no value is empty, and follows the arguments.
spec data Route { from_at: Int, to_at: Int, size: Int }

spec fn route_of(service: Service, calls: [Listed], call: Listed, wire: Wire) -> Route {
  if not carries_value(wire) {
    end = call.arguments_at + arguments_size(service, call.method)
    return Route { from_at: end, to_at: end, size: 0 }
  }

  to = argument_span(service, call.method, wire.to_field)
  from_at = if calls.get(wire.from_call) is some(source) {
    source.result_at + result_span(service, source.method, wire.from_field).offset
  } else {
    0
  }

  Route { from_at, to_at: call.arguments_at + to.offset, size: to.size }
}

// The rest of this file reads a block's bytes.

spec fn calls_in(block: [u8]) -> [Listed] {
  opaque

  claim result.size == number32(block, 16)
  claim every index in 0..result.size { result[index] == call_in(block, index) }

  range_list(0, number32(block, 16)).map(index => call_in(block, index))
}

spec fn call_in(block: [u8], index: Int) -> Listed {
  opaque

  at = 24 + 13 * index
  Listed {
    method: u16(number16(block, at)),
    arguments_at: number32(block, at + 4),
    result_at: number32(block, at + 8),
    requested: block.get(at + 12) else 0,
    wires: wires_in(block, wires_start(block, index), wire_count_of(block, index)),
  }
}

spec fn wires_in(block: [u8], at: Int, count: Int) -> [Wire] {
  opaque

  claim result.size == max(count, 0)
  claim every number in 0..count { result[number] == wire_in(block, at + 8 * number) }

  range_list(0, count).map(number => wire_in(block, at + 8 * number))
}

spec fn wire_in(block: [u8], at: Int) -> Wire {
  Wire {
    from_call: u32(number32(block, at)),
    from_field: u16(number16(block, at + 4)),
    to_field: u16(number16(block, at + 6)),
  }
}

// Where the wires into a call start.
spec fn wires_start(block: [u8], index: Int) -> Int {
  claim result >= 24 + 13 * number32(block, 16)

  if index <= 0 { return 24 + 13 * number32(block, 16) }
  wires_start(block, index - 1) + 8 * wire_count_of(block, index - 1)
}

spec fn wire_count_of(block: [u8], index: Int) -> Int { number16(block, 24 + 13 * index + 2) }

spec fn data_start(block: [u8]) -> Int { 24 + 13 * number32(block, 16) + 8 * number32(block, 20) }

spec fn data_end(block: [u8]) -> Int { block.size - 8 }
