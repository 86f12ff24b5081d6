// Checks a block that may have come from anywhere, and turns its tables into a plan for running it.
// The time and the memory that this takes are linear in the block's size.

part of chained

// A reply names a fault by its position in this table, so add new ones at the end.
pub table Fault  | description: Str {
  not_a_block    | "it isn't a block of calls"
  wrong_size     | "its size doesn't agree with its header"
  other_service  | "it was packed for a different service"
  unknown_method | "the service has no such method"
  unknown_flag   | "the byte that requests a result isn't 0 or 1"
  out_of_bounds  | "a record lies outside the block's data"
  overlap        | "two values would overwrite each other"
  wire_count     | "the calls' wires don't add up to the table of wires"
  wire_order     | "the wires are repeated or out of order"
  not_earlier    | "a wire doesn't come from an earlier call"
  unknown_field  | "a wire names a field that doesn't exist"
  wrong_type     | "a wire joins fields of different types"
}

// Why none of a block's calls ran. If one call is at fault, this has its index.
pub data Refusal { fault: Fault, call: u32? = none }

Refusal is Shown {
  fn text(self) -> Text {
    place = if @call is some(index) { " at call {index}" } else { "" }
    "the block was refused{place}, as {@fault.description}"
  }
}

// A wire, with its fields turned into positions in the block.
type Link { from_call: u32, from_at: u32, to_at: u32, size: u16 }

fn Link.is_shared(self) -> Bool { @from_at == @to_at }

// The links are in the same order as the block's wires. `owned` has the position of each byte that
// some result or argument has taken.
type Plan { calls: List<CallEntry> = [], links: List<Link> = [], owned: ByteSet = ByteSet() }

// Replaces the plan with one for this block.
fn Plan.load(edit self, service: Service, block: [u8]) fails Refusal {
  claim never panics
  claim terminates
  claim if succeeds {
    @calls.size == number32(block, 16)
      and every call in 0..@calls.size { has_sound_wires(service, block, call) }
  }

  header = check_header(service, block) catch fault { fail Refusal { fault } }
  @calls.clear()
  @links.clear()
  @owned.reset(header.size)

  var wires = block[header.wires_at()..header.data_at()]
  for index in 0..header.call_count {
    invariant every earlier in @calls { is_inside(service, earlier, block.size) }
    invariant @calls.size == index and @owned.size() >= header.size
    invariant every call in 0..index { @calls[call].method == method_of(block, call) }
    invariant wires == block[wires_start(block, index)..header.data_at()]

    call = CallEntry.load(block, call_position(index))
    wires_size = Int(call.wire_count) * wire_size
    if wires_size > wires.size { fail Refusal { fault: :wire_count, call: index } }
    @add_call(service, header, call, wires[..wires_size]) catch fault {
      fail Refusal { fault, call: index }
    }

    prove has_sound_wires(service, block, index) by {
      prove every number in 0..call.wire_count {
        is_sound_wire(service, block, index, wires_start(block, index) + 8 * number)
      } by {
        prove joins_like_fields(
          service,
          @calls[..index],
          call.method,
          wires[..wires_size],
          8 * number,
        )
      }
    }

    wires = wires[wires_size..]
  }

  if not wires.is_empty() { fail Refusal { fault: :wire_count } }
}

fn check_header(service: Service, block: [u8]) -> Header fails Fault {
  if block.le32(0) != block_magic { fail :not_a_block }
  if block.size < header_size { fail :wrong_size }
  header = Header.load(block)
  if header.size != block.size or header.data_at() > block.size { fail :wrong_size }
  if header.fingerprint != service.fingerprint { fail :other_service }
  header
}

fn Plan.add_call(edit self, service: Service, header: Header, call: CallEntry, wires: [u8])
    fails Fault {
  proved require @owned.size() >= header.size
  claim @owned.size() == (old @owned).size()
  claim if succeeds {
    every number in 0..call.wire_count {
      joins_like_fields(service, old @calls, call.method, wires, 8 * number)
    }
  }

  layouts = service.layouts.get(call.method) else fail :unknown_method
  if call.requested > 1 { fail :unknown_flag }
  arguments_end = check_bounds(header, call.arguments_at, layouts.arguments)
  result_end = check_bounds(header, call.result_at, layouts.result)

  // An argument that lies exactly on its wire's source takes no bytes of its own. That can't change
  // an answer: the source owns those bytes, so nothing else writes them, and it runs first.
  var next_field = 0, untaken_at: Size = call.arguments_at
  for number in 0..Int(call.wire_count) {
    invariant untaken_at <= call.arguments_at + offset_after(layouts.arguments.fields, next_field)
    invariant next_field <= layouts.arguments.fields.size and @owned.size() == (old @owned).size()

    wire = Wire.load(wires, number * wire_size)
    if wire.to_field < next_field { fail :wire_order }
    next_field = Int(wire.to_field) + 1
    link = resolve(service, @calls, call, wire)
    if link.is_shared() {
      take_bytes(edit @owned, untaken_at, link.to_at)
      untaken_at = Int(link.to_at) + link.size
    }

    @links.push(link)
  }

  take_bytes(edit @owned, untaken_at, arguments_end)
  take_bytes(edit @owned, call.result_at, result_end)
  @calls.push(call)
}

// Returns where the record ends.
fn check_bounds(header: Header, at: u32, layout: Layout) -> Size fails Fault {
  end = Int(at) + layout.size
  if at < header.data_at() or end > header.size { fail :out_of_bounds }
  end
}

fn resolve(service: Service, earlier: [CallEntry], call: CallEntry, wire: Wire) -> Link
    fails Fault {
  source = earlier.get(wire.from_call) else fail :not_earlier
  from = service.result_of(source.method).fields.get(wire.from_field) else fail :unknown_field
  to = service.layouts[call.method].arguments.fields.get(wire.to_field) else fail :unknown_field
  if from.type_id != to.type_id { fail :wrong_type }
  Link {
    from_call: wire.from_call,
    from_at: source.result_at + from.offset,
    to_at: call.arguments_at + to.offset,
    size: to.size,
  }
}

fn take_bytes(edit owned: ByteSet, start: Size, end: Size) fails Fault {
  proved require start <= end <= owned.size()

  if not owned.add(start, end) { fail :overlap }
}

// Whether a call's method exists, and both of its records end inside the block.
spec fn is_inside(service: Service, call: CallEntry, block_size: Int) -> Bool {
  call.method < service.layouts.size
    and call.arguments_at + service.layouts[call.method].arguments.size <= block_size
    and call.result_at + service.layouts[call.method].result.size <= block_size
}

// The rest of this file reads a block for the claims, straight from the description of its format.

// Whether each wire into a call comes from an earlier one, and joins two fields of the same type.
spec fn has_sound_wires(service: Service, block: [u8], call: Int) -> Bool {
  every wire in 0..wire_count_of(block, call) {
    is_sound_wire(service, block, call, wires_start(block, call) + 8 * wire)
  }
}

spec fn is_sound_wire(service: Service, block: [u8], call: Int, at: Int) -> Bool {
  source = number32(block, at)
  from = result_type(service, method_of(block, source), number16(block, at + 4))
  to = argument_type(service, method_of(block, call), number16(block, at + 6))
  source < call and from is not none and from == to
}

// The same, in terms of the calls that have been read so far.
spec fn joins_like_fields(
  service: Service,
  earlier: [CallEntry],
  method: Int,
  wires: [u8],
  at: Int,
) -> Bool {
  source = earlier.get(number32(wires, at)) else return false
  from = result_type(service, source.method, number16(wires, at + 4))
  from is not none and from == argument_type(service, method, number16(wires, at + 6))
}

spec fn wires_start(block: [u8], call: Int) -> Int {
  claim result >= 0

  if call <= 0 { return 24 + 13 * number32(block, 16) }
  wires_start(block, call - 1) + 8 * wire_count_of(block, call - 1)
}

spec fn method_of(block: [u8], call: Int) -> Int { number16(block, 24 + 13 * call) }

spec fn wire_count_of(block: [u8], call: Int) -> Int { number16(block, 24 + 13 * call + 2) }

spec fn number16(block: [u8], at: Int) -> Int {
  if 0 <= at <= block.size - 2 { block[at] + 256 * block[at + 1] } else { 0 }
}

spec fn number32(block: [u8], at: Int) -> Int {
  number16(block, at) + 65536 * number16(block, at + 2)
}
