// Checks a block that may have come from anywhere, and turns its tables into a plan for running it.
// The time and the memory that this takes are linear in the block's size.

part of chained

// A reply names a fault by its position in this table, so add new ones at the end.
pub table Fault  | description: Str {
  not_a_block    | "it isn't a block of calls"
  wrong_size     | "its size doesn't agree with its header"
  other_service  | "it was packed for a different service"
  unknown_method | "the service has no such method"
  unknown_flag   | "the byte that requests a result isn't 0 or 1"
  out_of_bounds  | "a record lies outside the block's data"
  overlap        | "two values would overwrite each other"
  wire_count     | "the calls' wires don't add up to the table of wires"
  wire_order     | "the wires are repeated or out of order"
  not_earlier    | "a wire, a wait or a watch doesn't name an earlier call"
  unknown_field  | "a wire names a field that doesn't exist"
  wrong_type     | "a wire joins fields of different types"
  damaged        | "it was damaged on its way"
}

// Why none of a block's calls ran. If one call is at fault, this has its index.
pub data Refusal { fault: Fault, call: u32? = none }

Refusal is Shown {
  fn text(self) -> Text {
    place = if @call is some(index) { " at call {index}" } else { "" }
    "the block was refused{place}, as {@fault.description}"
  }
}

// A wire, with its fields turned into positions in the block. A wait or a watch is empty, and has
// both ends where its call's arguments end, so it takes no bytes and nothing is copied.
type Link { from_call: u32, from_at: u32, to_at: u32, size: u16, is_watch: Bool = false }

fn Link.is_shared(self) -> Bool { @from_at == @to_at }

// The links are in the same order as the block's wires. `owned` has the position of each byte that
// some result or argument has taken.
type Plan { calls: List<CallEntry> = [], links: List<Link> = [], owned: ByteSet = ByteSet() }

// Replaces the plan with one for this block.
fn Plan.load(edit self, service: Service, block: [u8]) fails Refusal {
  claim never panics
  claim terminates
  claim succeeds == is_valid(service, block)
  claim if succeeds { @holds(service, calls_in(block), calls_in(block).size) }

  header = check_header(service, block) catch fault { fail Refusal { fault } }
  if not has_right_checksum(block) { fail Refusal { fault: :damaged } }
  @calls.clear()
  @links.clear()
  @owned.reset(header.size)

  spec listed = calls_in(block)
  var wires = block[header.wires_at()..header.data_at()]
  for index in 0..header.call_count {
    invariant @holds(service, listed, index) and @owned.size() >= header.size
    invariant every byte: Int { @owned.has(byte) == is_taken(service, listed, index, byte) }
    invariant every earlier in 0..index {
      is_sound(service, listed, earlier, data_start(block), data_end(block))
    }

    invariant wires == block[wires_start(block, index)..header.data_at()]

    proof entry_is_read(block, index)
    proof wires_start_grows(block, index + 1, listed.size)
    call = CallEntry.load(block, call_position(index))
    wires_size = Int(call.wire_count) * wire_size
    if wires_size > wires.size { fail Refusal { fault: :wire_count, call: index } }
    @add_call(service, header, call, wires[..wires_size], proof_only(listed)) catch fault {
      fail Refusal { fault, call: index }
    }

    wires = wires[wires_size..]
  }

  if not wires.is_empty() { fail Refusal { fault: :wire_count } }
}

fn check_header(service: Service, block: [u8]) -> Header fails Fault {
  claim succeeds == has_valid_header(service, block)
  claim if succeeds {
    result.size == block.size
      and result.call_count == number32(block, 16)
      and result.wire_count == number32(block, 20)
  }

  if block.le32(0) != block_magic { fail :not_a_block }
  if block.size < header_size { fail :wrong_size }
  header = Header.load(block)
  if header.size != block.size or header.data_at() > header.data_end() { fail :wrong_size }
  if header.fingerprint != service.fingerprint { fail :other_service }
  header
}

// `listed` has all of the block's calls, of which this is the next.
fn Plan.add_call(
  edit self,
  service: Service,
  header: Header,
  call: CallEntry,
  wires: [u8],
  listed: ProofOnly<List<Listed>>,
) fails Fault {
  spec index = old @calls.size
  proved require index < listed.size and @holds(service, listed, index)
  proved require every earlier in 0..index { is_inside(service, listed[earlier], 0, header.size) }
  proved require is_entry_for(call, listed[index]) and wires.size == 8 * call.wire_count
  proved require every number, wire in listed[index].wires { wire == wire_in(wires, 8 * number) }
  proved require @owned.size() >= header.size
  proved require every byte: Int { @owned.has(byte) == is_taken(service, listed, index, byte) }
  claim never panics
  claim succeeds == is_sound(service, listed, index, header.data_at(), header.data_end())
  claim if succeeds {
    @holds(service, listed, index + 1) and @owned.size() >= header.size
  }

  claim if succeeds {
    every byte: Int {
      @owned.has(byte) == is_taken(service, listed, index + 1, byte)
    }
  }

  layouts = service.layouts.get(call.method) else fail :unknown_method
  if call.requested > 1 { fail :unknown_flag }
  arguments_end = check_bounds(header, call.arguments_at, layouts.arguments)
  result_end = check_bounds(header, call.result_at, layouts.result)

  spec this = listed[index]
  proof {
    unfold is_well_wired(service, listed, index)
    unfold has_no_overlap(service, listed, index)
  }

  // An argument that lies exactly on its wire's source takes no bytes of its own. That can't change
  // an answer: the source owns those bytes, so nothing else writes them, and it runs first.
  var next_field = 0, untaken_at: Size = call.arguments_at
  for number in 0..Int(call.wire_count) {
    invariant are_wires_checked(service, listed, index, number, next_field)
    invariant @links == old @links + links_of(service, listed, this)[..number]
    invariant untaken_at
      <= call.arguments_at
        + offset_after(layouts.arguments.fields, min(next_field, layouts.arguments.fields.size))
    invariant are_gaps_taken(service, listed, this, number, untaken_at, old @owned, @owned)

    wire = Wire.load(wires, number * wire_size)
    prove wire == this.wires[number]
    if wire.to_field < next_field { fail :wire_order }
    next_field = if wire.has_value() { Int(wire.to_field) + 1 } else { no_argument }
    link = resolve(service, @calls, call, wire)
    spec route = route_of(service, listed, this, wire)
    prove link.from_at == route.from_at and link.to_at == route.to_at and link.size == route.size
    if link.is_shared() {
      proof gap_is_owned(service, listed, index, number)
      take_bytes(edit @owned, untaken_at, link.to_at)
      untaken_at = Int(link.to_at) + link.size
    }

    @links.push(link)
  }

  take_bytes(edit @owned, untaken_at, arguments_end)
  take_bytes(edit @owned, call.result_at, result_end)
  @calls.push(call)
}

// Returns where the record ends.
fn check_bounds(header: Header, at: u32, layout: Layout) -> Size fails Fault {
  end = Int(at) + layout.size
  if at < header.data_at() or end > header.data_end() { fail :out_of_bounds }
  end
}

fn resolve(service: Service, earlier: [CallEntry], call: CallEntry, wire: Wire) -> Link
    fails Fault {
  source = earlier.get(wire.from_call) else fail :not_earlier
  arguments = service.layouts[call.method].arguments
  if not wire.has_value() {
    if wire.from_field != wait_field and not wire.is_watch() { fail :unknown_field }
    end = call.arguments_at + arguments.size
    return Link {
      from_call: wire.from_call,
      from_at: end,
      to_at: end,
      size: 0,
      is_watch: wire.is_watch(),
    }
  }

  from = service.result_of(source.method).fields.get(wire.from_field) else fail :unknown_field
  to = arguments.fields.get(wire.to_field) else fail :unknown_field
  if from.type_id != to.type_id { fail :wrong_type }
  Link {
    from_call: wire.from_call,
    from_at: source.result_at + from.offset,
    to_at: call.arguments_at + to.offset,
    size: to.size,
  }
}

fn take_bytes(edit owned: ByteSet, start: Size, end: Size) fails Fault {
  proved require start <= end <= owned.size()

  if not owned.add(start, end) { fail :overlap }
}
