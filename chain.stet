// The caller's side: recording calls, and packing them into a block.

part of chained

// A call that has been recorded. Its chain has it until that's cleared, and another chain can only
// have it by recording the same methods, values, wires, waits and watches, up to and including this
// call.
pub type Call {
  pub readonly index: u32,
  internal readonly method: Method,
  generation: Int,
  digest: u64,  // A hash of this call and all those before it.
}

Call is Equal

// A field of a result that doesn't exist yet.
pub type Source { call: Call, field: u16 }

// One argument: a value of its field's kind, or a wire that Call.field has made.
pub type Input =
  | u8(u8)
  | u16(u16)
  | u32(u32)
  | u64(u64)
  | i32(i32)
  | i64(Int)
  | f64(F64)
  | bytes([u8])
  | wire(Source)

// Why a call couldn't be recorded. A number is the position of the argument, wait or watch at
// fault.
pub type BadCall =
  | wrong_count
  | wrong_type(Size)
  | unknown_source(Size)
  | unknown_wait(Size)
  | unknown_watch(Size)
  | nothing_to_watch
  | can_never_run
  | too_large

BadCall is Shown {
  fn text(self) -> Text {
    match self {
      :wrong_count => "the method takes a different number of arguments"
      :wrong_type(position) => "argument {position} has the wrong type"
      :unknown_source(position) =>
        "argument {position} is wired to a call that the chain doesn't have"
      :unknown_wait(position) => "wait {position} is for a call that the chain doesn't have"
      :unknown_watch(position) => "watch {position} is on a call that the chain doesn't have"
      :nothing_to_watch => "a recovery call has to watch at least one call"
      :can_never_run => "a recovery call can never run if it depends on each call that it watches"
      :too_large => "a block can have at most {max_block_size} bytes, "
        + "and a call at most {max_count} wires, waits and watches"
    }
  }
}

// The room on either side of the result is for later calls that share its bytes.
type Recorded {
  method: u16,
  wire_count: u16,
  digest: u64,
  sharing: Sharing?,
  room_before: u32 = 0,
  room_after: u32 = 0,
  is_requested: Bool = false,
  is_marked: Bool = false,  // Only while depends_on_each is at work.
}

pub type Chain {
  internal readonly service: read Service,
  calls: List<Recorded> = [],
  wires: List<Wire> = [],
  arguments: List<u8> = [],  // Each call's unshared arguments, with zeros for the wired ones.
  pub readonly block_size: u32 = empty_block_size,
  internal readonly generation: Int = 0,  // How many times it's been cleared.
  given: ProofOnly<List<Given>> = proof_only([]),
}
  claim are_recorded(@service, @given, @calls, @wires)
  claim are_shared_well(@service, @given, @calls, @arguments, @block_size)
  claim every call in @calls { not call.is_marked }

// Wires a field of this call's result into an argument of a later call.
pub fn Call.field<T>(self, output: Output<T>) -> Input {
  require output.method == @method
  claim result is :wire(source) and source.call == self and source.field == output.index

  :wire(Source { call: self, field: output.index })
}

pub fn Chain.new(service: Service) -> Chain {
  claim result.given.is_empty()

  Chain { service }
}

// Forgets the calls, but keeps the memory for the next ones. The Calls that it gave out are no
// longer its own.
pub fn Chain.clear(edit self) {
  claim @given.is_empty()

  @generation += 1
  @given = proof_only([])
  @calls.clear()
  @wires.clear()
  @arguments.clear()
  @block_size = empty_block_size
}

pub fn Chain.has(self, call: Call) -> Bool {
  claim result == @is_own(call)

  call.generation == @generation
    and call.method.fingerprint == @service.fingerprint
    and call.index < @calls.size
    and @calls[call.index].method == call.method.index
    and @calls[call.index].digest == call.digest
}

// Records a call, with an input for each argument in order. A failure leaves the chain as it was.
//
// The call depends on each of `waits_for`, just as if it had a wire from it. If it's given
// `watches`, it's a recovery call, which is only needed if one of those fails or is skipped. It
// could then never run if it depended on all of them, so it has to watch one that it neither waits
// for nor has a wire from.
pub fn Chain.call(
  edit self,
  method: Method,
  inputs: [Input],
  waits_for: [Call] = [],
  watches: [Call]? = none,
) -> Call fails BadCall {
  require @service.has(method)
  spec is_acceptable = (old self).accepts((old @service).layouts[method.index].arguments, inputs)
    and (old self).are_own(waits_for)
    and (old self).can_watch(watches)
  spec given =
    given_by(old @service, method.index, inputs).waiting_for(waits_for).watching(watches else [])
  claim if fails { identical(self, old self) }
  claim if succeeds { is_acceptable and given.wires.size <= 65_535 }
  claim if succeeds { not is_futile(given.wires) }
  claim (fails :can_never_run) == (is_acceptable and is_futile(given.wires))
  claim if is_acceptable { succeeds or fails :can_never_run or fails :too_large }
  claim if fails :unknown_wait(position) { (old self).is_first_stranger(waits_for, position) }
  claim if fails :unknown_watch(position) {
    (old self).is_first_stranger(watches else [], position)
  }

  claim if fails :nothing_to_watch { watches is some([]) }

  // A call is too large only if it has too many wires, or wouldn't fit even with nothing shared.
  claim if fails :too_large {
    given.wires.size > 65_535
      or old @block_size
          + 13
          + 8 * given.wires.size
          + arguments_size(@service, method.index)
          + result_size(@service, method.index)
        > 0xffff_ffff
  }

  claim if succeeds {
    (result.index, result.method, result.generation) == (u32(old @calls.size), method, @generation)
      and @given == old @given + [given]
      and @requests() == (old self).requests() + [false]
  }

  // The chain gains the Call that's returned, and no other, and keeps those that it had.
  claim if succeeds {
    every call: Call { @has(call) == (call == result or (old self).has(call)) }
  }

  layouts = @service.layouts[method.index]
  wired_count = @check_inputs(layouts.arguments, inputs)
  if @find_stranger(waits_for) is some(position) { fail :unknown_wait(position) }
  if watches is some([]) { fail :nothing_to_watch }
  watched = watches else []
  if @find_stranger(watched) is some(position) { fail :unknown_watch(position) }
  proof futility_is_as_given(@service, method.index, inputs, waits_for, watched)
  if not watched.is_empty() and depends_on_each(edit @calls, inputs, waits_for, watched) {
    fail :can_never_run
  }

  wire_count = u16.of(Int(wired_count) + waits_for.size + watched.size) else fail :too_large
  proof accepted_call_follows_on(self, method.index, inputs)
  sharing = @best_sharing(method.index, inputs)
  data_size = Int(layouts.arguments.size) - (sharing?.shared else 0) + layouts.result.size
  block_size = u32.of(Int(@block_size) + call_size + Int(wire_count) * wire_size + data_size)
    else fail :too_large

  proof waits_and_watches_follow_on(
    self,
    given_by(@service, method.index, inputs),
    waits_for,
    watched,
    sharing,
  )
  (wires_at, arguments_at) = (@wires.size, @arguments.size)
  put_inputs(@service, method.index, inputs, sharing, edit @wires, edit @arguments)
  put_waits_and_watches(waits_for, watched, edit @wires)
  earlier = @calls.last()?.digest else @service.fingerprint
  digest = digest_after(earlier, method.index, @wires[wires_at..], @arguments[arguments_at..])
  if sharing is some(chosen) { @calls[chosen.from_call].reserve_room(chosen) }
  recorded = Recorded { method: method.index, wire_count, digest, sharing }
  proof {
    reserving_makes_room(@service, old @calls, @calls, recorded)
    unshared_ignores_later(@given, sharings_of(old @calls), given, sharing, @given.size)
  }

  @calls.push(recorded)
  @block_size = block_size
  @given = proof_only(@given + [given])
  prove @given.flat_map(call => call.wires).size == old @wires.size + wire_count
  prove @calls.sum(call => slot_size(@service, call))
    == (old @calls).sum(call => slot_size(@service, call)) + data_size
  Call { index: u32(@calls.size - 1), method, generation: @generation, digest }
}

// Adds one call to the hash of those before it. The arguments that it shares are all wired, so no
// value is left out.
inline fn digest_after(earlier: u64, method: u16, wires: [Wire], unshared: [u8]) -> u64 {
  var digest = splitmix.mix(earlier ^ u64(method))
  for wire in wires {
    bits = (u64(wire.from_call) << 32) | (u64(wire.from_field) << 16) | u64(wire.to_field)
    digest = splitmix.mix(digest ^ bits)
  }

  xxh.xxh64(unshared, seed: digest)
}

// Adds a call's wires, and the bytes of the arguments that it doesn't share.
inline fn put_inputs(
  service: Service,
  method: u16,
  inputs: [Input],
  sharing: Sharing?,
  edit wires: List<Wire>,
  edit unshared: List<u8>,
) {
  proved require have_right_sizes(service, method, inputs)
  proved require if sharing is some(chosen) {
    splits_between_fields(service.layouts[method].arguments.fields, inputs, chosen)
  }

  claim wires == old wires + wires_among(inputs)
  claim unshared == old unshared + unshared_of(values_among(service, method, inputs), sharing)

  for position, input in inputs {
    invariant wires == old wires + wires_among(inputs[..position])
    invariant unshared
      == old unshared + unshared_of(values_among(service, method, inputs[..position]), sharing)

    proof values_fill_fields(service, method, inputs[..position])
    match input {
      :u8(number) => unshared.push(number)
      :u16(number) => unshared.put_le16(number)
      :u32(number) => unshared.put_le32(number)
      :u64(number) => unshared.put_le64(number)
      :i32(number) => unshared.put_le32(u32.wrap(number))
      :i64(number) => unshared.put_le_i64(number)
      :f64(number) => unshared.put_le64(number.bits())
      :bytes(bytes) => unshared.extend(bytes)
      :wire(Source { call, field }) => {
        wires.push(Wire { from_call: call.index, from_field: field, to_field: u16(position) })
        argument = service.layouts[method].arguments.fields[position]
        is_shared = sharing is some(chosen) and chosen.covers(argument.offset)
        if not is_shared { unshared.grow_by(argument.size, 0) }
      }
    }
  }
}

inline fn put_waits_and_watches(waits_for: [Call], watched: [Call], edit wires: List<Wire>) {
  claim wires
    == old wires
      + waits_for.map(call => wait_for(call.index))
      + watched.map(call => watch_on(call.index))

  for call in waits_for { wires.push(Wire.wait(call.index)) }
  for call in watched { wires.push(Wire.watch(call.index)) }
}

// Returns how many of the inputs are wires.
fn Chain.check_inputs(self, arguments: Layout, inputs: [Input]) -> u16 fails BadCall {
  claim succeeds == @accepts(arguments, inputs)
  claim if succeeds { result == wires_among(inputs).size }

  if inputs.size != arguments.fields.size { fail :wrong_count }
  var wire_count = u16(0)
  for position, input in inputs {
    invariant wire_count == wires_among(inputs[..position]).size

    field = arguments.fields[position]
    fits = match input {
      :u8(_) => field.kind is :u8
      :u16(_) => field.kind is :u16
      :u32(_) => field.kind is :u32
      :u64(_) => field.kind is :u64
      :i32(_) => field.kind is :i32
      :i64(_) => field.kind is :i64
      :f64(_) => field.kind is :f64
      :bytes(bytes) => field.kind is :bytes(count) and count == bytes.size
      :wire(source) => {
        if not @has(source.call) { fail :unknown_source(position) }
        wire_count += 1
        @service.result_of(source.call.method.index).fields[source.field].type_id == field.type_id
      }
    }

    if not fits { fail :wrong_type(position) }
  }

  wire_count
}

// Returns the position of the first of these calls that the chain doesn't have.
fn Chain.find_stranger(self, calls: [Call]) -> Int? { calls.find_where(call => not @has(call)) }

// Whether each watched call is the source of an input, or is waited for. Marking those in place
// takes no memory, and time in proportion to the lists, however long they or the chain are.
fn depends_on_each(
  edit calls: [Recorded],
  inputs: [Input],
  waits_for: [Call],
  watched: [Call],
) -> Bool {
  proved require every call in calls { not call.is_marked }
  claim identical(calls, old calls)
  claim result == every call in watched { is_dependency(inputs, waits_for, call.index) }

  mark_dependencies(edit calls, inputs, waits_for, true)
  are_all_marked = watched.all(call => calls[call.index].is_marked)
  mark_dependencies(edit calls, inputs, waits_for, false)
  are_all_marked
}

fn mark_dependencies(edit calls: [Recorded], inputs: [Input], waits_for: [Call], is_marked: Bool) {
  claim calls.size == (old calls).size and every index, call in old calls {
    calls[index]
      == if is_dependency(inputs, waits_for, index) { Recorded { ..call, is_marked } } else { call }
  }

  for input in inputs {
    if input is :wire(source) { calls[source.call.index].is_marked = is_marked }
  }

  for call in waits_for { calls[call.index].is_marked = is_marked }
}

// Asks for a call's result to be sent back. That has no bearing on whether the call runs.
pub fn Chain.request(edit self, call: Call) {
  require @has(call)
  claim @given == old @given and @requests() == (old self).requests().with_item_at(call.index, true)
  claim every other: Call { @has(other) == (old self).has(other) }

  @calls[call.index].is_requested = true
}

pub fn Chain.pack(self) -> List<u8> {
  claim never panics
  claim is_valid(@service, result) and @is_packed_in(result) and calls_in(result) == @listed()

  var block = List<u8>()
  @pack_into(edit block)
  block
}

// Like pack, but replaces the contents of a list and reuses its memory.
pub fn Chain.pack_into(self, edit block: List<u8>) {
  claim never panics
  claim is_valid(@service, block) and @is_packed_in(block) and calls_in(block) == @listed()

  proof slots_fill_data(self)
  header = Header {
    magic: block_magic,
    size: @block_size,
    fingerprint: @service.fingerprint,
    call_count: u32(@calls.size),
    wire_count: u32(@wires.size),
  }

  block.clear()
  block.grow_by(@block_size, 0)
  header.store(edit block)
  for index, wire in @wires {
    invariant block.size == @block_size and @has_header(block) and @has_wires(block, index)

    spec before = block
    wire.store(edit block, header.wires_at() + index * wire_size)
    proof header_is_kept(self, before, block)
    prove every earlier in 0..index {
      is_wire_at(block, header.wires_at() + 8 * earlier, @wires[earlier])
    } by {
      wire_is_kept(before, block, header.wires_at() + 8 * earlier, @wires[earlier])
    }
  }

  spec sharings = sharings_of(@calls)
  var free_at = header.data_at(), unpacked = @arguments[..]
  for index in 0..@calls.size {
    invariant block.size == @block_size and @has_packed(block, index) and free_at == @slot_at(index)
    invariant @arguments == unshared_before(@given, sharings, index) + unpacked

    proof unshared_is_prefix(@given, sharings, index + 1, @calls.size)
    spec before = block
    (free_at, unpacked) = @pack_call(index, free_at, unpacked, edit block)
    proof one_more_is_packed(self, before, block, index)
  }

  spec unsealed = block
  seal(edit block)
  proof sealing_keeps_packed(self, unsealed, block)
  proof packed_block_is_valid(self, block)
}

// Writes a call's entry and its unshared arguments, which `unpacked` starts with. Returns where the
// next call's slot starts, and the rest of `unpacked`.
inline fn Chain.pack_call(
  self,
  index: Size,
  slot_at: Size,
  unpacked: [u8],
  edit block: [u8],
) -> (Size, [u8]) {
  from unpacked
  spec unshared = unshared_of(@given[index].values, @calls[index].sharing)
  proved require index < @calls.size
    and slot_at == @slot_at(index)
    and unshared.is_prefix_of(unpacked)
  proved require block.size == @block_size and @has_packed(block, index)
  claim never panics
  claim result.0 == @slot_at(index + 1) and unpacked == unshared + result.1
  claim @has_entry(block, index) and @has_values(block, index)
  claim @differs_only_in_call(old block, block, index)

  proof {
    sharing_has_room(self, index)
    records_are_inside(self, index)
  }

  call = @calls[index]
  layouts = @service.layouts[call.method]
  var arguments_at = slot_at, free_at = slot_at, rest = unpacked
  if call.sharing is some(sharing) {
    proof entry_is_packed(self, block, index, sharing.from_call)
    source = CallEntry.load(block, call_position(sharing.from_call))
    shared_at = Int(source.result_at) + sharing.from_offset
    arguments_at = shared_at - sharing.head
    rest = place(rest, sharing.head, edit block, arguments_at)
    rest = place(rest, sharing.tail, edit block, shared_at + sharing.shared)
  } else {
    rest = place(rest, layouts.arguments.size, edit block, arguments_at)
    free_at += layouts.arguments.size
  }

  entry = CallEntry {
    method: call.method,
    wire_count: call.wire_count,
    arguments_at: u32(arguments_at),
    result_at: u32(free_at + call.room_before),
    requested: if call.is_requested { 1 } else { 0 },
  }

  entry.store(edit block, call_position(u32(index)))

  (Int(entry.result_at) + layouts.result.size + call.room_after, rest)
}

// Copies the first `size` of the bytes into the block, and returns the rest.
fn place(bytes: [u8], size: u32, edit block: [u8], at: Size) -> [u8] {
  from bytes

  block[at..at + size].copy_from(bytes[..size])
  bytes[size..]
}

spec fn Chain.requests(self) -> [Bool] { @calls.map(call => call.is_requested) }

// Whether the call is of this chain's service and generation, and the chain has its method and its
// digest at its position.
spec fn Chain.is_own(self, call: Call) -> Bool {
  @calls.get(call.index) is some(recorded)
    and call.generation == @generation
    and call.method == Method { fingerprint: @service.fingerprint, index: recorded.method }
    and call.digest == recorded.digest
}

spec fn Chain.are_own(self, calls: [Call]) -> Bool {
  every call in calls { @is_own(call) }
}

spec fn Chain.can_watch(self, watches: [Call]?) -> Bool {
  calls = watches else return true
  calls.size > 0 and @are_own(calls)
}

spec fn Chain.is_first_stranger(self, calls: [Call], position: Int) -> Bool {
  calls.get(position) is some(call) and not @is_own(call) and @are_own(calls[..position])
}

// Whether there's an input for each argument, and each has the argument's type.
spec fn Chain.accepts(self, arguments: Layout, inputs: [Input]) -> Bool {
  inputs.size == arguments.fields.size
    and every position, input in inputs { @fits(input, arguments.fields[position]) }
}

spec fn Chain.fits(self, input: Input, argument: Field) -> Bool {
  match (input, argument.kind) {
    (:u8(_), :u8) | (:u16(_), :u16) | (:u32(_), :u32) | (:u64(_), :u64) => true
    (:i32(_), :i32) | (:i64(_), :i64) | (:f64(_), :f64) => true
    (:bytes(bytes), :bytes(count)) => bytes.size == count
    (:wire(source), _) => {
      @is_own(source.call)
        and result_type(@service, source.call.method.index, source.field) == argument.type_id
    }
    else => false
  }
}
