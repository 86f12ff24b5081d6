// The caller's side: recording calls, and requesting their results.

part of chained

// A call that has been recorded. Its chain has it until that's cleared, and another chain can only
// have it by recording the same methods, values, wires, waits and watches, up to and including this
// call.
pub type Call {
  pub readonly index: u32,
  internal readonly method: Method,
  generation: Int,
  digest: u64,  // A hash of this call and all those before it.
}

Call is Equal

// A field of a result that doesn't exist yet.
pub type Source { call: Call, field: u16 }

// One argument: a value of its field's kind, or a wire that Call.field has made.
pub type Input =
  | u8(u8)
  | u16(u16)
  | u32(u32)
  | u64(u64)
  | i32(i32)
  | i64(Int)
  | f64(F64)
  | bytes([u8])
  | wire(Source)

// The room on either side of the result is for later calls that share its bytes.
type Recorded {
  method: u16,
  wire_count: u16,  // As in a block, waits and watches count as wires.
  digest: u64,
  sharing: Sharing?,
  room_before: u32 = 0,
  room_after: u32 = 0,
  is_requested: Bool = false,
  is_marked: Bool = false,  // Only while refuse_if_can_never_run is at work.
}

pub type Chain {
  internal readonly service: read Service,
  calls: List<Recorded> = [],
  wires: List<Wire> = [],
  arguments: List<u8> = [],  // Each call's unshared arguments, with zeros for the wired ones.
  pub readonly block_size: u32 = empty_block_size,
  internal readonly generation: Int = 0,  // How many times it's been cleared.
  given: ProofOnly<List<Given>> = proof_only([]),
}
  claim are_recorded(@service, @given, @calls, @wires)
  claim are_shared_well(@service, @given, @calls, @arguments, @block_size)
  claim every call in @calls { not call.is_marked }

// Wires a field of this call's result into an argument of a later call.
pub fn Call.field<T>(self, output: Output<T>) -> Input {
  require output.method == @method
  claim result is :wire(source) and source.call == self and source.field == output.index

  :wire(Source { call: self, field: output.index })
}

pub fn Chain.new(service: Service) -> Chain {
  claim result.given.is_empty()

  Chain { service }
}

// Forgets the calls, but keeps the memory for the next ones. The Calls that it gave out are no
// longer its own.
pub fn Chain.clear(edit self) {
  claim @given.is_empty()

  @generation += 1
  @given = proof_only([])
  @calls.clear()
  @wires.clear()
  @arguments.clear()
  @block_size = empty_block_size
}

pub fn Chain.has(self, call: Call) -> Bool {
  claim result == @is_own(call)

  call.generation == @generation
    and call.method.fingerprint == @service.fingerprint
    and call.index < @calls.size
    and @calls[call.index].method == call.method.index
    and @calls[call.index].digest == call.digest
}

// Records a call, with an input for each argument in order. A failure leaves the chain as it was.
//
// The call depends on each of `waits_for`, just as if it had a wire from it. If it's given
// `watches`, it's a recovery call, which is only needed if one of those fails or is skipped. It
// could then never run if it depended on all of them, so it has to watch one that it neither waits
// for nor has a wire from.
pub fn Chain.call(
  edit self,
  method: Method,
  inputs: [Input],
  waits_for: [Call] = [],
  watches: [Call]? = none,
) -> Call fails BadCall {
  require @service.has(method)
  spec is_acceptable = (old self).accepts((old @service).layouts[method.index].arguments, inputs)
    and (old self).are_own(waits_for)
    and (old self).can_watch(watches)
  spec given =
    given_by(old @service, method.index, inputs).waiting_for(waits_for).watching(watches else [])
  claim if fails { identical(self, old self) }
  claim if succeeds { is_acceptable and given.wires.size <= 65_535 }
  claim if succeeds { not can_never_run(given.wires) }
  claim (fails :can_never_run) == (is_acceptable and can_never_run(given.wires))
  claim if is_acceptable { succeeds or fails :can_never_run or fails :too_large }
  claim if fails :unknown_wait(position) { (old self).is_first_stranger(waits_for, position) }
  claim if fails :unknown_watch(position) {
    (old self).is_first_stranger(watches else [], position)
  }

  claim if fails :nothing_to_watch { watches is some([]) }

  // A call is too large only if it has too many wires, or wouldn't fit even with nothing shared.
  claim if fails :too_large {
    given.wires.size > 65_535
      or old @block_size
          + 13
          + 8 * given.wires.size
          + arguments_size(@service, method.index)
          + result_size(@service, method.index)
        > 0xffff_ffff
  }

  claim if succeeds {
    (result.index, result.method, result.generation) == (u32(old @calls.size), method, @generation)
      and @given == old @given + [given]
      and @requests() == (old self).requests() + [false]
  }

  // The chain gains the Call that's returned, and no other, and keeps those that it had.
  claim if succeeds {
    every call: Call { @has(call) == (call == result or (old self).has(call)) }
  }

  wired_inputs = @check_call(method.index, inputs, waits_for, watches)
  watched = watches else []
  wire_count = u16.of(Int(wired_inputs) + waits_for.size + watched.size) else fail :too_large
  footprint = @footprint_of(method.index, inputs, wire_count)
  digest = @record(method.index, inputs, waits_for, watched, footprint)
  Call { index: u32(@calls.size - 1), method, generation: @generation, digest }
}

// How a call would fit into the block, and how large that would then be.
type Footprint { wire_count: u16, sharing: Sharing?, block_size: u32 }

// Sizes a call that has no mistake.
inline fn Chain.footprint_of(self, method: u16, inputs: [Input], wire_count: u16) -> Footprint
    fails BadCall {
  layouts = @service.layouts[method]
  sharing = @best_sharing(method, inputs)
  data_size = Int(layouts.arguments.size) - (sharing?.shared else 0) + layouts.result.size
  block_size = u32.of(Int(@block_size) + call_size + Int(wire_count) * wire_size + data_size)
    else fail :too_large
  Footprint { wire_count, sharing, block_size }
}

// Adds a call that has been checked and sized, and returns its digest.
inline fn Chain.record(
  edit self,
  method: u16,
  inputs: [Input],
  waits_for: [Call],
  watched: [Call],
  footprint: Footprint,
) -> u64 {
  spec plain = given_by(old @service, method, inputs)
  spec given = plain.waiting_for(waits_for).watching(watched)
  proved require method < @service.layouts.size
    and @accepts(@service.layouts[method].arguments, inputs)
  proved require @are_own(waits_for) and @are_own(watched)
  proved require footprint.wire_count == given.wires.size
    and @is_footprint(method, inputs, footprint)

  Footprint { wire_count, sharing, block_size } = footprint
  proof {
    accepted_call_follows_on(self, method, inputs)
    waits_and_watches_follow_on(self, plain, waits_for, watched, sharing)
  }

  (wires_at, arguments_at) = (@wires.size, @arguments.size)
  put_inputs(@service, method, inputs, sharing, edit @wires, edit @arguments)
  put_waits_and_watches(waits_for, watched, edit @wires)
  earlier = @calls.last()?.digest else @service.fingerprint
  digest = digest_after(earlier, method, @wires[wires_at..], @arguments[arguments_at..])
  if sharing is some(chosen) { @calls[chosen.from_call].reserve_room(chosen) }
  recorded = Recorded { method, wire_count, digest, sharing }
  proof {
    reserving_makes_room(@service, old @calls, @calls, recorded)
    unshared_ignores_later(@given, sharings_of(old @calls), given, sharing, @given.size)
  }

  @calls.push(recorded)
  @block_size = block_size
  @given = proof_only(@given + [given])
  prove @given.flat_map(call => call.wires).size == old @wires.size + wire_count
  prove @calls.sum(call => slot_size(@service, call))
    == (old @calls).sum(call => slot_size(@service, call)) + added_data(@service, method, sharing)
  digest
}

// Adds one call to the hash of those before it. The arguments that it shares are all wired, so no
// value is left out.
inline fn digest_after(earlier: u64, method: u16, wires: [Wire], unshared: [u8]) -> u64 {
  var digest = splitmix.mix(earlier ^ u64(method))
  for wire in wires {
    bits = (u64(wire.from_call) << 32) | (u64(wire.from_field) << 16) | u64(wire.to_field)
    digest = splitmix.mix(digest ^ bits)
  }

  xxh.xxh64(unshared, seed: digest)
}

// Adds a call's wires, and the bytes of the arguments that it doesn't share.
inline fn put_inputs(
  service: Service,
  method: u16,
  inputs: [Input],
  sharing: Sharing?,
  edit wires: List<Wire>,
  edit unshared: List<u8>,
) {
  proved require have_right_sizes(service, method, inputs)
  proved require if sharing is some(chosen) {
    splits_between_fields(service.layouts[method].arguments.fields, inputs, chosen)
  }

  claim wires == old wires + wires_among(inputs)
  claim unshared == old unshared + unshared_of(values_among(service, method, inputs), sharing)

  for position, input in inputs {
    invariant wires == old wires + wires_among(inputs[..position])
    invariant unshared
      == old unshared + unshared_of(values_among(service, method, inputs[..position]), sharing)

    proof values_fill_fields(service, method, inputs[..position])
    match input {
      :u8(number) => unshared.push(number)
      :u16(number) => unshared.put_le16(number)
      :u32(number) => unshared.put_le32(number)
      :u64(number) => unshared.put_le64(number)
      :i32(number) => unshared.put_le32(u32.wrap(number))
      :i64(number) => unshared.put_le_i64(number)
      :f64(number) => unshared.put_le64(number.bits())
      :bytes(bytes) => unshared.extend(bytes)
      :wire(Source { call, field }) => {
        wires.push(Wire { from_call: call.index, from_field: field, to_field: u16(position) })
        argument = service.layouts[method].arguments.fields[position]
        is_shared = sharing is some(chosen) and chosen.covers(argument.offset)
        if not is_shared { unshared.grow_by(argument.size, 0) }
      }
    }
  }
}

inline fn put_waits_and_watches(waits_for: [Call], watched: [Call], edit wires: List<Wire>) {
  claim wires
    == old wires
      + waits_for.map(call => wait_for(call.index))
      + watched.map(call => watch_on(call.index))

  for call in waits_for { wires.push(Wire.wait(call.index)) }
  for call in watched { wires.push(Wire.watch(call.index)) }
}

// Asks for a call's result to be sent back. That has no bearing on whether the call runs.
pub fn Chain.request(edit self, call: Call) {
  require @has(call)
  claim @given == old @given and @requests() == (old self).requests().with_item_at(call.index, true)
  claim every other: Call { @has(other) == (old self).has(other) }

  @calls[call.index].is_requested = true
}
