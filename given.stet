// What a caller asked for when it recorded a chain. This is for claims.

part of chained

// One call as it was given. `values` is the whole of its arguments, with zeros for the wired ones.
spec data Given { method: u16, wires: List<Wire>, values: List<u8> }

spec fn given_by(service: Service, method: u16, inputs: [Input]) -> Given {
  Given { method, wires: wires_among(inputs), values: values_among(service, method, inputs) }
}

spec fn Given.waiting_for(self, calls: [Call]) -> Given {
  Given { ..self, wires: @wires + calls.map(call => wait_for(call.index)) }
}

spec fn Given.watching(self, calls: [Call]) -> Given {
  Given { ..self, wires: @wires + calls.map(call => watch_on(call.index)) }
}

spec fn wires_among(inputs: [Input]) -> [Wire] {
  claim result.size <= inputs.size

  last = inputs.last() else return []
  earlier = wires_among(inputs[..inputs.size - 1])
  :wire(source) = last else return earlier
  earlier + [wire_from(source, inputs.size - 1)]
}

spec fn wire_from(source: Source, position: Int) -> Wire {
  Wire { from_call: source.call.index, from_field: source.field, to_field: u16.of(position) else 0 }
}

spec fn values_among(service: Service, method: Int, inputs: [Input]) -> [u8] {
  last = inputs.last() else return []
  values_among(service, method, inputs[..inputs.size - 1])
    + bytes_of(last, argument_span(service, method, inputs.size - 1).size)
}

spec fn bytes_of(input: Input, size: Int) -> [u8] {
  match input {
    :u8(number) => [number]
    :u16(number) => number.le_bytes()
    :u32(number) => number.le_bytes()
    :u64(number) => number.le_bytes()
    :i32(number) => u32.wrap(number).le_bytes()
    :i64(number) => u64.wrap(number).le_bytes()
    :f64(number) => number.bits().le_bytes()
    :bytes(bytes) => bytes
    :wire(_) => repeated_byte(0, size)
  }
}

spec fn is_direct_dependency(inputs: [Input], waits_for: [Call], index: Int) -> Bool {
  any call in waits_for { call.index == index }
    or any input in inputs { input is :wire(source) and source.call.index == index }
}

// The rules only speak of wires. By those, a call depends on just the sources of its inputs and the
// calls that it was told to wait for, and watches just those that it was told to.
pub proof fn waits_and_watches_are_as_given(
  service: Service,
  method: u16,
  inputs: [Input],
  waits_for: [Call],
  watched: [Call],
  other: Int,
) {
  require inputs.size <= max_count

  spec wires = given_by(service, method, inputs).waiting_for(waits_for).watching(watched).wires
  claim is_recovery(wires) == (watched.size > 0)
  claim (any wire in wires { is_watch(wire) and wire.from_call == other })
    == any call in watched { call.index == other }
  claim (any wire in wires { not is_watch(wire) and wire.from_call == other })
    == is_direct_dependency(inputs, waits_for, other)

  wires_match_inputs(inputs)
}

// Wherever a number's bytes lie in a record, they're read as that same number, by its kind's type.
pub proof fn numbers_are_read_as_given(input: Input, record: [u8], at: Size) {
  require appears_at(record, bytes_of(input, 0), at)
  claim match input {
    :u8(number) => is_read_as(record, at, :u8, number)
    :u16(number) => is_read_as(record, at, :u16, number)
    :u32(number) => is_read_as(record, at, :u32, number)
    :u64(number) => is_read_as(record, at, :u64, number)
    :i32(number) => is_read_as(record, at, :i32, number)
    :i64(number) => is_read_as(record, at, :i64, number)
    :f64(number) => is_read_as(record, at, :f64, number)
    :bytes(_) | :wire(_) => true
  }
}

spec fn is_read_as<T: Value>(record: [u8], at: Size, kind: Kind, value: T) -> Bool {
  T.kind() == kind and at + kind.size() <= record.size and identical(T.load(record, at), value)
}

// Whether the block lists the chain's calls and no others, with the values that they were given.
spec fn Chain.is_packed_in(self, block: [u8]) -> Bool {
  calls = calls_in(block)
  calls.size == @given.size and every index, call in calls {
    call.method == @given[index].method
      and call.wires == @given[index].wires
      and (call.requested == 1) == @calls[index].is_requested
      and every offset, byte in @given[index].values {
        is_wired(@service, call.method, call.wires, offset)
          or block.get(call.arguments_at + offset) == byte
      }
  }
}

// Whether each of the chain's calls took its turn as it would have by itself, with the values that
// it was given. No block appears here, so neither does any sharing.
internal spec fn Receiver.has_run(self, chain: Chain) -> Bool {
  @history.size == chain.given.size and every index, given in chain.given {
    is_right_turn(chain.service, given.values, given.alone(), @history[..index], @history[index])
  }
}

// The call as it would be listed if its own values were all that was sent.
spec fn Given.alone(self) -> Listed {
  Listed { method: @method, arguments_at: 0, result_at: 0, requested: 0, wires: @wires }
}

// Whether that's how the call ended. If it was skipped, the cause is the earliest failure behind
// it.
internal spec fn Receiver.has_outcome(self, chain: Chain, call: Call, outcome: Outcome) -> Bool {
  index = call.index
  match outcome {
    :done => has_succeeded(@history, index)
    :failed(code) => @history.get(index) is some(:ran(visit)) and visit.failure == code
    :not_needed => @history.get(index) is some(:not_needed)
    :skipped(cause) => {
      @history.get(index) is some(:skipped)
        and chain.is_own(cause)
        and has_failed(@history, cause.index)
        and depends_on(chain.listed(), index, cause.index)
        and every other in 0..cause.index {
          not (has_failed(@history, other) and depends_on(chain.listed(), index, other))
        }
    }
  }
}

// Whether there's a value exactly when the call was requested and succeeded, and it's what the
// handler left in that field.
internal spec fn Receiver.has_field<T: Value>(
  self,
  chain: Chain,
  call: Call,
  output: Output<T>,
  value: T?,
) -> Bool {
  is_returned = has_succeeded(@history, call.index) and chain.requests().get(call.index) == true
  found = value else return not is_returned
  size = T.kind().size()
  is_returned
    and @history[call.index] is :ran(visit)
    and output.offset + size <= visit.result.size
    and identical(found, T.load(bytes_at(visit.result, output.offset, size), 0))
}

// Whether a value is only read from a call that failed, and is what its handler was given there. A
// failed call keeps one back exactly when it's wired from an unrequested result, and names that
// one.
internal spec fn Receiver.has_argument<T: Value>(
  self,
  chain: Chain,
  call: Call,
  argument: Argument<T>,
  value: T?,
  reason: NoArgument?,
) -> Bool {
  if not has_failed(@history, call.index) { return value is none }
  if value is some(found) {
    size = T.kind().size()
    @history[call.index] is :ran(visit)
      and argument.offset + size <= visit.arguments.size
      and identical(found, T.load(bytes_at(visit.arguments, argument.offset, size), 0))
      and every source: Int { not chain.is_withheld_by(call.index, argument.index, source) }
  } else {
    reason is some(:unrequested_source(source))
      and chain.is_own(source)
      and chain.is_withheld_by(call.index, argument.index, source.index)
  }
}

// Whether a call's argument is wired from the source, and that one's result wasn't requested.
spec fn Chain.is_withheld_by(self, index: Int, field: Int, source: Int) -> Bool {
  @given.get(index) is some(call)
    and @requests().get(source) == false
    and any wire in call.wires { wire.to_field == field and wire.from_call == source }
}

// A reply reads a field from its own bytes, and a handler reads it in its record. For every kind,
// those are the same.
pub proof fn fields_are_read_alike(record: [u8], at: Size) {
  claim is_read_alike<u8>(record, at) and is_read_alike<u16>(record, at)
  claim is_read_alike<u32>(record, at) and is_read_alike<u64>(record, at)
  claim is_read_alike<i32>(record, at) and is_read_alike<Int>(record, at)
  claim is_read_alike<F64>(record, at) and is_read_alike<Raw<19>>(record, at)
}

spec fn is_read_alike<T: Value>(record: [u8], at: Size) -> Bool {
  end = at + T.kind().size()
  end > record.size or identical(T.load(record, at), T.load(record[at..end], 0))
}
