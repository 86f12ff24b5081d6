// What a caller asked for when it recorded a call.

part of chained

// One call as it was given. `values` is the whole of its arguments, with zeros for the wired ones.
spec data Given { method: u16, wires: List<Wire>, values: List<u8> }

spec fn given_by(service: Service, method: u16, inputs: [Input]) -> Given {
  Given { method, wires: wires_among(inputs), values: values_among(service, method, inputs) }
}

spec fn Given.waiting_for(self, calls: [Call]) -> Given {
  Given { ..self, wires: @wires + calls.map(call => wait_for(call.index)) }
}

spec fn Given.watching(self, calls: [Call]) -> Given {
  Given { ..self, wires: @wires + calls.map(call => watch_on(call.index)) }
}

spec fn wires_among(inputs: [Input]) -> [Wire] {
  claim result.size <= inputs.size

  last = inputs.last() else return []
  earlier = wires_among(inputs[..inputs.size - 1])
  :wire(source) = last else return earlier
  earlier + [wire_from(source, inputs.size - 1)]
}

spec fn wire_from(source: Source, position: Int) -> Wire {
  Wire { from_call: source.call.index, from_field: source.field, to_field: u16.of(position) else 0 }
}

spec fn values_among(service: Service, method: Int, inputs: [Input]) -> [u8] {
  last = inputs.last() else return []
  values_among(service, method, inputs[..inputs.size - 1])
    + bytes_of(last, argument_span(service, method, inputs.size - 1).size)
}

spec fn bytes_of(input: Input, size: Int) -> [u8] {
  match input {
    :u8(number) => [number]
    :u16(number) => number.le_bytes()
    :u32(number) => number.le_bytes()
    :u64(number) => number.le_bytes()
    :i32(number) => u32.wrap(number).le_bytes()
    :i64(number) => u64.wrap(number).le_bytes()
    :f64(number) => number.bits().le_bytes()
    :bytes(bytes) => bytes
    :wire(_) => repeated_byte(0, size)
  }
}

spec fn is_direct_dependency(inputs: [Input], waits_for: [Call], index: Int) -> Bool {
  any call in waits_for { call.index == index }
    or any input in inputs { input is :wire(source) and source.call.index == index }
}

// The rules only speak of wires. By those, a call depends on just the sources of its inputs and the
// calls that it was told to wait for, and watches just those that it was told to.
pub proof fn waits_and_watches_are_as_given(
  service: Service,
  method: u16,
  inputs: [Input],
  waits_for: [Call],
  watched: [Call],
  other: Int,
) {
  require inputs.size <= max_count

  spec wires = given_by(service, method, inputs).waiting_for(waits_for).watching(watched).wires
  claim is_recovery(wires) == (watched.size > 0)
  claim (any wire in wires { is_watch(wire) and wire.from_call == other })
    == any call in watched { call.index == other }
  claim (any wire in wires { not is_watch(wire) and wire.from_call == other })
    == is_direct_dependency(inputs, waits_for, other)

  wires_match_inputs(inputs)
}

// Wherever a number's bytes lie in a record, they're read as that same number, by its kind's type.
pub proof fn numbers_are_read_as_given(input: Input, record: [u8], at: Size) {
  require appears_at(record, bytes_of(input, 0), at)
  claim match input {
    :u8(number) => is_read_as(record, at, :u8, number)
    :u16(number) => is_read_as(record, at, :u16, number)
    :u32(number) => is_read_as(record, at, :u32, number)
    :u64(number) => is_read_as(record, at, :u64, number)
    :i32(number) => is_read_as(record, at, :i32, number)
    :i64(number) => is_read_as(record, at, :i64, number)
    :f64(number) => is_read_as(record, at, :f64, number)
    :bytes(_) | :wire(_) => true
  }
}

spec fn is_read_as<T: Value>(record: [u8], at: Size, kind: Kind, value: T) -> Bool {
  T.kind() == kind and at + kind.size() <= record.size and identical(T.load(record, at), value)
}
