// Helps to prove that the sharing which a chain chooses follows its wires, and has room.

part of chained

spec fn is_room_free(calls: [Recorded], sharing: Sharing) -> Bool {
  calls.get(sharing.from_call) is some(source)
    and (sharing.head == 0 or source.room_before == 0)
    and (sharing.tail == 0 or source.room_after == 0)
}

// Whether each argument is either wholly unshared, or wholly shared and wired.
spec fn splits_between_fields(fields: [Field], inputs: [Input], sharing: Sharing) -> Bool {
  fields.size == inputs.size and every position, field in fields {
    field.offset + field.size <= sharing.head
      or field.offset >= sharing.head + sharing.shared
      or (inputs[position] is :wire(_)
        and field.offset >= sharing.head
        and field.offset + field.size <= sharing.head + sharing.shared)
  }
}

spec fn Chain.can_share(self, method: u16, inputs: [Input], sharing: Sharing?) -> Bool {
  chosen = sharing else return true
  @service.layouts.get(method) is some(both)
    and is_room_free(@calls, chosen)
    and lies_on_source(@service, @given, given_by(@service, method, inputs), chosen)
    and splits_between_fields(both.arguments.fields, inputs, chosen)
}

// Whether the inputs from `start` to `end` are wired to neighboring fields, from `source` on.
spec fn is_run(inputs: [Input], source: Source, start: Int, end: Int) -> Bool {
  0 <= start < end <= inputs.size and every position in start..end {
    inputs[position] is :wire(next)
      and next.call.index == source.call.index
      and next.field == source.field + position - start
  }
}

// Each argument of a run is as far from the first as its source is from the first's source.
proof fn run_is_aligned(
  chain: Chain,
  method: u16,
  inputs: [Input],
  source: Source,
  start: Int,
  end: Int,
  position: Int,
) {
  spec service = chain.service

  require method < service.layouts.size, chain.accepts(service.layouts[method].arguments, inputs)
  require is_run(inputs, source, start, end),
    start <= position < end,
    source.call.index < chain.calls.size

  spec earlier = chain.calls[source.call.index].method
  spec from = result_span(service, earlier, source.field + position - start)
  spec to = argument_span(service, method, position)

  decreases position - start

  claim result_type(service, earlier, source.field + position - start) is not none
  claim from.size == to.size
  claim from.offset - result_span(service, earlier, source.field).offset
    == to.offset - argument_span(service, method, start).offset

  numbers_stand_for_types(service, earlier, source.field + position - start, method, position)
  if position > start {
    run_is_aligned(chain, method, inputs, source, start, end, position - 1)
  }
}

// The position of the field that has this byte, among the first `count`.
spec fn field_at(fields: [Field], count: Int, offset: Int) -> Int {
  if count > 0 and offset < offset_after(fields, count - 1) {
    field_at(fields, count - 1, offset)
  } else {
    count - 1
  }
}

proof fn field_has_byte(layout: Layout, start: Int, end: Int, offset: Int) {
  require 0 <= start < end <= layout.fields.size
  require layout.fields[start].offset <= offset < offset_after(layout.fields, end)

  spec position = field_at(layout.fields, end, offset)

  decreases end

  claim start <= position < end and span_in(layout.fields, position).has(offset)

  if offset < offset_after(layout.fields, end - 1) {
    field_has_byte(layout, start, end - 1, offset)
  }
}

// A run can be shared, if the other arguments stick out.
proof fn run_can_be_shared(
  chain: Chain,
  method: u16,
  inputs: [Input],
  source: Source,
  start: Int,
  end: Int,
  sharing: Sharing,
) {
  spec service = chain.service

  require method < service.layouts.size, chain.accepts(service.layouts[method].arguments, inputs)
  require is_run(inputs, source, start, end), source.call.index < chain.calls.size

  spec layout = service.layouts[method].arguments
  spec earlier = chain.calls[source.call.index].method

  require sharing.from_call == source.call.index,
    sharing.from_offset == result_span(service, earlier, source.field).offset
  require sharing.head == layout.fields[start].offset,
    sharing.head + sharing.shared == offset_after(layout.fields, end)
  require sharing.head + sharing.shared + sharing.tail == layout.size
  require sharing.head == 0 or sharing.from_offset == 0
  require sharing.tail == 0 or sharing.from_offset + sharing.shared == result_size(service, earlier)

  spec call = given_by(service, method, inputs)
  claim lies_on_source(service, chain.given, call, sharing)
  claim splits_between_fields(layout.fields, inputs, sharing)

  run_is_aligned(chain, method, inputs, source, start, end, end - 1)
  wires_match_inputs(inputs)
  unfold lies_on_source(service, chain.given, call, sharing)
  prove every offset in sharing.head..sharing.head + sharing.shared {
    any wire in call.wires {
      argument_span(service, method, wire.to_field).has(offset)
        and is_aligned(service, earlier, method, wire, sharing)
    }
  } by {
    field_has_byte(layout, start, end, offset)
    position = field_at(layout.fields, end, offset)
    run_is_aligned(chain, method, inputs, source, start, end, position)
    prove inputs[position] is :wire(next) and call.wires.has(wire_from(next, position))
  }
}

proof fn unshared_ignores_later(
  given: [Given],
  sharings: [Sharing?],
  call: Given,
  sharing: Sharing?,
  count: Int,
) {
  require given.size == sharings.size, 0 <= count <= given.size
  claim unshared_before(given + [call], sharings + [sharing], count)
    == unshared_before(given, sharings, count)
}

// Whether these are the same calls but for their room, which has grown by the head and the tail.
spec fn has_reserved(before: [Recorded], after: [Recorded], sharing: Sharing?) -> Bool {
  chosen = sharing else return after == before
  source = before.get(chosen.from_call) else return false
  is_room_free(before, chosen)
    and after == before.with_item_at(chosen.from_call, Recorded {
      ..source,
      room_before: max(source.room_before, chosen.head),
      room_after: max(source.room_after, chosen.tail),
    })
}

proof fn reserving_makes_room(
  service: Service,
  before: [Recorded],
  after: [Recorded],
  call: Recorded,
) {
  require have_room(before), has_reserved(before, after, call.sharing)
  claim have_room(after + [call])
  claim sharings_of(after + [call]) == sharings_of(before) + [call.sharing]
  claim after.sum(each => slot_size(service, each))
    == before.sum(each => slot_size(service, each))
      + if call.sharing is some(chosen) { chosen.head + chosen.tail } else { 0 }
}
