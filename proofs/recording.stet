// Helps to prove that a chain's fields always hold the calls that it was given.

part of chained

proof fn wires_match_inputs(inputs: [Input]) {
  require inputs.size <= max_count

  spec wires = wires_among(inputs)
  claim every number, wire in wires {
    inputs.get(wire.to_field) is some(:wire(source))
      and wire == wire_from(source, wire.to_field)
      and every before in 0..number { wires[before].to_field < wire.to_field }
  }

  claim every position, input in inputs {
    if input is :wire(source) { wires.has(wire_from(source, position)) }
  }

  if inputs.size > 0 { wires_match_inputs(inputs[..inputs.size - 1]) }
}

// Whether each input takes as many bytes as its argument.
spec fn have_right_sizes(service: Service, method: Int, inputs: [Input]) -> Bool {
  service.layouts.get(method) is some(both)
    and inputs.size <= both.arguments.fields.size
    and every position, input in inputs {
      bytes_of(input, both.arguments.fields[position].size).size
        == both.arguments.fields[position].size
    }
}

proof fn values_fill_fields(service: Service, method: Int, inputs: [Input]) {
  require have_right_sizes(service, method, inputs)
  claim values_among(service, method, inputs).size
    == offset_after(service.layouts[method].arguments.fields, inputs.size)

  if inputs.size > 0 {
    values_fill_fields(service, method, inputs[..inputs.size - 1])
  }
}

proof fn accepted_call_follows_on(chain: Chain, method: u16, inputs: [Input]) {
  require method < chain.service.layouts.size
  require chain.accepts(chain.service.layouts[method].arguments, inputs)

  spec call = given_by(chain.service, method, inputs)
  claim follows_on(chain.service, chain.given, call)
  claim have_right_sizes(chain.service, method, inputs)
  claim call.values.size == arguments_size(chain.service, method)

  wires_match_inputs(inputs)
  values_fill_fields(chain.service, method, inputs)
}

// Waits and watches on the chain's own calls are sound, and don't disturb a call's sharing.
proof fn waits_and_watches_follow_on(
  chain: Chain,
  plain: Given,
  waits_for: [Call],
  watched: [Call],
  sharing: Sharing?,
) {
  require follows_on(chain.service, chain.given, plain),
    chain.are_own(waits_for),
    chain.are_own(watched)
  require if sharing is some(chosen) { lies_on_source(chain.service, chain.given, plain, chosen) }

  spec call = plain.waiting_for(waits_for).watching(watched)
  claim follows_on(chain.service, chain.given, call)
  claim if sharing is some(chosen) { lies_on_source(chain.service, chain.given, call, chosen) }
}

proof fn can_never_run_is_as_given(
  service: Service,
  method: u16,
  inputs: [Input],
  waits_for: [Call],
  watched: [Call],
) {
  require inputs.size <= max_count

  spec wires = given_by(service, method, inputs).waiting_for(waits_for).watching(watched).wires
  claim can_never_run(wires)
    == (watched.size > 0
      and every call in watched { is_direct_dependency(inputs, waits_for, call.index) })

  waits_and_watches_are_as_given(service, method, inputs, waits_for, watched, 0)
  prove every other: Int {
    (any wire in wires { is_watch(wire) and wire.from_call == other })
        == (any call in watched { call.index == other })
      and (any wire in wires { not is_watch(wire) and wire.from_call == other })
        == is_direct_dependency(inputs, waits_for, other)
  } by {
    waits_and_watches_are_as_given(service, method, inputs, waits_for, watched, other)
  }
}

// How many bytes a call adds to its block's data.
spec fn added_data(service: Service, method: u16, sharing: Sharing?) -> Int {
  arguments_size(service, method) - (sharing?.shared else 0) + result_size(service, method)
}

// Whether the call can share as the footprint says, and the block would then have that size.
spec fn Chain.is_footprint(self, method: u16, inputs: [Input], footprint: Footprint) -> Bool {
  @can_share(method, inputs, footprint.sharing)
    and footprint.block_size
      == @block_size
        + 13
        + 8 * footprint.wire_count
        + added_data(@service, method, footprint.sharing)
}
