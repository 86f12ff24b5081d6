// Which Calls a chain has, which calls it accepts, and how it holds those that it was given.

part of chained

spec fn Chain.requests(self) -> [Bool] { @calls.map(call => call.is_requested) }

// Whether the call is of this chain's service and generation, and the chain has its method and its
// digest at its position.
spec fn Chain.is_own(self, call: Call) -> Bool {
  @calls.get(call.index) is some(recorded)
    and call.generation == @generation
    and call.method == Method { fingerprint: @service.fingerprint, index: recorded.method }
    and call.digest == recorded.digest
}

spec fn Chain.are_own(self, calls: [Call]) -> Bool {
  every call in calls { @is_own(call) }
}

spec fn Chain.can_watch(self, watches: [Call]?) -> Bool {
  calls = watches else return true
  calls.size > 0 and @are_own(calls)
}

spec fn Chain.is_first_stranger(self, calls: [Call], position: Int) -> Bool {
  calls.get(position) is some(call) and not @is_own(call) and @are_own(calls[..position])
}

// Whether there's an input for each argument, and each has the argument's type.
spec fn Chain.accepts(self, arguments: Layout, inputs: [Input]) -> Bool {
  inputs.size == arguments.fields.size
    and every position, input in inputs { @fits(input, arguments.fields[position]) }
}

spec fn Chain.fits(self, input: Input, argument: Field) -> Bool {
  match (input, argument.kind) {
    (:u8(_), :u8) | (:u16(_), :u16) | (:u32(_), :u32) | (:u64(_), :u64) => true
    (:i32(_), :i32) | (:i64(_), :i64) | (:f64(_), :f64) => true
    (:bytes(bytes), :bytes(count)) => bytes.size == count
    (:wire(source), _) => {
      @is_own(source.call)
        and result_type(@service, source.call.method.index, source.field) == argument.type_id
    }
    else => false
  }
}

// Whether each call's method exists, and its wires are sound and in order.
spec fn are_recorded(service: Service, given: [Given], calls: [Recorded], wires: [Wire]) -> Bool {
  given.size == calls.size
    and wires == given.flat_map(call => call.wires)
    and every index, call in given {
      calls[index].method == call.method
        and calls[index].wire_count == call.wires.size
        and call.method < service.layouts.size
        and call.values.size == arguments_size(service, call.method)
        and follows_on(service, given[..index], call)
    }
}

spec fn follows_on(service: Service, earlier: [Given], call: Given) -> Bool {
  opaque

  every number, wire in call.wires {
    earlier.get(wire.from_call) is some(source)
      and can_join(service, source.method, call.method, wire)
      and every before in 0..number { may_follow(call.wires[before], wire) }
  }
}
