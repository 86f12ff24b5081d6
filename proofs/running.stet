// Helps to prove that running a valid block in place is the same as making its calls separately.

part of chained

// Whether each result so far is as its handler left it, and nothing else has been written but the
// arguments of those calls.
spec fn is_intact(service: Service, sent: [u8], history: [Turn], block: [u8]) -> Bool {
  opaque

  calls = calls_in(sent)
  block.size == sent.size
    and history.size <= calls.size
    and every index, turn in history {
      if turn is :ran(visit) {
        visit.method.index == calls[index].method
          and visit.result.size == result_size(service, calls[index].method)
          and appears_at(block, visit.result, calls[index].result_at)
      }
    }
    and every byte in 0..block.size {
      block[byte] == sent[byte] or is_taken(service, calls, history.size, byte)
    }
}

spec fn state_after(turn: Turn) -> State {
  match turn {
    :ran(visit) => if visit.failure is none { :done } else { :broken }
    :skipped => :broken
    :not_needed => :not_needed
  }
}

spec fn decision_for(links: [Link], states: [State]) -> Decision {
  opaque

  if any link in links { not link.is_watch and states.get(link.from_call) == :broken } {
    return :skip
  }

  if any link in links {
    not link.is_watch and states.get(link.from_call) == :not_needed
  } {
    return :not_needed
  }

  is_spare = any link in links { link.is_watch }
    and not any link in links { link.is_watch and states.get(link.from_call) == :broken }
  if is_spare { :not_needed } else { :run }
}

// The links and the states say all that the rules ask of the wires and the history.
proof fn decision_follows_rules(service: Service, sent: [u8], history: [Turn], states: [State]) {
  spec calls = calls_in(sent)
  spec index = history.size

  require are_sound(service, calls, sent.size), index < calls.size, states.size == index
  require every earlier in 0..index { states[earlier] == state_after(history[earlier]) }

  spec call = calls[index]
  spec links = links_of(service, calls, call)
  claim every link in links { link.from_call < index }
  claim match decision_for(links, states) {
    :run => has_inputs(call.wires, history)
      and (not is_recovery(call.wires) or is_set_off(call.wires, history))
    :skip => is_right_turn(service, sent, call, history, :skipped)
    :not_needed => is_right_turn(service, sent, call, history, :not_needed)
  }

  links_can_be_copied(service, calls, sent.size, index)
}

spec fn is_overwritten(links: [Link], byte: Int) -> Bool {
  any link in links {
    link.from_at != link.to_at and link.to_at <= byte < link.to_at + link.size
  }
}

// Whether the links are inside the block, and no copy lands on another's source or target.
spec fn can_copy(links: [Link], block_size: Int) -> Bool {
  every number, link in links {
    link.from_at + link.size <= block_size
      and link.to_at + link.size <= block_size
      and every earlier in 0..number { links[earlier].to_at + links[earlier].size <= link.to_at }
      and every byte in link.from_at..link.from_at + link.size { not is_overwritten(links, byte) }
  }
}

spec fn is_copied(links: [Link], before: [u8], after: [u8]) -> Bool {
  after.size == before.size
    and every link in links {
      every byte in link.to_at..link.to_at + link.size {
        after.get(byte) == before.get(byte - link.to_at + link.from_at)
      }
    }
    and every byte in 0..after.size { after[byte] == before[byte] or is_overwritten(links, byte) }
}

// Whether the calls are all sound. It's a part of being valid that's cheap to pass around.
spec fn are_sound(service: Service, calls: [Listed], size: Int) -> Bool {
  opaque

  size <= max_block_size
    and every index in 0..calls.size { is_sound(service, calls, index, 0, size) }
}

// Where a wire of a sound call leads from and to.
proof fn wire_is_placed(service: Service, calls: [Listed], size: Int, index: Int, number: Int) {
  require are_sound(service, calls, size), 0 <= index < calls.size

  spec call = calls[index]

  require 0 <= number < call.wires.size

  spec wire = call.wires[number]
  spec link = links_of(service, calls, call)[number]
  spec source = calls[wire.from_call]
  spec from = result_span(service, source.method, wire.from_field)
  spec to = argument_span(service, call.method, wire.to_field)
  claim wire.from_call < index and link.from_call == wire.from_call
  claim if carries_value(wire) {
    link.from_at == source.result_at + from.offset
      and link.to_at == call.arguments_at + to.offset
      and link.size == from.size == to.size
  } else {
    link.from_at == link.to_at == call.arguments_at + arguments_size(service, call.method)
      and link.size == 0
  }

  claim from.offset + from.size <= result_size(service, source.method)
  claim to.offset + to.size <= arguments_size(service, call.method)

  // Fields of one type have one size, so the copy fills the argument and no more.
  if carries_value(wire) {
    numbers_stand_for_types(service, source.method, wire.from_field, call.method, wire.to_field)
  }
}

proof fn links_are_in_order(
  service: Service,
  calls: [Listed],
  size: Int,
  index: Int,
  first: Int,
  second: Int,
) {
  require are_sound(service, calls, size), 0 <= index < calls.size
  require 0 <= first < second < calls[index].wires.size

  spec links = links_of(service, calls, calls[index])
  claim links[first].to_at + links[first].size <= links[second].to_at

  unfold are_sound(service, calls, size)
}

// A call writes only bytes that it owns, which no earlier call does.
proof fn writes_are_private(service: Service, calls: [Listed], size: Int, index: Int, byte: Int) {
  require are_sound(service, calls, size), 0 <= index < calls.size, 0 <= byte < size

  spec call = calls[index]
  spec links = links_of(service, calls, call)
  claim if is_overwritten(links, byte) { owns_as_argument(service, calls, call, byte) }
  claim if owns(service, calls, call, byte) { not is_taken(service, calls, index, byte) }
  claim not (owns_as_result(service, call, byte) and owns_as_argument(service, calls, call, byte))

  // This is what the receiver's check for overlap found.
  prove has_no_overlap(service, calls, index)
}

// A wire's source is an earlier result, which the call doesn't write.
proof fn source_is_safe(
  service: Service,
  calls: [Listed],
  size: Int,
  index: Int,
  number: Int,
  byte: Int,
) {
  require are_sound(service, calls, size), 0 <= index < calls.size

  spec links = links_of(service, calls, calls[index])

  require 0 <= number < links.size
  require links[number].from_at <= byte < links[number].from_at + links[number].size

  claim not is_overwritten(links, byte) and not owns_as_result(service, calls[index], byte)

  wire_is_placed(service, calls, size, index, number)
  writes_are_private(service, calls, size, index, byte)
}

proof fn links_can_be_copied(service: Service, calls: [Listed], size: Int, index: Int) {
  require are_sound(service, calls, size), 0 <= index < calls.size

  spec links = links_of(service, calls, calls[index])
  claim can_copy(links, size)
  claim every link in links { link.from_call < index }

  prove every number, link in links {
    link.from_call < index and link.from_at + link.size <= size and link.to_at + link.size <= size
  } by {
    wire_is_placed(service, calls, size, index, number)
  }

  prove every number, link in links {
    every earlier in 0..number { links[earlier].to_at + links[earlier].size <= link.to_at }
  } by {
    links_are_in_order(service, calls, size, index, earlier, number)
  }

  prove every number, link in links {
    every byte in link.from_at..link.from_at + link.size { not is_overwritten(links, byte) }
  } by {
    source_is_safe(service, calls, size, index, number, byte)
  }
}

// A call's result never lies on its arguments, even on those that it shares.
proof fn arguments_are_safe(service: Service, calls: [Listed], size: Int, index: Int, byte: Int) {
  require are_sound(service, calls, size), 0 <= index < calls.size

  spec call = calls[index]

  require call.arguments_at <= byte < call.arguments_at + arguments_size(service, call.method)

  claim not owns_as_result(service, call, byte)

  // The byte is either the call's own argument, or an earlier result that it shares.
  writes_are_private(service, calls, size, index, byte)
  if call.wires.find_where(wire => shares(route_of(service, calls, call, wire), byte))
      is some(number) {
    wire_is_placed(service, calls, size, index, number)
  }
}

// Once its links are copied, a call's arguments are its inputs.
proof fn copies_are_inputs(
  service: Service,
  sent: [u8],
  history: [Turn],
  before: [u8],
  copied: [u8],
) {
  spec calls = calls_in(sent)
  spec index = history.size

  require are_sound(service, calls, sent.size), index < calls.size

  spec call = calls[index]
  spec links = links_of(service, calls, call)
  spec end = call.arguments_at + arguments_size(service, call.method)

  require is_intact(service, sent, history, before), has_inputs(call.wires, history)
  require is_copied(links, before, copied), 0 <= call.arguments_at <= end <= copied.size

  spec arguments = copied[call.arguments_at..end]
  claim are_inputs(service, sent, call, history, arguments)

  prove every number, wire in call.wires {
    if carries_value(wire) {
      history.get(wire.from_call) is some(:ran(source))
        and have_same_bytes(
          arguments,
          argument_span(service, call.method, wire.to_field),
          source.result,
          result_span(service, source.method.index, wire.from_field),
        )
    }
  } by {
    wire_is_placed(service, calls, sent.size, index, number)
  }

  prove every offset, byte in arguments {
    is_wired(service, call.method, call.wires, offset)
      or sent.get(call.arguments_at + offset) == byte
  } by {
    writes_are_private(service, calls, sent.size, index, call.arguments_at + offset)
  }
}

// A turn that writes only its call's copies and result leaves the block intact.
proof fn turn_leaves_intact(
  service: Service,
  sent: [u8],
  history: [Turn],
  turn: Turn,
  before: [u8],
  after: [u8],
) {
  spec calls = calls_in(sent)
  spec index = history.size

  require are_sound(service, calls, sent.size), index < calls.size

  spec call = calls[index]

  require is_intact(service, sent, history, before), after.size == before.size
  require every byte in 0..after.size {
    after[byte] == before[byte]
      or is_overwritten(links_of(service, calls, call), byte)
      or owns_as_result(service, call, byte)
  }

  require if turn is :ran(visit) {
    visit.method.index == call.method
      and visit.result.size == result_size(service, call.method)
      and appears_at(after, visit.result, call.result_at)
  }

  claim is_intact(service, sent, history + [turn], after)

  prove every byte in 0..after.size {
    after[byte] == before[byte]
      or (owns(service, calls, call, byte) and not is_taken(service, calls, index, byte))
  } by {
    // No earlier result can be among the bytes that this turn wrote.
    writes_are_private(service, calls, sent.size, index, byte)
  }
}
