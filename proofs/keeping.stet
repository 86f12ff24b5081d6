// Helps to prove that a Reply finds the very bytes that a failed call was given.

part of chained

// Whether each wire with a value comes from a field that exists, and before all those without.
spec fn Chain.can_feed(self, wires: [Wire]) -> Bool {
  every number, wire in wires {
    if carries_value(wire) {
      @given.get(wire.from_call) is some(source)
        and result_type(@service, source.method, wire.from_field) is not none
        and every earlier in 0..number { wires[earlier].to_field < wire.to_field }
    }
  }
}

proof fn wires_can_feed(chain: Chain, index: Int) {
  require 0 <= index < chain.calls.size
  claim chain.can_feed(chain.given[index].wires)
}

// A call's unshared bytes are next among the chain's, and are all but those that it shares.
proof fn values_are_next(chain: Chain, index: Int) {
  require 0 <= index < chain.calls.size

  spec call = chain.calls[index]
  spec unshared = unshared_of(chain.given[index].values, call.sharing)
  claim unshared.size == arguments_size(chain.service, call.method) - (call.sharing?.shared else 0)
  claim (unshared_before(chain.given, sharings_of(chain.calls), index) + unshared).is_prefix_of(
    chain.arguments
  )

  unshared_is_prefix(chain.given, sharings_of(chain.calls), index + 1, chain.calls.size)
}

proof fn one_more_is_kept(
  chain: Chain,
  answers: [Answer],
  index: Int,
  before: FailedCalls,
  after: FailedCalls,
) {
  require 0 <= index < answers.size, chain.has_kept(answers[..index], before)
  require every call in before.calls { call.index < index }
  require if answers[index].ending is :failed(_) {
    after.calls.last() is some(call)
      and after.calls == before.calls + [call]
      and call.index == index
      and chain.is_kept(call, after.feeds, after.values)
  } else {
    after.calls == before.calls
  }

  require before.feeds.is_prefix_of(after.feeds), before.values.is_prefix_of(after.values)
  claim chain.has_kept(answers[..index + 1], after)
}

// The search for a failed call finds it.
proof fn failed_call_is_found(chain: Chain, answers: [Answer], failed: FailedCalls, index: u32) {
  require chain.has_kept(answers, failed), index < answers.size, answers[index].ending is :failed(_)

  spec number = failed.calls.partition_point(call => call.index < index)
  claim number < failed.calls.size and failed.calls[number].index == index
  claim number < failed.calls.size
    and chain.is_kept(failed.calls[number], failed.feeds, failed.values)
}

// The search for an argument's feed finds it, if it's wired.
proof fn feed_is_found(chain: Chain, failed: FailedCalls, call: FailedCall, field: u16) {
  require chain.is_kept(call, failed.feeds, failed.values), field < 0xffff

  claim call.index < chain.given.size and call.feeds_at + call.feed_count <= failed.feeds.size
  claim if failed.feed_to(call, field) is some(feed) {
    feed.to_field == field
      and any wire in chain.given[call.index].wires { chain.is_feed(wire, feed) }
      and every wire in chain.given[call.index].wires {
        wire.to_field != field or chain.is_feed(wire, feed)
      }
  } else {
    every wire in chain.given[call.index].wires { wire.to_field != field }
  }

  wires_can_feed(chain, call.index)
}

// An argument with no wire has no wired byte, so it isn't shared, and its value was kept.
proof fn value_is_found(chain: Chain, failed: FailedCalls, call: FailedCall, field: u16) {
  require chain.is_kept(call, failed.feeds, failed.values), call.index < chain.given.size

  spec given = chain.given[call.index]

  require argument_type(chain.service, given.method, field) is not none
  require every wire in given.wires { wire.to_field != field }

  spec argument = chain.service.layouts[given.method].arguments.fields[field]
  spec end = argument.offset + argument.size
  claim every offset in argument.offset..end {
    not is_wired(chain.service, given.method, given.wires, offset)
  }

  claim appears_at(
    failed.values,
    given.values[argument.offset..end],
    call.value_at(argument.offset),
  )

  sharing_has_room(chain, call.index)

  if chain.calls[call.index].sharing is some(sharing) {
    unfold lies_on_source(chain.service, chain.given[..call.index], given, sharing)
    if argument.size > 0 and sharing.shared > 0 {
      // If the argument reached into the shared bytes, this would be one of them, and so be wired.
      first = max(argument.offset, sharing.head)
      prove first >= end or not is_wired(chain.service, given.method, given.wires, first)
    }
  }
}

// Whether the chain could have read this reply.
internal spec fn Chain.has_read(self, reply: Reply) -> Bool {
  reply.answers.size == @calls.size
    and answer_calls(@service, @listed(), reply.answers, reply.bytes.size)
    and @has_kept(reply.answers, reply.failed)
}

// Whether the reply finds `size` bytes for an argument of a failed call, unless it's kept back.
spec fn Reply.can_find(self, index: u32, field: u16, offset: u32, size: Int) -> Bool {
  number = @failed.calls.partition_point(call => call.index < index)
  call = @failed.calls.get(number) else return false
  call.feeds_at + call.feed_count <= @failed.feeds.size
    and if @failed.feed_to(call, field) is some(feed) {
      @answers.get(feed.from_call) is some(source)
        and if source.ending is :returned(at) {
          at + feed.from_offset + size <= @bytes.size
        } else {
          true
        }
    } else {
      0 <= call.value_at(offset) <= @failed.values.size - size
    }
}

internal proof fn argument_is_inside<T: Value>(
  chain: Chain,
  reply: Reply,
  call: Call,
  argument: Argument<T>,
) {
  require chain.has_read(reply), chain.is_own(call)
  require chain.service.is_whole_argument(argument), argument.method == call.method
  claim if reply.answers[call.index].ending is :failed(_) {
    reply.can_find(call.index, argument.index, argument.offset, T.kind().size())
  }

  if reply.answers[call.index].ending is :failed(_) {
    failed_call_is_found(chain, reply.answers, reply.failed, call.index)
    kept = reply.failed.calls[reply.failed.calls.partition_point(other => other.index < call.index)]
    feed_is_found(chain, reply.failed, kept, argument.index)
    if chain.given[call.index].wires.first_where(wire => wire.to_field == argument.index)
        is some(wire) {
      unfold follows_on(chain.service, chain.given[..call.index], chain.given[call.index])
      numbers_stand_for_types(
        chain.service,
        chain.given[wire.from_call].method,
        wire.from_field,
        call.method.index,
        argument.index,
      )
    } else {
      value_is_found(chain, reply.failed, kept, argument.index)
    }
  }
}
