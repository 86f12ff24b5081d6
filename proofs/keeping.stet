// Helps to prove that a Reply finds the very bytes that a failed call was given.

part of chained

// Whether it has each of the answers' failed calls, as the chain recorded them.
spec fn Chain.has_kept(self, answers: [Answer], failed: FailedCalls) -> Bool {
  opaque

  every call in failed.calls { @is_kept(call, failed.feeds, failed.values) }
    and every index, answer in answers {
      if answer.ending is :failed(_) {
        any call in failed.calls { call.index == index }
      }
    }
    and are_rising(failed.calls)
}

spec fn are_rising(calls: [FailedCall]) -> Bool {
  every number, call in calls {
    every earlier in 0..number { calls[earlier].index < call.index }
  }
}

spec fn Chain.is_kept(self, call: FailedCall, feeds: [Feed], values: [u8]) -> Bool {
  opaque

  given = @given.get(call.index) else return false
  sharing = @calls[call.index].sharing
  call.head == (sharing?.head else 0)
    and call.shared == (sharing?.shared else 0)
    and appears_at(values, unshared_of(given.values, sharing), call.values_at)
    and call.feeds_at + call.feed_count <= feeds.size
    and @are_feeds(given.wires, feeds[call.feeds_at..call.feeds_at + call.feed_count])
}

// Whether there's a feed for each wire that has a value, and no other.
spec fn Chain.are_feeds(self, wires: [Wire], feeds: [Feed]) -> Bool {
  feeds.size <= wires.size and every number, wire in wires {
    if number < feeds.size { @is_feed(wire, feeds[number]) } else { not carries_value(wire) }
  }
}

spec fn Chain.is_feed(self, wire: Wire, feed: Feed) -> Bool {
  carries_value(wire)
    and feed.from_call == wire.from_call
    and feed.to_field == wire.to_field
    and @given.get(wire.from_call) is some(source)
    and feed.from_offset == result_span(@service, source.method, wire.from_field).offset
}

// Whether each wire with a value comes from a field that exists, and before all those without.
spec fn Chain.can_feed(self, wires: [Wire]) -> Bool {
  every number, wire in wires {
    if carries_value(wire) {
      @given.get(wire.from_call) is some(source)
        and result_type(@service, source.method, wire.from_field) is not none
        and every earlier in 0..number { wires[earlier].to_field < wire.to_field }
    }
  }
}

proof fn wires_can_feed(chain: Chain, index: Int) {
  require 0 <= index < chain.calls.size
  claim chain.can_feed(chain.given[index].wires)

  unfold follows_on(chain.service, chain.given[..index], chain.given[index])
}

// A call's unshared bytes are next among the chain's, and are all but those that it shares.
proof fn values_are_next(chain: Chain, index: Int) {
  require 0 <= index < chain.calls.size

  spec call = chain.calls[index]
  spec unshared = unshared_of(chain.given[index].values, call.sharing)
  claim unshared.size == arguments_size(chain.service, call.method) - (call.sharing?.shared else 0)
  claim (unshared_before(chain.given, sharings_of(chain.calls), index) + unshared).is_prefix_of(
    chain.arguments
  )

  sharing_has_room(chain, index)
  unshared_is_prefix(chain.given, sharings_of(chain.calls), index + 1, chain.calls.size)
}

proof fn call_stays_kept(chain: Chain, call: FailedCall, before: FailedCalls, after: FailedCalls) {
  require chain.is_kept(call, before.feeds, before.values)
  require before.feeds.is_prefix_of(after.feeds), before.values.is_prefix_of(after.values)
  claim chain.is_kept(call, after.feeds, after.values)
}

proof fn one_more_is_kept(
  chain: Chain,
  answers: [Answer],
  index: Int,
  before: FailedCalls,
  after: FailedCalls,
) {
  require 0 <= index < answers.size, chain.has_kept(answers[..index], before)
  require every call in before.calls { call.index < index }
  require if answers[index].ending is :failed(_) {
    after.calls.last() is some(call)
      and after.calls == before.calls + [call]
      and call.index == index
      and chain.is_kept(call, after.feeds, after.values)
  } else {
    after.calls == before.calls
  }

  require before.feeds.is_prefix_of(after.feeds), before.values.is_prefix_of(after.values)
  claim chain.has_kept(answers[..index + 1], after)

  prove every call in before.calls { chain.is_kept(call, after.feeds, after.values) } by {
    call_stays_kept(chain, call, before, after)
  }
}
