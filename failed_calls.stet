// What a Reply keeps of its chain, so that it can say what each failed call was given.
//
// No argument is sent back. The caller already has the values that it gave, and a wired argument is
// a field of an earlier result, which may only come back if that was requested.

part of chained

// A wire into a failed call, with its source as an offset in the result.
type Feed { from_call: u32, from_offset: u32, to_field: u16 }

// Where a call's feeds and values are among those of all the failed calls. Its values leave out the
// `shared` bytes that follow the first `head`, as the chain's do.
type FailedCall {
  index: u32,
  feeds_at: u32,
  feed_count: u16,
  values_at: Size,
  head: u32,
  shared: u32,
}

// The calls are in order, and each one's feeds are in the order of its arguments. Wired bytes
// aren't copied here, since any number of calls can share one large result.
type FailedCalls { calls: List<FailedCall> = [], feeds: List<Feed> = [], values: List<u8> = [] }

fn Chain.failed_calls(self, answers: [Answer]) -> FailedCalls {
  proved require answers.size == @calls.size
  claim never panics
  claim @has_kept(answers, result)

  var failed = FailedCalls {}, later_wires = @wires[..], later_values = @arguments[..]
  for index, call in @calls {
    invariant later_wires == @given[index..].flat_map(later => later.wires)
    invariant @arguments == unshared_before(@given, sharings_of(@calls), index) + later_values
    invariant @has_kept(answers[..index], failed)
      and every kept in failed.calls { kept.index < index }
    invariant failed.feeds.size + later_wires.size <= @wires.size

    proof {
      wires_can_feed(self, index)
      values_are_next(self, index)
    }

    spec before = failed
    prove later_wires[..call.wire_count] == @given[index].wires
    (head, shared) = (call.sharing?.head else 0, call.sharing?.shared else 0)
    values_size = @service.layouts[call.method].arguments.size - shared
    if answers[index].ending is :failed(_) {
      (feeds_at, values_at) = (u32(failed.feeds.size), failed.values.size)
      @put_feeds(later_wires[..call.wire_count], edit failed.feeds)
      failed.values.extend(later_values[..values_size])
      feed_count = u16(failed.feeds.size - feeds_at)
      failed.calls.push(FailedCall {
        index: u32(index),
        feeds_at,
        feed_count,
        values_at,
        head,
        shared,
      })
    }

    proof one_more_is_kept(self, answers, index, before, failed)
    later_wires = later_wires[call.wire_count..]
    later_values = later_values[values_size..]
  }

  failed
}

// Adds a feed for each wire that has a value. Those come before a call's waits and watches.
fn Chain.put_feeds(self, wires: [Wire], edit feeds: List<Feed>) {
  proved require @can_feed(wires)
  claim never panics
  claim (old feeds).is_prefix_of(feeds) and @are_feeds(wires, feeds[old feeds.size..])

  for number, wire in wires {
    invariant feeds.size == old feeds.size + number and (old feeds).is_prefix_of(feeds)

    // Until the break, the feeds keep step with the wires, so they're in the same order.
    invariant every earlier in 0..number {
      @is_feed(wires[earlier], feeds[old feeds.size + earlier])
    }

    if not wire.has_value() { break }
    source = @service.result_of(@calls[wire.from_call].method).fields[wire.from_field]
    feeds.push(Feed {
      from_call: wire.from_call,
      from_offset: source.offset,
      to_field: wire.to_field,
    })
  }
}

// The call with this index has to have failed.
fn FailedCalls.call(self, index: u32) -> FailedCall {
  @calls[@calls.partition_point(call => call.index < index)]
}

// Returns the wire that leads to an argument, or none if that was given as a value.
fn FailedCalls.feed_to(self, call: FailedCall, field: u16) -> Feed? {
  feeds = @feeds[call.feeds_at..Int(call.feeds_at) + call.feed_count]
  feed = try feeds.get(feeds.partition_point(other => other.to_field < field))
  if feed.to_field == field { feed } else { none }
}

// Where the value of the argument at this offset starts. None of the shared bytes come before an
// argument in the head, and all of them come before one in the tail.
fn FailedCall.value_at(self, offset: u32) -> Int {
  shared_before = (Int(offset) - @head).clamp(0, @shared)
  @values_at + offset - shared_before
}
