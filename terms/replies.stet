// What the bytes of a reply say, and when a Reply is true to them.

part of chained

// Whether each answer is for its call, and its result or its cause exists.
spec fn answer_calls(service: Service, calls: [Listed], answers: [Answer], end: Int) -> Bool {
  answers.size <= calls.size and every index, answer in answers {
    answer.method == calls[index].method and match answer.ending {
      :returned(at) => at + result_size(service, answer.method) <= end
      :skipped(cause) => cause < index
      :unrequested | :failed(_) | :not_needed => true
    }
  }
}

// Whether a call is skipped exactly when it depends on a failure, and then names the earliest.
spec fn blame_rightly(calls: [Listed], answers: [Answer]) -> Bool {
  opaque

  every index, answer in answers {
    is_earliest_failure(calls, answers, index, answer.ending.cause())
  }
}

// Whether each call that isn't skipped is not needed exactly when the rules say so.
spec fn spare_rightly(calls: [Listed], answers: [Answer]) -> Bool {
  opaque

  answers.size <= calls.size and every index, answer in answers {
    answer.ending is :skipped(_)
      or (answer.ending is :not_needed) == is_spared(answers[..index], calls[index].wires)
  }
}

// Whether a call depends on one that was not needed, or watches only calls that didn't go wrong.
spec fn is_spared(earlier: [Answer], wires: [Wire]) -> Bool {
  any wire in wires {
    not is_watch(wire) and earlier.get(wire.from_call)?.ending is some(:not_needed)
  }
    or (is_recovery(wires) and not any wire in wires {
      is_watch(wire) and earlier.get(wire.from_call)?.ending is some(:failed(_) | :skipped(_))
    })
}

// Whether this is the earliest failed call that a call depends on, or none if there's no such call.
spec fn is_earliest_failure(
  calls: [Listed],
  answers: [Answer],
  index: Int,
  earliest: u32?,
) -> Bool {
  every other in 0..(earliest.map(cause => Int(cause)) else index) {
    not is_failure_behind(calls, answers, index, other)
  } and if earliest is some(cause) { is_failure_behind(calls, answers, index, cause) } else { true }
}

spec fn is_failure_behind(calls: [Listed], answers: [Answer], index: Int, other: Int) -> Bool {
  answers.get(other)?.ending is some(:failed(_)) and depends_on(calls, index, other)
}

spec fn Ending.cause(self) -> u32? {
  if self is :skipped(cause) { cause } else { none }
}

// Whether a reply or a refusal has this block's hash.
spec fn names_block(bytes: [u8], block: [u8]) -> Bool {
  bytes.size >= 12 and bytes.load_le64(4) == xxh.xxh64_spec(block, 0)
}

// Whether this is the whole of the reply, apart from the eight bytes that name its block.
spec fn encodes_history(bytes: [u8], calls: [Listed], history: [Turn]) -> Bool {
  bytes.size >= 20
    and bytes[..4] == "CHR3".bytes
    and bytes[12..bytes.size - 8] == reports_for(calls, history)
    and is_sealed(bytes)
}

// These have a result only if that was requested, and its call succeeded.
spec fn reports_for(calls: [Listed], history: [Turn]) -> [u8] {
  last = history.last() else return []
  is_requested = calls.get(history.size - 1) is some(call) and call.requested == 1
  reports_for(calls, history[..history.size - 1]) + report_of(last, is_requested)
}

spec fn report_of(turn: Turn, is_requested: Bool) -> [u8] {
  :ran(visit) = turn else return if turn is :skipped { [2] } else { [3] }
  if visit.failure is some(code) { return [1] + code.le_bytes() }
  if is_requested { [0] + visit.result } else { [0] }
}

// Whether these bytes could answer some block, as far as one can tell without that block.
spec fn looks_like_reply(bytes: [u8]) -> Bool {
  (bytes.size >= 12 and bytes[..4] == "CHR3".bytes)
    or (bytes.size == 25 and bytes[..4] == "CHX3".bytes and bytes[12] < Fault.all.size)
}

// Whether these bytes are what a receiver sends, if it refuses some block for that reason.
spec fn is_refusal(bytes: [u8], refusal: Refusal) -> Bool {
  bytes.size == 25
    and bytes[..4] == "CHX3".bytes
    and bytes[12] == Int(refusal.fault)
    and refusal.call != 0xffff_ffff
    and number32(bytes, 13) == (refusal.call else 0xffff_ffff)
    and is_sealed(bytes)
}

// Whether these bytes are what a receiver sends, if that's what became of the chain's calls. It
// leaves open which block they name.
spec fn Chain.is_true_reply(self, history: [Turn], bytes: [u8]) -> Bool {
  opaque

  calls = @listed()
  history.size == calls.size
    and encodes_history(bytes, calls, history)
    and every index, turn in history {
      follows_rules(calls[index].wires, history[..index], turn)
        and if turn is :ran(visit) {
          visit.result.size == result_size(@service, calls[index].method)
        } else {
          true
        }
    }
}

// Whether each answer so far says what became of its call.
spec fn Chain.is_told(self, history: [Turn], bytes: [u8], answers: [Answer]) -> Bool {
  answers.size <= min(history.size, @calls.size) and every index, answer in answers {
    answer.ending.tells(history[index], @calls[index].is_requested, bytes)
  }
}

spec fn Ending.tells(self, turn: Turn, is_requested: Bool, bytes: [u8]) -> Bool {
  if turn is :not_needed { return self is :not_needed }
  :ran(visit) = turn else return self is :skipped(_)
  if visit.failure is some(code) { return self == :failed(code) }
  if is_requested {
    self is :returned(at) and appears_at(bytes, visit.result, at)
  } else {
    self is :unrequested
  }
}

// Whether it has each of the answers' failed calls, as the chain recorded them.
spec fn Chain.has_kept(self, answers: [Answer], failed: FailedCalls) -> Bool {
  opaque

  every call in failed.calls { @is_kept(call, failed.feeds, failed.values) }
    and every index, answer in answers {
      if answer.ending is :failed(_) {
        any call in failed.calls { call.index == index }
      }
    }
    and are_rising(failed.calls)
}

spec fn are_rising(calls: [FailedCall]) -> Bool {
  every number, call in calls {
    every earlier in 0..number { calls[earlier].index < call.index }
  }
}

spec fn Chain.is_kept(self, call: FailedCall, feeds: [Feed], values: [u8]) -> Bool {
  opaque

  given = @given.get(call.index) else return false
  sharing = @calls[call.index].sharing
  call.head == (sharing?.head else 0)
    and call.shared == (sharing?.shared else 0)
    and appears_at(values, unshared_of(given.values, sharing), call.values_at)
    and call.feeds_at + call.feed_count <= feeds.size
    and @are_feeds(given.wires, feeds[call.feeds_at..call.feeds_at + call.feed_count])
}

// Whether there's a feed for each wire that has a value, and no other.
spec fn Chain.are_feeds(self, wires: [Wire], feeds: [Feed]) -> Bool {
  feeds.size <= wires.size and every number, wire in wires {
    if number < feeds.size { @is_feed(wire, feeds[number]) } else { not carries_value(wire) }
  }
}

spec fn Chain.is_feed(self, wire: Wire, feed: Feed) -> Bool {
  carries_value(wire)
    and feed.from_call == wire.from_call
    and feed.to_field == wire.to_field
    and @given.get(wire.from_call) is some(source)
    and feed.from_offset == result_span(@service, source.method, wire.from_field).offset
}
