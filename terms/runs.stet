// What it means for a block's calls to run as if each were made separately.
// Values here are lists of bytes that nothing shares, and no result is ever read from a block.

part of chained

// What became of one call. A history has a Turn for each call so far.
spec type Turn = skipped | not_needed | ran(Visit)

// One call of the handler: what it found, and what it left.
spec data Visit {
  method: Method,
  arguments: List<u8>,
  arguments_after: List<u8>,
  result_before: List<u8>,
  result: List<u8>,
  failure: u32?,
}

spec fn visit_between(before: Frame, after: Frame, failure: u32?) -> Visit {
  Visit {
    method: before.method,
    arguments: bytes_at(before.block, before.arguments_at, before.arguments_size),
    arguments_after: bytes_at(after.block, after.arguments_at, after.arguments_size),
    result_before: bytes_at(before.block, before.result_at, before.result_size),
    result: bytes_at(after.block, after.result_at, after.result_size),
    failure,
  }
}

spec fn Frame.differs_only_in_result(self, before: Frame) -> Bool {
  @method == before.method
    and (@arguments_at, @arguments_size) == (before.arguments_at, before.arguments_size)
    and (@result_at, @result_size) == (before.result_at, before.result_size)
    and is_same_outside(before.block, @block, @result_at, @result_at + @result_size)
}

internal spec fn Receiver.visit_count(self) -> Int { @history.count(turn => turn is :ran(_)) }

// Whether each call in the history took its turn as a separate call would have.
spec fn ran_separately(service: Service, sent: [u8], history: [Turn]) -> Bool {
  calls = calls_in(sent)
  history.size <= calls.size and every index in 0..history.size {
    is_right_turn(service, sent, calls[index], history[..index], history[index])
  }
}

// A call runs exactly when the rules say so. Its handler then finds its inputs, which stay as they
// are, and a result that's all zeros.
spec fn is_right_turn(
  service: Service,
  sent: [u8],
  call: Listed,
  earlier: [Turn],
  turn: Turn,
) -> Bool {
  opaque

  :ran(visit) = turn else return follows_rules(call.wires, earlier, turn)
  size = result_size(service, call.method)
  follows_rules(call.wires, earlier, turn)
    and has_inputs(call.wires, earlier)
    and visit.method == Method { fingerprint: service.fingerprint, index: call.method }
    and are_inputs(service, sent, call, earlier, visit.arguments)
    and visit.arguments_after == visit.arguments
    and visit.result_before == repeated_byte(0, size)
    and visit.result.size == size
}

// How a call ends. The first of these that applies decides.
spec fn follows_rules(wires: [Wire], earlier: [Turn], turn: Turn) -> Bool {
  if any wire in wires { not is_watch(wire) and went_wrong(earlier, wire.from_call) } {
    turn is :skipped
  } else if any wire in wires {
    not is_watch(wire) and earlier.get(wire.from_call) is some(:not_needed)
  } {
    turn is :not_needed
  } else if is_recovery(wires) and not is_set_off(wires, earlier) {
    turn is :not_needed
  } else {
    turn is :ran(_)
  }
}

spec fn is_recovery(wires: [Wire]) -> Bool {
  any wire in wires { is_watch(wire) }
}

// Whether it's a recovery call that depends directly, by a wire or a wait, on each call that it
// watches. One that only depends on them through other calls won't run either, but isn't refused.
spec fn can_never_run(wires: [Wire]) -> Bool {
  is_recovery(wires) and every watch in wires {
    if is_watch(watch) {
      any wire in wires { not is_watch(wire) and wire.from_call == watch.from_call }
    }
  }
}

// Whatever would set such a call off also skips it.
pub proof fn can_never_run_is_justified(wires: [Wire], earlier: [Turn], turn: Turn) {
  require can_never_run(wires), follows_rules(wires, earlier, turn)
  claim turn is not :ran(_)
}

spec fn is_set_off(wires: [Wire], earlier: [Turn]) -> Bool {
  any wire in wires { is_watch(wire) and went_wrong(earlier, wire.from_call) }
}

// Whether each call that it has a wire from, or waits for, has succeeded.
spec fn has_inputs(wires: [Wire], earlier: [Turn]) -> Bool {
  every wire in wires { is_watch(wire) or has_succeeded(earlier, wire.from_call) }
}

spec fn went_wrong(history: [Turn], index: Int) -> Bool {
  has_failed(history, index) or history.get(index) is some(:skipped)
}

spec fn has_succeeded(history: [Turn], index: Int) -> Bool {
  history.get(index) is some(:ran(visit)) and visit.failure is none
}

// Whether each wired argument is what its source's handler returned, and the rest are as sent.
spec fn are_inputs(
  service: Service,
  sent: [u8],
  call: Listed,
  earlier: [Turn],
  arguments: [u8],
) -> Bool {
  arguments.size == arguments_size(service, call.method)
    and every wire in call.wires {
      if carries_value(wire) {
        earlier.get(wire.from_call) is some(:ran(source))
          and have_same_bytes(
            arguments,
            argument_span(service, call.method, wire.to_field),
            source.result,
            result_span(service, source.method.index, wire.from_field),
          )
      }
    }
    and every offset, byte in arguments {
      is_wired(service, call.method, call.wires, offset)
        or sent.get(call.arguments_at + offset) == byte
    }
}

spec fn is_wired(service: Service, method: Int, wires: [Wire], offset: Int) -> Bool {
  any wire in wires { argument_span(service, method, wire.to_field).has(offset) }
}

spec fn Span.has(self, offset: Int) -> Bool { @offset <= offset < @offset + @size }

spec fn have_same_bytes(one: [u8], span: Span, other: [u8], other_span: Span) -> Bool {
  span.size == other_span.size
    and 0 <= span.offset <= span.offset + span.size <= one.size
    and 0 <= other_span.offset <= other.size - span.size
    and one[span.offset..span.offset + span.size]
      == other[other_span.offset..other_span.offset + span.size]
}

// Whether a call has a wire from, or waits for, the other or a call that depends on it.
spec fn depends_on(calls: [Listed], index: Int, other: Int) -> Bool {
  decreases index
  claim if result { 0 <= other < index }

  call = calls.get(index) else return false
  any wire in call.wires {
    not is_watch(wire)
      and wire.from_call < index
      and (wire.from_call == other or depends_on(calls, wire.from_call, other))
  }
}

spec fn has_failed(history: [Turn], index: Int) -> Bool {
  history.get(index) is some(:ran(visit)) and visit.failure is not none
}

// A failure skips exactly the calls that depend on it, directly or through others.
pub proof fn skips_are_exact(service: Service, sent: [u8], history: [Turn], index: Int) {
  require is_valid(service, sent), ran_separately(service, sent, history), 0 <= index < history.size

  spec calls = calls_in(sent)

  decreases index

  claim (history[index] is :skipped) == any other in 0..index {
    has_failed(history, other) and depends_on(calls, index, other)
  }

  prove every wire in calls[index].wires {
    wire.from_call < index
      and (history[wire.from_call] is :skipped) == any other in 0..wire.from_call {
        has_failed(history, other) and depends_on(calls, wire.from_call, other)
      }
  } by {
    skips_are_exact(service, sent, history, wire.from_call)
  }
}

// A call runs exactly when every call that it depends on succeeded, directly or through others,
// and, if it's a recovery call, one that it watches failed or was skipped.
pub proof fn runs_are_exact(service: Service, sent: [u8], history: [Turn], index: Int) {
  require is_valid(service, sent), ran_separately(service, sent, history), 0 <= index < history.size

  spec calls = calls_in(sent)
  spec wires = calls[index].wires

  decreases index

  claim (history[index] is :ran(_))
    == ((not is_recovery(wires) or is_set_off(wires, history)) and every other in 0..index {
      has_succeeded(history, other) or not depends_on(calls, index, other)
    })

  prove every wire in wires {
    wire.from_call < index
      and if has_succeeded(history, wire.from_call) {
        every other in 0..wire.from_call {
          has_succeeded(history, other) or not depends_on(calls, wire.from_call, other)
        }
      } else {
        true
      }
  } by {
    runs_are_exact(service, sent, history, wire.from_call)
  }
}

// A checkout in which nothing has failed is never refunded.
pub proof fn no_recovery_without_failure(
  service: Service,
  sent: [u8],
  history: [Turn],
  index: Int,
) {
  require is_valid(service, sent), ran_separately(service, sent, history), 0 <= index < history.size
  require is_recovery(calls_in(sent)[index].wires),
    every other in 0..index { not has_failed(history, other) }
  claim history[index] is :not_needed

  prove every other in 0..index { history[other] is not :skipped } by {
    skips_are_exact(service, sent, history, other)
  }
}

// Only a recovery call, or one that depends on such a call, is ever left out as not needed.
pub proof fn other_calls_are_needed(service: Service, sent: [u8], history: [Turn], index: Int) {
  require is_valid(service, sent), ran_separately(service, sent, history), 0 <= index < history.size
  require history[index] is :not_needed

  spec calls = calls_in(sent)

  decreases index

  claim any other in 0..=index {
    is_recovery(calls[other].wires) and (other == index or depends_on(calls, index, other))
  }

  if calls[index].wires.first_where(
    wire => not is_watch(wire) and history[..index].get(wire.from_call) is some(:not_needed)
  ) is some(wire) {
    other_calls_are_needed(service, sent, history, wire.from_call)
  }
}
