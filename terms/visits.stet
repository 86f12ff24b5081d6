// When what a caller learns from a whole visit is what really happened at the receiver.

part of chained

// Whether each of the chain's calls took its turn as it would have by itself, with the values that
// it was given. No block appears here, so neither does any sharing.
internal spec fn Receiver.has_run(self, chain: Chain) -> Bool {
  @history.size == chain.given.size and every index, given in chain.given {
    is_right_turn(chain.service, given.values, given.alone(), @history[..index], @history[index])
  }
}

// The call as it would be listed if its own values were all that was sent.
spec fn Given.alone(self) -> Listed {
  Listed { method: @method, arguments_at: 0, result_at: 0, requested: 0, wires: @wires }
}

// Whether that's how the call ended. If it was skipped, the cause is the earliest failure behind
// it.
internal spec fn Receiver.confirms_outcome(
  self,
  chain: Chain,
  call: Call,
  outcome: Outcome,
) -> Bool {
  index = call.index
  match outcome {
    :done => has_succeeded(@history, index)
    :failed(code) => @history.get(index) is some(:ran(visit)) and visit.failure == code
    :not_needed => @history.get(index) is some(:not_needed)
    :skipped(cause) => {
      @history.get(index) is some(:skipped)
        and chain.is_own(cause)
        and has_failed(@history, cause.index)
        and depends_on(chain.listed(), index, cause.index)
        and every other in 0..cause.index {
          not (has_failed(@history, other) and depends_on(chain.listed(), index, other))
        }
    }
  }
}

// Whether there's a value exactly when the call was requested and succeeded, and it's what the
// handler left in that field.
internal spec fn Receiver.confirms_field<T: Value>(
  self,
  chain: Chain,
  call: Call,
  output: Output<T>,
  value: T?,
) -> Bool {
  is_returned = has_succeeded(@history, call.index) and chain.requests().get(call.index) == true
  found = value else return not is_returned
  size = T.kind().size()
  is_returned
    and @history[call.index] is :ran(visit)
    and output.offset + size <= visit.result.size
    and identical(found, T.load(bytes_at(visit.result, output.offset, size), 0))
}

// Whether a value is only read from a call that failed, and is what its handler was given there. A
// failed call keeps one back exactly when it's wired from an unrequested result, and names that
// one.
internal spec fn Receiver.confirms_argument<T: Value>(
  self,
  chain: Chain,
  call: Call,
  argument: Argument<T>,
  value: T?,
  reason: NoArgument?,
) -> Bool {
  if not has_failed(@history, call.index) { return value is none }
  if value is some(found) {
    size = T.kind().size()
    @history[call.index] is :ran(visit)
      and argument.offset + size <= visit.arguments.size
      and identical(found, T.load(bytes_at(visit.arguments, argument.offset, size), 0))
      and every source: Int { not chain.is_withheld_by(call.index, argument.index, source) }
  } else {
    reason is some(:unrequested_source(source))
      and chain.is_own(source)
      and chain.is_withheld_by(call.index, argument.index, source.index)
  }
}

// Whether a call's argument is wired from the source, and that one's result wasn't requested.
spec fn Chain.is_withheld_by(self, index: Int, field: Int, source: Int) -> Bool {
  @given.get(index) is some(call)
    and @requests().get(source) == false
    and any wire in call.wires { wire.to_field == field and wire.from_call == source }
}

// A reply reads a field from its own bytes, and a handler reads it in its record. For every kind,
// those are the same. A claim can't range over the sizes of Raw, so it names the one that
// proved.stet's handler uses: 19 bytes, which is wider than any number and isn't a whole count of
// words.
pub proof fn fields_are_read_alike(record: [u8], at: Size) {
  claim is_read_alike<u8>(record, at) and is_read_alike<u16>(record, at)
  claim is_read_alike<u32>(record, at) and is_read_alike<u64>(record, at)
  claim is_read_alike<i32>(record, at) and is_read_alike<Int>(record, at)
  claim is_read_alike<F64>(record, at) and is_read_alike<Raw<19>>(record, at)
}

spec fn is_read_alike<T: Value>(record: [u8], at: Size) -> Bool {
  end = at + T.kind().size()
  end > record.size or identical(T.load(record, at), T.load(record[at..end], 0))
}
