// A reply that has been read, and what a caller can look up in it.

part of chained

// How a call ended. A skipped call names the earliest failed call that it depends on. One that's
// not needed is a recovery call that nothing set off, or depends on such a call.
pub type Outcome = done | failed(u32) | skipped(Call) | not_needed

// Why a reply doesn't have a call's result. Only :not_requested means that the call succeeded.
pub type NoResult = failed(u32) | skipped(Call) | not_needed | not_requested

NoResult is Shown {
  fn text(self) -> Text {
    match self {
      :failed(code) => "the call failed with code {code}"
      :skipped(cause) => "the call was skipped, as call {cause.index} failed"
      :not_needed => "the call was not needed, so it didn't run"
      :not_requested => "the call succeeded, but its result wasn't requested"
    }
  }
}

// Why a reply doesn't have an argument. Only :unrequested_source means that the call failed. It
// names the call that the argument was wired from, whose result didn't come back.
pub type NoArgument = done | skipped(Call) | not_needed | unrequested_source(Call)

NoArgument is Shown {
  fn text(self) -> Text {
    match self {
      :done => "the call was done, and only a failed call's arguments can be read"
      :skipped(cause) => "{NoResult.skipped(cause)}"
      :not_needed => "{NoResult.not_needed}"
      :unrequested_source(source) =>
        "the argument was wired from call {source.index}, whose result wasn't requested"
    }
  }
}

// The numbers are the position of the result, the code, and the index of the failed call.
type Ending = returned(Size) | unrequested | failed(u32) | skipped(u32) | not_needed

type Answer { method: u16, digest: u64, ending: Ending }

// Results are read straight from the bytes that were received.
pub type Reply {
  bytes: [u8],
  fingerprint: u64,
  generation: Int,
  answers: List<Answer>,
  failed: FailedCalls,
}

pub fn Reply.has(self, call: Call) -> Bool {
  call.index < @answers.size and call == @call_at(call.index)
}

fn Reply.call_at(self, index: u32) -> Call {
  method = Method { fingerprint: @fingerprint, index: @answers[index].method }
  Call { index, method, generation: @generation, digest: @answers[index].digest }
}

pub fn Reply.outcome(self, call: Call) -> Outcome {
  require @has(call)

  match @answers[call.index].ending {
    :returned(_) | :unrequested => :done
    :failed(code) => :failed(code)
    :skipped(cause) => :skipped(@call_at(cause))
    :not_needed => :not_needed
  }
}

// Reads one field of a requested result.
pub fn Reply.get<T: Value>(self, call: Call, output: Output<T>) -> T fails NoResult {
  require @has(call), output.method == call.method

  // A caller may take :not_requested to mean that the call worked, so the reason has to be right.
  claim match @outcome(call) {
    :done => succeeds or fails :not_requested
    :failed(code) => fails :failed(code)
    :skipped(cause) => fails :skipped(cause)
    :not_needed => fails :not_needed
  }

  match @answers[call.index].ending {
    :returned(at) => {
      start = at + output.offset
      T.load(@bytes[start..start + T.kind().size()], 0)
    }
    :unrequested => fail :not_requested
    :failed(code) => fail :failed(code)
    :skipped(cause) => fail :skipped(@call_at(cause))
    :not_needed => fail :not_needed
  }
}

// Reads one argument of a call that failed, as its handler was given it. That call needn't have
// been requested. But a wired argument is a field of an earlier result, so that one has to have
// been.
pub fn Reply.argument<T: Value>(self, call: Call, argument: Argument<T>) -> T fails NoArgument {
  require @has(call), argument.method == call.method

  // A caller may take :unrequested_source to mean that the call failed, so the reason has to be
  // right.
  claim match @outcome(call) {
    :failed(_) => succeeds or fails :unrequested_source(_)
    :done => fails :done
    :skipped(cause) => fails :skipped(cause)
    :not_needed => fails :not_needed
  }

  match @outcome(call) {
    :failed(_) => {}
    :done => fail :done
    :skipped(cause) => fail :skipped(cause)
    :not_needed => fail :not_needed
  }

  failed_call = @failed.call(call.index)
  size = T.kind().size()
  if @failed.feed_to(failed_call, argument.index) is some(feed) {
    :returned(at) =
      @answers[feed.from_call].ending else fail :unrequested_source(@call_at(feed.from_call))
    start = at + feed.from_offset
    T.load(@bytes[start..start + size], 0)
  } else {
    start = failed_call.value_at(argument.offset)
    T.load(@failed.values[start..start + size], 0)
  }
}
