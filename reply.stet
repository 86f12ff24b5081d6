// The format of a reply. Numbers are little-endian.
//
//   It starts with "CHR3" if the block ran, or "CHX3" if it was refused. Then a u64 names the
//   block. That's the XXH64 hash, with a seed of 0, of all its bytes as they were received.
//
//   If the block ran, each call then has one of these:
//     0, and its result if that was requested    it succeeded
//     1, and a u32 code                          it failed
//     2                                          it was skipped
//     3                                          it was not needed
//
//   If it was refused, there's a byte for the Fault, and the u32 index of the call at fault, which
//   is 0xffffffff if there's none.
//
//   Either way, it ends with the u64 checksum of all the rest, as checksum.stet defines it.

part of chained

const reply_magic: u32 = "CHR3".bytes.load_le32(0)
const refusal_magic: u32 = "CHX3".bytes.load_le32(0)
const reply_header_size = 12
const refusal_size = reply_header_size + 5 + checksum_size
const done_mark: u8 = 0
const failed_mark: u8 = 1
const skipped_mark: u8 = 2
const not_needed_mark: u8 = 3
const no_call: u32 = 0xffff_ffff

fn put_reply_header(magic: u32, block: [u8], edit reply: List<u8>) {
  reply.put_le32(magic)
  reply.put_le64(xxh.xxh64(block))
}

fn put_refusal(refusal: Refusal, block: [u8], edit reply: List<u8>) {
  put_reply_header(refusal_magic, block, edit reply)
  reply.push(u8(Int(refusal.fault)))
  reply.put_le32(refusal.call else no_call)
  put_checksum(edit reply)
}

// How a call ended. A skipped call names the earliest failed call that it depends on. One that's
// not needed is a recovery call that nothing set off, or depends on such a call.
pub type Outcome = done | failed(u32) | skipped(Call) | not_needed

// Why a reply doesn't have a call's result. Only :not_requested means that the call succeeded.
pub type NoResult = failed(u32) | skipped(Call) | not_needed | not_requested

NoResult is Shown {
  fn text(self) -> Text {
    match self {
      :failed(code) => "the call failed with code {code}"
      :skipped(cause) => "the call was skipped, as call {cause.index} failed"
      :not_needed => "the call was not needed, so it didn't run"
      :not_requested => "the call succeeded, but its result wasn't requested"
    }
  }
}

// Why a reply doesn't have an argument. Only :unrequested_source means that the call failed. It
// names the call that the argument was wired from, whose result didn't come back.
pub type NoArgument = done | skipped(Call) | not_needed | unrequested_source(Call)

NoArgument is Shown {
  fn text(self) -> Text {
    match self {
      :done => "the call was done, and only a failed call's arguments can be read"
      :skipped(cause) => "{NoResult.skipped(cause)}"
      :not_needed => "{NoResult.not_needed}"
      :unrequested_source(source) =>
        "the argument was wired from call {source.index}, whose result wasn't requested"
    }
  }
}

// After :refused, none of the chain's calls has run. After the others, there's no telling.
pub type BadReply = refused(Refusal) | malformed | other_block

BadReply is Shown {
  fn text(self) -> Text {
    match self {
      :refused(refusal) => "{refusal}"
      :malformed => "the reply is damaged, or isn't a reply at all"
      :other_block => "the reply is for a different block"
    }
  }
}

// The numbers are the position of the result, the code, and the index of the failed call.
type Ending = returned(Size) | unrequested | failed(u32) | skipped(u32) | not_needed

type Answer { method: u16, digest: u64, ending: Ending }

// Results are read straight from the bytes that were received.
pub type Reply {
  bytes: [u8],
  fingerprint: u64,
  generation: Int,
  answers: List<Answer>,
  failed: FailedCalls,
}

// Reads the reply to this chain's block. It's refused unless its checksum is right, and it skips
// exactly the calls that depend on a failure, runs exactly those of the others that are needed, and
// has just the room for the requested results of those that succeeded.
//
// It fails with :other_block unless the reply names the block that the chain would pack now. To
// find that out it packs the block again, which takes as much time and memory as `pack` does.
pub fn Chain.read_reply(self, bytes: [u8]) -> Reply fails BadReply {
  from bytes
  spec block = @pack()
  claim never panics
  claim terminates
  claim if succeeds {
    result.bytes == bytes
      and result.fingerprint == @service.fingerprint
      and result.answers.size == @calls.size
      and answer_calls(@service, @listed(), result.answers, bytes.size)
      and blame_rightly(@listed(), result.answers)
      and spare_rightly(@listed(), result.answers)
  }

  claim if succeeds {
    every call: Call { result.has(call) == @has(call) }
  }

  claim if succeeds { @has_kept(result.answers, result.failed) }

  // A caller may send a refused block again, so a refusal is never mixed up with anything else.
  claim if succeeds { bytes.starts_with("CHR3") }
  claim if fails :refused(refusal) { is_refusal(bytes, refusal) }
  claim every refusal: Refusal {
    if is_refusal(bytes, refusal) and names_block(bytes, block) { fails :refused(refusal) }
  }

  // Nothing is learned from a damaged reply, or from another block's, whatever follows its header.
  claim if succeeds or fails :refused(_) { is_sealed(bytes) and names_block(bytes, block) }
  claim (fails :other_block) == (is_some_reply(bytes) and not names_block(bytes, block))

  // What a receiver really sends is accepted, and is read as it was meant.
  claim every history: List<Turn> {
    if @is_reply(history, bytes) and names_block(bytes, block) {
      succeeds and @is_told(history, bytes, result.answers)
    }
  }

  refusal = read_refusal(bytes)
  if refusal is none and bytes.le32(0) != reply_magic { fail :malformed }
  block_hash = bytes.le64(4) else fail :malformed
  if block_hash != xxh.xxh64(@pack()) { fail :other_block }
  if not has_right_checksum(bytes) { fail :malformed }
  if refusal is some(own) { fail :refused(own) }

  contents = bytes[..bytes.size - checksum_size]
  var answers = List<Answer>()
  var later_wires = @wires[..]
  var at = reply_header_size
  var has_failures = false
  answers.reserve_exact(@calls.size)
  spec listed = @listed()
  for index, call in @calls {
    invariant answers.size == index and 12 <= at <= bytes.size + max_block_size
    invariant later_wires == @given[index..].flat_map(later => later.wires)

    // The answers so far keep the rules, so the next only has to agree with those on its wires.
    invariant answer_calls(@service, listed, answers, at)
      and blame_rightly(listed, answers)
      and spare_rightly(listed, answers)
    invariant every earlier, answer in answers { answer.digest == @calls[earlier].digest }
    invariant has_failures
      or every answer in answers { answer.ending is :returned(_) | :unrequested | :not_needed }

    invariant every history: List<Turn> {
      if @is_reply(history, bytes) {
        at == @report_at(history, index) and @is_told(history, bytes, answers)
      }
    }

    // So each wire's source already has its answer.
    proof wires_lead_back(self, index)
    wires = later_wires[..call.wire_count]
    later_wires = later_wires[call.wire_count..]
    prove wires == listed[index].wires
    cause = if has_failures { earliest_failure(answers, wires) } else { none }
    proof reports_are_next(self, bytes, answers, cause)
    mark = contents.get(at) else fail :malformed
    at += 1

    var ending = Ending.unrequested
    if cause is some(failed_call) {
      if mark != skipped_mark { fail :malformed }
      ending = :skipped(failed_call)
    } else if not is_needed(answers, wires) {
      if mark != not_needed_mark { fail :malformed }
      ending = :not_needed
    } else if mark == failed_mark {
      ending = :failed(contents.le32(at) else fail :malformed)
      at += 4
      has_failures = true
    } else if mark != done_mark {
      fail :malformed
    } else if call.is_requested {
      ending = :returned(at)
      at += @service.result_of(call.method).size
    }

    answer = Answer { method: call.method, digest: call.digest, ending }
    proof least_cause_is_earliest(listed, answers, answer)
    answers.push(answer)
  }

  if at != contents.size { fail :malformed }
  failed = if has_failures { @failed_calls(answers) } else { FailedCalls {} }
  Reply { bytes, fingerprint: @service.fingerprint, generation: @generation, answers, failed }
}

fn read_refusal(bytes: [u8]) -> Refusal? {
  if bytes.le32(0) != refusal_magic or bytes.size != refusal_size { return none }
  body = bytes[reply_header_size..]
  call = body.load_le32(1)
  Refusal { fault: try Fault.all.get(body[0]), call: if call == no_call { none } else { call } }
}

// Returns the earliest failed call that the wires and waits lead back to, if there's one.
fn earliest_failure(answers: [Answer], wires: [Wire]) -> u32? {
  proved require every wire in wires { wire.from_call < answers.size }
  claim is_least_cause(answers, wires, result)

  var earliest: u32? = none
  for wire in wires {
    if wire.is_watch() { continue }
    cause = match answers[wire.from_call].ending {
      :failed(_) => wire.from_call
      :skipped(failed_call) => failed_call
      :returned(_) | :unrequested | :not_needed => continue
    }

    earliest = min(earliest else cause, cause)
  }

  earliest
}

// Whether a call that isn't skipped should run.
fn is_needed(answers: [Answer], wires: [Wire]) -> Bool {
  proved require every wire in wires { wire.from_call < answers.size }
  claim result != is_spared(answers, wires)

  var is_recovery_call = false, is_alarmed = false
  for wire in wires {
    ending = answers[wire.from_call].ending
    if wire.is_watch() {
      is_recovery_call = true
      if ending is :failed(_) | :skipped(_) { is_alarmed = true }
    } else if ending is :not_needed {
      return false
    }
  }

  is_alarmed or not is_recovery_call
}

pub fn Reply.has(self, call: Call) -> Bool {
  call.index < @answers.size and call == @call_at(call.index)
}

fn Reply.call_at(self, index: u32) -> Call {
  method = Method { fingerprint: @fingerprint, index: @answers[index].method }
  Call { index, method, generation: @generation, digest: @answers[index].digest }
}

pub fn Reply.outcome(self, call: Call) -> Outcome {
  require @has(call)

  match @answers[call.index].ending {
    :returned(_) | :unrequested => :done
    :failed(code) => :failed(code)
    :skipped(cause) => :skipped(@call_at(cause))
    :not_needed => :not_needed
  }
}

// Reads one field of a requested result.
pub fn Reply.get<T: Value>(self, call: Call, output: Output<T>) -> T fails NoResult {
  require @has(call), output.method == call.method

  // A caller may take :not_requested to mean that the call worked, so the reason has to be right.
  claim match @outcome(call) {
    :done => succeeds or fails :not_requested
    :failed(code) => fails :failed(code)
    :skipped(cause) => fails :skipped(cause)
    :not_needed => fails :not_needed
  }

  match @answers[call.index].ending {
    :returned(at) => {
      start = at + output.offset
      T.load(@bytes[start..start + T.kind().size()], 0)
    }
    :unrequested => fail :not_requested
    :failed(code) => fail :failed(code)
    :skipped(cause) => fail :skipped(@call_at(cause))
    :not_needed => fail :not_needed
  }
}

// Reads one argument of a call that failed, as its handler was given it. That call needn't have
// been requested. But a wired argument is a field of an earlier result, so that one has to have
// been.
pub fn Reply.argument<T: Value>(self, call: Call, argument: Argument<T>) -> T fails NoArgument {
  require @has(call), argument.method == call.method

  // A caller may take :unrequested_source to mean that the call failed, so the reason has to be
  // right.
  claim match @outcome(call) {
    :failed(_) => succeeds or fails :unrequested_source(_)
    :done => fails :done
    :skipped(cause) => fails :skipped(cause)
    :not_needed => fails :not_needed
  }

  match @outcome(call) {
    :failed(_) => {}
    :done => fail :done
    :skipped(cause) => fail :skipped(cause)
    :not_needed => fail :not_needed
  }

  failed_call = @failed.call(call.index)
  size = T.kind().size()
  if @failed.feed_to(failed_call, argument.index) is some(feed) {
    :returned(at) =
      @answers[feed.from_call].ending else fail :unrequested_source(@call_at(feed.from_call))
    start = at + feed.from_offset
    T.load(@bytes[start..start + size], 0)
  } else {
    start = failed_call.value_at(argument.offset)
    T.load(@failed.values[start..start + size], 0)
  }
}

// The rest of this file is for claims.

// Whether a call is skipped exactly when it depends on a failure, and then names the earliest.
spec fn blame_rightly(calls: [Listed], answers: [Answer]) -> Bool {
  opaque

  every index, answer in answers {
    is_earliest_failure(calls, answers, index, answer.ending.cause())
  }
}

// Whether each call that isn't skipped is not needed exactly when the rules say so.
spec fn spare_rightly(calls: [Listed], answers: [Answer]) -> Bool {
  opaque

  answers.size <= calls.size and every index, answer in answers {
    answer.ending is :skipped(_)
      or (answer.ending is :not_needed) == is_spared(answers[..index], calls[index].wires)
  }
}

// Whether a call depends on one that was not needed, or watches only calls that didn't go wrong.
spec fn is_spared(earlier: [Answer], wires: [Wire]) -> Bool {
  any wire in wires {
    not is_watch(wire) and earlier.get(wire.from_call)?.ending is some(:not_needed)
  }
    or (is_recovery(wires) and not any wire in wires {
      is_watch(wire) and earlier.get(wire.from_call)?.ending is some(:failed(_) | :skipped(_))
    })
}

// Whether this is the earliest failed call that a call depends on, or none if there's no such call.
spec fn is_earliest_failure(
  calls: [Listed],
  answers: [Answer],
  index: Int,
  earliest: u32?,
) -> Bool {
  every other in 0..(earliest.map(cause => Int(cause)) else index) {
    not is_failure_behind(calls, answers, index, other)
  } and if earliest is some(cause) { is_failure_behind(calls, answers, index, cause) } else { true }
}

spec fn is_failure_behind(calls: [Listed], answers: [Answer], index: Int, other: Int) -> Bool {
  answers.get(other)?.ending is some(:failed(_)) and depends_on(calls, index, other)
}

spec fn Ending.cause(self) -> u32? {
  if self is :skipped(cause) { cause } else { none }
}

// Whether a reply or a refusal has this block's hash.
spec fn names_block(bytes: [u8], block: [u8]) -> Bool {
  bytes.size >= 12 and bytes.load_le64(4) == xxh.xxh64_spec(block, 0)
}

// Whether these bytes could answer some block, as far as one can tell without that block.
spec fn is_some_reply(bytes: [u8]) -> Bool {
  (bytes.size >= 12 and bytes[..4] == "CHR3".bytes)
    or (bytes.size == 25 and bytes[..4] == "CHX3".bytes and bytes[12] < Fault.all.size)
}

// Whether these bytes are what a receiver sends, if it refuses some block for that reason.
spec fn is_refusal(bytes: [u8], refusal: Refusal) -> Bool {
  bytes.size == 25
    and bytes[..4] == "CHX3".bytes
    and bytes[12] == Int(refusal.fault)
    and refusal.call != 0xffff_ffff
    and number32(bytes, 13) == (refusal.call else 0xffff_ffff)
    and is_sealed(bytes)
}

// Whether these bytes are what a receiver sends, if that's what became of the chain's calls. It
// leaves open which block they name.
spec fn Chain.is_reply(self, history: [Turn], bytes: [u8]) -> Bool {
  opaque

  calls = @listed()
  history.size == calls.size
    and is_reply_for(bytes, calls, history)
    and every index, turn in history {
      follows_rules(calls[index].wires, history[..index], turn)
        and if turn is :ran(visit) {
          visit.result.size == result_size(@service, calls[index].method)
        } else {
          true
        }
    }
}

// Whether each answer so far says what became of its call.
spec fn Chain.is_told(self, history: [Turn], bytes: [u8], answers: [Answer]) -> Bool {
  answers.size <= min(history.size, @calls.size) and every index, answer in answers {
    answer.ending.tells(history[index], @calls[index].is_requested, bytes)
  }
}

spec fn Ending.tells(self, turn: Turn, is_requested: Bool, bytes: [u8]) -> Bool {
  if turn is :not_needed { return self is :not_needed }
  :ran(visit) = turn else return self is :skipped(_)
  if visit.failure is some(code) { return self == :failed(code) }
  if is_requested {
    self is :returned(at) and appears_at(bytes, visit.result, at)
  } else {
    self is :unrequested
  }
}
