// Checks the bytes that came back against a chain, and turns them into a Reply.

part of chained

// :refused means that one sending of the chain's block ran none of its calls. If the block was sent
// more than once, it doesn't say which sending that was, and another may have run. After the other
// reasons, there's no telling whether any call ran.
pub type BadReply = refused(Refusal) | malformed | other_block

BadReply is Shown {
  fn text(self) -> Text {
    match self {
      :refused(refusal) => "{refusal}"
      :malformed => "the reply is damaged, or isn't a reply at all"
      :other_block => "the reply is for a different block"
    }
  }
}

// Reads the reply to this chain's block. It's refused unless its checksum is right, and it skips
// exactly the calls that depend on a failure, runs exactly those of the others that are needed, and
// has just the room for the requested results of those that succeeded.
//
// It fails with :other_block unless the reply names the block that the chain would pack now. To
// find that out it packs the block again, which takes as much time and memory as `pack` does.
pub fn Chain.read_reply(self, bytes: [u8]) -> Reply fails BadReply {
  from bytes
  spec block = @pack()
  claim never panics
  claim terminates
  claim if succeeds {
    result.bytes == bytes
      and result.fingerprint == @service.fingerprint
      and result.answers.size == @calls.size
      and answer_calls(@service, @listed(), result.answers, bytes.size)
      and blame_rightly(@listed(), result.answers)
      and spare_rightly(@listed(), result.answers)
  }

  claim if succeeds {
    every call: Call { result.has(call) == @has(call) }
  }

  claim if succeeds { @has_kept(result.answers, result.failed) }

  // A caller may repeat a sending that was refused, so a refusal is never mixed up with a reply.
  claim if succeeds { bytes.starts_with("CHR3") }
  claim if fails :refused(refusal) { is_refusal(bytes, refusal) }
  claim every refusal: Refusal {
    if is_refusal(bytes, refusal) and names_block(bytes, block) { fails :refused(refusal) }
  }

  // Nothing is learned from a damaged reply, or from another block's, whatever follows its header.
  claim if succeeds or fails :refused(_) { is_sealed(bytes) and names_block(bytes, block) }
  claim (fails :other_block) == (looks_like_reply(bytes) and not names_block(bytes, block))

  // What a receiver really sends is accepted, and is read as it was meant.
  claim every history: List<Turn> {
    if @is_true_reply(history, bytes) and names_block(bytes, block) {
      succeeds and @is_told(history, bytes, result.answers)
    }
  }

  @check_envelope(bytes)
  (answers, has_failures) = @read_answers(bytes)
  failed = if has_failures { @failed_calls(answers) } else { FailedCalls {} }
  Reply { bytes, fingerprint: @service.fingerprint, generation: @generation, answers, failed }
}

// Fails unless the bytes are intact, and say that this chain's block ran. Nothing in a refusal is
// believed until its hash and its checksum have been checked too.
inline fn Chain.check_envelope(self, bytes: [u8]) fails BadReply {
  refusal = read_refusal(bytes)
  if refusal is none and bytes.le32(0) != reply_magic { fail :malformed }
  block_hash = bytes.le64(4) else fail :malformed
  if block_hash != xxh.xxh64(@pack()) { fail :other_block }
  if not has_right_checksum(bytes) { fail :malformed }
  if refusal is some(own) { fail :refused(own) }
}

// Reads the report of each call. Returns the answers, and whether any of the calls failed.
inline fn Chain.read_answers(self, bytes: [u8]) -> (List<Answer>, Bool) fails BadReply {
  contents = bytes[..bytes.size - checksum_size]
  var answers = List<Answer>()
  var later_wires = @wires[..]
  var at = reply_header_size
  var has_failures = false
  answers.reserve_exact(@calls.size)
  spec listed = @listed()
  for index, call in @calls {
    invariant answers.size == index and 12 <= at <= bytes.size + max_block_size
    invariant later_wires == @given[index..].flat_map(later => later.wires)

    // The answers so far keep the rules, so the next only has to agree with those on its wires.
    invariant answer_calls(@service, listed, answers, at)
      and blame_rightly(listed, answers)
      and spare_rightly(listed, answers)
    invariant every earlier, answer in answers { answer.digest == @calls[earlier].digest }
    invariant has_failures
      or every answer in answers { answer.ending is :returned(_) | :unrequested | :not_needed }

    invariant every history: List<Turn> {
      if @is_true_reply(history, bytes) {
        at == @report_at(history, index) and @is_told(history, bytes, answers)
      }
    }

    // So each wire's source already has its answer.
    proof wires_lead_back(self, index)
    wires = later_wires[..call.wire_count]
    later_wires = later_wires[call.wire_count..]
    prove wires == listed[index].wires
    proof reports_are_next(self, bytes, answers)
    mark = contents.get(at) else fail :malformed
    at += 1
    expected = expected_report(answers, wires, has_failures)
    ending = @read_report(call, expected, mark, contents, edit at)
    if ending is :failed(_) { has_failures = true }

    answer = Answer { method: call.method, digest: call.digest, ending }
    proof least_cause_is_earliest(listed, answers, answer)
    answers.push(answer)
  }

  if at != contents.size { fail :malformed }
  (answers, has_failures)
}

// What the rules allow a call to report. Only one that ran has any choice.
type Expected = ran | skipped(u32) | not_needed

// Applies the rules to a call's wires, given the answers before it and whether any is a failure.
inline fn expected_report(answers: [Answer], wires: [Wire], has_failures: Bool) -> Expected {
  // Every skip leads back to a failure. So until a call has failed, none has been skipped either,
  // and a search of the wires would find nothing.
  if has_failures and earliest_failure(answers, wires) is some(cause) { return :skipped(cause) }
  if is_needed(answers, wires) { :ran } else { :not_needed }
}

// Parses the rest of a report, whose mark has to be one that's expected, and moves `at` past it. A
// result isn't read yet, so that may be past the end of the contents.
inline fn Chain.read_report(
  self,
  call: Recorded,
  expected: Expected,
  mark: u8,
  contents: [u8],
  edit at: Int,
) -> Ending fails BadReply {
  match expected {
    :skipped(cause) if mark == skipped_mark => :skipped(cause)
    :not_needed if mark == not_needed_mark => :not_needed
    :ran if mark == failed_mark => {
      code = contents.le32(at) else fail :malformed
      at += 4
      :failed(code)
    }
    :ran if mark == done_mark => {
      if not call.is_requested { return :unrequested }
      result_at = at
      at += @service.result_of(call.method).size
      :returned(result_at)
    }
    else => fail :malformed
  }
}

// Returns the earliest failed call that the wires and waits lead back to, if there's one.
fn earliest_failure(answers: [Answer], wires: [Wire]) -> u32? {
  proved require every wire in wires { wire.from_call < answers.size }
  claim is_least_cause(answers, wires, result)

  var earliest: u32? = none
  for wire in wires {
    if wire.is_watch() { continue }
    cause = match answers[wire.from_call].ending {
      :failed(_) => wire.from_call
      :skipped(failed_call) => failed_call
      :returned(_) | :unrequested | :not_needed => continue
    }

    earliest = min(earliest else cause, cause)
  }

  earliest
}

// Whether a call that isn't skipped should run.
fn is_needed(answers: [Answer], wires: [Wire]) -> Bool {
  proved require every wire in wires { wire.from_call < answers.size }
  claim result != is_spared(answers, wires)

  var is_recovery_call = false, is_alarmed = false
  for wire in wires {
    ending = answers[wire.from_call].ending
    if wire.is_watch() {
      is_recovery_call = true
      if ending is :failed(_) | :skipped(_) { is_alarmed = true }
    } else if ending is :not_needed {
      return false
    }
  }

  is_alarmed or not is_recovery_call
}
