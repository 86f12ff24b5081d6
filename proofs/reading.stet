// Helps to prove that a reply is read safely, and that each skipped call names the right failure.

part of chained

// The failure that a wire or a wait leads back to.
spec fn cause_at(answers: [Answer], wire: Wire) -> u32? {
  if is_watch(wire) { return none }
  match (try answers.get(wire.from_call)).ending {
    :failed(_) => wire.from_call
    :skipped(cause) => cause
    :returned(_) | :unrequested | :not_needed => none
  }
}

spec fn has_cause(answers: [Answer], wires: [Wire]) -> Bool {
  any wire in wires { cause_at(answers, wire) is not none }
}

spec fn is_least_cause(answers: [Answer], wires: [Wire], least: u32?) -> Bool {
  cause = least else return every wire in wires { cause_at(answers, wire) is none }
  any wire in wires { cause_at(answers, wire) == cause }
    and every wire in wires { (cause_at(answers, wire) else cause) >= cause }
}

proof fn wires_lead_back(chain: Chain, index: Int) {
  require 0 <= index < chain.calls.size
  claim every wire in chain.given[index].wires { wire.from_call < index }
}

// The least of the causes behind a call's wires is the earliest failure that it depends on.
proof fn least_cause_is_earliest(calls: [Listed], answers: [Answer], answer: Answer) {
  spec index = answers.size

  require index < calls.size, blame_rightly(calls, answers)

  spec wires = calls[index].wires

  require every wire in wires { wire.from_call < index }
  require is_least_cause(answers, wires, answer.ending.cause())

  claim blame_rightly(calls, answers + [answer])
}

proof fn earlier_reports_are_prefix(calls: [Listed], history: [Turn], count: Int) {
  require 0 <= count <= history.size
  decreases history.size
  claim reports_for(calls, history[..count]).is_prefix_of(reports_for(calls, history))

  if count < history.size {
    earlier_reports_are_prefix(calls, history[..history.size - 1], count)
  }
}

// Where the report of a call starts in the reply.
spec fn Chain.report_at(self, history: [Turn], index: Int) -> Int {
  opaque

  12 + reports_for(@listed(), history[..index.clamp(0, history.size)]).size
}

// Whether the bytes from `at` to `end` report this turn, and come before the checksum.
spec fn is_report(
  bytes: [u8],
  at: Int,
  end: Int,
  turn: Turn,
  is_requested: Bool,
  size: Int,
) -> Bool {
  if not (0 <= at < end <= bytes.size - 8) { return false }
  :ran(visit) =
    turn else return bytes[at] == (if turn is :skipped { 2 } else { 3 }) and end == at + 1
  if visit.failure is some(code) {
    return bytes[at] == 1 and end == at + 5 and number32(bytes, at + 1) == code
  }

  bytes[at] == 0
    and if is_requested {
      end == at + 1 + size and appears_at(bytes, visit.result, at + 1)
    } else {
      end == at + 1
    }
}

proof fn report_is_next(chain: Chain, history: [Turn], bytes: [u8], index: Int) {
  require chain.is_true_reply(history, bytes), 0 <= index < chain.calls.size

  spec call = chain.calls[index]
  spec at = chain.report_at(history, index)
  spec end = chain.report_at(history, index + 1)
  claim index < history.size
    and is_report(
      bytes,
      at,
      end,
      history[index],
      call.is_requested,
      result_size(chain.service, call.method),
    )

  earlier_reports_are_prefix(chain.listed(), history, index + 1)
}

// The reader expects a call to be skipped, or not needed, exactly where the receiver finds that.
proof fn skips_agree(chain: Chain, history: [Turn], bytes: [u8], answers: [Answer]) {
  spec index = answers.size

  require chain.is_true_reply(history, bytes),
    chain.is_told(history, bytes, answers),
    index < chain.calls.size

  spec is_skipped = has_cause(answers, chain.given[index].wires)
  claim index < history.size and (history[index] is :skipped) == is_skipped
  claim index < history.size
    and (history[index] is :not_needed)
      == (not is_skipped and is_spared(answers, chain.given[index].wires))

  wires_lead_back(chain, index)
}

// The next bytes of a real reply report the next call, and it ran if the reader expects that.
proof fn reports_are_next(chain: Chain, bytes: [u8], answers: [Answer]) {
  spec index = answers.size

  require index < chain.calls.size

  spec call = chain.calls[index]
  spec is_skipped = has_cause(answers, chain.given[index].wires)
  claim every history: List<Turn> {
    if chain.is_true_reply(history, bytes) and chain.is_told(history, bytes, answers) {
      index < history.size
        and (history[index] is :skipped) == is_skipped
        and (history[index] is :not_needed)
          == (not is_skipped and is_spared(answers, chain.given[index].wires))
        and is_report(
          bytes,
          chain.report_at(history, index),
          chain.report_at(history, index + 1),
          history[index],
          call.is_requested,
          result_size(chain.service, call.method),
        )
    }
  } by {
    report_is_next(chain, history, bytes, index)
    skips_agree(chain, history, bytes, answers)
  }
}
