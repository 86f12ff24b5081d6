// Helps to prove that a reply is read safely, and that each skipped call names the right failure.

part of chained

// Whether each answer is for its call, and its result or its cause exists.
spec fn answer_calls(service: Service, calls: [Listed], answers: [Answer], end: Int) -> Bool {
  answers.size <= calls.size and every index, answer in answers {
    answer.method == calls[index].method and match answer.ending {
      :returned(at) => at + result_size(service, answer.method) <= end
      :skipped(cause) => cause < index
      :unrequested | :failed(_) => true
    }
  }
}

// The failure that a wire from this call leads back to.
spec fn cause_at(answers: [Answer], index: u32) -> u32? {
  match (try answers.get(index)).ending {
    :failed(_) => index
    :skipped(cause) => cause
    :returned(_) | :unrequested => none
  }
}

spec fn is_least_cause(answers: [Answer], wires: [Wire], least: u32?) -> Bool {
  cause = least else return every wire in wires { cause_at(answers, wire.from_call) is none }
  any wire in wires { cause_at(answers, wire.from_call) == cause }
    and every wire in wires { (cause_at(answers, wire.from_call) else cause) >= cause }
}

proof fn wires_lead_back(chain: Chain, index: Int) {
  require 0 <= index < chain.calls.size
  claim every wire in chain.given[index].wires { wire.from_call < index }

  unfold follows_on(chain.service, chain.given[..index], chain.given[index])
}

// The least of the causes behind a call's wires is the earliest failure that it depends on.
proof fn least_cause_is_earliest(calls: [Listed], answers: [Answer], answer: Answer) {
  spec index = answers.size

  require index < calls.size, blame_rightly(calls, answers)

  spec wires = calls[index].wires

  require every wire in wires { wire.from_call < index }
  require is_least_cause(answers, wires, answer.ending.cause())

  claim blame_rightly(calls, answers + [answer])

  unfold blame_rightly(calls, answers)
  unfold blame_rightly(calls, answers + [answer])
  prove every other in 0..index {
    depends_on(calls, index, other) == any wire in wires {
      wire.from_call == other or depends_on(calls, wire.from_call, other)
    }
  }

  prove is_earliest_failure(calls, answers, index, answer.ending.cause())
  prove every earlier in 0..=index {
    is_earliest_failure(
      calls,
      answers + [answer],
      earlier,
      (answers + [answer])[earlier].ending.cause(),
    )
  }
}
