// Joins the proofs of packing, running and reading into one about a whole visit.

part of chained

proof fn turn_is_as_given(chain: Chain, sent: [u8], history: [Turn], index: Int) {
  require chain.is_packed_in(sent), ran_separately(chain.service, sent, history)
  require 0 <= index < history.size

  spec given = chain.given[index]
  spec turn = history[index]
  claim is_right_turn(chain.service, given.values, given.alone(), history[..index], turn)
  claim (turn is not :skipped) == has_inputs(given.wires, history[..index])
  claim if turn is :ran(visit) {
    visit.result.size == result_size(chain.service, given.method)
  }

  unfold is_right_turn(chain.service, sent, calls_in(sent)[index], history[..index], turn)
  unfold is_right_turn(chain.service, given.values, given.alone(), history[..index], turn)
}

internal proof fn receiver_ran_chain(chain: Chain, sent: [u8], receiver: Receiver, reply: [u8]) {
  spec history = receiver.history

  require chain.is_packed_in(sent), calls_in(sent) == chain.listed()
  require history.size == chain.calls.size, ran_separately(chain.service, sent, history)
  require reply == reply_for(calls_in(sent), history)

  claim receiver.has_run(chain) and chain.is_reply(history, reply)

  prove every index, given in chain.given {
    is_right_turn(chain.service, given.values, given.alone(), history[..index], history[index])
      and (history[index] is not :skipped) == has_inputs(given.wires, history[..index])
      and if history[index] is :ran(visit) {
        visit.result.size == result_size(chain.service, given.method)
      } else {
        true
      }
  } by {
    turn_is_as_given(chain, sent, history, index)
  }

  unfold chain.is_reply(history, reply)
}
