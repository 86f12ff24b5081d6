// Joins the proofs of packing, running and reading into one about a whole visit.

part of chained

internal proof fn receiver_ran_chain(chain: Chain, sent: [u8], receiver: Receiver, reply: [u8]) {
  spec history = receiver.history

  require chain.is_packed_in(sent), calls_in(sent) == chain.listed()
  require history.size == chain.calls.size, ran_separately(chain.service, sent, history)
  require is_reply_for(reply, calls_in(sent), history)

  claim receiver.has_run(chain) and chain.is_reply(history, reply)
}
