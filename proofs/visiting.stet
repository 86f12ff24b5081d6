// Joins the proofs of packing, running and reading into one about a whole visit.

part of chained

internal proof fn receiver_ran_chain(chain: Chain, sent: [u8], receiver: Receiver, reply: [u8]) {
  spec history = receiver.history

  require chain.is_packed_in(sent), calls_in(sent) == chain.listed()
  require history.size == chain.calls.size, ran_separately(chain.service, sent, history)
  require encodes_history(reply, calls_in(sent), history)

  claim receiver.has_run(chain) and chain.is_true_reply(history, reply)
}

// Whether each of the reply's answers says what became of its call.
internal spec fn Receiver.has_told(self, chain: Chain, reply: Reply) -> Bool {
  @has_run(chain) and chain.has_read(reply) and chain.is_told(@history, reply.bytes, reply.answers)
}

// The bytes that a reply finds for an argument are those that the handler had.
internal proof fn argument_is_as_given<T: Value>(
  chain: Chain,
  receiver: Receiver,
  reply: Reply,
  call: Call,
  argument: Argument<T>,
) {
  require receiver.has_told(chain, reply), chain.is_own(call)
  require chain.service.is_whole_argument(argument), argument.method == call.method

  spec history = receiver.history
  spec size = T.kind().size()
  claim has_failed(history, call.index) == (reply.answers[call.index].ending is :failed(_))
  claim if history[call.index] is :ran(visit) and visit.failure is not none {
    argument.offset + size <= visit.arguments.size
      and reply.finds(
        chain,
        call.index,
        argument.index,
        argument.offset,
        bytes_at(visit.arguments, argument.offset, size),
      )
  }

  if history[call.index] is :ran(visit) and visit.failure is not none {
    given = chain.given[call.index]
    failed_call_is_found(chain, reply.answers, reply.failed, call.index)
    kept = reply.failed.calls[reply.failed.calls.partition_point(other => other.index < call.index)]
    feed_is_found(chain, reply.failed, kept, argument.index)
    unfold is_right_turn(
      chain.service,
      given.values,
      given.alone(),
      history[..call.index],
      history[call.index],
    )
    if given.wires.first_where(wire => wire.to_field == argument.index) is some(wire) {
      unfold is_right_turn(
        chain.service,
        chain.given[wire.from_call].values,
        chain.given[wire.from_call].alone(),
        history[..wire.from_call],
        history[wire.from_call],
      )
    } else {
      value_is_found(chain, reply.failed, kept, argument.index)
    }
  }
}

// Whether the reply finds these bytes for an argument, or else the call that keeps them back.
spec fn Reply.finds(self, chain: Chain, index: u32, field: u16, offset: u32, bytes: [u8]) -> Bool {
  call =
    @failed.calls.get(@failed.calls.partition_point(other => other.index < index)) else return false
  if call.feeds_at + call.feed_count > @failed.feeds.size { return false }
  is_open = every source: Int { not chain.is_withheld_by(index, field, source) }
  feed = @failed.feed_to(call, field)
    else return is_open and appears_at(@failed.values, bytes, call.value_at(offset))
  if @answers.get(feed.from_call)?.ending is some(:returned(at)) {
    is_open and appears_at(@bytes, bytes, at + feed.from_offset)
  } else {
    chain.is_withheld_by(index, field, feed.from_call)
  }
}
