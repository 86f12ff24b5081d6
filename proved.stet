// Laws about several calls of the package. This file is only here for its proofs, and users can't
// import it.
import ./chained {
  Argument, BadReply, Call, Chain, Failure, Frame, Outcome, Output, Receiver, Refusal, Service,
  Value,
}

// What a handler does in one call. Any value is some bytes, so a list of these can do to a block
// whatever a handler can do through its Frame's methods.
pub data Behavior {
  reads: List<Argument<u64>> = [],
  writes: List<(Output<u8>, u8)> = [],
  failure: Failure? = none,
}

// Whether each field that it uses is one that the service could have given out.
spec fn Behavior.is_for(self, service: Service) -> Bool {
  every argument in @reads { service.has_argument(argument) }
    and every (output, _) in @writes { service.has_output(output) }
}

fn behave(edit frame: Frame, behavior: Behavior) fails Failure {
  for argument in behavior.reads {
    if argument.method == frame.method { _ = frame.get(argument) }
  }

  for (output, byte) in behavior.writes {
    if output.method == frame.method { frame.set(output, byte) }
  }

  if behavior.failure is some(failure) { fail failure }
}

// Receiver.run's claims are proved for the handlers that this project passes, and this one stands
// for all the others. No block can make it panic or hang.
pub fn run_any_handler(
  edit receiver: Receiver,
  edit block: List<u8>,
  edit reply: List<u8>,
  behaviors: [Behavior],
) fails Refusal {
  proved require every behavior in behaviors { behavior.is_for(receiver.service) }
  claim never panics
  claim terminates

  // The history isn't made up: the handler is called once for each turn that it says ran.
  claim behave.calls.size == if succeeds { receiver.visit_count() } else { 0 }

  var next = 0
  receiver.run(edit block, edit reply, (edit frame) => {
    behavior = behaviors.get(next) else Behavior {}
    next +%= 1
    behave(edit frame, behavior)
  })
}

// No bytes can make a caller panic as it reads a reply, and then looks up a call and a field.
pub fn read_any_reply<T: Value>(
  chain: Chain,
  bytes: [u8],
  call: Call,
  output: Output<T>,
) -> (Outcome, T?) fails BadReply {
  proved require chain.has(call)
    and chain.service.has_output(output)
    and output.method == call.method
  claim never panics
  claim terminates

  reply = chain.read_reply(bytes)
  (reply.outcome(call), some(reply.get(call, output)) catch _ { none })
}

// A whole visit, for any chain. Its block is accepted, its calls run as if each were made
// separately, and the caller learns what really became of any one of them.
pub fn visit<T: Value>(
  chain: Chain,
  edit receiver: Receiver,
  behaviors: [Behavior],
  call: Call,
  output: Output<T>,
) -> (Outcome, T?) fails Refusal | BadReply {
  proved require identical(receiver.service, chain.service)
  proved require every behavior in behaviors { behavior.is_for(receiver.service) }
  proved require chain.has(call)
    and chain.service.has_output(output)
    and output.method == call.method
  claim never panics
  claim succeeds and receiver.has_run(chain)
  claim succeeds and receiver.has_outcome(chain, call, result.0)
  claim succeeds and receiver.has_field(chain, call, output, result.1)

  var block = chain.pack(), bytes = List<u8>()
  spec sent = block
  run_any_handler(edit receiver, edit block, edit bytes, behaviors)
  proof chained.receiver_ran_chain(chain, sent, receiver, bytes)
  read_any_reply(chain, bytes, call, output)
}
