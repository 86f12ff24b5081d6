// Laws about several calls of the package. This file is only here for its proofs, and users can't
// import it.
import ./chained {
  Argument, BadReply, Call, Chain, Failure, Frame, Input, Method, NoArgument, Outcome, Output, Raw,
  Receiver, Refusal, Service, Value,
}
import xxh

// What a handler does in one call. Any value is some bytes, so a list of these can do to a block
// whatever a handler can do through its Frame. The other two kinds try a number and a Raw.
//
// Generic code is only proved for the sizes that are named, so one Raw stands for the rest. Any
// would do. This one has 19 bytes, as that's wider than any number and isn't a whole count of
// words. `fields_are_read_alike` names the same size.
pub data Behavior {
  bytes: Fields<u8> = Fields {},
  numbers: Fields<u64> = Fields {},
  tokens: Fields<Raw<19>> = Fields {},
  failure: Failure? = none,
}

pub data Fields<T> { gets: List<Argument<T>> = [], sets: List<(Output<T>, T)> = [] }

spec fn Behavior.is_for(self, service: Service) -> Bool {
  are_inside(@bytes, service) and are_inside(@numbers, service) and are_inside(@tokens, service)
}

// Whether each field is inside its record, as all those that a service gives out are.
spec fn are_inside<T: Value>(fields: Fields<T>, service: Service) -> Bool {
  every argument in fields.gets { service.has_argument(argument) }
    and every (output, _) in fields.sets { service.has_output(output) }
}

fn use_fields<T: Value>(edit frame: Frame, fields: Fields<T>) {
  for argument in fields.gets {
    if argument.method == frame.method { _ = frame.get(argument) }
  }

  for (output, value) in fields.sets {
    if output.method == frame.method { frame.set(output, value) }
  }
}

fn behave(edit frame: Frame, behavior: Behavior) fails Failure {
  use_fields(edit frame, behavior.bytes)
  use_fields(edit frame, behavior.numbers)
  use_fields(edit frame, behavior.tokens)
  if behavior.failure is some(failure) { fail failure }
}

// Receiver.run's claims are proved for the handlers that this project passes, and this one stands
// for all the others. No block can make it panic or hang.
pub fn run_any_handler(
  edit receiver: Receiver,
  edit block: List<u8>,
  edit reply: List<u8>,
  behaviors: [Behavior],
) fails Refusal {
  proved require every behavior in behaviors { behavior.is_for(receiver.service) }
  claim never panics
  claim terminates

  // The history isn't made up: the handler is called once for each turn that it says ran.
  claim behave.calls.size == if succeeds { receiver.visit_count() } else { 0 }

  var next = 0
  receiver.run(edit block, edit reply, (edit frame) => {
    behavior = behaviors.get(next) else Behavior {}
    next +%= 1
    behave(edit frame, behavior)
  })
}

// Whatever a list holds, running it a second time calls no handler.
pub fn run_twice(
  edit receiver: Receiver,
  edit block: List<u8>,
  edit reply: List<u8>,
  behaviors: [Behavior],
) {
  proved require every behavior in behaviors { behavior.is_for(receiver.service) }
  claim behave never called

  receiver.run(edit block, edit reply, (edit _) => {}) catch _ {}
  run_any_handler(edit receiver, edit block, edit reply, behaviors) catch _ {}
}

// No bytes can make a caller panic as it reads a reply, and then looks up a call and a field.
pub fn read_any_reply<T: Value>(
  chain: Chain,
  bytes: [u8],
  call: Call,
  output: Output<T>,
) -> (Outcome, T?) fails BadReply {
  proved require chain.has(call)
    and chain.service.has_output(output)
    and output.method == call.method
  claim never panics
  claim terminates

  reply = chain.read_reply(bytes)
  (reply.outcome(call), some(reply.get(call, output)) catch _ { none })
}

// Nor can any bytes make it panic as it asks for an argument. Returns the value, or why there's
// none.
pub fn ask_any_reply<T: Value>(
  chain: Chain,
  bytes: [u8],
  call: Call,
  argument: Argument<T>,
) -> (T?, NoArgument?) fails BadReply {
  proved require chain.has(call)
    and chain.service.is_whole_argument(argument)
    and argument.method == call.method
  claim never panics
  claim terminates

  reply = chain.read_reply(bytes)
  proof chained.argument_is_inside(chain, reply, call, argument)
  value = reply.argument(call, argument) catch reason { return (none, reason) }
  (value, none)
}

// A whole visit, for any chain. Its block is accepted, its calls run as if each were made
// separately, and the caller learns what really became of any one of them.
pub fn visit<T: Value>(
  chain: Chain,
  edit receiver: Receiver,
  behaviors: [Behavior],
  call: Call,
  output: Output<T>,
) -> (Outcome, T?) fails Refusal | BadReply {
  proved require identical(receiver.service, chain.service)
  proved require every behavior in behaviors { behavior.is_for(receiver.service) }
  proved require chain.has(call)
    and chain.service.has_output(output)
    and output.method == call.method
  claim never panics
  claim succeeds and receiver.has_run(chain)
  claim succeeds and receiver.confirms_outcome(chain, call, result.0)
  claim succeeds and receiver.confirms_field(chain, call, output, result.1)

  var block = chain.pack(), bytes = List<u8>()
  spec sent = block
  run_any_handler(edit receiver, edit block, edit bytes, behaviors)
  proof chained.receiver_ran_chain(chain, sent, receiver, bytes)
  read_any_reply(chain, bytes, call, output)
}

// A whole visit again, after which the caller asks what any one call was given.
pub fn visit_and_ask<T: Value>(
  chain: Chain,
  edit receiver: Receiver,
  behaviors: [Behavior],
  call: Call,
  argument: Argument<T>,
) -> (T?, NoArgument?) fails Refusal | BadReply {
  proved require identical(receiver.service, chain.service)
  proved require every behavior in behaviors { behavior.is_for(receiver.service) }
  proved require chain.has(call)
    and chain.service.is_whole_argument(argument)
    and argument.method == call.method
  claim never panics
  claim succeeds and receiver.confirms_argument(chain, call, argument, result.0, result.1)

  var block = chain.pack(), bytes = List<u8>()
  spec sent = block
  run_any_handler(edit receiver, edit block, edit bytes, behaviors)
  proof chained.receiver_ran_chain(chain, sent, receiver, bytes)
  reply = chain.read_reply(bytes)
  proof chained.argument_is_inside(chain, reply, call, argument)
  proof chained.argument_is_as_given(chain, receiver, reply, call, argument)
  value = reply.argument(call, argument) catch reason { return (none, reason) }
  (value, none)
}

// Any bytes reach a receiver of any service, and its reply reaches any chain. Returns why the
// receiver refused the block, and why the chain failed to read the reply, if they did.
pub fn deliver_anywhere(
  edit block: List<u8>,
  edit receiver: Receiver,
  behaviors: [Behavior],
  chain: Chain,
) -> (Refusal?, BadReply?) {
  proved require every behavior in behaviors { behavior.is_for(receiver.service) }

  // A chain learns nothing from the reply to another block, unless their hashes collide.
  claim (result.1 is some(:other_block))
    == (xxh.xxh64_spec(old block, 0) != xxh.xxh64_spec(chain.pack(), 0))

  // It's only told that nothing ran if that's so, and it's always told if its own block is refused.
  claim if result.1 is some(:refused(refusal)) { result.0 == refusal }
  claim if old block == chain.pack() and result.0 is some(refusal) { result.1 == :refused(refusal) }

  var bytes = List<u8>(), refused: Refusal? = none
  run_any_handler(edit receiver, edit block, edit bytes, behaviors) catch why { refused = why }
  _ = chain.read_reply(bytes) catch why { return (refused, why) }
  (refused, none)
}

// Each way to change a chain.
pub type Change = call(Method, List<Input>) | request(Call) | clear

// A Call from before `clear` is never taken for one from after it, whatever is recorded.
pub fn reuse(edit chain: Chain, changes: [Change]) {
  claim every call: Call { not ((old chain).has(call) and chain.has(call)) }

  chain.clear()
  for change in changes {
    invariant chain.generation > old chain.generation

    match change {
      :call(method, inputs) => _ = chain.call(method, inputs) catch _ { continue }
      :request(call) => chain.request(call)
      :clear => chain.clear()
    }
  }
}
