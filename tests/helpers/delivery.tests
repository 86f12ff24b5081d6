// Carries a block to a new receiver, for the tests that only need to know what came of it.
import chained { Call, Chain, Failure, Frame, Method, Outcome, Receiver, Service }

// `handled` has the method of each call that reached the handler.
pub data Visit { reply: List<u8>, handled: List<Method> }

pub fn send(take block: List<u8>, to: Service, handle: fn(edit Frame) fails Failure) -> Visit {
  var receiver = Receiver(to), reply = List<u8>(), handled = List<Method>()
  receiver.run(edit block, edit reply, (edit frame) => {
    handled.push(frame.method)
    handle(edit frame)
  }) catch _ {}  // The reply reports it.

  Visit { reply, handled }
}

pub fn Visit.outcomes(self, chain: Chain, calls: [Call]) -> List<Outcome> {
  reply = chain.read_reply(@reply)
  calls.map(call => reply.outcome(call))
}

// A handler whose calls all succeed, and set nothing.
pub fn do_nothing(edit _frame: Frame) fails Failure {}
