// The receiver's side: running a block in place, and writing the reply.

part of chained

// What a handler fails with. The code goes back to the caller, and means what the service says.
pub data Failure { code: u32 }

// A handler's view of the call that's running. Its arguments may be the very bytes of another
// call's result, so a Frame must never offer a way to write anything but this call's own result.
pub unique type Frame {
  pub readonly method: Method,
  block: List<u8>,
  arguments_at: u32 = 0,
  arguments_size: u32 = 0,
  result_at: u32 = 0,
  result_size: u32 = 0,
}
  claim every pub method { @differs_only_in_result(old self) }

inline fn Frame.arguments(self) -> [u8] {
  @block[@arguments_at..Int(@arguments_at) + @arguments_size]
}

inline fn Frame.result(self) -> edit [u8] { @block[@result_at..Int(@result_at) + @result_size] }

pub fn Frame.get<T: Value>(self, argument: Argument<T>) -> T {
  require argument.method == @method
  claim identical(result, T.load(bytes_at(@block, @arguments_at, @arguments_size), argument.offset))

  T.load(@arguments(), argument.offset)
}

// A field that's never set is zero.
pub fn Frame.set<T: Value>(edit self, output: Output<T>, value: T) {
  require output.method == @method
  spec at = old @result_at + output.offset
  claim identical(T.load(bytes_at(@block, @result_at, @result_size), output.offset), value)
  claim is_same_outside(old @block, @block, at, at + T.kind().size())

  value.store(edit @result(), output.offset)
}

// A Receiver carries nothing from one block to the next but its spare memory. `history` is what
// became of each call in the last block that ran.
pub type Receiver {
  internal readonly service: read Service,
  plan: Plan = Plan {},
  states: List<State> = [],
  history: ProofOnly<List<Turn>> = proof_only([]),
}

// What later calls need to know about one. It's broken if it failed or was skipped.
type State = done | broken | not_needed

type Decision = run | skip | not_needed

pub fn Receiver.new(service: Service) -> Receiver { Receiver { service } }

// Checks the whole block, and then has `handle` run, in order, each call that's needed and whose
// inputs exist. They all run in this task, so even recovery calls share its deadline and its
// cancellation. README.md shows how a handler can give one more time.
//
// It replaces the contents of `reply` with what to send back, even when it fails with a Refusal, in
// which case no call has run and the block is as it was. Otherwise `block` is left empty, and keeps
// its memory for the next one.
pub fn Receiver.run(
  edit self,
  edit block: List<u8>,
  edit reply: List<u8>,
  handle: fn(edit Frame) fails Failure,
) fails Refusal {
  spec sent = old block
  spec calls = calls_in(sent)
  claim succeeds == is_valid(@service, sent)
  claim if fails { Frame.run never called and block == old block }
  claim if succeeds { block.is_empty() }
  claim names_block(reply, sent)
  claim if fails refusal { is_refusal(reply, refusal) }
  claim if succeeds {
    @history.size == calls.size and ran_separately(@service, sent, @history)
  }

  claim if succeeds { encodes_history(reply, calls, @history) }

  reply.clear()
  @plan.load(@service, block) catch refusal {
    put_refusal(refusal, block, edit reply)
    fail refusal
  }

  put_reply_header(reply_magic, block, edit reply)
  spec header = reply
  @states.clear()
  @history = proof_only([])
  var frame = Frame {
    method: Method { fingerprint: @service.fingerprint, index: 0 },
    block: block.take(),
  }

  var later_links = @plan.links[..]
  for index, call in @plan.calls {
    invariant @history.size == @states.size == index

    // So the states are all that `decide` needs of the history.
    invariant every earlier in 0..index { @states[earlier] == state_after(@history[earlier]) }
    invariant later_links == calls[index..].flat_map(later => links_of(@service, calls, later))
    invariant ran_separately(@service, sent, @history)
      and reply == header + reports_for(calls, @history)

    // This is why sharing is safe: no call disturbs an earlier result or a later call's values.
    invariant is_intact(@service, sent, @history, frame.block)

    links = later_links[..call.wire_count]
    later_links = later_links[call.wire_count..]
    prove links == links_of(@service, calls, calls[index])
    proof decision_follows_rules(@service, sent, @history, @states)
    match decide(links, @states) {
      :run => {
        is_done =
          frame.run(@service, call, links, edit reply, handle, proof_only(sent), edit @history)
        @states.push(if is_done { :done } else { :broken })
      }
      :skip => {
        reply.push(skipped_mark)
        @states.push(:broken)
        @history = proof_only(@history + [:skipped])
      }
      :not_needed => {
        reply.push(not_needed_mark)
        @states.push(:not_needed)
        @history = proof_only(@history + [:not_needed])
      }
    }
  }

  put_checksum(edit reply)
  block = frame.block.take()
  block.clear()
}

// Decides a call's turn, from its links and the states of the calls before it.
inline fn decide(links: [Link], states: [State]) -> Decision {
  proved require every link in links { link.from_call < states.size }
  claim never panics
  claim result == decision_for(links, states)

  if links.all(link => not link.is_watch and states[link.from_call] is :done) { return :run }
  if links.any(link => not link.is_watch and states[link.from_call] is :broken) { return :skip }
  if links.any(link => not link.is_watch and states[link.from_call] is :not_needed) {
    return :not_needed
  }

  // All that it depends on is done, so the first test only failed because it's a recovery call.
  if links.any(link => link.is_watch and states[link.from_call] is :broken) {
    :run
  } else {
    :not_needed
  }
}

// Runs one call, adds it to the reply, and returns whether it succeeded.
inline fn Frame.run(
  edit self,
  service: Service,
  call: CallEntry,
  links: [Link],
  edit reply: List<u8>,
  handle: fn(edit Frame) fails Failure,
  sent: ProofOnly<List<u8>>,
  edit history: ProofOnly<List<Turn>>,
) -> Bool {
  spec calls = calls_in(sent)
  spec index = (old history).size
  proved require are_sound(service, calls, sent.size) and index < calls.size
  proved require is_entry_for(call, calls[index])
    and links == links_of(service, calls, calls[index])
  proved require @method.fingerprint == service.fingerprint and @block.size == sent.size
  proved require is_intact(service, sent, history, @block)
    and has_inputs(calls[index].wires, history)
  proved require not is_recovery(calls[index].wires) or is_set_off(calls[index].wires, history)
  claim history.size == index + 1 and history[..index] == old history
  claim is_right_turn(service, sent, calls[index], old history, history[index])
  claim reply == old reply + report_of(history[index], call.requested == 1)
  claim history[index] is :ran(_) and result == has_succeeded(history, index)
  claim @method.fingerprint == service.fingerprint and @block.size == sent.size
  claim is_intact(service, sent, history, @block)

  proof { links_can_be_copied(service, calls, sent.size, index) }

  copy_links(links, edit @block)
  spec copied = @block
  proof copies_are_inputs(service, sent, history, old @block, copied)

  layouts = service.layouts[call.method]
  @method.index = call.method
  (@arguments_at, @arguments_size) = (call.arguments_at, layouts.arguments.size)
  (@result_at, @result_size) = (call.result_at, layouts.result.size)

  // Otherwise the sender could choose the value of a field that the handler leaves alone.
  @result().fill(0)
  failure = @visit(handle, edit history)
  prove every byte in @arguments_at..@arguments_at + @arguments_size {
    not (@result_at <= byte < @result_at + @result_size)
  } by {
    arguments_are_safe(service, calls, sent.size, index, byte)
  }

  proof turn_leaves_intact(service, sent, old history, history[index], old @block, @block)
  if failure is some(code) {
    reply.push(failed_mark)
    reply.put_le32(code)
    return false
  }

  reply.push(done_mark)
  if call.requested == 1 { reply.extend(@result()) }
  true
}

inline fn copy_links(links: [Link], edit block: [u8]) {
  proved require can_copy(links, block.size)
  claim never panics
  claim is_copied(links, old block, block)

  for link in links {
    if not link.is_shared() { block.copy_items(link.from_at, link.to_at, link.size) }
  }
}

// Calls the handler, and returns its failure's code. Nothing else may call the handler, since the
// claims only know of the calls that this adds to the history.
inline fn Frame.visit(
  edit self,
  handle: fn(edit Frame) fails Failure,
  edit history: ProofOnly<List<Turn>>,
) -> u32? {
  proved require @arguments_at + @arguments_size <= @block.size
  proved require @result_at + @result_size <= @block.size
  claim @differs_only_in_result(old self)
  claim history == old history + [:ran(visit_between(old self, self, result))]

  // The record is the handler's own doing: it's given this frame, and nothing that it sets, or
  // fails with, is changed afterward.
  claim call_handler.calls.size == 1
  claim before call_handler(given, _) { identical(given, old self) }
  claim every call_handler(left, _) returned _ { result is none and identical(left, self) }
  claim every call_handler(_, _) failed failure { result == failure.code }

  spec before = self
  var code: u32? = none
  call_handler(edit self, handle) catch failure { code = failure.code }
  history = proof_only(history + [:ran(visit_between(before, self, code))])
  code
}

// A claim can't name the calls of a parameter, so they go through this.
inline fn call_handler(edit frame: Frame, handle: fn(edit Frame) fails Failure) fails Failure {
  handle(edit frame)
}
