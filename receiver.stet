// The receiver's side: running a block in place, and writing the reply.

part of chained

// What a handler fails with. The code goes back to the caller, and means what the service says.
pub data Failure { code: u32 }

// A handler's view of the call that's running. Its arguments may be the very bytes of another
// call's result, so a Frame must never offer a way to write anything but this call's own result.
pub unique type Frame {
  pub readonly method: Method,
  block: List<u8>,
  arguments_at: u32 = 0,
  result_at: u32 = 0,
}

pub fn Frame.get<T: Value>(self, argument: Argument<T>) -> T {
  require argument.method == @method

  T.load(@block, Int(@arguments_at) + argument.offset)
}

// A field that's never set is zero.
pub fn Frame.set<T: Value>(edit self, output: Output<T>, value: T) {
  require output.method == @method

  value.store(edit @block, Int(@result_at) + output.offset)
}

// A Receiver carries nothing from one block to the next but its spare memory.
pub type Receiver { service: read Service, plan: Plan = Plan {}, is_done: List<Bool> = [] }

pub fn Receiver.new(service: Service) -> Receiver { Receiver { service } }

// Checks the whole block, and then has `handle` run each call whose inputs exist, in order.
//
// It replaces the contents of `reply` with what to send back, even when it fails with a Refusal, in
// which case no call has run. Don't send the block back, since it's left holding every result.
pub fn Receiver.run(
  edit self,
  edit block: List<u8>,
  edit reply: List<u8>,
  handle: fn(edit Frame) fails Failure,
) fails Refusal {
  claim if fails { Frame.run never called and block == old block }

  reply.clear()
  @plan.load(@service, block) catch refusal {
    put_refusal(refusal, edit reply)
    fail refusal
  }

  reply.put_le32(reply_magic)
  @is_done.clear()
  var frame = Frame {
    method: Method { fingerprint: @service.fingerprint, index: 0 },
    block: block.take(),
  }

  var later_links = @plan.links[..]
  for call in @plan.calls {
    links = later_links[..call.wire_count]
    later_links = later_links[call.wire_count..]
    if links.all(link => @is_done[link.from_call]) {
      size = @service.result_of(call.method).size
      @is_done.push(frame.run(call, links, size, edit reply, handle))
    } else {
      reply.push(skipped_mark)
      @is_done.push(false)
    }
  }

  block = frame.block.take()
}

// Runs one call, adds it to the reply, and returns whether it succeeded.
inline fn Frame.run(
  edit self,
  call: CallEntry,
  links: [Link],
  size: u32,
  edit reply: List<u8>,
  handle: fn(edit Frame) fails Failure,
) -> Bool {
  for link in links {
    if not link.is_shared() { @block.copy_items(link.from_at, link.to_at, link.size) }
  }

  // Otherwise the sender could choose the value of a field that the handler leaves alone.
  result_end = Int(call.result_at) + size
  @block[call.result_at..result_end].fill(0)

  @method.index = call.method
  @arguments_at = call.arguments_at
  @result_at = call.result_at
  handle(edit self) catch failure {
    reply.push(failed_mark)
    reply.put_le32(failure.code)
    return false
  }

  reply.push(done_mark)
  if call.requested == 1 { reply.extend(@block[call.result_at..result_end]) }
  true
}
