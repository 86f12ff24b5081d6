// A receiver that runs out of time, or is canceled, partway through a checkout.
import chained { Chain, Failure, Frame, Outcome, Receiver }
import tasks
import ./helpers/shop

// This is a port so that the handlers below can be exactly as README.md shows them.
port Refunds {
  duration() -> Duration
}

type RefundsTaking { time: Duration }

RefundsTaking is Refunds {
  fn duration(self) -> Duration { @time }
}

with Refunds = RefundsTaking { time: 100ms }

// Each other method takes 100 ms. Any of them fails with 504 if it's cut short.
fn handle(edit frame: Frame) fails Failure {
  duration = if frame.method == shop.refund { Refunds.duration() } else { 100ms }
  if tasks.sleep(duration) is not :woke { fail Failure { code: 504 } }
  shop.handle(edit frame)
}

// A refund gets two seconds of its own, even if the receiver is out of time or was canceled.
fn handle_with_time_to_refund(edit frame: Frame) fails Failure {
  if frame.method == shop.refund {
    tasks.uncanceled(2s, () => handle(edit frame))
  } else {
    handle(edit frame)
  }
}

type Interruption = deadline | cancel

// Interrupts the checkout after 250 ms, during its shipment. Returns how each call ended, and the
// credit note if there's one.
fn check_out(
  how: Interruption,
  handler: fn(edit Frame) fails Failure,
  is_note_requested: Bool = true,
) -> (List<Outcome>, u32?) {
  var chain = Chain(shop.service), receiver = Receiver(shop.service)
  calls = shop.check_out_simply(edit chain)
  if is_note_requested { chain.request(calls[3]) }
  var block = chain.pack(), bytes = List<u8>()
  match how {
    :deadline => _ = tasks.within(250ms, () => receiver.run(edit block, edit bytes, handler))
    :cancel => tasks.cancel_when(
      () => receiver.run(edit block, edit bytes, handler),
      () => { _ = tasks.sleep(250ms) },
    )
  }

  expect block.is_empty()
  reply = chain.read_reply(bytes)
  note = some(reply.get(calls[3], shop.credit_note)) catch _ { none }
  (calls.map(call => reply.outcome(call)), note)
}

test "a refund shares the receiver's deadline and its cancellation" {
  (outcomes, note) = check_out(each(Interruption.all), handle)
  expect outcomes == [:done, :done, :failed(504), :failed(504)] and note is none
}

test "a refund that has time of its own is done, and the shipment still fails" {
  (outcomes, note) = check_out(each(Interruption.all), handle_with_time_to_refund)
  expect outcomes == [:done, :done, :failed(504), :done] and note == 6101
}

test "a refund is cut short only once its own two seconds are up" {
  (time, refunded) = each((1.9s, Outcome.done), (3s, Outcome.failed(504)))
  (outcomes, _) = with Refunds = RefundsTaking { time } {
    check_out(:deadline, handle_with_time_to_refund, is_note_requested: false)
  }

  expect outcomes == [:done, :done, :failed(504), refunded]
}
