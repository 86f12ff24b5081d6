// A checkout service has many chains in flight, nearly all of the same shape.
import chained { Call, Chain, Failure, Frame, Service, Signature, Type }
import sim
import tasks
import ./delivery

const customer_id = Type { name: "CustomerId", kind: :u32 }
const order_id = Type { name: "OrderId", kind: :u32 }
const receipt_id = Type { name: "ReceiptId", kind: :u32 }

const signatures: List<Signature> = [
  Signature { name: "open", arguments: [("customer", customer_id)], result: [("order", order_id)] },
  Signature { name: "charge", arguments: [("order", order_id)], result: [("receipt", receipt_id)] },
]

const shop = Service(signatures)
const newer_shop = Service(signatures + [Signature { name: "refund" }])

const open = shop.method("open")
const customer = shop.argument<u32>(open, "customer")
const order = shop.output<u32>(open, "order")

const charge = shop.method("charge")
const charged_order = shop.argument<u32>(charge, "order")
const receipt = shop.output<u32>(charge, "receipt")

// Customer 2's card is declined.
fn handle(edit frame: Frame) fails Failure {
  if frame.method == open {
    frame.set(order, 100 + frame.get(customer))
  } else {
    if frame.get(charged_order) == 102 { fail Failure { code: 402 } }
    frame.set(receipt, 1000 + frame.get(charged_order))
  }
}

// Opens an order and charges it. Returns the charge, which is the only call that's requested.
fn check_out(edit chain: Chain, who: u32) -> Call {
  opened = chain.call(open, [:u32(who)])
  charged = chain.call(charge, [opened.field(order)])
  chain.request(charged)
  charged
}

test "two checkouts don't read each other's replies, and can still read their own" {
  var first = Chain(shop), second = Chain(shop)
  (paid, declined) = (check_out(edit first, 1), check_out(edit second, 2))
  (first_bytes, second_bytes) = (
    delivery.send(first.pack(), shop, handle).reply,
    delivery.send(second.pack(), shop, handle).reply,
  )
  expect second.read_reply(first_bytes) fails :other_block
  expect first.read_reply(second_bytes) fails :other_block

  expect first.read_reply(first_bytes).get(paid, receipt) == 1101
  expect second.read_reply(second_bytes).outcome(declined) == :failed(402)
}

test "a request after packing makes it another block" {
  var chain = Chain(shop)
  opened = chain.call(open, [:u32(2)])
  charged = chain.call(charge, [opened.field(order)])
  early = delivery.send(chain.pack(), shop, handle).reply
  chain.request(opened)
  expect chain.read_reply(early) fails :other_block

  bytes = delivery.send(chain.pack(), shop, handle).reply
  reply = chain.read_reply(bytes)
  expect reply.get(opened, order) == 102 and reply.outcome(charged) == :failed(402)
}

test "a slow reply isn't read as the next customer's" {
  var chain = Chain(shop)
  _ = check_out(edit chain, 1)
  slow = delivery.send(chain.pack(), shop, handle).reply
  chain.clear()
  _ = check_out(edit chain, 2)
  expect chain.read_reply(slow) fails :other_block
}

test "any chain that has the same calls and requests reads the reply" {
  var chain = Chain(shop), fresh = Chain(shop)
  charged = check_out(edit chain, 1)
  bytes = delivery.send(chain.pack(), shop, handle).reply
  chain.request(charged)
  expect chain.call(open, [:u64(1)]) fails :wrong_type(0)
  expect chain.read_reply(bytes).get(charged, receipt) == 1101

  charged_again = check_out(edit fresh, 1)
  expect fresh.read_reply(bytes).get(charged_again, receipt) == 1101
}

test "only the checkout that was refused is told that nothing ran" {
  var first = Chain(shop), third = Chain(shop)
  _ = check_out(edit first, 1)
  _ = check_out(edit third, 3)
  bytes = delivery.send(first.pack(), newer_shop, handle).reply
  expect first.read_reply(bytes) fails :refused(refusal) and refusal.fault == :other_service
  expect third.read_reply(bytes) fails :other_block
}

test "one customer's order can't be wired into another's charge" {
  var first = Chain(shop), third = Chain(shop)
  foreign = first.call(open, [:u32(1)])
  _ = third.call(open, [:u32(3)])
  before = copy third
  expect third.call(charge, [foreign.field(order)]) fails :unknown_source(0)
  expect third.pack() == before.pack()
}

test "a charge isn't another checkout's, though it has the same method and the same wire" {
  var first = Chain(shop), third = Chain(shop)
  (first_charge, third_charge) = (check_out(edit first, 1), check_out(edit third, 3))
  (first_bytes, third_bytes) = (
    delivery.send(first.pack(), shop, handle).reply,
    delivery.send(third.pack(), shop, handle).reply,
  )
  (first_reply, third_reply) = (first.read_reply(first_bytes), third.read_reply(third_bytes))
  expect first.has(first_charge) and first_reply.has(first_charge)
  expect not first.has(third_charge) and not first_reply.has(third_charge)
  expect not third.has(first_charge) and not third_reply.has(first_charge)
}

type Use = request | outcome | get | argument

fn use_charge(use: Use, is_own: Bool) {
  var first = Chain(shop), third = Chain(shop)
  (own, foreign) = (check_out(edit first, 1), check_out(edit third, 3))
  call = if is_own { own } else { foreign }
  bytes = delivery.send(first.pack(), shop, handle).reply
  match use {
    :request => first.request(call)
    :outcome => _ = first.read_reply(bytes).outcome(call)
    :get => _ = first.read_reply(bytes).get(call, receipt)
    :argument => expect first.read_reply(bytes).argument(call, charged_order) fails :done
  }
}

test "another checkout's charge can't be requested or looked up" {
  use = each(Use.all)
  expect use_charge(use, is_own: true) succeeds
  sim.allow_panics(1)
  expect tasks.isolated(() => use_charge(use, is_own: false)) fails tasks.StopReport { .. }
}

fn receipt_for(take chain: Chain, opened: Call) -> u32 {
  charged = chain.call(charge, [opened.field(order)])
  chain.request(charged)
  bytes = delivery.send(chain.pack(), shop, handle).reply
  chain.read_reply(bytes).get(charged, receipt)
}

test "a copy shares the Calls from before it was copied, and no later ones" {
  var original = Chain(shop)
  opened = original.call(open, [:u32(1)])
  var copied = copy original
  (third, fourth) = (original.call(open, [:u32(3)]), copied.call(open, [:u32(4)]))
  expect not original.has(fourth) and not copied.has(third)
  expect receipt_for(original, opened) == 1101 and receipt_for(copied, opened) == 1101
}
