// A checkout service has many chains in flight, nearly all of the same shape.
import chained { Call, Chain }
import ./helpers/shop { charge, open, order, pay, receipt }

test "two checkouts don't read each other's replies, and can still read their own" {
  var first = Chain(shop.service), second = Chain(shop.service)
  paid = pay(edit first, customer: 1, card: 1)
  declined = pay(edit second, customer: 1, card: 2)
  (first_bytes, second_bytes) = (shop.send(first.pack()).reply, shop.send(second.pack()).reply)
  expect second.read_reply(first_bytes) fails :other_block
  expect first.read_reply(second_bytes) fails :other_block

  expect first.read_reply(first_bytes).get(paid, receipt) == 1101
  expect second.read_reply(second_bytes).outcome(declined) == :failed(402)
}

test "a request after packing makes it another block" {
  var chain = Chain(shop.service)
  [opened, charged] = shop.open_and_charge(edit chain, customer: 2, card: 2)
  early = shop.send(chain.pack()).reply
  chain.request(opened)
  expect chain.read_reply(early) fails :other_block

  bytes = shop.send(chain.pack()).reply
  reply = chain.read_reply(bytes)
  expect reply.get(opened, order) == 102 and reply.outcome(charged) == :failed(402)
}

test "a slow reply isn't read as the next customer's" {
  var chain = Chain(shop.service)
  _ = pay(edit chain, customer: 1)
  slow = shop.send(chain.pack()).reply
  chain.clear()
  _ = pay(edit chain, customer: 2)
  expect chain.read_reply(slow) fails :other_block
}

test "any chain that has the same calls and requests reads the reply" {
  var chain = Chain(shop.service), fresh = Chain(shop.service)
  charged = pay(edit chain, customer: 1)
  bytes = shop.send(chain.pack()).reply
  chain.request(charged)
  expect chain.call(open, [:u64(1)]) fails :wrong_type(0)
  expect chain.read_reply(bytes).get(charged, receipt) == 1101

  charged_again = pay(edit fresh, customer: 1)
  expect fresh.read_reply(bytes).get(charged_again, receipt) == 1101
}

test "only the checkout that was refused is told that nothing ran" {
  var first = Chain(shop.service), third = Chain(shop.service)
  _ = pay(edit first, customer: 1)
  _ = pay(edit third, customer: 3)
  bytes = shop.send(first.pack(), to: shop.newer).reply
  expect first.read_reply(bytes) fails :refused(refusal) and refusal.fault == :other_service
  expect third.read_reply(bytes) fails :other_block
}

test "one customer's order can't be wired into another's charge" {
  var first = Chain(shop.service), third = Chain(shop.service)
  foreign = first.call(open, [:u32(1)])
  _ = third.call(open, [:u32(3)])
  before = copy third
  expect third.call(charge, [foreign.field(order), :u32(1)]) fails :unknown_source(0)
  expect third.pack() == before.pack()
}

test "a charge isn't another checkout's, though it has the same method and the same wire" {
  var first = Chain(shop.service), third = Chain(shop.service)
  (first_charge, third_charge) = (pay(edit first, customer: 1), pay(edit third, customer: 3))
  (first_bytes, third_bytes) = (shop.send(first.pack()).reply, shop.send(third.pack()).reply)
  (first_reply, third_reply) = (first.read_reply(first_bytes), third.read_reply(third_bytes))
  expect first.has(first_charge) and first_reply.has(first_charge)
  expect not first.has(third_charge) and not first_reply.has(third_charge)
  expect not third.has(first_charge) and not third_reply.has(first_charge)
}

fn receipt_for(take chain: Chain, opened: Call) -> u32 {
  charged = chain.call(charge, [opened.field(order), :u32(1)])
  chain.request(charged)
  bytes = shop.send(chain.pack()).reply
  chain.read_reply(bytes).get(charged, receipt)
}

test "a copy shares the Calls from before it was copied, and no later ones" {
  var original = Chain(shop.service)
  opened = original.call(open, [:u32(1)])
  var copied = copy original
  (third, fourth) = (original.call(open, [:u32(3)]), copied.call(open, [:u32(4)]))
  expect not original.has(fourth) and not copied.has(third)
  expect receipt_for(original, opened) == 1101 and receipt_for(copied, opened) == 1101
}
