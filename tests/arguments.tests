// Reading what a failed call was given.
import chained { Call, Chain, Failure, Frame, Raw, Reply, Service, Signature, Type }
import codec
import ./helpers/delivery
import ./helpers/messages
import ./helpers/shop { charged_card, charged_order }

fn order_and_card(reply: Reply, call: Call) -> (u32, u32) {
  (reply.argument(call, charged_order), reply.argument(call, charged_card))
}

test "a declined charge gives its order and its card, and still has no result" {
  var chain = Chain(shop.service)
  calls = shop.check_out(edit chain, customer: 1, card: 2, requested: [:open, :charge])
  bytes = shop.send(chain.pack()).reply
  reply = chain.read_reply(bytes)
  expect reply.outcome(calls[2]) == :failed(402)
  expect order_and_card(reply, calls[2]) == (101, 2)
  expect reply.get(calls[2], shop.receipt) fails :failed(402)
}

test "a failed hold gives its order, and the charge that it skipped names it" {
  var chain = Chain(shop.service)
  calls = shop.check_out(edit chain, customer: 3, card: 1, requested: [:open, :charge])
  bytes = shop.send(chain.pack()).reply
  reply = chain.read_reply(bytes)
  expect reply.outcome(calls[1]) == :failed(409)
  expect reply.argument(calls[1], shop.held_order) == 103
  expect reply.argument(calls[2], charged_card) fails :skipped(cause) and cause == calls[1]
}

test "a failed shipment gives its receipt, and the charge that was done gives nothing" {
  var chain = Chain(shop.service)
  calls = shop.check_out(edit chain, customer: 4, card: 1, requested: [:open, :charge])
  bytes = shop.send(chain.pack()).reply
  reply = chain.read_reply(bytes)
  expect reply.outcome(calls[3]) == :failed(503)
  expect reply.argument(calls[3], shop.shipped_receipt) == 1104
  expect reply.argument(calls[2], charged_card) fails :done
}

test "a checkout that goes well sends nothing more for arguments, and its refund gives nothing" {
  var chain = Chain(shop.service)
  calls = shop.check_out(edit chain, customer: 1, card: 1, requested: [:open, :charge])
  bytes = shop.send(chain.pack()).reply
  expect codec.hex(chain.pack()[..chain.block_size - 8])
    == "43484233ca000000c626fa856b9507f20600000009000000"
      + "00000000ae000000b20000000101000100b2000000ba0000000002000200b2000000ba00000001"
      + "03000100ba000000be0000000004000200ba000000be0000000005000300b2000000c200000000"
      + "00000000000000000000000000000000010000000000ffff02000000000000000200000000000000"
      + "030000000100ffff0000000000000000010000000000ffff030000000100ffff"
      + "0100000000000000010000000000000000000000"
  expect codec.hex(messages.body_of(bytes)) == "006500000000004d040000000303"
  expect chain.read_reply(bytes).argument(calls[4], shop.refunded_receipt) fails :not_needed
}

test "a declined charge sends nothing more for its arguments either" {
  var chain = Chain(shop.service)
  calls = shop.check_out(edit chain, customer: 1, card: 2, requested: [:open, :charge])
  bytes = shop.send(chain.pack()).reply
  expect codec.hex(messages.body_of(bytes)) == "0065000000000192010000020200"
  expect order_and_card(chain.read_reply(bytes), calls[2]) == (101, 2)
}

// Returns the two charges.
fn try_two_cards(edit chain: Chain, customer: u32, cards: [u32; 2]) -> (Call, Call) {
  [opened, first] = shop.open_and_charge(edit chain, customer, cards[0])
  chain.request(opened)
  (first, chain.call(shop.charge, [opened.field(shop.order), :u32(cards[1])], watches: [first]))
}

test "a failed recovery call gives its own arguments, whatever the chain goes on to record" {
  var chain = Chain(shop.service)
  (first, second) = try_two_cards(edit chain, customer: 1, cards: [2, 4])
  bytes = shop.send(chain.pack()).reply
  reply = chain.read_reply(bytes)
  expect order_and_card(reply, first) == (101, 2) and order_and_card(reply, second) == (101, 4)

  _ = try_two_cards(edit chain, customer: 5, cards: [10, 12])
  expect order_and_card(reply, first) == (101, 2) and order_and_card(reply, second) == (101, 4)

  chain.clear()
  (third, fourth) = try_two_cards(edit chain, customer: 2, cards: [6, 8])
  later_bytes = shop.send(chain.pack()).reply
  later = chain.read_reply(later_bytes)
  expect order_and_card(reply, first) == (101, 2) and order_and_card(reply, second) == (101, 4)
  expect order_and_card(later, third) == (102, 6) and order_and_card(later, fourth) == (102, 8)
}

test "a result that wasn't requested doesn't come back as a failed call's argument" {
  var chain = Chain(shop.service)
  [opened, sharing] = shop.open_and_charge(edit chain, card: 2)
  copying = chain.call(shop.charge, [opened.field(shop.order), :u32(4)])
  bytes = shop.send(chain.pack()).reply
  expect messages.body_of(bytes) == [0, 1, 0x92, 1, 0, 0, 1, 0x92, 1, 0, 0]

  reply = chain.read_reply(bytes)
  (charged, card) = each((sharing, 2), (copying, 4))
  expect reply.argument(charged, charged_order) fails :unrequested_source(source)
    and source == opened
  expect reply.argument(charged, charged_card) == card
}

const cents = Type { name: "Cents", kind: :u32 }
const pair: List<(Text, Type)> = [("first", cents), ("second", cents)]

const till = Service([
  Signature { name: "quote", result: pair },
  Signature { name: "pay", arguments: [("first", cents), ("fee", cents), ("second", cents)] },
  Signature { name: "settle", arguments: pair },
  Signature {
    name: "reject",
    arguments: [
      ("a", Type { name: "A", kind: :u8 }),
      ("b", Type { name: "B", kind: :u16 }),
      ("c", Type { name: "C", kind: :u64 }),
      ("d", Type { name: "D", kind: :i32 }),
      ("e", Type { name: "E", kind: :i64 }),
      ("f", Type { name: "F", kind: :f64 }),
      ("g", Type { name: "G", kind: :bytes(3) }),
    ],
  },
])

const quote = till.method("quote")
const pay = till.method("pay")
const settle = till.method("settle")
const reject = till.method("reject")
const quoted_first = till.output<u32>(quote, "first")
const quoted_second = till.output<u32>(quote, "second")

// A quote is 7 and 9, and every other method fails.
fn handle_at_till(edit frame: Frame) fails Failure {
  if frame.method != quote { fail Failure { code: 500 } }
  frame.set(quoted_first, 7)
  frame.set(quoted_second, 9)
}

test "wired arguments read the same whether their bytes were shared or copied" {
  var chain = Chain(till)
  quoted = chain.call(quote, [])
  chain.request(quoted)
  (first, second) = (quoted.field(quoted_first), quoted.field(quoted_second))
  in_order = chain.call(settle, [first, second])
  crosswise = chain.call(settle, [second, first])
  paid = chain.call(pay, [first, :u32(5), second])
  bytes = delivery.send(chain.pack(), till, handle_at_till).reply
  reply = chain.read_reply(bytes)

  settled = ["first", "second"].map(name => till.argument<u32>(settle, name))
  expect settled.map(argument => reply.argument(in_order, argument)) == [7, 9]
  expect settled.map(argument => reply.argument(crosswise, argument)) == [9, 7]
  expect ["first", "fee", "second"].map(name => reply.argument(paid, till.argument<u32>(pay, name)))
    == [7, 5, 9]
}

test "an argument of each kind reads back as it was given" {
  var chain = Chain(till)
  call = chain.call(reject, [
    :u8(255),
    :u16(65_535),
    :u64(u64.max_value()),
    :i32(-2),
    :i64(Int.min_value()),
    :f64(-0.0),
    :bytes([1, 2, 3]),
  ])

  bytes = delivery.send(chain.pack(), till, handle_at_till).reply
  reply = chain.read_reply(bytes)
  expect reply.argument(call, till.argument<u8>(reject, "a")) == 255
  expect reply.argument(call, till.argument<u16>(reject, "b")) == 65_535
  expect reply.argument(call, till.argument<u64>(reject, "c")) == u64.max_value()
  expect reply.argument(call, till.argument<i32>(reject, "d")) == -2
  expect reply.argument(call, till.argument<Int>(reject, "e")) == Int.min_value()
  expect reply.argument(call, till.argument<F64>(reject, "f")).bits() == 0x8000_0000_0000_0000
  expect reply.argument(call, till.argument<Raw<3>>(reject, "g")).bytes == [1, 2, 3]
}
