// Recovery calls, which only run if a call that they watch goes wrong.
import chained { Call, Chain, Outcome, Refusal }
import ./helpers/messages
import ./helpers/shop { charge, hold, open, release, ship }

test "a checkout that goes well needs no refund and no release" {
  var chain = Chain(shop.service)
  calls = shop.check_out(edit chain, customer: 1, card: 1)
  visit = shop.send(chain.pack())
  expect visit.outcomes(chain, calls) == [:done, :done, :done, :done, :not_needed, :not_needed]
  expect visit.handled == [open, hold, charge, ship]

  reply = chain.read_reply(visit.reply)
  expect reply.get(calls[2], shop.receipt) == 1101
  expect reply.get(calls[4], shop.credit_note) fails :not_needed
}

test "a declined card releases the stock, and refunds nothing" {
  var chain = Chain(shop.service)
  calls = shop.check_out(edit chain, customer: 1, card: 2)
  visit = shop.send(chain.pack())
  skipped = Outcome.skipped(calls[2])
  expect visit.outcomes(chain, calls) == [:done, :done, :failed(402), skipped, skipped, :done]
  expect visit.handled == [open, hold, charge, release]
}

test "stock that can't be held isn't charged for, shipped or released" {
  var chain = Chain(shop.service)
  calls = shop.check_out(edit chain, customer: 3, card: 1)
  visit = shop.send(chain.pack())
  skipped = Outcome.skipped(calls[1])
  expect visit.outcomes(chain, calls) == [:done, :failed(409), skipped, skipped, skipped, skipped]
  expect visit.handled == [open, hold]
}

test "a shipment that fails is refunded, and its stock is released" {
  var chain = Chain(shop.service)
  calls = shop.check_out(edit chain, customer: 4, card: 1)
  visit = shop.send(chain.pack())
  expect visit.outcomes(chain, calls) == [:done, :done, :done, :failed(503), :done, :done]
  expect chain.read_reply(visit.reply).get(calls[4], shop.credit_note) == 6104
}

// Returns the calls and their outcomes.
fn try_two_cards(first_card: u32, second_card: u32) -> (List<Call>, List<Outcome>) {
  var chain = Chain(shop.service)
  [opened, first] = shop.open_and_charge(edit chain, card: first_card)
  order = opened.field(shop.order)
  second = chain.call(charge, [order, :u32(second_card)], watches: [first])
  calls: List<Call> = [
    opened,
    first,
    second,
    chain.call(ship, [first.field(shop.receipt)]),
    chain.call(ship, [second.field(shop.receipt)]),
    chain.call(release, [order], watches: [second]),
  ]

  (calls, shop.send(chain.pack()).outcomes(chain, calls))
}

test "a second card isn't needed if the first is accepted" {
  expect try_two_cards(1, 3).1 == [:done, :done, :not_needed, :done, :not_needed, :not_needed]
}

test "a second card pays for the shipment if the first is declined" {
  (calls, outcomes) = try_two_cards(2, 3)
  expect outcomes == [:done, :failed(402), :done, :skipped(calls[1]), :done, :not_needed]
}

test "the stock is released if both cards are declined" {
  (calls, outcomes) = try_two_cards(2, 4)
  expect outcomes
    == [:done, :failed(402), :failed(402), :skipped(calls[1]), :skipped(calls[2]), :done]
}

test "the first rule that applies decides how a call ends" {
  var chain = Chain(shop.service)
  held = chain.call(hold, [:u32(103)])
  opened = chain.call(open, [:u32(1)])
  charged = chain.call(charge, [:u32(101), :u32(2)])
  spare = chain.call(release, [:u32(101)], watches: [opened])
  others = [
    chain.call(release, [:u32(101)], waits_for: [spare, charged], watches: [held]),
    chain.call(release, [:u32(101)], waits_for: [spare], watches: [held]),
    chain.call(release, [:u32(101)], watches: [opened, spare, held, charged, held]),
    chain.call(release, [:u32(101)], waits_for: [charged, held]),
  ]

  expect chain.call(release, [:u32(101)], [charged], watches: [charged]) fails :can_never_run

  visit = shop.send(chain.pack())
  expect visit.outcomes(chain, [held, opened, charged, spare])
    == [:failed(409), :done, :failed(402), :not_needed]
  expect visit.outcomes(chain, others) == [:skipped(charged), :not_needed, :done, :skipped(held)]
  expect visit.handled == [hold, open, charge, release]
}

type Tie = plain | waiting | watching

// Returns the open and the hold.
fn open_and_hold(edit chain: Chain, tie: Tie) -> (Call, Call) {
  opened = chain.call(open, [:u32(1)])
  held = match tie {
    :plain => chain.call(hold, [:u32(101)])
    :waiting => chain.call(hold, [:u32(101)], waits_for: [opened])
    :watching => chain.call(hold, [:u32(101)], watches: [opened])
  }

  (opened, held)
}

test "a wait or a watch is enough to tell Calls and blocks apart" {
  (tie, other_tie) = (each(Tie.all), each(Tie.all))
  var chain = Chain(shop.service), other = Chain(shop.service)
  _ = open_and_hold(edit chain, tie)
  (opened, held) = open_and_hold(edit other, other_tie)
  expect chain.has(opened) and chain.has(held) == (tie == other_tie)

  bytes = shop.send(other.pack()).reply
  if tie == other_tie {
    expect chain.read_reply(bytes) succeeds
  } else {
    expect chain.read_reply(bytes) fails :other_block
  }
}

test "a mistake in a call's waits or watches has its own reason, and changes nothing" {
  var chain = Chain(shop.service), other = Chain(shop.service)
  (opened, _) = open_and_hold(edit chain, :plain)
  (_, foreign) = open_and_hold(edit other, :waiting)
  before = chain.pack()
  expect chain.call(release, [:u32(101)], waits_for: [foreign]) fails :unknown_wait(0)
  expect chain.call(release, [:u32(101)], [opened], watches: [
    opened,
    foreign,
  ]) fails :unknown_watch(1)
  expect chain.call(release, [:u32(101)], watches: []) fails :nothing_to_watch
  expect chain.call(release, [:u32(101)], [opened], watches: List<Call>()) fails :nothing_to_watch
  expect chain.pack() == before
}

test "a block whose wait or watch isn't on an earlier call is refused" {
  var chain = Chain(shop.service)
  _ = shop.check_out(edit chain, customer: 1, card: 1)

  // The third wire is the charge's wait for call 1, and the sixth is the refund's watch on call 3.
  (wire, target, new_target, call) = each((2, 1, 2, 2), (5, 3, 5, 4), (5, 3, 4, 4), (5, 3, 6, 4))
  var block = chain.pack()
  at = 24 + 6 * 13 + wire * 8
  expect block.load_le32(at) == target and block.load_le16(at + 6) == 0xffff
  block.store_le32(at, u32(new_target))

  visit = shop.send(messages.resealed(block))
  expect visit.handled.is_empty()
  expect chain.read_reply(messages.readdressed(visit.reply, chain)) fails :refused(refusal)
    and refusal == Refusal { fault: :not_earlier, call: u32(call) }
}

test "a reply can't say that a spare release was done, or that a needed one was spare" {
  (customer, true_mark, false_mark) = each((1, 3, 0), (4, 0, 3))
  var chain = Chain(shop.service)
  _ = shop.check_out(edit chain, u32(customer), card: 1)
  var bytes = shop.send(chain.pack()).reply
  last_mark_at = bytes.size - 9
  expect bytes[last_mark_at] == true_mark
  expect chain.read_reply(messages.resealed(bytes)) succeeds
  bytes[last_mark_at] = u8(each(false_mark, 2, 4))
  expect chain.read_reply(messages.resealed(bytes)) fails :malformed
}
