import chained { Call, Chain, Outcome }
import ./shop { charge, hold, open, refund, release, ship }

test "a checkout that goes well needs no refund and no release" {
  var chain = Chain(shop.service)
  calls = shop.check_out(edit chain, customer: 1, card: 1)
  visit = shop.send(chain.pack())
  expect visit.outcomes(chain, calls) == [:done, :done, :done, :done, :not_needed, :not_needed]
  expect visit.handled == [open, hold, charge, ship]

  reply = chain.read_reply(visit.reply)
  expect reply.get(calls[2], shop.receipt) == 1101
  expect reply.get(calls[4], shop.credit_note) fails :not_needed
}

test "a declined card releases the stock, and refunds nothing" {
  var chain = Chain(shop.service)
  calls = shop.check_out(edit chain, customer: 1, card: 2)
  visit = shop.send(chain.pack())
  skipped = Outcome.skipped(calls[2])
  expect visit.outcomes(chain, calls) == [:done, :done, :failed(402), skipped, skipped, :done]
  expect visit.handled == [open, hold, charge, release]
}

test "stock that can't be held isn't charged for, shipped or released" {
  var chain = Chain(shop.service)
  calls = shop.check_out(edit chain, customer: 3, card: 1)
  visit = shop.send(chain.pack())
  skipped = Outcome.skipped(calls[1])
  expect visit.outcomes(chain, calls) == [:done, :failed(409), skipped, skipped, skipped, skipped]
  expect visit.handled == [open, hold]
}

test "a shipment that fails is refunded, and its stock is released" {
  var chain = Chain(shop.service)
  calls = shop.check_out(edit chain, customer: 4, card: 1)
  visit = shop.send(chain.pack())
  expect visit.outcomes(chain, calls) == [:done, :done, :done, :failed(503), :done, :done]
  expect chain.read_reply(visit.reply).get(calls[4], shop.credit_note) == 6104
}

// Returns the calls and their outcomes.
fn try_two_cards(first_card: u32, second_card: u32) -> (List<Call>, List<Outcome>) {
  var chain = Chain(shop.service)
  opened = chain.call(open, [:u32(1)])
  order = opened.field(shop.order)
  first = chain.call(charge, [order, :u32(first_card)])
  second = chain.call(charge, [order, :u32(second_card)], watches: [first])
  calls: List<Call> = [
    opened,
    first,
    second,
    chain.call(ship, [first.field(shop.receipt)]),
    chain.call(ship, [second.field(shop.receipt)]),
    chain.call(release, [order], watches: [second]),
  ]

  (calls, shop.send(chain.pack()).outcomes(chain, calls))
}

test "a second card isn't needed if the first is accepted" {
  expect try_two_cards(1, 3).1 == [:done, :done, :not_needed, :done, :not_needed, :not_needed]
}

test "a second card pays for the shipment if the first is declined" {
  (calls, outcomes) = try_two_cards(2, 3)
  expect outcomes == [:done, :failed(402), :done, :skipped(calls[1]), :done, :not_needed]
}

test "the stock is released if both cards are declined" {
  (calls, outcomes) = try_two_cards(2, 4)
  expect outcomes
    == [:done, :failed(402), :failed(402), :skipped(calls[1]), :skipped(calls[2]), :done]
}

test "the first rule that applies decides how a call ends" {
  var chain = Chain(shop.service)
  held = chain.call(hold, [:u32(103)])
  opened = chain.call(open, [:u32(1)])
  charged = chain.call(charge, [:u32(101), :u32(2)])
  spare = chain.call(release, [:u32(101)], watches: [opened])
  others = [
    chain.call(release, [:u32(101)], waits_for: [spare, charged], watches: [held]),
    chain.call(release, [:u32(101)], waits_for: [spare], watches: [held]),
    chain.call(release, [:u32(101)], watches: [opened, spare, held, charged, held]),
    chain.call(release, [:u32(101)], waits_for: [charged, held]),
    chain.call(release, [:u32(101)], waits_for: [charged], watches: [charged]),
  ]

  visit = shop.send(chain.pack())
  expect visit.outcomes(chain, [held, opened, charged, spare])
    == [:failed(409), :done, :failed(402), :not_needed]
  expect visit.outcomes(chain, others)
    == [:skipped(charged), :not_needed, :done, :skipped(held), :skipped(charged)]
  expect visit.handled == [hold, open, charge, release]
}
