// Calls that wait for earlier ones, with no value passing between them.
import chained { Chain }
import ./helpers/shop

test "a call waits for one that returns nothing, and its failure skips all that follow" {
  customer = u32(each(1, 3))
  var chain = Chain(shop.service)
  opened = chain.call(shop.open, [:u32(customer)])
  held = chain.call(shop.hold, [opened.field(shop.order)])
  charged = chain.call(shop.charge, [opened.field(shop.order), :u32(1)], waits_for: [held])
  shipped = chain.call(shop.ship, [charged.field(shop.receipt)])
  chain.request(charged)

  visit = shop.send(chain.pack())
  outcomes = visit.outcomes(chain, [held, charged, shipped])
  if customer == 1 {
    expect outcomes == [:done, :done, :done]
    expect chain.read_reply(visit.reply).get(charged, shop.receipt) == 1101
  } else {
    expect outcomes == [:failed(409), :skipped(held), :skipped(held)]
    expect visit.handled == [shop.open, shop.hold]
  }
}

test "a skipped call names the earliest failure, whether it's wired to that or waits for it" {
  var chain = Chain(shop.service)
  held = chain.call(shop.hold, [:u32(103)])
  charged = chain.call(shop.charge, [:u32(101), :u32(2)])
  shipped = chain.call(shop.ship, [charged.field(shop.receipt)], waits_for: [held])
  released = chain.call(shop.release, [:u32(101)], waits_for: [charged, held, charged])
  expect shop.send(chain.pack()).outcomes(chain, [shipped, released])
    == [:skipped(held), :skipped(held)]
}

test "a call can only wait for Calls that the chain has" {
  var chain = Chain(shop.service), other = Chain(shop.service)
  stale = chain.call(shop.open, [:u32(1)])
  chain.clear()
  (own, foreign) = (chain.call(shop.open, [:u32(1)]), other.call(shop.open, [:u32(2)]))
  before = chain.pack()
  expect chain.call(shop.hold, [:u32(101)], waits_for: [stale]) fails :unknown_wait(0)
  expect chain.call(shop.hold, [:u32(101)], waits_for: [own, foreign, stale]) fails :unknown_wait(1)
  expect chain.pack() == before
}
