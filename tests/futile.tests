// Recovery calls that could never run.
import chained { Call, Chain }
import ./shop { charge, open, refund, ship }

// Records customer 4's checkout up to its shipment, which fails.
fn open_charge_and_ship(edit chain: Chain) -> [Call; 3] {
  opened = chain.call(open, [:u32(4)])
  charged = chain.call(charge, [opened.field(shop.order), :u32(1)])
  [opened, charged, chain.call(ship, [charged.field(shop.receipt)])]
}

test "a refund that depends on all that it watches can't be recorded" {
  var chain = Chain(shop.service)
  [_, charged, shipped] = open_charge_and_ship(edit chain)
  receipt = charged.field(shop.receipt)
  before = chain.pack()
  expect chain.call(refund, [receipt], [shipped], watches: [shipped]) fails _
  expect chain.call(refund, [receipt], watches: [charged]) fails _
  expect chain.call(refund, [receipt], [shipped], watches: [shipped, charged, shipped]) fails _
  expect chain.pack() == before
}
