// What a chain accepts as a call, and what it refuses.
import chained { Chain, Service, Signature, Type }
import ./helpers/bank
import ./helpers/shop { charge }

test "a wire can't join types that only have the same width" {
  var chain = Chain(bank.service)
  found = chain.call(bank.find, [:u16(1)])
  expect chain.call(bank.find, [found.field(bank.found_account)]) fails :wrong_type(0)
}

test "a call that's refused leaves the chain as it was" {
  var chain = Chain(bank.service)
  found = chain.call(bank.find, [:u16(1)])
  before = chain.pack()
  balance = found.field(bank.found_balance)
  expect chain.call(bank.withdraw, [balance]) fails :wrong_count
  expect chain.call(bank.withdraw, [balance, balance]) fails :wrong_type(1)
  expect chain.call(bank.withdraw, [balance, :u32(1)]) fails :wrong_type(1)
  expect chain.call(bank.withdraw, [:i32(1), :u16(1)]) fails :wrong_type(0)
  expect chain.call(bank.withdraw, [:bytes([0, 0, 0, 0]), :u16(1)]) fails :wrong_type(0)
  expect chain.pack() == before
}

test "a call with many mistakes fails for its inputs, then its waits, its watches and its size" {
  var chain = Chain(shop.service), other = Chain(shop.service)
  (own, foreign) = (chain.call(shop.open, [:u32(1)]), other.call(shop.open, [:u32(2)]))
  (order, foreign_order) = (own.field(shop.order), foreign.field(shop.order))
  own_waits = List.filled(65_536, own)
  waits = own_waits + [foreign]
  before = chain.pack()

  expect chain.call(charge, [foreign_order], waits, [foreign]) fails :wrong_count
  expect chain.pack() == before
  expect chain.call(charge, [foreign_order, :u64(1)], waits, [foreign]) fails :unknown_source(0)
  expect chain.pack() == before
  expect chain.call(charge, [order, :u64(1)], waits, [foreign]) fails :wrong_type(1)
  expect chain.pack() == before
  expect chain.call(charge, [order, :u32(1)], waits, [foreign]) fails :unknown_wait(65_536)
  expect chain.pack() == before
  expect chain.call(charge, [order, :u32(1)], own_waits, [foreign]) fails :unknown_watch(0)
  expect chain.pack() == before
  expect chain.call(charge, [order, :u32(1)], own_waits) fails :too_large
  expect chain.pack() == before
}

test "a wire has to come from a call that the chain has" {
  var other = Chain(bank.service), chain = Chain(bank.service)
  balance = other.call(bank.find, [:u16(1)]).field(bank.found_balance)
  expect chain.call(bank.withdraw, [balance, :u16(1)]) fails :unknown_source(0)
  _ = chain.call(bank.withdraw, [:u32(1), :u16(1)])
  expect chain.call(bank.withdraw, [balance, :u16(1)]) fails :unknown_source(0)
}

test "a wire can't come from before the chain was cleared, even if the same method is there now" {
  var chain = Chain(bank.service)
  anns_account = chain.call(bank.find, [:u16(1)]).field(bank.found_account)
  chain.clear()
  bobs_account = chain.call(bank.find, [:u16(2)]).field(bank.found_account)
  expect chain.call(bank.withdraw, [:u32(5), anns_account]) fails :unknown_source(1)
  expect chain.call(bank.withdraw, [:u32(5), bobs_account]) succeeds
}

test "a wire can't come from another service's chain, even at the same position" {
  var other = Chain(bank.newer), chain = Chain(bank.service)
  find = bank.newer.method("find")
  foreign = other.call(find, [:u16(1)])
  own = chain.call(bank.find, [:u16(1)])
  expect chain.has(own) and not chain.has(foreign)
  balance = foreign.field(bank.newer.output<u32>(find, "balance"))
  expect chain.call(bank.withdraw, [balance, :u16(1)]) fails :unknown_source(0)
}

test "bytes have to fill their field exactly" {
  token = Type { name: "Token", kind: :bytes(3) }
  service = Service([Signature { name: "f", arguments: [("token", token)] }])
  var chain = Chain(service)
  expect chain.call(service.method("f"), [:bytes(each("ab", "abcd"))]) fails :wrong_type(0)
  expect chain.call(service.method("f"), [:bytes("abc")]) succeeds
}

test "nothing of a cleared chain or a reused list is left in the next block" {
  var reused = Chain(bank.service), fresh = Chain(bank.service), block = List.filled(200, u8(255))
  found = reused.call(bank.find, [:u16(1)])
  reused.request(reused.call(bank.withdraw, [found.field(bank.found_balance), :u16(2)]))
  reused.clear()
  _ = reused.call(bank.find, [:u16(3)])
  _ = fresh.call(bank.find, [:u16(3)])
  reused.pack_into(edit block)
  expect block == fresh.pack()
}

test "a field of no bytes can be wired like any other" {
  fields: List<(Text, Type)> = [("mark", Type { name: "Mark", kind: :bytes(0) })]
  service = Service([Signature { name: "f", arguments: fields, result: fields }])
  method = service.method("f")
  var chain = Chain(service), receiver = chained.Receiver(service)
  first = chain.call(method, [:bytes("")])
  second = chain.call(method, [first.field(service.output<chained.Raw<0>>(method, "mark"))])
  var block = chain.pack(), reply = List<u8>()
  receiver.run(edit block, edit reply, (edit _) => fail chained.Failure { code: 1 })
  expect chain.read_reply(reply).outcome(second) == :skipped(first)
}
