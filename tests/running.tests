// How a receiver runs a block, what it replies, and what's left of the block.
import chained { Chain, Kind, Receiver, Refusal, Service, Signature, Type }
import sim
import xxh
import ./helpers/bank
import ./helpers/messages
import ./helpers/shop

test "a wire carries a result into a later call, and only requested results come back" {
  var chain = Chain(bank.service), receiver = Receiver(bank.service)
  found = chain.call(bank.find, [:u16(7)])
  chain.request(chain.call(bank.withdraw, [:u32(20), found.field(bank.found_account)]))

  var block = chain.pack(), reply = List<u8>(), accounts = List<u16>()
  receiver.run(edit block, edit reply, (edit frame) => {
    if frame.method == bank.withdraw { accounts.push(frame.get(bank.withdraw_account)) }
    bank.handle(edit frame)
  })

  expect accounts == [107]
  expect reply == messages.reply_saying(chain, concat([[0], [0, 30, 0, 0, 0]]))
}

test "a failure skips the calls that depend on it, even through others, and no more" {
  var chain = Chain(bank.service)
  missing = chain.call(bank.find, [:u16(0)])
  found = chain.call(bank.find, [:u16(1)])
  direct =
    chain.call(bank.withdraw, [found.field(bank.found_balance), missing.field(bank.found_account)])
  indirect = chain.call(bank.audit, [:u16(1), direct.field(bank.left)])
  unrelated = chain.call(bank.withdraw, [:u32(1), found.field(bank.found_account)])
  for call in [missing, direct, indirect, unrelated] { chain.request(call) }
  expect bank.send(chain.pack()).reply
    == messages.reply_saying(chain, concat([[1, 0x94, 1, 0, 0], [0], [2], [2], [0, 49, 0, 0, 0]]))
}

test "a failure with any code, even 0, is reported and skips what depends on it" {
  code = u32(each(0, 1, 0xffff_ffff))
  var chain = Chain(bank.service), receiver = Receiver(bank.service)
  found = chain.call(bank.find, [:u16(1)])
  chain.request(found)
  _ = chain.call(bank.withdraw, [:u32(1), found.field(bank.found_account)])
  var block = chain.pack(), reply = List<u8>()
  receiver.run(edit block, edit reply, (edit _) => fail chained.Failure { code })
  expect reply == messages.reply_saying(chain, concat([[1], code.le_bytes(), [2]]))
}

test "a sender can't plant a value in a result" {
  var chain = Chain(bank.service)
  chain.request(chain.call(bank.audit, [:u16(1), :u32(50)]))
  var block = chain.pack()
  block.store_le32(block.size - 12, 999)
  block = messages.resealed(block)
  expect bank.send(block).reply
    == messages.sealed(concat(["CHR3", xxh.xxh64(block).le_bytes(), [0, 0, 0, 0, 0]]))
}

test "a fault in the last call stops the first from running, and the reply says why" {
  var chain = Chain(bank.service), receiver = Receiver(bank.service)
  _ = chain.call(bank.find, [:u16(1)])
  _ = chain.call(bank.find, [:u16(2)])
  var block = chain.pack(), reply = List.filled(9, u8(9)), calls = 0
  block[24 + 13] = 99  // This is the second call's method.
  block = messages.resealed(block)
  expect receiver.run(edit block, edit reply, (edit _) => { calls += 1 }) fails Refusal {
    fault: :unknown_method,
    call: some(1),
  }

  expect calls == 0
  expect reply == messages.refusal_saying(block, [3, 1, 0, 0, 0])
}

fn service_returning(kind: Kind) -> Service {
  Service([Signature { name: "f", result: [("a", Type { name: "A", kind })] }])
}

test "a block is refused by a service whose field has another kind of the same size" {
  kinds: List<Kind> = [:u64, :i64, :f64, :bytes(8)]
  (sent, expected) = (kinds[each(0..4)], kinds[each(0..4)])
  (ours, theirs) = (service_returning(sent), service_returning(expected))
  var chain = Chain(ours), receiver = Receiver(theirs)
  _ = chain.call(ours.method("f"), [])
  var block = chain.pack(), reply = List<u8>(), fault: chained.Fault? = none
  receiver.run(edit block, edit reply, (edit _) => {}) catch refusal { fault = refusal.fault }
  expect fault == if sent == expected { none } else { some(chained.Fault.other_service) }
}

test "an empty chain has an empty reply" {
  chain = Chain(bank.service)
  expect bank.send(chain.pack()).reply == messages.reply_saying(chain, [])
}

type Sent = checkout | shipment | failing_shipment | nothing

fn chain_for(sent: Sent) -> Chain {
  var chain = Chain(shop.service)
  match sent {
    :checkout => _ = shop.check_out_simply(edit chain)
    :shipment => _ = chain.call(shop.ship, [:u32(1101)])
    :failing_shipment => _ = chain.call(shop.ship, [:u32(1104)])
    :nothing => {}
  }

  chain
}

test "a block that has run is empty, and only a new packing runs again" {
  chain = chain_for(each(Sent.all))
  var receiver = Receiver(shop.service), block = chain.pack(), reply = List<u8>()
  receiver.run(edit block, edit reply, shop.handle)
  first_reply = copy reply
  expect block.is_empty()

  expect receiver.run(edit block, edit reply, (edit _) => panic("a call ran")) fails Refusal {
    fault: :not_a_block,
    call: none,
  }

  expect chain.read_reply(reply) fails :other_block

  expect sim.bytes_allocated(() => chain.pack_into(edit block)) == 0
  receiver.run(edit block, edit reply, shop.handle)
  expect reply == first_reply
}
