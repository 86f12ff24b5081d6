// Services, calls and chains that are as large as the format allows, or just larger.
import chained { Call, Chain, Failure, Input, Raw, Receiver, Service, Signature, Type }
import ./helpers/bank
import ./helpers/shop

test "a call can wait 65,535 times, or once less if it has a wire" {
  var chain = Chain(shop.service)
  opened = chain.call(shop.open, [:u32(1)])
  before = chain.pack()
  waits = List.filled(65_536, opened)
  expect chain.call(shop.release, [:u32(101)], waits) fails :too_large
  expect chain.call(shop.release, [opened.field(shop.order)], waits[1..]) fails :too_large
  expect chain.pack() == before

  plain = chain.call(shop.release, [:u32(101)], waits[1..])
  wired = chain.call(shop.release, [opened.field(shop.order)], waits[2..])
  expect shop.send(chain.pack()).outcomes(chain, [plain, wired]) == [:done, :done]
}

test "wires, waits and watches count toward one limit, and the very last watch still counts" {
  var chain = Chain(shop.service)
  opened = chain.call(shop.open, [:u32(1)])
  held = chain.call(shop.hold, [:u32(103)])
  order = opened.field(shop.order)
  waits = List.filled(30_000, opened)
  watched = List.filled(35_534, opened) + [held]
  before = chain.pack()
  expect chain.call(shop.release, [order], waits, watches: watched) fails :too_large
  expect chain.pack() == before

  released = chain.call(shop.release, [order], waits, watches: watched[1..])
  expect shop.send(chain.pack()).outcomes(chain, [released]) == [:done]
}

test "a chain can't outgrow a block's 32-bit positions" {
  page = Type { name: "Page", kind: :bytes(0xffff) }
  service = Service([Signature { name: "f", result: List.filled_by(1024, i => ("p{i}", page)) }])
  var chain = Chain(service)
  for _ in 0..64 { _ = chain.call(service.method("f"), []) }
  expect chain.call(service.method("f"), []) fails :too_large
  expect chain.block_size == 24 + 64 * (13 + 1024 * 0xffff) + 8
}

test "a failure is traced through a hundred thousand calls" {
  var chain = Chain(bank.service)
  first = chain.call(bank.withdraw, [:u32(99), :u16(1)])
  var last = first
  for _ in 0..100_000 {
    last = chain.call(bank.withdraw, [last.field(bank.left), :u16(1)])
  }

  bytes = bank.send(chain.pack()).reply
  expect chain.read_reply(bytes).outcome(last) == :skipped(first)
}

test "a hundred thousand cards are tried in turn, until one is accepted" {
  var chain = Chain(shop.service)
  var charges: List<Call> = [chain.call(shop.charge, [:u32(101), :u32(2)])]
  for index in 1..100_000 {
    card = u32(if index == 60_000 { 1 } else { 2 })
    charges.push(chain.call(shop.charge, [:u32(101), :u32(card)], watches: [charges[index - 1]]))
  }

  outcomes = shop.send(chain.pack()).outcomes(chain, charges)
  expect outcomes[..60_000].all(outcome => outcome == :failed(402)) and outcomes[60_000] == :done
  expect outcomes[60_001..].all(outcome => outcome == :not_needed)
}

test "the last of the most methods can have the most arguments, all of them wired" {
  byte = Type { name: "Byte", kind: :u8 }
  fields: List<(Text, Type)> = List.filled_by(0xffff, i => ("{i}", byte))
  var signatures = List.filled_by(0xfffe, i => Signature { name: "{i}" })
  signatures.push(Signature { name: "widest", arguments: fields, result: fields })
  service = Service(signatures)
  method = service.method("widest")
  (argument, output) = (service.argument<u8>(method, "65534"), service.output<u8>(method, "65534"))

  var chain = Chain(service), receiver = Receiver(service)
  first = chain.call(method, List.filled(0xffff, Input.u8(5)))
  second = chain.call(method, List.filled(0xffff, first.field(output)))
  chain.request(second)
  var block = chain.pack(), reply = List<u8>()
  receiver.run(edit block, edit reply, (edit frame) => frame.set(output, frame.get(argument) + 1))
  expect chain.read_reply(reply).get(second, output) == 7
}

test "a failed call gives each of the most arguments, of which every other one is wired" {
  number = Type { name: "Number", kind: :u16 }
  fields: List<(Text, Type)> = List.filled_by(0xffff, i => ("{i}", number))
  service = Service([
    Signature { name: "source", result: [("a", number)] },
    Signature { name: "widest", arguments: fields },
  ])

  (source, widest) = (service.method("source"), service.method("widest"))
  output = service.output<u16>(source, "a")
  var chain = Chain(service), receiver = Receiver(service)
  first = chain.call(source, [])
  chain.request(first)
  inputs =
    List.filled_by(0xffff, i => if i % 2 == 0 { first.field(output) } else { Input.u16(u16(i)) })
  failed = chain.call(widest, inputs, waits_for: List.filled(0x7fff, first))
  var block = chain.pack(), bytes = List<u8>()
  receiver.run(edit block, edit bytes, (edit frame) => {
    if frame.method == widest { fail Failure { code: 1 } }
    frame.set(output, 7000)
  })

  reply = chain.read_reply(bytes)
  for position in [0, 1, 2, 32_767, 32_768, 65_533, 65_534] {
    expect reply.argument(failed, service.argument<u16>(widest, "{position}"))
      == if position % 2 == 0 { 7000 } else { position }
  }
}

// A copy of the page for each of them would take 13 GB.
test "two hundred thousand failed calls can share the largest field" {
  fields: List<(Text, Type)> = [("page", Type { name: "Page", kind: :bytes(0xffff) })]
  service = Service([
    Signature { name: "read", result: fields },
    Signature { name: "print", arguments: fields },
  ])

  (read_page, print) = (service.method("read"), service.method("print"))
  output = service.output<Raw<0xffff>>(read_page, "page")
  argument = service.argument<Raw<0xffff>>(print, "page")
  var chain = Chain(service), receiver = Receiver(service)
  first = chain.call(read_page, [])
  chain.request(first)
  prints = List.filled_by(200_000, _ => chain.call(print, [first.field(output)]))
  var block = chain.pack(), bytes = List<u8>(), page = Raw<0xffff> { bytes: [1; 0xffff] }
  page.bytes[0xfffe] = 2
  receiver.run(edit block, edit bytes, (edit frame) => {
    if frame.method == print { fail Failure { code: 1 } }
    frame.set(output, page)
  })

  reply = chain.read_reply(bytes)
  expect reply.argument(prints[0], argument) == page
  expect reply.argument(prints[199_999], argument) == page
}
