// Input that its sender wrote wrongly, and input that's as large as the format allows.
import chained { Call, Chain, Failure, Input, Raw, Receiver, Service, Signature, Type }
import random
import ./helpers/bank
import ./helpers/driver
import ./helpers/messages
import ./helpers/model
import ./helpers/scripts
import ./helpers/shop

fn garble(edit rng: random.Rng, edit bytes: List<u8>) {
  for _ in 0..=rng.below(3) {
    edit byte = bytes[rng.below(bytes.size)]
    byte = match rng.below(4) {
      0 => byte +% 1
      1 => byte -% 1
      2 => 0
      else => u8(rng.below(256))
    }
  }
}

// How many of a valid block's calls run if none fails. That's all but the recovery calls, and those
// that depend on one.
fn needed_count(block: [u8]) -> Int {
  call_count = Int(block.load_le32(16))
  var is_needed = List<Bool>(), at = 24 + 13 * call_count
  for index in 0..call_count {
    size = 8 * Int(block.load_le16(24 + 13 * index + 2))
    is_needed.push(block[at..at + size].chunks(8).all(wire => {
      wire.load_le32(4) != 0xffff_0001 and is_needed[wire.load_le32(0)]
    }))

    at += size
  }

  is_needed.count(each_call => each_call)
}

test "a miswritten block either runs or is refused untouched, and the receiver carries on" (
  seed: Int,
) {
  var rng = random.new(seed)
  script = scripts.random_script(edit rng, 6)
  service = driver.service_for(script.shapes)
  var chain = Chain(service), receiver = Receiver(service), reply = List<u8>()
  _ = driver.record(service, script, edit chain)
  for _ in 0..50 {
    var block = chain.pack(), call_count = 0
    garble(edit rng, edit block)
    block = messages.resealed(block)
    sent = copy block
    receiver.run(edit block, edit reply, (edit _) => { call_count += 1 }) catch refusal {
      expect call_count == 0 and block == sent and refusal.fault != :damaged
      expect chain.read_reply(reply) fails :other_block
      readable = messages.readdressed(reply, chain)
      expect chain.read_reply(readable) fails :refused(reported) and reported == refusal
      continue
    }

    expect call_count == needed_count(sent)
    if sent != chain.pack() { expect chain.read_reply(reply) fails :other_block }
  }

  expect driver.run_block(service, script, edit receiver, chain.pack())
    == model.call_separately(script)
}

test "a miswritten reply is refused, or can be read to its end" (seed: Int) {
  var rng = random.new(seed), chain = Chain(bank.service)
  found = chain.call(bank.find, [:u16(u16(rng.below(2)))])
  taken = chain.call(bank.withdraw, [:u32(u32(rng.below(99))), found.field(bank.found_account)])
  audited = chain.call(bank.audit, [found.field(bank.found_account), taken.field(bank.left)])
  chain.request(audited)
  for _ in 0..20 {
    var bytes = bank.send(chain.pack()).reply
    garble(edit rng, edit bytes)
    bytes = messages.resealed(bytes)
    reply = chain.read_reply(bytes) catch _ { continue }
    if reply.outcome(audited) is :done {
      expect reply.outcome(found) is :done and reply.outcome(taken) is :done
      expect reply.get(audited, bank.fee) == bytes.load_le32(bytes.size - 12)
    }
  }
}

test "a failure is traced through a hundred thousand calls" {
  var chain = Chain(bank.service)
  first = chain.call(bank.withdraw, [:u32(99), :u16(1)])
  var last = first
  for _ in 0..100_000 {
    last = chain.call(bank.withdraw, [last.field(bank.left), :u16(1)])
  }

  bytes = bank.send(chain.pack()).reply
  expect chain.read_reply(bytes).outcome(last) == :skipped(first)
}

test "a hundred thousand cards are tried in turn, until one is accepted" {
  var chain = Chain(shop.service)
  var charges: List<Call> = [chain.call(shop.charge, [:u32(101), :u32(2)])]
  for index in 1..100_000 {
    card = u32(if index == 60_000 { 1 } else { 2 })
    charges.push(chain.call(shop.charge, [:u32(101), :u32(card)], watches: [charges[index - 1]]))
  }

  outcomes = shop.send(chain.pack()).outcomes(chain, charges)
  expect outcomes[..60_000].all(outcome => outcome == :failed(402)) and outcomes[60_000] == :done
  expect outcomes[60_001..].all(outcome => outcome == :not_needed)
}

test "the last of the most methods can have the most arguments, all of them wired" {
  byte = Type { name: "Byte", kind: :u8 }
  fields: List<(Text, Type)> = List.filled_by(0xffff, i => ("{i}", byte))
  var signatures = List.filled_by(0xfffe, i => Signature { name: "{i}" })
  signatures.push(Signature { name: "widest", arguments: fields, result: fields })
  service = Service(signatures)
  method = service.method("widest")
  (argument, output) = (service.argument<u8>(method, "65534"), service.output<u8>(method, "65534"))

  var chain = Chain(service), receiver = Receiver(service)
  first = chain.call(method, List.filled(0xffff, Input.u8(5)))
  second = chain.call(method, List.filled(0xffff, first.field(output)))
  chain.request(second)
  var block = chain.pack(), reply = List<u8>()
  receiver.run(edit block, edit reply, (edit frame) => frame.set(output, frame.get(argument) + 1))
  expect chain.read_reply(reply).get(second, output) == 7
}

test "a failed call gives each of the most arguments, of which every other one is wired" {
  number = Type { name: "Number", kind: :u16 }
  fields: List<(Text, Type)> = List.filled_by(0xffff, i => ("{i}", number))
  service = Service([
    Signature { name: "source", result: [("a", number)] },
    Signature { name: "widest", arguments: fields },
  ])

  (source, widest) = (service.method("source"), service.method("widest"))
  output = service.output<u16>(source, "a")
  var chain = Chain(service), receiver = Receiver(service)
  first = chain.call(source, [])
  chain.request(first)
  inputs =
    List.filled_by(0xffff, i => if i % 2 == 0 { first.field(output) } else { Input.u16(u16(i)) })
  failed = chain.call(widest, inputs, waits_for: List.filled(0x7fff, first))
  var block = chain.pack(), bytes = List<u8>()
  receiver.run(edit block, edit bytes, (edit frame) => {
    if frame.method == widest { fail Failure { code: 1 } }
    frame.set(output, 7000)
  })

  reply = chain.read_reply(bytes)
  for position in [0, 1, 2, 32_767, 32_768, 65_533, 65_534] {
    expect reply.argument(failed, service.argument<u16>(widest, "{position}"))
      == if position % 2 == 0 { 7000 } else { position }
  }
}

// A copy of the page for each of them would take 13 GB.
test "two hundred thousand failed calls can share the largest field" {
  fields: List<(Text, Type)> = [("page", Type { name: "Page", kind: :bytes(0xffff) })]
  service = Service([
    Signature { name: "read", result: fields },
    Signature { name: "print", arguments: fields },
  ])

  (read_page, print) = (service.method("read"), service.method("print"))
  output = service.output<Raw<0xffff>>(read_page, "page")
  argument = service.argument<Raw<0xffff>>(print, "page")
  var chain = Chain(service), receiver = Receiver(service)
  first = chain.call(read_page, [])
  chain.request(first)
  prints = List.filled_by(200_000, _ => chain.call(print, [first.field(output)]))
  var block = chain.pack(), bytes = List<u8>(), page = Raw<0xffff> { bytes: [1; 0xffff] }
  page.bytes[0xfffe] = 2
  receiver.run(edit block, edit bytes, (edit frame) => {
    if frame.method == print { fail Failure { code: 1 } }
    frame.set(output, page)
  })

  reply = chain.read_reply(bytes)
  expect reply.argument(prints[0], argument) == page
  expect reply.argument(prints[199_999], argument) == page
}
