// What a caller reads from a reply, and which replies it refuses.
import chained { Call, Chain, Raw, Receiver, Refusal, Service, Signature, Type }
import random
import ./helpers/bank
import ./helpers/driver
import ./helpers/messages
import ./helpers/model { Ending }
import ./helpers/scripts
import ./helpers/shop

// Records a call that ends in each way: unrequested, returned, failed, and skipped.
fn record_every_ending(edit chain: Chain) -> [Call; 4] {
  found = chain.call(bank.find, [:u16(1)])
  small = chain.call(bank.withdraw, [:u32(20), found.field(bank.found_account)])
  large = chain.call(bank.withdraw, [:u32(99), found.field(bank.found_account)])
  audited = chain.call(bank.audit, [:u16(1), large.field(bank.left)])
  for call in [small, large, audited] { chain.request(call) }
  [found, small, large, audited]
}

test "a reply says how each call ended" {
  var chain = Chain(bank.service)
  [found, small, large, audited] = record_every_ending(edit chain)
  bytes = bank.send(chain.pack()).reply
  reply = chain.read_reply(bytes)
  expect reply.outcome(found) == :done and reply.outcome(small) == :done
  expect reply.outcome(large) == :failed(bank.overdrawn)
  expect reply.outcome(audited) == :skipped(large)

  expect reply.get(found, bank.found_balance) fails :not_requested
  expect reply.get(small, bank.left) == 30
  expect reply.get(large, bank.left) fails :failed(402)
  expect reply.get(audited, bank.fee) fails :skipped(cause) and cause == large
}

test "a skipped call names the earliest failure behind it" {
  var chain = Chain(bank.service)
  first = chain.call(bank.find, [:u16(0)])
  second = chain.call(bank.find, [:u16(0)])
  middle = chain.call(bank.withdraw, [:u32(1), first.field(bank.found_account)])
  last = chain.call(bank.audit, [second.field(bank.found_account), middle.field(bank.left)])
  swapped = chain.call(bank.withdraw, [middle.field(bank.left), second.field(bank.found_account)])
  bytes = bank.send(chain.pack()).reply
  expect chain.read_reply(bytes).outcome(last) == :skipped(first)
  expect chain.read_reply(bytes).outcome(swapped) == :skipped(first)
}

test "each reply of a reused chain has its own calls, and not the other's" {
  var chain = Chain(bank.service)
  missing = chain.call(bank.find, [:u16(0)])
  first_bytes = bank.send(chain.pack()).reply
  first = chain.read_reply(first_bytes)

  chain.clear()
  found = chain.call(bank.find, [:u16(1)])
  second_bytes = bank.send(chain.pack()).reply
  second = chain.read_reply(second_bytes)

  expect first.outcome(missing) == :failed(bank.no_such_branch) and second.outcome(found) == :done
  expect not second.has(missing) and not first.has(found)
}

test "a refusal reaches the caller" {
  chain = Chain(bank.service)
  expect chain.read_reply(
    messages.readdressed(bank.send("hello".bytes).reply, chain)
  ) fails :refused(Refusal { fault: :not_a_block, call: none })

  expect chain.read_reply(messages.refusal_saying(chain.pack(), [6, 2, 0, 0, 0])) fails :refused(
    Refusal { fault: :overlap, call: some(2) }
  )

  expect chain.read_reply(messages.refusal_saying(chain.pack(), [
    each(13, 99),
    2,
    0,
    0,
    0,
  ])) fails :malformed
}

test "a refusal speaks for one sending, and still reads as one after another sending has run" {
  var chain = Chain(shop.service)
  calls = shop.check_out_simply(edit chain)
  refusal = shop.send(chain.pack(), to: shop.newer).reply
  expect shop.send(chain.pack()).outcomes(chain, calls) == [:done, :done, :done, :not_needed]
  expect chain.read_reply(refusal) fails :refused(Refusal { fault: :other_service, call: none })
}

test "a refusal is another block's only if it's well formed" {
  chain = Chain(bank.service)
  bytes = bank.send("hello".bytes).reply
  expect chain.read_reply(bytes) fails :other_block
  for size in 0..bytes.size { expect chain.read_reply(bytes[..size]) fails :malformed }
  expect chain.read_reply(concat([bytes, [0]])) fails :malformed
  expect chain.read_reply(messages.refusal_saying("hello", [99, 2, 0, 0, 0])) fails :malformed
}

test "a reply that's too short or too long is refused" {
  var chain = Chain(bank.service)
  _ = record_every_ending(edit chain)
  chain.request(chain.call(bank.find, [:u16(1)]))
  bytes = bank.send(chain.pack()).reply
  for size in 0..bytes.size { expect chain.read_reply(bytes[..size]) fails :malformed }
  expect chain.read_reply(concat([bytes, [0]])) fails :malformed

  // So is one that was written that way.
  body = messages.body_of(bytes)
  expect chain.read_reply(messages.reply_saying(chain, body)) succeeds
  for size in 0..body.size {
    expect chain.read_reply(messages.reply_saying(chain, body[..size])) fails :malformed
  }

  expect chain.read_reply(messages.reply_saying(chain, concat([body, [0]]))) fails :malformed
}

test "a reply with any other header is refused" {
  var chain = Chain(bank.service)
  _ = record_every_ending(edit chain)
  var bytes = bank.send(chain.pack()).reply
  at = each(0..12)
  bytes[at] ^= 1
  if each(false, true) { bytes = messages.resealed(bytes) }
  expect chain.read_reply(bytes) fails reason
    and reason == if at < 4 { :malformed } else { :other_block }
}

test "a reply that skips the wrong calls is refused" {
  var chain = Chain(bank.service)
  found = chain.call(bank.find, [:u16(1)])
  _ = chain.call(bank.withdraw, [:u32(1), found.field(bank.found_account)])
  expect chain.read_reply(messages.reply_saying(chain, concat([[1, 7, 0, 0, 0], [2]]))) succeeds
  expect chain.read_reply(messages.reply_saying(chain, concat([
    [1, 7, 0, 0, 0],
    [0],
  ]))) fails :malformed
  expect chain.read_reply(messages.reply_saying(chain, concat([[0], [2]]))) fails :malformed
  expect chain.read_reply(messages.reply_saying(chain, concat([[0], [3]]))) fails :malformed
}

test "of all the ways that a few calls could end, a reply can only say those that keep the rules" (
  seed: Int,
) {
  var rng = random.new(seed)
  var script = scripts.random_script(edit rng, 4)
  for edit step in script.steps { step.is_requested = false }
  service = driver.service_for(script.shapes)
  var chain = Chain(service)
  _ = driver.record(service, script, edit chain)
  for choice in 0..1 << (2 * script.steps.size) {
    var reports = List<u8>(), endings = List<Ending>(), keeps_rules = true
    for index in 0..script.steps.size {
      mark = u8((choice >> (2 * index)) & 3)
      reports.push(mark)
      if mark == 1 { reports.put_le32(7) }
      if not keeps_rules { continue }
      ending = model.ending_without_running(script, endings)
        else if mark == 1 { :failed(7) } else { :done(none) }
      keeps_rules = mark == match ending {
        :done(_) => 0
        :failed(_) => 1
        :skipped(_) => 2
        :not_needed => 3
      }

      endings.push(ending)
    }

    bytes = messages.reply_saying(chain, reports)
    if keeps_rules {
      expect chain.read_reply(bytes) succeeds
    } else {
      expect chain.read_reply(bytes) fails :malformed
    }
  }
}

const every_kind: List<(Text, Type)> = [
  ("a", Type { name: "A", kind: :u8 }),
  ("b", Type { name: "B", kind: :u16 }),
  ("c", Type { name: "C", kind: :u32 }),
  ("d", Type { name: "D", kind: :u64 }),
  ("e", Type { name: "E", kind: :i32 }),
  ("f", Type { name: "F", kind: :i64 }),
  ("g", Type { name: "G", kind: :f64 }),
  ("h", Type { name: "H", kind: :bytes(3) }),
]

const mirror = Service([Signature { name: "echo", arguments: every_kind, result: every_kind }])
const echo = mirror.method("echo")

test "the fingerprint of every kind, which another version of this package has to agree on" {
  expect Chain(mirror).pack().load_le64(8) == 0x3960_3f50_3db7_3bf0
}

fn echo_field<T: chained.Value>(edit frame: chained.Frame, name: Str) {
  frame.set(mirror.output<T>(echo, name), frame.get(mirror.argument<T>(echo, name)))
}

test "a value of each kind makes the round trip" (
  a: u8,
  b: u16,
  c: u32,
  d: u64,
  e: i32,
  f: Int,
  g: F64,
  h: [u8; 3],
) {
  var chain = Chain(mirror), receiver = Receiver(mirror)
  call = chain.call(echo, [:u8(a), :u16(b), :u32(c), :u64(d), :i32(e), :i64(f), :f64(g), :bytes(h)])
  chain.request(call)
  var block = chain.pack(), bytes = List<u8>()
  receiver.run(edit block, edit bytes, (edit frame) => {
    echo_field<u8>(edit frame, "a")
    echo_field<u16>(edit frame, "b")
    echo_field<u32>(edit frame, "c")
    echo_field<u64>(edit frame, "d")
    echo_field<i32>(edit frame, "e")
    echo_field<Int>(edit frame, "f")
    echo_field<F64>(edit frame, "g")
    echo_field<Raw<3>>(edit frame, "h")
  })

  reply = chain.read_reply(bytes)
  expect reply.get(call, mirror.output<u8>(echo, "a")) == a
  expect reply.get(call, mirror.output<u16>(echo, "b")) == b
  expect reply.get(call, mirror.output<u32>(echo, "c")) == c
  expect reply.get(call, mirror.output<u64>(echo, "d")) == d
  expect reply.get(call, mirror.output<i32>(echo, "e")) == e
  expect reply.get(call, mirror.output<Int>(echo, "f")) == f
  expect reply.get(call, mirror.output<F64>(echo, "g")).bits() == g.bits()
  expect reply.get(call, mirror.output<Raw<3>>(echo, "h")).bytes == h
}
