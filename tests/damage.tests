// Messages that changed on their way.
import chained { BadReply, Chain, Failure, Fault, Receiver, Refusal }
import random
import ./helpers/delivery
import ./helpers/driver
import ./helpers/model
import ./helpers/scripts
import ./helpers/shop

fn with_bit_flipped(take bytes: List<u8>, bit: Int) -> List<u8> {
  bytes[bit / 8] ^= u8(1 << (bit % 8))
  bytes
}

// The header's own reasons come first. A changed count only has one if its table no longer fits.
table faults_for(changed_byte: Int) -> List<Fault> {
  0..=3   => [:not_a_block]
  4..=7   => [:wrong_size]
  8..=15  => [:other_service]
  16..=23 => [:wrong_size, :damaged]
  else    => [:damaged]
}

test "a checkout with any bit flipped is refused untouched, and the true one then runs" {
  var chain = Chain(shop.service), receiver = Receiver(shop.service), bytes = List<u8>()
  calls = shop.check_out_simply(edit chain)
  for bit in 0..8 * Int(chain.block_size) {
    var damaged = with_bit_flipped(chain.pack(), bit)
    expect receiver.run(
      edit damaged,
      edit bytes,
      (edit _) => panic("bit {bit} ran a call"),
    ) fails refusal
      and faults_for(bit / 8).has(refusal.fault)
      and refusal.call is none
    expect damaged == with_bit_flipped(chain.pack(), bit)
  }

  var block = chain.pack()
  receiver.run(edit block, edit bytes, shop.handle)
  reply = chain.read_reply(bytes)
  expect calls.map(call => reply.outcome(call)) == [:done, :done, :done, :not_needed]
}

test "a wrong size is found before another service, and that before damage" {
  var chain = Chain(shop.service)
  _ = shop.check_out_simply(edit chain)
  expect chain.block_size == 136 and chain.pack()[116] == 1  // That's the card.
  damaged = with_bit_flipped(chain.pack(), 8 * 116 + 1)
  (arrived, service, fault) = each(
    (damaged, shop.service, Fault.damaged),
    (damaged, shop.newer, Fault.other_service),
    (concat([damaged, [0]]), shop.newer, Fault.wrong_size),
  )

  var receiver = Receiver(service), block = copy arrived, reply = List<u8>()
  expect receiver.run(edit block, edit reply, (edit _) => panic("a call ran")) fails refusal
    and refusal == Refusal { fault }
  expect chain.read_reply(reply) fails :other_block
}

fn expect_no_change_is_read(chain: Chain, bytes: [u8]) {
  for bit in 0..8 * bytes.size {
    expected: BadReply = if 4 <= bit / 8 < 12 { :other_block } else { :malformed }
    expect chain.read_reply(with_bit_flipped(bytes.list(), bit)) fails why and why == expected
  }

  for size in 0..bytes.size { expect chain.read_reply(bytes[..size]) fails :malformed }
  for byte in 0..256 {
    expect chain.read_reply(concat([bytes, [u8(byte)]])) fails :malformed
  }
}

test "a declined charge's reply isn't read with a bit flipped, cut short or made longer" {
  var chain = Chain(shop.service)
  charged = shop.pay(edit chain, customer: 1, card: 2)
  bytes = shop.send(chain.pack()).reply
  expect chain.read_reply(bytes).outcome(charged) == :failed(402)
  expect_no_change_is_read(chain, bytes)
}

test "a refusal isn't read with a bit flipped, cut short or made longer" {
  var chain = Chain(shop.service)
  _ = shop.pay(edit chain, customer: 1, card: 2)
  bytes = shop.send(chain.pack(), to: shop.newer).reply
  expect chain.read_reply(bytes) fails :refused(Refusal { fault: :other_service, call: none })
  expect_no_change_is_read(chain, bytes)
}

test "a declined charge's reply isn't read with the end of another customer's" {
  var chain = Chain(shop.service), other = Chain(shop.service)
  _ = shop.pay(edit chain, customer: 1, card: 2)
  paid = shop.pay(edit other, customer: 2, card: 1)
  (own, others) = (shop.send(chain.pack()).reply, shop.send(other.pack()).reply)
  expect other.read_reply(others).get(paid, shop.receipt) == 1102
  for at in 0..=own.size {
    joined = concat([own[..at], others[at..]])
    if joined == own {
      expect chain.read_reply(joined) succeeds
    } else {
      expected: BadReply = if joined[4..12] == own[4..12] { :malformed } else { :other_block }
      expect chain.read_reply(joined) fails why and why == expected
    }
  }
}

type Accident = flip | noise | zeros | swap | cut | gap | repeat | join

// Returns what might arrive in place of a message, if `other` was on its way too. It's never just
// one of the two.
fn after_accident(edit rng: random.Rng, sent: [u8], other: [u8]) -> List<u8> {
  loop {
    var bytes = sent.list()
    start = rng.below(sent.size)
    end = min(start + 1 + rng.below(16), sent.size)
    match Accident.all[rng.below(Accident.all.size)] {
      :flip => bytes[start] ^= u8(1 << rng.below(8))
      :noise => for at in start..end { bytes[at] = u8(rng.below(256)) }
      :zeros => bytes[start..end].fill(0)
      :swap => bytes.swap(start, rng.below(sent.size))
      :cut => bytes.truncate(start)
      :gap => bytes.remove_range(start, end)
      :repeat => bytes = concat([sent[..end], sent[start..]])
      :join => bytes = concat([sent[..start], other[min(start, other.size)..]])
    }

    if bytes != sent and bytes != other { return bytes }
  }
}

test "no call runs from any block that changed on its way" (seed: Int) {
  var rng = random.new(seed)
  script = scripts.random_script(edit rng, 6)
  service = driver.service_for(script.shapes)
  var chain = Chain(service), other = Chain(service), receiver = Receiver(service)
  _ = driver.record(service, script, edit chain)
  for call in driver.record(service, script, edit other) { other.request(call) }
  for _ in 0..50 {
    arrived = after_accident(edit rng, chain.pack(), other.pack())
    var block = copy arrived, reply = List<u8>()
    expect receiver.run(edit block, edit reply, (edit _) => panic("a call ran")) fails Refusal {
      ..,
    }

    expect block == arrived
    expect chain.read_reply(reply) fails :other_block
  }

  expect driver.run_block(service, script, edit receiver, chain.pack())
    == model.call_separately(script)
}

fn fail_one_time_in_four(edit rng: random.Rng) fails Failure {
  if rng.below(4) == 0 { fail Failure { code: u32(rng.below(1000)) } }
}

test "nothing is read from any reply or refusal that changed on its way" (seed: Int) {
  var rng = random.new(seed)
  script = scripts.random_script(edit rng, 6)
  service = driver.service_for(script.shapes)
  var chain = Chain(service)
  _ = driver.record(service, script, edit chain)

  // All of these name the chain's block, so only their contents tell them apart.
  replies = [service, service, shop.service].map(
    to => delivery.send(chain.pack(), to, (edit _) => fail_one_time_in_four(edit rng)).reply
  )

  expect chain.read_reply(replies[0]) succeeds
  expect chain.read_reply(replies[1]) succeeds
  expect chain.read_reply(replies[2]) fails :refused(_)
  for _ in 0..50 {
    sent = replies[rng.below(3)]
    arrived = after_accident(edit rng, sent, replies[rng.below(3)])
    if replies.has(arrived) { continue }  // It's become another of the true ones.
    expect chain.read_reply(arrived) fails why
      and (why is :malformed or (why is :other_block and arrived[4..12] != sent[4..12]))
  }
}
