// Messages that changed on their way.
import chained { Chain, Fault, Receiver, Refusal }
import random
import ./model
import ./shop

fn with_bit_flipped(take bytes: List<u8>, bit: Int) -> List<u8> {
  bytes[bit / 8] ^= u8(1 << (bit % 8))
  bytes
}

// The header's own reasons come first. A changed count only has one if its table no longer fits.
table faults_for(changed_byte: Int) -> List<Fault> {
  0..=3   => [:not_a_block]
  4..=7   => [:wrong_size]
  8..=15  => [:other_service]
  16..=23 => [:wrong_size, :damaged]
  else    => [:damaged]
}

test "a checkout with any bit flipped is refused untouched, and the true one then runs" {
  var chain = Chain(shop.service), receiver = Receiver(shop.service), bytes = List<u8>()
  calls = shop.check_out_simply(edit chain)
  for bit in 0..8 * Int(chain.block_size) {
    var damaged = with_bit_flipped(chain.pack(), bit)
    expect receiver.run(
      edit damaged,
      edit bytes,
      (edit _) => panic("bit {bit} ran a call"),
    ) fails refusal
      and faults_for(bit / 8).has(refusal.fault)
      and refusal.call is none
    expect damaged == with_bit_flipped(chain.pack(), bit)
  }

  var block = chain.pack()
  receiver.run(edit block, edit bytes, shop.handle)
  reply = chain.read_reply(bytes)
  expect calls.map(call => reply.outcome(call)) == [:done, :done, :done, :not_needed]
}

type Accident = flip | noise | zeros | swap | cut | gap | repeat | join

// Returns what might arrive in place of a message, if `other` was on its way too. It's never just
// one of the two.
fn after_accident(edit rng: random.Rng, sent: [u8], other: [u8]) -> List<u8> {
  loop {
    var bytes = sent.list()
    start = rng.below(sent.size)
    end = min(start + 1 + rng.below(16), sent.size)
    match Accident.all[rng.below(Accident.all.size)] {
      :flip => bytes[start] ^= u8(1 << rng.below(8))
      :noise => for at in start..end { bytes[at] = u8(rng.below(256)) }
      :zeros => bytes[start..end].fill(0)
      :swap => bytes.swap(start, rng.below(sent.size))
      :cut => bytes.truncate(start)
      :gap => bytes.remove_range(start, end)
      :repeat => bytes = concat([sent[..end], sent[start..]])
      :join => bytes = concat([sent[..start], other[min(start, other.size)..]])
    }

    if bytes != sent and bytes != other { return bytes }
  }
}

test "no call runs from any block that changed on its way" (seed: Int) {
  var rng = random.new(seed)
  script = model.random_script(edit rng, 6)
  service = model.service_for(script.shapes)
  var chain = Chain(service), other = Chain(service), receiver = Receiver(service)
  _ = model.record(service, script, edit chain)
  for call in model.record(service, script, edit other) { other.request(call) }
  for _ in 0..50 {
    arrived = after_accident(edit rng, chain.pack(), other.pack())
    var block = copy arrived, reply = List<u8>()
    expect receiver.run(edit block, edit reply, (edit _) => panic("a call ran")) fails Refusal {
      ..,
    }

    expect block == arrived
    expect chain.read_reply(reply) fails :other_block
  }

  expect model.run_block(service, script, edit receiver, chain.pack())
    == model.call_separately(script)
}
