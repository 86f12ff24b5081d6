// Messages that their sender wrote wrongly, and so have a right checksum.
import chained { Chain, Receiver }
import random
import ./helpers/bank
import ./helpers/driver
import ./helpers/messages
import ./helpers/model
import ./helpers/scripts

fn garble(edit rng: random.Rng, edit bytes: List<u8>) {
  for _ in 0..=rng.below(3) {
    edit byte = bytes[rng.below(bytes.size)]
    byte = match rng.below(4) {
      0 => byte +% 1
      1 => byte -% 1
      2 => 0
      else => u8(rng.below(256))
    }
  }
}

// How many of a valid block's calls run if none fails. That's all but the recovery calls, and those
// that depend on one.
fn needed_count(block: [u8]) -> Int {
  call_count = Int(block.load_le32(16))
  var is_needed = List<Bool>(), at = 24 + 13 * call_count
  for index in 0..call_count {
    size = 8 * Int(block.load_le16(24 + 13 * index + 2))
    is_needed.push(block[at..at + size].chunks(8).all(wire => {
      wire.load_le32(4) != 0xffff_0001 and is_needed[wire.load_le32(0)]
    }))

    at += size
  }

  is_needed.count(each_call => each_call)
}

test "a miswritten block either runs or is refused untouched, and the receiver carries on" (
  seed: Int,
) {
  var rng = random.new(seed)
  script = scripts.random_script(edit rng, 6)
  service = driver.service_for(script.shapes)
  var chain = Chain(service), receiver = Receiver(service), reply = List<u8>()
  _ = driver.record(service, script, edit chain)
  for _ in 0..50 {
    var block = chain.pack(), call_count = 0
    garble(edit rng, edit block)
    block = messages.resealed(block)
    sent = copy block
    receiver.run(edit block, edit reply, (edit _) => { call_count += 1 }) catch refusal {
      expect call_count == 0 and block == sent and refusal.fault != :damaged
      expect chain.read_reply(reply) fails :other_block
      readable = messages.readdressed(reply, chain)
      expect chain.read_reply(readable) fails :refused(reported) and reported == refusal
      continue
    }

    expect call_count == needed_count(sent)
    if sent != chain.pack() { expect chain.read_reply(reply) fails :other_block }
  }

  expect driver.run_block(service, script, edit receiver, chain.pack())
    == model.call_separately(script)
}

test "a miswritten reply is refused, or can be read to its end" (seed: Int) {
  var rng = random.new(seed), chain = Chain(bank.service)
  found = chain.call(bank.find, [:u16(u16(rng.below(2)))])
  taken = chain.call(bank.withdraw, [:u32(u32(rng.below(99))), found.field(bank.found_account)])
  audited = chain.call(bank.audit, [found.field(bank.found_account), taken.field(bank.left)])
  chain.request(audited)
  for _ in 0..20 {
    var bytes = bank.send(chain.pack()).reply
    garble(edit rng, edit bytes)
    bytes = messages.resealed(bytes)
    reply = chain.read_reply(bytes) catch _ { continue }
    if reply.outcome(audited) is :done {
      expect reply.outcome(found) is :done and reply.outcome(taken) is :done
      expect reply.get(audited, bank.fee) == bytes.load_le32(bytes.size - 12)
    }
  }
}
