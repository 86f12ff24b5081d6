// Messages that changed on their way.
import chained { Chain, Receiver, Refusal }
import ./shop

fn with_bit_flipped(take bytes: List<u8>, bit: Int) -> List<u8> {
  bytes[bit / 8] ^= u8(1 << (bit % 8))
  bytes
}

test "a checkout with any bit flipped is refused untouched, and the true one then runs" {
  var chain = Chain(shop.service), receiver = Receiver(shop.service), bytes = List<u8>()
  calls = shop.check_out_simply(edit chain)
  for bit in 0..8 * Int(chain.block_size) {
    var damaged = with_bit_flipped(chain.pack(), bit)
    expect receiver.run(
      edit damaged,
      edit bytes,
      (edit _) => panic("bit {bit} ran a call"),
    ) fails Refusal { .. }
    expect damaged == with_bit_flipped(chain.pack(), bit)
  }

  var block = chain.pack()
  receiver.run(edit block, edit bytes, shop.handle)
  reply = chain.read_reply(bytes)
  expect calls.map(call => reply.outcome(call)) == [:done, :done, :done, :not_needed]
}
