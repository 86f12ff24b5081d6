// The two sides may be on different versions.
import chained { Chain, Receiver, Refusal }
import codec
import ./helpers/messages
import ./helpers/shop

// The hashes here were worked out by another implementation of XXH64.
test "a block and its reply have exactly these bytes" {
  var chain = Chain(shop.service)
  charged = shop.pay(edit chain, customer: 1)
  expect codec.hex(chain.pack())
    == "4348423352000000c626fa856b9507f20200000001000000"
      + "000000003a0000003e00000000"
      + "020001003e0000004600000001"
      + "0000000000000000"
      + "01000000000000000100000000000000"
      + "76e028f1876e61ae"

  bytes = shop.send(chain.pack()).reply
  expect codec.hex(bytes) == "434852338f68671239b5c39700004d040000" + "73371b2369a7ed7d"
  expect chain.read_reply(bytes).get(charged, shop.receipt) == 1101
}

// The bytes here and below came from the last version of this package that had no checksums.
test "a checkout in the second format is refused, and none of it runs" {
  var block = codec.from_hex(
    "4348423280000000c626fa856b9507f20400000004000000"
      + "000000006c000000700000000002000100700000007800000000"
      + "03000100780000007c0000000004000200780000007c00000000"
      + "000000000000000001000000000000000100000000000000020000000100ffff"
      + "0100000000000000010000000000000000000000"
  ) else never

  var receiver = Receiver(shop.service), reply = List<u8>()
  expect receiver.run(edit block, edit reply, (edit _) => panic("a call ran")) fails Refusal {
    fault: :not_a_block,
    call: none,
  }
}

test "the checkout's reply and its refusal in the second format are malformed" {
  var chain = Chain(shop.service)
  _ = shop.check_out_simply(edit chain)
  hex = each("43485232401496276d136caf00000003", "43485832401496276d136caf02ffffffff")
  bytes = codec.from_hex(hex) else never
  expect chain.read_reply(bytes) fails :malformed
  expect chain.read_reply(messages.readdressed(messages.sealed(bytes), chain)) fails :malformed
}
