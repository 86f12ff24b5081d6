// The exact bytes of today's formats, and what becomes of older ones. The two sides may be on
// different versions.
import chained { Chain, Receiver, Refusal }
import codec
import ./helpers/bank
import ./helpers/messages
import ./helpers/shop

test "the block's format, worked by hand" {
  var chain = Chain(bank.service)
  found = chain.call(bank.find, [:u16(0x102)])
  chain.request(chain.call(bank.withdraw, [:u32(9), found.field(bank.found_account)]))
  fingerprint = u64(0x934a_0535_2e94_9724).le_bytes()
  expect chain.pack() == messages.sealed(concat([
    "CHB3",
    [82, 0, 0, 0],
    fingerprint,
    [2, 0, 0, 0],
    [1, 0, 0, 0],
    [0, 0, 0, 0, 58, 0, 0, 0, 64, 0, 0, 0, 0],  // find
    [1, 0, 1, 0, 60, 0, 0, 0, 70, 0, 0, 0, 1],  // withdraw
    [0, 0, 0, 0, 0, 0, 1, 0],                   // the wire
    [2, 1],                                     // find's argument
    [9, 0, 0, 0],                               // withdraw's amount
    [0, 0],                                     // the account that find returns and withdraw takes
    [0, 0, 0, 0],                               // the rest of find's result
    [0, 0, 0, 0],                               // withdraw's result
  ]))
}

// The hashes here were worked out by another implementation of XXH64.
test "a block and its reply have exactly these bytes" {
  var chain = Chain(shop.service)
  charged = shop.pay(edit chain, customer: 1)
  expect codec.hex(chain.pack())
    == "4348423352000000c626fa856b9507f20200000001000000"
      + "000000003a0000003e00000000"
      + "020001003e0000004600000001"
      + "0000000000000000"
      + "01000000000000000100000000000000"
      + "76e028f1876e61ae"

  bytes = shop.send(chain.pack()).reply
  expect codec.hex(bytes) == "434852338f68671239b5c39700004d040000" + "73371b2369a7ed7d"
  expect chain.read_reply(bytes).get(charged, shop.receipt) == 1101
}

test "a refusal names even an empty block, by XXH64's published hash of nothing" {
  expect bank.send([]).reply == messages.sealed(concat([
    "CHX3",
    u64(0xef46_db37_51d8_e999).le_bytes(),
    [0, 255, 255, 255, 255],
  ]))
}

test "each fault keeps its number in a reply, and a refusal has exactly 25 bytes" {
  faults: List<chained.Fault> = [
    :not_a_block,
    :wrong_size,
    :other_service,
    :unknown_method,
    :unknown_flag,
    :out_of_bounds,
    :overlap,
    :wire_count,
    :wire_order,
    :not_earlier,
    :unknown_field,
    :wrong_type,
    :damaged,
  ]

  chain = Chain(bank.service)
  for number, fault in faults {
    bytes = messages.refusal_saying(chain.pack(), [u8(number), 255, 255, 255, 255])
    expect chain.read_reply(bytes) fails :refused(refusal) and refusal == Refusal { fault }
    expect chain.read_reply(messages.sealed(bytes[..16])) fails :malformed
    expect chain.read_reply(messages.sealed(concat([bytes[..17], [0]]))) fails :malformed
  }
}

test "a block in the first format is refused, since its sender couldn't read the reply" {
  var chain = Chain(bank.service), receiver = Receiver(bank.service)
  _ = chain.call(bank.find, [:u16(1)])
  var block = chain.pack(), reply = List<u8>()
  block[..4].copy_from("CHB1")
  expect receiver.run(edit block, edit reply, (edit _) => panic("a call ran")) fails Refusal {
    fault: :not_a_block,
    call: none,
  }
}

test "a reply in the first format is malformed" {
  var chain = Chain(bank.service)
  for _ in 0..20 {
    expect chain.read_reply(concat([
      "CHR1",
      messages.body_of(bank.send(chain.pack()).reply),
    ])) fails :malformed
    expect chain.read_reply(concat(["CHX1", [2, 255, 255, 255, 255]])) fails :malformed
    _ = chain.call(bank.find, [:u16(1)])
  }
}

// The bytes here and below came from the last version of this package that had no checksums.
test "a checkout in the second format is refused, and none of it runs" {
  var block = codec.from_hex(
    "4348423280000000c626fa856b9507f20400000004000000"
      + "000000006c000000700000000002000100700000007800000000"
      + "03000100780000007c0000000004000200780000007c00000000"
      + "000000000000000001000000000000000100000000000000020000000100ffff"
      + "0100000000000000010000000000000000000000"
  ) else never

  var receiver = Receiver(shop.service), reply = List<u8>()
  expect receiver.run(edit block, edit reply, (edit _) => panic("a call ran")) fails Refusal {
    fault: :not_a_block,
    call: none,
  }
}

test "the checkout's reply and its refusal in the second format are malformed" {
  var chain = Chain(shop.service)
  _ = shop.check_out_simply(edit chain)
  hex = each("43485232401496276d136caf00000003", "43485832401496276d136caf02ffffffff")
  bytes = codec.from_hex(hex) else never
  expect chain.read_reply(bytes) fails :malformed
  expect chain.read_reply(messages.readdressed(messages.sealed(bytes), chain)) fails :malformed
}
