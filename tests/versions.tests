// The two sides may be on different versions. The bytes here came from the last version of this
// package that had no waits or watches.
import chained { Chain, Refusal }
import codec
import ./shop

test "a chain with only wires keeps its block and its reply" {
  var chain = Chain(shop.service)
  opened = chain.call(shop.open, [:u32(1)])
  charged = chain.call(shop.charge, [opened.field(shop.order), :u32(1)])
  chain.request(charged)
  expect codec.hex(chain.pack())
    == "434842324a000000c626fa856b9507f20200000001000000"
      + "000000003a0000003e00000000"
      + "020001003e0000004600000001"
      + "0000000000000000"
      + "01000000000000000100000000000000"

  bytes = shop.send(chain.pack()).reply
  expect codec.hex(bytes) == "4348523200710bcc740067f300004d040000"
  expect chain.read_reply(bytes).get(charged, shop.receipt) == 1101
}

// That version ran no call of this block. Its refusal has the block's hash, so it could only be
// read while the checkout still packs the bytes that it was given.
test "a chain reads an older receiver's refusal of its waits and watches" {
  var chain = Chain(shop.service)
  _ = shop.check_out(edit chain, customer: 1, card: 1)
  bytes = codec.from_hex("434858320132791229e8e34b0a02000000") else never
  expect chain.read_reply(bytes) fails :refused(Refusal { fault: :unknown_field, call: some(2) })
}
