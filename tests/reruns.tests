// What's left of a block once it has run.
import chained { Chain, Receiver, Refusal }
import sim
import ./helpers/shop

type Sent = checkout | shipment | failing_shipment | nothing

fn chain_for(sent: Sent) -> Chain {
  var chain = Chain(shop.service)
  match sent {
    :checkout => _ = shop.check_out_simply(edit chain)
    :shipment => _ = chain.call(shop.ship, [:u32(1101)])
    :failing_shipment => _ = chain.call(shop.ship, [:u32(1104)])
    :nothing => {}
  }

  chain
}

test "a block that has run is empty, and only a new packing runs again" {
  chain = chain_for(each(Sent.all))
  var receiver = Receiver(shop.service), block = chain.pack(), reply = List<u8>()
  receiver.run(edit block, edit reply, shop.handle)
  first_reply = copy reply
  expect block.is_empty()

  expect receiver.run(edit block, edit reply, (edit _) => panic("a call ran")) fails Refusal {
    fault: :not_a_block,
    call: none,
  }

  expect chain.read_reply(reply) fails :other_block

  expect sim.bytes_allocated(() => chain.pack_into(edit block)) == 0
  receiver.run(edit block, edit reply, shop.handle)
  expect reply == first_reply
}
