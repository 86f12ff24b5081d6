# chained
This package makes several dependent calls to another process in one round trip. A checkout opens an order, charges that order and ships the receipt, and each call needs a number from the one before. With chained, the caller records the whole *chain*, and *wires* fields of results that don't exist yet into later calls. It sends them as one *block* of bytes. The receiver runs the calls in order, and replies with how each ended and only the results that were requested.

It's worth using when the calls are small, so that the round trips cost more than the work, and when every field has a fixed size. It's no help if the caller has to compute or choose something between two calls. The package only makes and reads bytes, and you carry them by whatever socket or pipe you have.

If your calls charge anyone, read [Before you move money](#before-you-move-money).

## Making a chain
Add the package with `stet add DIR local/chained`, where DIR is this folder. This whole program plays both sides.

```stet
import local/chained { Chain, Failure, Frame, Receiver, Service, Signature, Type }

// Both sides declare the same service. As these are constants, a wrong name stops the build.
const order_id = Type { name: "OrderId", kind: :u64 }
const cents = Type { name: "Cents", kind: :u32 }
const shop = Service([
  Signature { name: "open", result: [("order", order_id)] },
  Signature {
    name: "price",
    arguments: [("order", order_id), ("tip", cents)],
    result: [("total", cents)],
  },
])

const open = shop.method("open")
const price = shop.method("price")
const order = shop.output<u64>(open, "order")
const tip = shop.argument<u32>(price, "tip")
const total = shop.output<u32>(price, "total")

fn handle(edit frame: Frame) fails Failure {
  if frame.method == open {
    frame.set(order, 17)
  } else {
    if frame.get(tip) > 10_000 { fail Failure { code: 400 } }
    frame.set(total, 2500 + frame.get(tip))
  }
}

fn main() {
  // The caller records the chain, using an order that doesn't exist yet.
  var chain = Chain(shop)
  opened = chain.call(open, [])
  priced = chain.call(price, [opened.field(order), :u32(300)])
  chain.request(priced)
  var block = chain.pack()

  // The receiver runs it. There's a reply to send even if the block is refused.
  var receiver = Receiver(shop), reply = List<u8>()
  receiver.run(edit block, edit reply, handle) catch refusal { Log.line("{refusal}") }

  // The caller reads the reply, and prints 2800.
  Console.print("{chain.read_reply(reply).get(priced, total)}")
}
```

- **Both sides need exactly the same service.** If a name, a kind or an order differs, or a method is added, the block is refused as `:other_service`.
- **A field's kind** is `:u8`, `:u16`, `:u32`, `:u64`, `:i32`, `:i64` (read as an Int), `:f64`, or `:bytes(n)` (read as a `Raw<n>`). A result's field is zero unless the handler sets it.
- **`chain.call` takes a value or a wire for each argument.** A wire needs the same kind and the same type name at both ends. A call with a mistake fails, and leaves the chain as it was.
- **`receiver.run` checks the whole block before it runs any call.** A block ends with a checksum, so one that was damaged on its way is refused. `run` empties a block that has run, and leaves a refused one as it was.
- **`chain.read_reply` only reads the reply to the block that the chain would pack now,** so make your requests before you pack. It fails with `:refused` if the receiver refused that block, `:other_block` if the reply is to another, and `:malformed` if it's damaged.
- **`reply.outcome(call)`** is `:done`, `:failed(code)`, `:skipped(failed_call)` or `:not_needed`. `reply.get` reads a field of a requested result, or fails with the reason that there's none. A request has no bearing on which calls run.
- **`chain.clear` lets you reuse a chain.** It then no longer has its earlier Calls, but a Reply that was already read keeps its own Calls and values.

It panics to use a method with another service, a field with another method, or a Call that the chain or the reply doesn't have. A wire, a wait or a watch that names such a Call fails instead.

## Waiting and recovering
A call *depends on* each call that it has a wire from. It can also *wait for* a call, and so depend on it though no value passes. A call that *watches* others is a *recovery call*, which only runs if one of them fails or is skipped. Watching isn't depending. Any method can wait or watch, with no change to its handler.

This is from demo/, which you can build with `stet build demo/main.stet -o tmp/demo`.

```stet
// Holding stock returns nothing to wire, so the charge waits for it.
held = chain.call(shop.hold_stock, [order])
charged = chain.call(shop.charge, [order, total, :u64(card)], waits_for: [held])
shipped = chain.call(shop.ship, [charged.field(shop.receipt)])

// If nothing is shipped, undo the charge and the hold, but only those that happened.
refunded = chain.call(shop.refund, [charged.field(shop.receipt)], watches: [shipped])
released = chain.call(shop.release_stock, [order], waits_for: [held], watches: [shipped])
```

Calls take their turns in order, and the first of these four rules that applies decides how one ends:
1. It's `:skipped` if a call that it depends on failed or was skipped. It names the earliest failure that it depends on.
2. It's `:not_needed` if a call that it depends on was not needed.
3. It's `:not_needed` if it's a recovery call, and none of the calls that it watches failed or was skipped.
4. Otherwise it runs, once.

If a call failed, and only then, you can ask what it was given, with the same Argument that its handler reads:

```stet
if reply.outcome(charged) == :failed(shop.declined) {
  number = reply.argument(charged, shop.charged_order)
  amount = reply.argument(charged, shop.charged_amount)
  Console.print("  the charge of {amount} cents for order {number} was declined")
}
```

A wired argument is a field of an earlier result, so request that earlier call. Otherwise asking for that argument fails with `:unrequested_source`, though the others can still be read.

## Before you move money
- **A chain isn't a transaction.** A charge that succeeded stays done when a later call fails, unless a recovery call undoes it.
- **A block that's sent twice runs twice.** After `:other_block`, `:malformed` or no reply, its calls may have run.
- **`:refused` makes it safe to send again, but speaks for only that one sending.** Two sendings of the same bytes can't be told apart, even if two chains recorded them. If you've already retried, a late refusal may be the first sending's while the second has charged the card. To guard against that, pass a request id that your handler remembers.
- **Nothing recovers if the receiver dies, or a handler panics.** The calls that ran stay done, the later ones never run, and there's no reply.
- **A skip sets off a watch too, so make a recovery call depend on what it needs.** The release above waits for the hold, or it would release stock that was never held. A charge to a second card should wait for the hold as well as watch the first charge.
- **Don't depend on all that you watch.** Whatever set such a call off would also skip it, so recording fails with `:can_never_run`. That check doesn't look through other calls: it accepts a refund that's wired from a charge, and only watches the opening of that charge's order. A receiver doesn't check this at all.
- **A handler has to check its arguments as it would for a lone call,** since a sender can put any value in place of a wire. The demo falls short here, as its `ship` and `refund` take a receipt that was never issued.
- **Checksums catch accidents, and not forgeries.** So do the 64-bit hashes that tell blocks, Calls and services apart. If someone could tamper with your messages, carry them over a channel that you trust.
- **Recovery calls share the receiver's deadline and its cancellation.** So a timeout that fails a shipment also cuts short its refund, and the customer stays charged.

To give a refund time of its own, wrap your handler like this, with `import tasks`. Each refund can then keep `run` waiting for that long past its deadline.

```stet
// A refund gets two seconds of its own, even if the receiver is out of time or was canceled.
fn handle_with_time_to_refund(edit frame: Frame) fails Failure {
  if frame.method == shop.refund {
    tasks.uncanceled(2s, () => handle(edit frame))
  } else {
    handle(edit frame)
  }
}
```

## Limits and speed
A service can have 65,535 methods. Each can have 65,535 arguments and as many fields in its result, and a field can have 65,535 bytes. A call can have 65,535 wires, waits and watches in all, and a block can be just under 4 GiB. block.stet and reply_format.stet describe the formats, which both sides have to share.

Where neighboring arguments are wired to neighboring fields of one result, they share its bytes, and nothing is copied. That needs no setup. To reuse memory, keep the Chain, the Receiver and the lists, and call `pack_into`. `read_reply` packs the block again to hash it, so it briefly needs that much more.

| Program | What it records, packs, runs and reads | Time | Memory |
|-|-|-|-|
| bench/main.stet | 4 calls | about 0.4 µs | |
| bench/main.stet | A million calls | 65 to 100 ms | |
| slow/largest.stet | A 4 GiB block of waits and watches | 20 s | 17 GB |
| slow/most_failures.stet | Two 4 GiB blocks of failed calls | 31 s | 16 GB |

## What's proved
For any block, whoever laid it out:
- **The receiver accepts exactly the valid blocks.** In those, the checksum is right, each wire, wait and watch names an earlier call, and a wire only joins fields of the same type. A refused block runs no call, and one that has run leaves its list empty.
- **Calls end by the four rules, and run at most once.** So a call only runs after all that it depends on has succeeded, a failure skips exactly the calls that depend on it, and no recovery call runs unless some call has failed.
- **Sharing bytes changes no answer.** A handler finds each wired argument as its source's handler left it, the other arguments as they were sent, and a result of zeros.
- **Only requested results are in the reply.**

For any chain:
- **A call is only recorded if it has no mistake.** Its inputs match its method's arguments, it only names Calls that the chain has, and if it has `watches`, one of them is a call that it doesn't directly depend on. Such a call is only refused if it has too many wires, waits and watches, or wouldn't fit in the block with nothing shared. A refused call leaves the chain as it was.
- **A packed chain is a valid block,** with the calls, values, wires, waits, watches and requests that were recorded.
- **A chain keeps its Calls until it's cleared,** and never takes one from before `clear` for a later one.
- **The caller learns what really happened,** if the block and its reply arrive intact, and the chain hasn't changed. The chain accepts the reply, or reads the same refusal. `outcome` says how a call ended, `get` returns what its handler set, and `argument` returns what its handler was given. Where those two give no value, they give the true reason.

For any bytes at all:
- **A chain only believes a reply or a refusal that has a right checksum, and the hash of its own block.** The outcomes in it keep the four rules.
- **Neither side can be made to panic or loop forever,** as long as memory lasts.

The proofs stop short in three places:
- **They trust your handler.** They cover one that reads its arguments, sets its result, and succeeds or fails as it likes. They don't cover one that panics, or one that swaps its Frame for another, which can send its caller another block's results.
- **They take both sides, and their fields, to come from the same Service.**
- **They only convert a few sizes of Raw.** A field's bytes reach the right place whatever its size, but turning them into a value and back is proved only for those sizes and for numbers.

proved.stet has the claims about a whole visit, and terms/ defines the terms that the package's public claims use. proofs/ only has the reasons why they hold.

## What's only tested
- A message that was damaged on its way gets a wrong checksum. Like any 64-bit hash, that can miss about one time in 2^64.
- Different services, blocks and Calls get different hashes, and two chains that recorded the same pack the same block.
- Bytes are shared at all, and with the result that saves the most.
- A refusal names the right fault, and older formats are refused.
- A reply is refused if it has bytes left over, or a wrong mark for a call.
- A `:bytes` input is read as a Raw of those same bytes.
- A Reply gives the same arguments after its chain changes.
- A refund shares the receiver's deadline, and outlasts it with the handler above.
- A list that has run keeps its memory.
- A service is only refused for a repeated name or for its size, and neither building it nor recording a call panics at the limits.

The tests also compare random chains, and random layouts of them, with a plain model that makes each call separately.
