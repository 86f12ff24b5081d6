# chained
Packs several dependent calls into one message block, wiring fields of earlier results into the arguments of later ones. The receiver checks the block, runs it in place, and sends back how each call ended, with only the results that were requested. The package makes and reads bytes, and you carry them by whatever socket or pipe you have.

Add it with `stet add DIR local/chained`, where DIR is this folder.

```stet
import local/chained { Chain, Failure, Frame, Receiver, Service, Signature, Type }

// Both sides declare the same service. As these are constants, a wrong name stops the build.
const order_id = Type { name: "OrderId", kind: :u64 }
const cents = Type { name: "Cents", kind: :u32 }
const shop = Service([
  Signature { name: "open", result: [("order", order_id)] },
  Signature {
    name: "price",
    arguments: [("order", order_id), ("tip", cents)],
    result: [("total", cents)],
  },
])

const open = shop.method("open")
const price = shop.method("price")
const order = shop.output<u64>(open, "order")
const tip = shop.argument<u32>(price, "tip")
const total = shop.output<u32>(price, "total")

fn handle(edit frame: Frame) fails Failure {
  if frame.method == open {
    frame.set(order, 17)
  } else {
    if frame.get(tip) > 10_000 { fail Failure { code: 400 } }
    frame.set(total, 2500 + frame.get(tip))
  }
}

fn main() {
  // The caller records the chain, using an order that doesn't exist yet.
  var chain = Chain(shop)
  opened = chain.call(open, [])
  priced = chain.call(price, [opened.field(order), :u32(300)])
  chain.request(priced)
  var block = chain.pack()

  // The receiver runs it. There's a reply to send even if the block is refused.
  var receiver = Receiver(shop), reply = List<u8>()
  receiver.run(edit block, edit reply, handle) catch refusal { Log.line("{refusal}") }

  // The caller reads the reply, and prints 2800.
  Console.print("{chain.read_reply(reply).get(priced, total)}")
}
```

| Call | What it does |
|-|-|
| `chain.call(method, inputs)` | Records a call. Each input is a value, such as `:u32(300)`, or a wire, `call.field(output)`. It fails if a type doesn't match. |
| `chain.call(method, inputs, waits_for: calls, watches: calls)` | The same, for a call that waits for earlier ones, or recovers from them. Either list can be left out. |
| `chain.request(call)` | Asks for a call's result. That has no bearing on which calls run. |
| `chain.pack()` | Returns the block. `pack_into` and `clear` reuse memory. |
| `receiver.run(block, reply, handle)` | Checks the whole block, runs its calls in order, and empties `block`. A refused block is left as it was. Keep the Receiver and the lists to reuse their memory. |
| `chain.read_reply(bytes)` | Checks a reply against the chain. It fails with `:refused` if no call ran, `:other_block` if it's another block's reply, and `:malformed` if it's damaged or no reply at all. |
| `reply.outcome(call)` | Returns `:done`, `:failed(code)`, `:skipped(failed_call)` or `:not_needed`. |
| `reply.get(call, output)` | Reads a field of a requested result, or fails with the reason that there's none. |
| `reply.argument(call, argument)` | Reads an argument of a failed call, as its handler was given it, or fails with the reason that it can't. |

A field's kind is `:u8`, `:u16`, `:u32`, `:u64`, `:i32`, `:i64` (read as an Int), `:f64`, or `:bytes(n)` (read as a `Raw<n>`). A wire needs the same kind and the same type name at both ends.

- **Sharing needs no setup.** If neighboring arguments are wired to neighboring fields of one result, they lie on that result's bytes, and nothing is copied. sharing.stet has the exact rule. Other wires are copied just before their call runs.
- **A chain isn't a transaction.** Calls that succeeded stay done when a later one fails, unless a recovery call undoes them, and a block that's sent twice runs twice. A list that has run is empty and can't run again, but a copy or a new packing can.
- **Blocks and replies end with a checksum.** A block that changed on its way is refused, and no call runs. The reason is `:damaged`, unless its header is already wrong. A reply or a refusal that changed is never read. It's `:malformed`, or `:other_block` if it now names one, and calls may have run.
- **Update both sides together.** A block from a version without checksums is refused as `:not_a_block`, and that version's replies and refusals are `:malformed`.
- **A handler should check its arguments as it would for a lone call,** since a sender can put any value in place of a wire.
- **A reply names its block by a hash of its bytes.** Any chain with the same calls, values, wires, waits, watches and requests can read it, and the others get `:other_block`. So does your own after a late `request`, or if its block was damaged on the way. The chain can't tell then whether its calls ran, so only `:refused` means that it's safe to send again.
- **A Call carries a hash of its own method, values, wires, waits and watches, and those of the calls before it.** A chain that differs in any of them doesn't have that Call, and nor does its Reply. Requests make no difference, and a copy of a chain keeps the Calls from before it was copied. A Call from before `clear` is always refused.
- **Chains that recorded exactly the same can't be told apart, and nor can two sendings of one block.** If you need to, pass a call a value that differs, such as a request id.

The formats are described at the top of block.stet and reply_format.stet. They allow 65,535 methods, 65,535 fields in a record, 65,535 bytes in a field, 65,535 wires, waits and watches in a call, and blocks of just under 4 GiB.

## Waiting and recovering
A call can wait for earlier calls. It then depends on each, just as if it had a wire from it, though no value passes. A call can also watch earlier calls, which makes it a recovery call, for when any of those fails or is skipped. Watching isn't depending. Any method can do either, with no change to the service or its handlers.

This is from demo/, which you can build with `stet build demo/main.stet -o tmp/demo`.

```stet
// Holding stock returns nothing to wire, so the charge waits for it.
held = chain.call(shop.hold_stock, [order])
charged = chain.call(shop.charge, [order, total, :u64(card)], waits_for: [held])
shipped = chain.call(shop.ship, [charged.field(shop.receipt)])

// If nothing is shipped, undo the charge and the hold, but only those that happened.
refunded = chain.call(shop.refund, [charged.field(shop.receipt)], watches: [shipped])
released = chain.call(shop.release_stock, [order], waits_for: [held], watches: [shipped])
```

Calls take their turns in order, and the first of these that applies decides how one ends:
1. It's `:skipped` if a call that it depends on failed or was skipped. It names the earliest failure that it depends on.
2. It's `:not_needed` if a call that it depends on was not needed.
3. It's `:not_needed` if it's a recovery call, and none of the calls that it watches failed or was skipped.
4. Otherwise it runs, once.

A call that's not needed never reaches the handler, and `get` fails with `:not_needed`. A recovery call that runs is like any other: it can fail, and be requested, wired from, waited for or watched.

- **Nothing recovers if the receiver itself dies,** or if a handler panics. The calls that ran stay done, the later ones never run, and there's no reply.
- **A skip sets off a watch too, so make a recovery call depend on what it needs.** The release above waits for the hold, or it would release stock that was never held. A charge to a second card should wait for the hold as well as watch the first charge.
- **Mistakes fail as you record them,** and leave the chain as it was. A Call that the chain doesn't have is `:unknown_wait(position)` or `:unknown_watch(position)`, and an empty `watches` is `:nothing_to_watch`.
- **Don't depend on all that you watch.** Whatever set such a call off would also skip it. So recording fails with `:can_never_run` if each watched call is also one that it waits for or has a wire from.
- **That check doesn't look through other calls.** A refund that has a wire from the charge, and only watches the opening of the order that was charged, is accepted, though it can never run.

## When the receiver runs out of time
**Recovery calls share the receiver's deadline and its cancellation,** since `run` calls every handler in your task. So a timeout that fails a shipment also cuts short the refund that it calls for, and the customer stays charged. Only the receiver knows which methods deserve more time. Give it to them in the handler that you pass to `run`, with `import tasks`:

```stet
// A refund gets two seconds of its own, even if the receiver is out of time or was canceled.
fn handle_with_time_to_refund(edit frame: Frame) fails Failure {
  if frame.method == shop.refund {
    tasks.uncanceled(2s, () => handle(edit frame))
  } else {
    handle(edit frame)
  }
}
```

Each refund can then keep `run` waiting for that long past its deadline, so keep the time short.

## What a failed call was given
Ask the reply, with the same Argument that the handler reads. It's the same for a value or a wire, shared or copied, and for a recovery call. The failed call needn't have been requested. This is from demo/ too.

```stet
if reply.outcome(charged) == :failed(shop.declined) {
  number = reply.argument(charged, shop.charged_order)
  amount = reply.argument(charged, shop.charged_amount)
  Console.print("  the charge of {amount} cents for order {number} was declined")
}
```

- **Request the calls that its wires come from,** as the demo does with `chain.request(opened)`. A wired argument is a field of an earlier result, and only requested results come back. If that one wasn't, asking fails with `:unrequested_source(source_call)`. The call's other arguments can still be read.
- **Only a failed call can be asked.** The others fail with `:done`, `:skipped(failed_call)` or `:not_needed`.
- **A Reply keeps giving the same values** after its chain records more or is cleared, since it has its own copy of what it needs.
- **Nothing more is sent.** A reply has no arguments in it, even if calls fail.

## Speed
By bench/main.stet, recording, packing, checking, running and reading a chain of four calls takes 0.36 to 0.43 µs in all, and a chain of a million takes 65 to 95 ms. The checksums take about 0.08 µs and 7 ms of those times, and over a quarter goes to telling blocks and Calls apart. The time is in proportion to the block's size.

`read_reply` packs the block again to hash it, so it briefly needs that much more memory. Once its lists have grown, the package allocates only twice for each visit, both times to read the reply, unless a call fails. A block of the largest size, with 46 million calls of two wires each, took 8 s and 11 GB. One with 537 million waits and watches took 11 to 20 s and 17 GB, by slow/largest.stet.

If calls fail, `read_reply` goes through the chain once more, and copies their values and wires into three more lists. That adds about 25 ns to a chain of four with one failure. slow/most_failures.stet sends two blocks of the largest size, with 62 million failed calls and with 477 million wires into failed calls, and the two took 33 s and 16 GB.

## What's proved
For any block, whoever laid it out:
- **The receiver accepts exactly the valid blocks,** as terms/blocks.stet defines them. In those, the checksum is right, each wire, wait and watch names an earlier call, and a wire only joins fields that were declared with the same Type. A refused block runs no call, and is left as it was.
- **A call runs only once all its inputs exist and all that it waits for has succeeded, and at most once.** Calls take their turns in order, and end by the four rules above. A call fails exactly when its handler does, and with the same code.
- **A failure skips exactly the calls that depend on it,** directly or through others.
- **A recovery call runs exactly when a call that it watches failed or was skipped, and every call that it depends on succeeded.** None runs unless some earlier call has failed. Only a recovery call, or a call that depends on one, is ever not needed.
- **Sharing changes no answer.** A handler finds each wired argument as its source's handler left it, the other arguments as they were sent, and a result of zeros. Nothing that it sets changes its arguments or another call's result.
- **Only requested results are in the reply.** It has a header, how each call ended, the results of the requested calls that succeeded, a checksum of those, and nothing else.
- **A block that has run leaves its list empty,** however its calls ended, and running that list again calls no handler.

For any chain:
- **A name finds the method or the field that was declared with it.**
- **A call is only recorded if it has no mistake.** Its inputs match the method's arguments in count and type, its wires, waits and watches name calls that the chain has, and its `watches` isn't an empty list, or one of only calls that it waits for or has a wire from.
- **A recovery call fails as `:can_never_run` exactly when it waits for or has a wire from each call that it watches,** and has no other mistake, whatever its size. By the four rules, such a call would never run.
- **A call with no mistake is only refused for its size,** if it has more than 65,535 wires, waits and watches, or wouldn't fit in the block with nothing shared. Any refused call leaves the chain as it was.
- **A packed chain is always a valid block,** with the calls, wires, waits, watches, values and requests that were recorded. A number such as `:i32(-2)` is read from its bytes as that same number.
- **A chain keeps its Calls until it's cleared,** whatever else it records or requests. A Reply has exactly the Calls that its chain had when it read it.
- **A Call from before `clear` is never taken for a later one,** by the chain or by a reply that it then reads.

If a chain's block and the reply to it both arrive intact, and the chain hasn't changed:
- **The chain accepts the reply.** If the block was refused, the chain reads that same refusal.
- **`outcome` says how a call really ended,** and names the earliest failure behind a skip.
- **`get` returns what the handler left in the field,** exactly when the call was requested and succeeded. Otherwise it gives the true reason.
- **`argument` returns what the handler was given,** exactly when the call failed and that argument isn't wired from an unrequested result. Otherwise it gives the true reason, which names that source, or the same failure as `outcome` does.

For any bytes at all:
- **A chain only accepts a reply or a refusal that has a right checksum, and the hash of the block that it would pack now.** One with another block's hash fails as `:other_block`, and only a well-formed refusal is read as `:refused`.
- **In any reply that a chain accepts, the outcomes keep the four rules.**
- **Neither side can be made to panic or loop forever,** as long as memory lasts. That covers checking a block, running it, reading a reply, and looking up its outcomes, fields and arguments. Packing can't panic either.

`visit` and `visit_and_ask` in proved.stet join these into claims about a whole visit. terms/ defines the claims' terms, and proofs/ only has their reasons.

### Where the proofs stop
- **A checksum is a 64-bit hash,** which catches accidents and not forgeries. It's proved that nothing runs or is read unless the checksum is right. That damage makes it wrong is only tested, and like any such hash it can miss about one time in 2^64.
- **Your handler.** Running is proved for a stand-in that reads any of its arguments' bytes, sets any of its result's, and succeeds or fails as it likes. A Frame offers no more than that, since `set` is proved to change nothing outside the result. The proofs don't cover a handler that panics, or one that swaps its Frame for another, which can send its caller another block's results.
- **Raws of every size.** A field's bytes are proved to reach the right place, whatever its size. Turning them into a value and back is proved for each kind of number, but for only a few sizes of Raw. That a reply and a handler make the same Raw of them is proved for one size.
- **Blocks, Calls and services are told apart by 64-bit hashes,** which catch accidents and not forgeries. The proofs take both sides, and their fields, to come from the same Service. To them, a chain "has" any Call of its service with the right position, method and hash, if both chains were cleared equally often. That different things get different hashes is only tested.

## What's only tested
- That services which differ in a name, a kind or an order have different fingerprints.
- That a block, a reply or a refusal that changed on its way is refused, and why. That's tested on every bit of a checkout's, and on random accidents to random chains'.
- That different blocks have different hashes, and that two chains which recorded the same pack the same block.
- That a chain doesn't have the Call of another that differs in a method, a value, a wire, a wait or a watch up to that call.
- That a `:bytes` input is read as a Raw of those same bytes.
- That sharing happens at all, and picks the result that saves the most.
- Which fault a refusal names.
- That the last version's block is refused, and its reply and its refusal are malformed. That's tested on one checkout, against bytes that were kept from that version.
- That a list which has run keeps its memory.
- That a refund shares the receiver's deadline and its cancellation, and outlasts both with the handler above.
- That a Reply gives the same arguments after its chain changes.
- That a reply is refused if it has bytes left over, or a wrong mark for a call.
- That a service is refused only if it repeats a name, or has too many methods or fields.
- That building a service and recording a call don't panic, even at the format's limits.

The tests also compare random chains, and random layouts of them, with a plain version that makes each call separately.

## What's checked at run time
It panics to use a method with another service, a field or an argument with another method, or a Call that the chain or the reply doesn't have. A wire, a wait or a watch that names such a Call fails instead. A Frame checks that each field is inside its record.
