# chained
Packs several dependent calls into one message block, wiring fields of earlier results into the arguments of later ones. The receiver checks the block, runs it in place, and sends back how each call ended, with only the results that were requested. The package makes and reads bytes, and you carry them by whatever socket or pipe you have.

Add it with `stet add DIR local/chained`, where DIR is this folder.

```stet
import local/chained { Chain, Failure, Frame, Receiver, Service, Signature, Type }

// Both sides declare the same service. As these are constants, a wrong name stops the build.
const order_id = Type { name: "OrderId", kind: :u64 }
const cents = Type { name: "Cents", kind: :u32 }
const shop = Service([
  Signature { name: "open", result: [("order", order_id)] },
  Signature {
    name: "price",
    arguments: [("order", order_id), ("tip", cents)],
    result: [("total", cents)],
  },
])

const open = shop.method("open")
const price = shop.method("price")
const order = shop.output<u64>(open, "order")
const tip = shop.argument<u32>(price, "tip")
const total = shop.output<u32>(price, "total")

fn handle(edit frame: Frame) fails Failure {
  if frame.method == open {
    frame.set(order, 17)
  } else {
    if frame.get(tip) > 10_000 { fail Failure { code: 400 } }
    frame.set(total, 2500 + frame.get(tip))
  }
}

fn main() {
  // The caller records the chain, using an order that doesn't exist yet.
  var chain = Chain(shop)
  opened = chain.call(open, [])
  priced = chain.call(price, [opened.field(order), :u32(300)])
  chain.request(priced)
  var block = chain.pack()

  // The receiver runs it. There's a reply to send even if the block is refused.
  var receiver = Receiver(shop), reply = List<u8>()
  receiver.run(edit block, edit reply, handle) catch refusal { Log.line("{refusal}") }

  // The caller reads the reply, and prints 2800.
  Console.print("{chain.read_reply(reply).get(priced, total)}")
}
```

demo/ has a longer checkout, in which a charge fails. Build it with `stet build demo/main.stet -o tmp/demo`.

| Call | What it does |
|-|-|
| `chain.call(method, inputs)` | Records a call. Each input is a value, such as `:u32(300)`, or a wire, `call.field(output)`. It fails if a type doesn't match. |
| `chain.request(call)` | Asks for a call's result. The others still run. |
| `chain.pack()` | Returns the block. `pack_into` and `clear` reuse memory. |
| `receiver.run(block, reply, handle)` | Checks the whole block, and then runs its calls in order. Keep the Receiver to reuse its memory. |
| `chain.read_reply(bytes)` | Checks a reply against the chain. It fails with `:refused` if no call ran. |
| `reply.outcome(call)` | Returns `:done`, `:failed(code)` or `:skipped(failed_call)`. |
| `reply.get(call, output)` | Reads a field of a requested result, or fails with the reason that there's none. |

A field's kind is `:u8`, `:u16`, `:u32`, `:u64`, `:i32`, `:i64` (read as an Int), `:f64`, or `:bytes(n)` (read as a `Raw<n>`). A wire needs the same kind and the same type name at both ends.

- **Sharing needs no setup.** If neighboring arguments are wired to neighboring fields of one result, they lie on that result's bytes, and nothing is copied. sharing.stet has the exact rule. Other wires are copied just before their call runs.
- **A chain isn't a transaction.** Calls that succeeded stay done when a later one fails, and a block that's sent twice runs twice.
- **A handler should check its arguments as it would for a lone call,** since a sender can put any value in place of a wire.
- **Matching replies to blocks is your transport's job.** Two chains of the same shape would accept each other's replies.

The formats are described at the top of block.stet and reply.stet. They allow 65,535 methods, 65,535 fields in a record, 65,535 bytes in a field, and blocks of just under 4 GiB.

## Speed
By bench/main.stet, recording, packing, checking, running and reading a chain of four calls takes about 0.3 µs in all, and a chain of a million takes about 0.1 s. Once its lists have grown, the package allocates only once for each visit, to read the reply. The largest block, with 46 million calls, took 4.5 s and 8 GB.

## What's proved
- No bytes can make the receiver's check of a block panic or loop forever.
- In any block that passes that check, each wire comes from an earlier call, and joins two fields of the same type.
- A refused block runs no call, and is left as it was. This is proved for the handlers in this project.
- A chain records a call only if its inputs match the method's arguments in count and type, and refuses such a call only as too large. A refused call leaves the chain as it was.

These proofs compare types by the numbers that a Service gives them. That numbering is only tested, and so is that good blocks pass the check.

## What's only tested
- Calls run only once their inputs exist, a failure skips exactly the calls that depend on it, only requested results come back, and sharing changes no answer. Random chains are compared with a plain version that makes each call separately.
- The same holds for layouts that another sender chose, and those are refused exactly when two values would overwrite each other.
- Packing, the choice of what to share, and reading replies, including that damaged blocks and replies cause no panic.

## What's checked at run time
Using a method with another service, or a field with another method, panics. The positions that a block's calls read and write keep their bounds checks.
