// Sends two blocks of nearly 4 GiB, in which each call but the first fails, and reads back what
// each was given. One has many small calls, and the other has as many wires as can be. It needs
// about 16 GB. Build it with `stet build slow/most_failures.stet -o tmp/most_failures`.
import chained { Call, Chain, Failure, Input, Receiver, Service, Signature, Type }

const number = Type { name: "Number", kind: :u64 }
const byte = Type { name: "Byte", kind: :u8 }
const source = Signature { name: "source", result: [("a", number), ("b", byte), ("c", number)] }

// The source returns 7, 9 and 0, and any other method fails.
fn send(service: Service, chain: Chain) -> List<u8> {
  var receiver = Receiver(service), block = chain.pack(), reply = List<u8>()
  method = service.method("source")
  receiver.run(edit block, edit reply, (edit frame) => {
    if frame.method != method { fail Failure { code: 1 } }
    frame.set(service.output<u64>(method, "a"), 7)
    frame.set(service.output<u8>(method, "b"), 9)
  })

  reply
}

fn fail_small_calls() {
  service = Service([
    source,
    Signature {
      name: "small",
      arguments: [("c", number), ("serial", number), ("a", number)],
      result: [("a", number), ("b", number)],
    },
  ])

  (method, small) = (service.method("source"), service.method("small"))
  (a, c) = (service.output<u64>(method, "a"), service.output<u64>(method, "c"))
  (serial, small_a) = (service.argument<u64>(small, "serial"), service.argument<u64>(small, "a"))
  var chain = Chain(service), calls = List<Call>()
  first = chain.call(method, [])
  chain.request(first)
  loop {
    inputs: [Input; 3] = [first.field(c), :u64(u64(calls.size)), first.field(a)]
    calls.push(chain.call(small, inputs) catch :too_large { break })
  }

  bytes = send(service, chain)
  reply = chain.read_reply(bytes)
  for index, call in calls {
    if reply.argument(call, serial) != index or reply.argument(call, small_a) != 7 {
      panic("each call should give its own arguments")
    }
  }

  Console.print("{calls.size} small calls failed, in a block of {chain.block_size} bytes")
}

fn fail_widest_calls() {
  service = Service([
    source,
    Signature { name: "widest", arguments: List.filled_by(0xffff, i => ("{i}", byte)) },
  ])
  (method, widest) = (service.method("source"), service.method("widest"))
  (b, last_byte) = (service.output<u8>(method, "b"), service.argument<u8>(widest, "65534"))
  var chain = Chain(service), calls = List<Call>()
  first = chain.call(method, [])
  chain.request(first)
  inputs = List.filled(0xffff, first.field(b))
  loop {
    calls.push(chain.call(widest, inputs) catch :too_large { break })
  }

  bytes = send(service, chain)
  reply = chain.read_reply(bytes)
  if calls.any(call => reply.argument(call, last_byte) != 9) {
    panic("each call should give its last argument")
  }

  Console.print("{calls.size} of the widest calls failed, in a block of {chain.block_size} bytes")
}

fn main() {
  fail_small_calls()
  fail_widest_calls()
}
