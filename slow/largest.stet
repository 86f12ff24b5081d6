// Sends a block of nearly 4 GiB, in which each call after the first two has as many waits and
// watches as it may. It needs about 17 GB. Build it with
// `stet build slow/largest.stet -o tmp/largest`.
import chained { Call, Chain, Failure, Receiver, Service, Signature }

const service = Service([Signature { name: "good" }, Signature { name: "bad" }])
const good = service.method("good")
const bad = service.method("bad")

fn send(chain: Chain) -> List<u8> {
  var receiver = Receiver(service), block = chain.pack(), reply = List<u8>()
  receiver.run(edit block, edit reply, (edit frame) => {
    if frame.method == bad { fail Failure { code: 1 } }
  })

  reply
}

fn main() {
  var chain = Chain(service), recoveries = List<Call>()
  (done, failed) = (chain.call(good, []), chain.call(bad, []))

  // Only the last watch sets a call off, so none can be decided early.
  (waits, watched) = (List.filled(32_767, done), List.filled(32_767, done) + [failed])
  loop {
    recoveries.push(chain.call(good, [], waits, watched) catch :too_large { break })
  }

  bytes = send(chain)
  reply = chain.read_reply(bytes)
  if recoveries.size != 8191 or recoveries.any(call => reply.outcome(call) != :done) {
    panic("each recovery call that fits should have run")
  }

  Console.print("{recoveries.size} recovery calls ran, in a block of {chain.block_size} bytes")
}
