// Times each stage of a visit, with handlers that do next to nothing.
import chained { Chain, Failure, Frame, Receiver, Service, Signature, Type }
import extra/timing

const number = Type { name: "Number", kind: :u64 }
const pair: List<(Text, Type)> = [("a", number), ("b", number)]
const service = Service([Signature { name: "step", arguments: pair, result: pair }])
const step = service.method("step")
const given_a = service.argument<u64>(step, "a")
const given_b = service.argument<u64>(step, "b")
const a = service.output<u64>(step, "a")
const b = service.output<u64>(step, "b")

// Each call takes the last one's two fields in order, so both are shared, or takes its first field
// twice, so one is copied.
type Wiring = in_order | repeated

fn record(edit chain: Chain, call_count: Int, wiring: Wiring) -> chained.Call {
  chain.clear()
  var last = chain.call(step, [:u64(1), :u64(2)])
  for _ in 1..call_count {
    last = match wiring {
      :in_order => chain.call(step, [last.field(a), last.field(b)])
      :repeated => chain.call(step, [last.field(a), last.field(a)])
    }
  }

  chain.request(last)
  last
}

fn handle(edit frame: Frame) fails Failure {
  frame.set(a, frame.get(given_b) +% 1)
  frame.set(b, frame.get(given_a) +% frame.get(given_b))
}

fn time_stages(call_count: Int, wiring: Wiring) {
  var chain = Chain(service), receiver = Receiver(service), block = List<u8>(), bytes = List<u8>()
  var last = record(edit chain, call_count, wiring)
  packed = chain.pack()
  chain.pack_into(edit block)
  receiver.run(edit block, edit bytes, handle)

  counts = timing.inputs([call_count])
  report = timing.run(timing.Options { rounds: 20 }, (edit bench) => {
    bench.time("record", counts, count => {
      last = record(edit chain, count, wiring)
      last.index
    })

    bench.time("pack", counts, _ => {
      chain.pack_into(edit block)
      block.size
    })

    // A block only runs once, so each run gets a new copy, as it would from a socket.
    bench.time("copy, check and run", counts, _ => {
      block.clear()
      block.extend(packed)
      receiver.run(edit block, edit bytes, handle)
      bytes.size
    })

    bench.time("read the reply", counts, _ => chain.read_reply(bytes).get(last, b))
  })

  Console.print("{call_count} calls, with {wiring} wires, in {packed.size} bytes")
  Console.print(report.text())
}

fn main() {
  for call_count in [4, 1_000_000] {
    for wiring in Wiring.all { time_stages(call_count, wiring) }
  }
}
