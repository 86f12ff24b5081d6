// Recovery calls that could never run.
import chained { Call, Chain }
import random
import ./model { Ending, Script, Shape, Step }
import ./shop { charge, open, refund, ship }

// Records customer 4's checkout up to its shipment, which fails.
fn open_charge_and_ship(edit chain: Chain) -> [Call; 3] {
  opened = chain.call(open, [:u32(4)])
  charged = chain.call(charge, [opened.field(shop.order), :u32(1)])
  [opened, charged, chain.call(ship, [charged.field(shop.receipt)])]
}

test "a refund that depends on all that it watches can't be recorded" {
  var chain = Chain(shop.service)
  [_, charged, shipped] = open_charge_and_ship(edit chain)
  receipt = charged.field(shop.receipt)
  before = chain.pack()
  expect chain.call(refund, [receipt], [shipped], watches: [shipped]) fails _
  expect chain.call(refund, [receipt], watches: [charged]) fails _
  expect chain.call(refund, [receipt], [shipped], watches: [shipped, charged, shipped]) fails _
  expect chain.pack() == before
}

// Whether the last step runs for some choice of which of the others fail.
fn could_run(script: Script) -> Bool {
  count = script.steps.size - 1
  for failures in 0..1 << count {
    endings = List.filled_by(count, i => if ((failures >> i) & 1) == 1 {
      Ending.failed(1)
    } else {
      Ending.done(none)
    })

    if model.ending_without_running(script, endings) is none { return true }
  }

  false
}

test "a call that follows unrelated ones is recorded exactly if it could ever run" (seed: Int) {
  var rng = random.new(seed)
  shape = Shape { arguments: [:medium, :empty], result: [:medium, :empty] }
  source = Step { method: 0, inputs: [:value([0, 0, 0, 0]), :value([])], is_requested: false }
  sources = Script { shapes: [shape], steps: List.filled(1 + rng.below(4), source) }
  service = model.service_for(sources.shapes)
  for _ in 0..20 {
    var script = copy sources, chain = Chain(service)
    script.steps.push(Step {
      ..source,
      inputs: model.random_inputs(edit rng, sources, shape.arguments),
      waits: model.random_calls(edit rng, sources.steps.size),
      watches: model.random_calls(edit rng, sources.steps.size),
    })

    if could_run(script) {
      expect model.record(service, script, edit chain) succeeds
    } else {
      expect model.record(service, script, edit chain) fails _
    }
  }
}
