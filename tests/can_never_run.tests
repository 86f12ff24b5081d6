// Recovery calls that could never run.
import chained { Chain }
import random
import ./helpers/driver
import ./helpers/messages
import ./helpers/model { Ending }
import ./helpers/scripts { Script, Shape, Step }
import ./helpers/shop { charge, open, refund, ship }

// This customer's shipment fails.
const unlucky: u32 = 4

test "a refund that depends on all that it watches can't be recorded" {
  var chain = Chain(shop.service)
  [_, charged, shipped] = shop.open_charge_and_ship(edit chain, unlucky)
  receipt = charged.field(shop.receipt)
  before = chain.pack()
  expect chain.call(refund, [receipt], [shipped], watches: [shipped]) fails :can_never_run
  expect chain.call(refund, [receipt], watches: [charged]) fails :can_never_run
  expect chain.call(refund, [receipt], [shipped], watches: [
    shipped,
    charged,
    shipped,
  ]) fails :can_never_run
  expect chain.pack() == before
}

test "a watch on a Call that the chain doesn't have is the earlier mistake" {
  var chain = Chain(shop.service), other = Chain(shop.service)
  [_, charged, shipped] = shop.open_charge_and_ship(edit chain, unlucky)
  watched = [shipped, other.call(open, [:u32(1)])]
  expect chain.call(refund, [charged.field(shop.receipt)], [shipped], watched) fails :unknown_watch(
    1
  )
}

test "a refund is recorded if it watches one call that it doesn't depend on directly" {
  var chain = Chain(shop.service)
  [opened, charged, shipped] = shop.open_charge_and_ship(edit chain, unlucky)
  receipt = charged.field(shop.receipt)

  // What this one waits for has no bearing on the next.
  expect chain.call(refund, [receipt], [opened, shipped], watches: [shipped]) fails :can_never_run
  needed = chain.call(refund, [receipt], watches: [charged, shipped])
  spare = chain.call(refund, [receipt], watches: [opened])
  chain.request(needed)
  visit = shop.send(chain.pack())
  expect visit.outcomes(chain, [needed, spare]) == [:done, :not_needed]
  expect chain.read_reply(visit.reply).get(needed, shop.credit_note) == 6104
}

test "a call can wait for and watch thirty thousand others, unless it waits for them all" {
  var chain = Chain(shop.service)
  opens = List.filled_by(30_000, _ => chain.call(open, [:u32(1)]))
  expect chain.call(ship, [:u32(1101)], opens, opens.reversed()) fails :can_never_run
  expect chain.call(ship, [:u32(1101)], List.filled(65_535, opens[0]), [
    opens[0],
  ]) fails :can_never_run

  shipped = chain.call(ship, [:u32(1101)], opens[1..], opens.reversed())
  expect shop.send(chain.pack()).outcomes(chain, [shipped]) == [:not_needed]
}

test "a receiver takes such a refund from another sender, and skips it" {
  var chain = Chain(shop.service)
  [opened, charged, shipped] = shop.open_charge_and_ship(edit chain, unlucky)
  refunded = chain.call(refund, [charged.field(shop.receipt)], [shipped], watches: [opened])

  // The fifth wire is the watch, which this moves to the shipment.
  var block = chain.pack()
  at = 24 + 4 * 13 + 4 * 8
  expect block.load_le64(at) == 0xffff_0001_0000_0000
  block.store_le32(at, shipped.index)

  visit = shop.send(messages.resealed(block))
  expect visit.handled == [open, charge, ship]
  bytes = messages.readdressed(visit.reply, chain)
  expect chain.read_reply(bytes).outcome(refunded) == :skipped(shipped)
}

// Whether the last step runs for some choice of which of the others fail.
fn could_run(script: Script) -> Bool {
  count = script.steps.size - 1
  for failures in 0..1 << count {
    endings = List.filled_by(count, i => if ((failures >> i) & 1) == 1 {
      Ending.failed(1)
    } else {
      Ending.done(none)
    })

    if model.ending_without_running(script, endings) is none { return true }
  }

  false
}

test "a call that follows unrelated ones is recorded exactly if it could ever run" (seed: Int) {
  var rng = random.new(seed)
  shape = Shape { arguments: [:medium, :empty], result: [:medium, :empty] }
  source = Step { method: 0, inputs: [:value([0, 0, 0, 0]), :value([])], is_requested: false }
  sources = Script { shapes: [shape], steps: List.filled(1 + rng.below(4), source) }
  service = driver.service_for(sources.shapes)
  for _ in 0..20 {
    var script = copy sources, chain = Chain(service)
    script.steps.push(Step {
      ..source,
      inputs: scripts.random_inputs(edit rng, sources, shape.arguments),
      waits: scripts.random_calls(edit rng, sources.steps.size),
      watches: scripts.random_calls(edit rng, sources.steps.size),
    })

    if could_run(script) {
      expect driver.record(service, script, edit chain) succeeds
    } else {
      expect driver.record(service, script, edit chain) fails :can_never_run
    }
  }
}
