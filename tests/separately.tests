// Random chains, compared with the plain model.
import chained { Chain, Receiver }
import random
import ./helpers/driver
import ./helpers/model
import ./helpers/scripts { Script }

test "a chain gives the same answers as making its calls separately" (seed: Int) {
  var rng = random.new(seed)
  for max_steps in [3, 6, 12, 40] {
    script = scripts.random_script(edit rng, max_steps)
    service = driver.service_for(script.shapes)
    var chain = Chain(service), receiver = Receiver(service)
    _ = driver.record(service, script, edit chain)
    expect driver.run_block(service, script, edit receiver, chain.pack())
      == model.call_separately(script)

    // A shorter chain follows, so that anything left over from the first would show.
    shorter = Script { ..script, steps: script.steps[..script.steps.size / 2].list() }
    chain.clear()
    _ = driver.record(service, shorter, edit chain)
    expect driver.run_block(service, shorter, edit receiver, chain.pack())
      == model.call_separately(shorter)
  }
}
