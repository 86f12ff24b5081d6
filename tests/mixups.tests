// Chains that are nearly the same, and are handed each other's things.
import chained { Chain, Service, Signature, Type }
import random
import ./helpers/delivery { do_nothing }
import ./helpers/driver
import ./helpers/scripts { Script, Step }

// Returns a random script, and others that each differ from an earlier one in at most one step.
fn similar_scripts(seed: Int) -> List<Script> {
  var rng = random.new(seed)
  var first = scripts.random_script(edit rng, 6)

  // Each method gets a twin of the same shape, so that a step can differ in its method alone.
  first.shapes = first.shapes + first.shapes
  var similar: List<Script> = [first]
  for _ in 0..10 {
    similar.push(scripts.recordable(varied(edit rng, similar[rng.below(similar.size)])))
  }

  similar
}

type Variation =
  | nothing
  | method
  | bit
  | source
  | zeros
  | order
  | request
  | length
  | waits
  | watches
  | role

fn varied(edit rng: random.Rng, take script: Script) -> Script {
  if script.steps.is_empty() { return script }
  index = rng.below(script.steps.size)
  earlier = Script { ..script, steps: script.steps[..index].list() }
  units = script.shapes[script.steps[index].method].arguments
  (at, other) = (rng.below(max(units.size, 1)), rng.below(max(units.size, 1)))
  edit step = script.steps[index]
  match Variation.all[rng.below(Variation.all.size)] {
    :nothing => {}
    :method => step.method = (step.method + earlier.shapes.size / 2) % earlier.shapes.size
    :request => step.is_requested = not step.is_requested
    :length => return earlier
    :waits => step.waits = scripts.random_calls(edit rng, index)
    :watches => step.watches = scripts.random_calls(edit rng, index)
    :role => if step.waits.pop() is some(call) { step.watches.insert(0, call) }
    _ if units.is_empty() => {}
    :bit => if edit step.inputs[at] is :value(bytes) and not bytes.is_empty() {
      bytes[rng.below(bytes.size)] ^= u8(1 << rng.below(8))
    }
    :source => step.inputs[at] = scripts.random_inputs(edit rng, earlier, units)[at]
    :zeros => step.inputs[at] = :value(List.filled(units[at].size, u8(0)))  // As a wire is packed.
    :order => if units[at] == units[other] { step.inputs.swap(at, other) }
  }

  script
}

test "a chain reads a reply or a refusal exactly if it recorded the same as the sender" (
  seed: Int,
) {
  similar = similar_scripts(seed)
  service = driver.service_for(similar[0].shapes)
  stranger = Service([Signature { name: "stranger" }])
  var reader = Chain(service)
  for sent in similar {
    var sender = Chain(service)
    _ = driver.record(service, sent, edit sender)
    reply = delivery.send(sender.pack(), service, do_nothing).reply
    refusal = delivery.send(sender.pack(), stranger, do_nothing).reply
    for script in similar {
      reader.clear()
      _ = driver.record(service, script, edit reader)
      if script == sent {
        expect reader.read_reply(reply) succeeds
        expect reader.read_reply(refusal) fails :refused(why) and why.fault == :other_service
      } else {
        expect reader.read_reply(reply) fails :other_block
        expect reader.read_reply(refusal) fails :other_block
      }
    }
  }
}

// The first `count` steps, or all if there are fewer, without their requests.
fn first_calls(script: Script, count: Int) -> List<Step> {
  script.steps.first_items(count).map(step => Step { ..step, is_requested: false })
}

test "a chain and its reply have a Call exactly if the same was recorded up to that call" (
  seed: Int,
) {
  similar = similar_scripts(seed)
  service = driver.service_for(similar[0].shapes)
  for script in similar {
    var chain = Chain(service)
    _ = driver.record(service, script, edit chain)
    bytes = delivery.send(chain.pack(), service, do_nothing).reply
    reply = chain.read_reply(bytes)
    for other_script in similar {
      var other = Chain(service)
      for index, call in driver.record(service, other_script, edit other) {
        is_same = first_calls(script, index + 1) == first_calls(other_script, index + 1)
        expect chain.has(call) == is_same and reply.has(call) == is_same
      }
    }
  }
}

test "0.0 and -0.0 make different Calls and different blocks" {
  grams = Type { name: "Grams", kind: :f64 }
  scales = Service([Signature { name: "weigh", arguments: [("weight", grams)] }])
  weigh = scales.method("weigh")
  var first = Chain(scales), second = Chain(scales)
  (zero, negative_zero) = (first.call(weigh, [:f64(0.0)]), second.call(weigh, [:f64(-0.0)]))
  expect not first.has(negative_zero) and not second.has(zero)

  bytes = delivery.send(first.pack(), scales, do_nothing).reply
  expect first.read_reply(bytes).outcome(zero) == :done
  expect second.read_reply(bytes) fails :other_block
}
