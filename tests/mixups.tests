// Chains that are nearly the same, as a checkout service's are, and are handed each other's things.
import chained { Call, Chain, Service, Signature, Type }
import random
import ./helpers/delivery { do_nothing }
import ./helpers/driver
import ./helpers/scripts { Script, Step }
import ./helpers/shop { charge, open, order, pay, receipt }

test "two checkouts don't read each other's replies, and can still read their own" {
  var first = Chain(shop.service), second = Chain(shop.service)
  paid = pay(edit first, customer: 1, card: 1)
  declined = pay(edit second, customer: 1, card: 2)
  (first_bytes, second_bytes) = (shop.send(first.pack()).reply, shop.send(second.pack()).reply)
  expect second.read_reply(first_bytes) fails :other_block
  expect first.read_reply(second_bytes) fails :other_block

  expect first.read_reply(first_bytes).get(paid, receipt) == 1101
  expect second.read_reply(second_bytes).outcome(declined) == :failed(402)
}

test "a request after packing makes it another block" {
  var chain = Chain(shop.service)
  [opened, charged] = shop.open_and_charge(edit chain, customer: 2, card: 2)
  early = shop.send(chain.pack()).reply
  chain.request(opened)
  expect chain.read_reply(early) fails :other_block

  bytes = shop.send(chain.pack()).reply
  reply = chain.read_reply(bytes)
  expect reply.get(opened, order) == 102 and reply.outcome(charged) == :failed(402)
}

test "a slow reply isn't read as the next customer's" {
  var chain = Chain(shop.service)
  _ = pay(edit chain, customer: 1)
  slow = shop.send(chain.pack()).reply
  chain.clear()
  _ = pay(edit chain, customer: 2)
  expect chain.read_reply(slow) fails :other_block
}

test "any chain that has the same calls and requests reads the reply" {
  var chain = Chain(shop.service), fresh = Chain(shop.service)
  charged = pay(edit chain, customer: 1)
  bytes = shop.send(chain.pack()).reply
  chain.request(charged)
  expect chain.call(open, [:u64(1)]) fails :wrong_type(0)
  expect chain.read_reply(bytes).get(charged, receipt) == 1101

  charged_again = pay(edit fresh, customer: 1)
  expect fresh.read_reply(bytes).get(charged_again, receipt) == 1101
}

test "only the checkout that was refused is told that nothing ran" {
  var first = Chain(shop.service), third = Chain(shop.service)
  _ = pay(edit first, customer: 1)
  _ = pay(edit third, customer: 3)
  bytes = shop.send(first.pack(), to: shop.newer).reply
  expect first.read_reply(bytes) fails :refused(refusal) and refusal.fault == :other_service
  expect third.read_reply(bytes) fails :other_block
}

test "one customer's order can't be wired into another's charge" {
  var first = Chain(shop.service), third = Chain(shop.service)
  foreign = first.call(open, [:u32(1)])
  _ = third.call(open, [:u32(3)])
  before = copy third
  expect third.call(charge, [foreign.field(order), :u32(1)]) fails :unknown_source(0)
  expect third.pack() == before.pack()
}

test "a charge isn't another checkout's, though it has the same method and the same wire" {
  var first = Chain(shop.service), third = Chain(shop.service)
  (first_charge, third_charge) = (pay(edit first, customer: 1), pay(edit third, customer: 3))
  (first_bytes, third_bytes) = (shop.send(first.pack()).reply, shop.send(third.pack()).reply)
  (first_reply, third_reply) = (first.read_reply(first_bytes), third.read_reply(third_bytes))
  expect first.has(first_charge) and first_reply.has(first_charge)
  expect not first.has(third_charge) and not first_reply.has(third_charge)
  expect not third.has(first_charge) and not third_reply.has(first_charge)
}

fn receipt_for(take chain: Chain, opened: Call) -> u32 {
  charged = chain.call(charge, [opened.field(order), :u32(1)])
  chain.request(charged)
  bytes = shop.send(chain.pack()).reply
  chain.read_reply(bytes).get(charged, receipt)
}

test "a copy shares the Calls from before it was copied, and no later ones" {
  var original = Chain(shop.service)
  opened = original.call(open, [:u32(1)])
  var copied = copy original
  (third, fourth) = (original.call(open, [:u32(3)]), copied.call(open, [:u32(4)]))
  expect not original.has(fourth) and not copied.has(third)
  expect receipt_for(original, opened) == 1101 and receipt_for(copied, opened) == 1101
}

// Returns a random script, and others that each differ from an earlier one in at most one step.
fn similar_scripts(seed: Int) -> List<Script> {
  var rng = random.new(seed)
  var first = scripts.random_script(edit rng, 6)

  // Each method gets a twin of the same shape, so that a step can differ in its method alone.
  first.shapes = first.shapes + first.shapes
  var similar: List<Script> = [first]
  for _ in 0..10 {
    similar.push(scripts.recordable(varied(edit rng, similar[rng.below(similar.size)])))
  }

  similar
}

type Variation =
  | nothing
  | method
  | bit
  | source
  | zeros
  | order
  | request
  | length
  | waits
  | watches
  | role

fn varied(edit rng: random.Rng, take script: Script) -> Script {
  if script.steps.is_empty() { return script }
  index = rng.below(script.steps.size)
  earlier = Script { ..script, steps: script.steps[..index].list() }
  units = script.shapes[script.steps[index].method].arguments
  (at, other) = (rng.below(max(units.size, 1)), rng.below(max(units.size, 1)))
  edit step = script.steps[index]
  match Variation.all[rng.below(Variation.all.size)] {
    :nothing => {}
    :method => step.method = (step.method + earlier.shapes.size / 2) % earlier.shapes.size
    :request => step.is_requested = not step.is_requested
    :length => return earlier
    :waits => step.waits = scripts.random_calls(edit rng, index)
    :watches => step.watches = scripts.random_calls(edit rng, index)
    :role => if step.waits.pop() is some(call) { step.watches.insert(0, call) }
    _ if units.is_empty() => {}
    :bit => if edit step.inputs[at] is :value(bytes) and not bytes.is_empty() {
      bytes[rng.below(bytes.size)] ^= u8(1 << rng.below(8))
    }
    :source => step.inputs[at] = scripts.random_inputs(edit rng, earlier, units)[at]
    :zeros => step.inputs[at] = :value(List.filled(units[at].size, u8(0)))  // As a wire is packed.
    :order => if units[at] == units[other] { step.inputs.swap(at, other) }
  }

  script
}

test "a chain reads a reply or a refusal exactly if it recorded the same as the sender" (
  seed: Int,
) {
  similar = similar_scripts(seed)
  service = driver.service_for(similar[0].shapes)
  stranger = Service([Signature { name: "stranger" }])
  var reader = Chain(service)
  for sent in similar {
    var sender = Chain(service)
    _ = driver.record(service, sent, edit sender)
    reply = delivery.send(sender.pack(), service, do_nothing).reply
    refusal = delivery.send(sender.pack(), stranger, do_nothing).reply
    for script in similar {
      reader.clear()
      _ = driver.record(service, script, edit reader)
      if script == sent {
        expect reader.read_reply(reply) succeeds
        expect reader.read_reply(refusal) fails :refused(why) and why.fault == :other_service
      } else {
        expect reader.read_reply(reply) fails :other_block
        expect reader.read_reply(refusal) fails :other_block
      }
    }
  }
}

// The first `count` steps, or all if there are fewer, without their requests.
fn first_calls(script: Script, count: Int) -> List<Step> {
  script.steps.first_items(count).map(step => Step { ..step, is_requested: false })
}

test "a chain and its reply have a Call exactly if the same was recorded up to that call" (
  seed: Int,
) {
  similar = similar_scripts(seed)
  service = driver.service_for(similar[0].shapes)
  for script in similar {
    var chain = Chain(service)
    _ = driver.record(service, script, edit chain)
    bytes = delivery.send(chain.pack(), service, do_nothing).reply
    reply = chain.read_reply(bytes)
    for other_script in similar {
      var other = Chain(service)
      for index, call in driver.record(service, other_script, edit other) {
        is_same = first_calls(script, index + 1) == first_calls(other_script, index + 1)
        expect chain.has(call) == is_same and reply.has(call) == is_same
      }
    }
  }
}

test "0.0 and -0.0 make different Calls and different blocks" {
  grams = Type { name: "Grams", kind: :f64 }
  scales = Service([Signature { name: "weigh", arguments: [("weight", grams)] }])
  weigh = scales.method("weigh")
  var first = Chain(scales), second = Chain(scales)
  (zero, negative_zero) = (first.call(weigh, [:f64(0.0)]), second.call(weigh, [:f64(-0.0)]))
  expect not first.has(negative_zero) and not second.has(zero)

  bytes = delivery.send(first.pack(), scales, do_nothing).reply
  expect first.read_reply(bytes).outcome(zero) == :done
  expect second.read_reply(bytes) fails :other_block
}
