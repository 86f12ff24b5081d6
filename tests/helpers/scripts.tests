// Random services and chains, as plain data that the model and the package can both be given.
import random

// With so few types, layouts often agree. Two have the same width, so only their names differ.
// A token is wider than any number, and a page is wider than two words of the receiver's bit set.
pub table Unit | size: Int {
  left         | 1
  right        | 1
  medium       | 4
  wide         | 8
  empty        | 0
  token        | 19
  page         | 150
}

pub data Shape { arguments: List<Unit>, result: List<Unit> }
pub type Value = List<u8>
pub type Given = value(Value) | wired(Int, Int)

// A step is a recovery call if it watches any others.
pub data Step {
  method: Int,
  inputs: List<Given>,
  is_requested: Bool,
  waits: List<Int> = [],
  watches: List<Int> = [],
}

pub data Script { shapes: List<Shape>, steps: List<Step> }

// Returns a script that a chain can record.
pub fn random_script(edit rng: random.Rng, max_steps: Int) -> Script {
  recordable(any_script(edit rng, max_steps))
}

// A chain refuses a recovery call that waits for, or has a wire from, each call that it watches. So
// this makes those into ordinary calls.
pub fn recordable(take script: Script) -> Script {
  for edit step in script.steps {
    sources =
      step.inputs.filter_map(input => if input is :wired(call, _) { some(call) } else { none })
    if step.watches.all(call => step.waits.has(call) or sources.has(call)) { step.watches = [] }
  }

  script
}

// Returns a script that some other sender could put in a block.
pub fn any_script(edit rng: random.Rng, max_steps: Int) -> Script {
  // Records are cut from one row of types, so that one often overlaps another.
  row = List.filled_by(5, _ => Unit.all[rng.below(Unit.all.size)])
  shapes =
    List.filled_by(4, _ => Shape { arguments: cut(edit rng, row), result: cut(edit rng, row) })
  var script = Script { shapes, steps: [] }
  for _ in 0..rng.below(max_steps + 1) {
    method = rng.below(shapes.size)
    inputs = random_inputs(edit rng, script, shapes[method].arguments)
    script.steps.push(Step { method, inputs, is_requested: rng.below(2) == 0 })
  }

  // Half of the scripts have only wires, so that more of their calls run.
  if rng.below(2) == 0 {
    for index, edit step in script.steps {
      (step.waits, step.watches) = (random_calls(edit rng, index), random_calls(edit rng, index))
    }
  }

  script
}

// Returns up to three of the first `count` calls, which may repeat, and often none.
pub fn random_calls(edit rng: random.Rng, count: Int) -> List<Int> {
  if count == 0 or rng.below(2) == 0 { return [] }
  List.filled_by(1 + rng.below(3), _ => rng.below(count))
}

fn cut(edit rng: random.Rng, row: [Unit]) -> List<Unit> {
  (a, b) = (rng.below(row.size + 1), rng.below(row.size + 1))
  row[min(a, b)..max(a, b)].list()
}

pub fn random_inputs(edit rng: random.Rng, script: Script, arguments: [Unit]) -> List<Given> {
  var inputs = List<Given>()
  for unit in arguments {
    var sources = List<Given>()
    for call, step in script.steps {
      for field, other in script.shapes[step.method].result {
        if other == unit { sources.push(:wired(call, field)) }
      }
    }

    if inputs.last() is some(:wired(call, field))
        and sources.has(:wired(call, field + 1))
        and rng.below(4) > 0 {
      inputs.push(:wired(call, field + 1))
    } else if not sources.is_empty() and rng.below(3) > 0 {
      inputs.push(sources[rng.below(sources.size)])
    } else {
      inputs.push(:value(value_from(unit, u64(rng.below(1000)))))
    }
  }

  inputs
}

pub fn mix(hash: u64, number: u64) -> u64 {
  ((hash ^ number) *% 0x9e37_79b9_7f4a_7c15).rotate_left(29)
}

pub fn value_from(unit: Unit, seed: u64) -> Value {
  List.filled_by(unit.size, i => u8.wrap(mix(mix(1, seed), u64(i))))
}
