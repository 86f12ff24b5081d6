// A sender needn't use this package, and can put its records anywhere. These tests pack blocks by
// themselves, in layouts that are often wrong.
import chained { Chain, Receiver, Refusal }
import random
import ./helpers/driver
import ./helpers/messages
import ./helpers/model
import ./helpers/scripts { Script, Step, Unit }

// Positions count from the start of the block's data.
data Place { arguments: Int, result: Int }

// Records start this far apart, which is twice the size of the largest.
const spacing = 1500

fn offset_of(units: [Unit], field: Int) -> Int { units[..field].sum(unit => unit.size) }

fn size_of(units: [Unit]) -> Int { offset_of(units, units.size) }

fn source_at(script: Script, places: [Place], call: Int, field: Int) -> Int {
  places[call].result + offset_of(script.shapes[script.steps[call].method].result, field)
}

// Spreads the records out, then slides some arguments over a source, and now and then nudges one.
fn random_places(edit rng: random.Rng, script: Script) -> List<Place> {
  var places = List<Place>()
  for index, step in script.steps {
    var place = Place { arguments: spacing * (2 * index + 1), result: spacing * (2 * index + 2) }
    for position, given in step.inputs {
      if given is :wired(call, field) and rng.below(2) == 0 {
        offset = offset_of(script.shapes[step.method].arguments, position)
        place.arguments = source_at(script, places, call, field) - offset
      }
    }

    match rng.below(16) {
      0 => place.arguments += rng.below(9) - 4
      1 => place.result = max(spacing / 2 + 10, place.arguments + rng.below(33) - 16)
      2 if index > 0 =>
        place.result = max(spacing / 2 + 10, places[rng.below(index)].result + rng.below(33) - 16)
      else => {}
    }

    places.push(place)
  }

  places
}

// Whether some byte would be written for two different values.
fn has_conflict(script: Script, places: [Place]) -> Bool {
  var written = List<Int>()
  for index, step in script.steps {
    shape = script.shapes[step.method]
    for byte in 0..size_of(shape.result) { written.push(places[index].result + byte) }
    for position, given in step.inputs {
      at = places[index].arguments + offset_of(shape.arguments, position)
      if given is :wired(call, field) and source_at(script, places, call, field) == at { continue }
      for byte in 0..shape.arguments[position].size { written.push(at + byte) }
    }
  }

  Set.of(written).size < written.size
}

fn wire_count_of(step: Step) -> Int {
  step.inputs.count(given => given is :wired(_, _)) + step.waits.size + step.watches.size
}

fn pack(script: Script, places: [Place], fingerprint: [u8]) -> List<u8> {
  wire_count = script.steps.sum(wire_count_of)
  data_at = 24 + 13 * script.steps.size + 8 * wire_count
  var calls = List<u8>(), wires = List<u8>()
  var data = List.filled(2 * spacing * (places.size + 1), u8(0xaa))
  for index, step in script.steps {
    calls.put_le16(u16(step.method))
    calls.put_le16(u16(wire_count_of(step)))
    calls.put_le32(u32(data_at + places[index].arguments))
    calls.put_le32(u32(data_at + places[index].result))
    calls.push(if step.is_requested { 1 } else { 0 })

    units = script.shapes[step.method].arguments
    for position, given in step.inputs {
      (at, size) = (places[index].arguments + offset_of(units, position), units[position].size)
      match given {
        :value(bytes) => data[at..at + size].copy_from(bytes)
        :wired(call, field) => {
          wires.put_le32(u32(call))
          wires.put_le16(u16(field))
          wires.put_le16(u16(position))
        }
      }
    }

    // The package puts its waits first, so this tries the other order.
    for call in step.watches {
      wires.append(concat([u32(call).le_bytes(), [1, 0, 255, 255]]))
    }

    for call in step.waits {
      wires.append(concat([u32(call).le_bytes(), [0, 0, 255, 255]]))
    }
  }

  var block = copy "CHB3".bytes
  block.put_le32(u32(data_at + data.size + 8))
  block.extend(fingerprint)
  block.put_le32(u32(script.steps.size))
  block.put_le32(u32(wire_count))
  messages.sealed(concat([block, calls, wires, data]))
}

test "any layout either is refused for a real conflict, or gives the separate calls' answers" (
  seed: Int,
) {
  var rng = random.new(seed)
  script = scripts.any_script(edit rng, 7)
  service = driver.service_for(script.shapes)
  empty = Chain(service).pack()
  var receiver = Receiver(service)
  for _ in 0..12 {
    places = random_places(edit rng, script)
    var block = pack(script, places, empty[8..16]), reply = List<u8>()
    if has_conflict(script, places) {
      expect receiver.run(edit block, edit reply, (edit _) => panic("a call ran")) fails Refusal {
        fault: :overlap,
        ..,
      }
    } else if script != scripts.recordable(script) {
      driver.expect_separate_answers(service, script, edit receiver, block)
    } else {
      expect driver.run_block(service, script, edit receiver, block)
        == model.call_separately(script)
    }
  }
}
