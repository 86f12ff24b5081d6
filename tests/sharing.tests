// The model's tests show that sharing is harmless, and these show that it happens.
import chained { Chain, Service, Signature, Type }
import ./helpers/driver
import ./helpers/model
import ./helpers/scripts { Given, Script, Shape, Step, Unit }

// Two calls each return a medium, a wide and a left, and the given calls follow. Returns how many
// bytes sharing saves.
fn bytes_saved(calls: [(List<Unit>, List<Given>)]) -> Int {
  source = Step { method: 0, inputs: [], is_requested: true }
  var script = Script {
    shapes: [Shape { arguments: [], result: [:medium, :wide, :left] }],
    steps: [source, source],
  }

  var unshared_size = 24 + 2 * (13 + 13) + 8
  for (arguments, inputs) in calls {
    script.steps.push(Step { method: script.shapes.size, inputs, is_requested: true })
    script.shapes.push(Shape { arguments, result: [:wide] })
    wire_count = inputs.count(input => input is :wired(_, _))
    unshared_size += 13 + 8 * wire_count + arguments.sum(unit => unit.size) + 8
  }

  service = driver.service_for(script.shapes)
  var chain = Chain(service), receiver = chained.Receiver(service)
  _ = driver.record(service, script, edit chain)
  expect driver.run_block(service, script, edit receiver, chain.pack())
    == model.call_separately(script)
  unshared_size - chain.pack().size
}

type Planned = (List<Unit>, List<Given>)

const whole: Planned = ([:medium, :wide, :left], [:wired(0, 0), :wired(0, 1), :wired(0, 2)])
const middle: Planned = ([:wide], [:wired(0, 1)])
const with_head: Planned = ([:right, :medium], [:value([5]), :wired(0, 0)])
const with_tail: Planned = ([:left, :right], [:wired(0, 2), :value([6])])

test "any number of calls share all or part of one result" {
  expect bytes_saved([whole]) == 13
  expect bytes_saved([whole, middle, whole, middle]) == 13 + 8 + 13 + 8
}

test "other arguments can stick out at either end, for one call at each" {
  expect bytes_saved([with_head, with_tail, whole]) == 4 + 1 + 13
  expect bytes_saved([with_head, middle, with_head, with_tail, with_tail]) == 4 + 8 + 1
  expect bytes_saved([
    (
      [:right, :medium, :wide, :left, :wide],
      [:value([1]), :wired(0, 0), :wired(0, 1), :wired(0, 2), :wired(1, 1)],
    ),
  ]) == 13
}

test "nothing is shared if another argument would land on the result" {
  expect bytes_saved([([:medium, :wide], [:wired(0, 0), :value([1, 0, 0, 0, 0, 0, 0, 0])])]) == 0
  expect bytes_saved([([:medium, :wide], [:value([1, 0, 0, 0]), :wired(0, 1)])]) == 0
  expect bytes_saved([([:medium, :wide], [:wired(0, 0), :wired(1, 1)])]) == 0
  expect bytes_saved([([:wide, :wide], [:wired(0, 1), :wired(0, 1)])]) == 0
}

test "of two results that it could share, a call picks the one that saves more" {
  expect bytes_saved([([:left, :medium], [:wired(0, 2), :wired(1, 0)])]) == 4
  expect bytes_saved([([:wide, :left, :medium], [:wired(0, 1), :wired(0, 2), :wired(1, 0)])]) == 9
}

test "of two results that would save as much, a call shares its earlier argument's" {
  piece = Type { name: "Piece", kind: :u32 }
  service = Service([
    Signature { name: "make", result: [("piece", piece)] },
    Signature { name: "join", arguments: [("a", piece), ("b", piece)] },
  ])

  make = service.method("make")
  var chain = Chain(service)
  made = List.filled_by(2, _ => chain.call(make, []).field(service.output<u32>(make, "piece")))
  (a, b, results_at, arguments_at) = each((0, 1, [79, 87], 79), (1, 0, [79, 83], 83))
  _ = chain.call(service.method("join"), [made[a], made[b]])

  block = chain.pack()
  expect block.size == 99
  expect [0, 1].map(call => Int(block.load_le32(24 + 13 * call + 8))) == results_at
  expect block.load_le32(24 + 13 * 2 + 4) == arguments_at
}
