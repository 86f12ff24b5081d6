// Random services and chains, and a plain version that makes their calls one at a time. The plain
// version passes lists of numbers, and knows nothing about blocks.
import chained { Call, Chain, Failure, Frame, Input, Method, Receiver, Service, Signature, Type }
import random

// With so few types, layouts often agree. Two have the same width, so only their names differ.
pub table Unit | size: Int {
  left         | 1
  right        | 1
  medium       | 4
  wide         | 8
}

pub data Shape { arguments: List<Unit>, result: List<Unit> }
pub type Given = value(u64) | wired(Int, Int)
pub data Step { method: Int, inputs: List<Given>, is_requested: Bool }
pub data Script { shapes: List<Shape>, steps: List<Step> }

// A result is none unless it was requested.
pub type Ending = done(List<u64>?) | failed(u32) | skipped

// The method and the arguments of each call that ran, in order, and what the caller learned.
pub data History { ran: List<(Int, List<u64>)> = [], endings: List<Ending> = [] }

pub fn random_script(edit rng: random.Rng, max_steps: Int) -> Script {
  // Records are cut from one row of types, so that one often overlaps another.
  row = List.filled_by(5, _ => Unit.all[rng.below(4)])
  shapes =
    List.filled_by(4, _ => Shape { arguments: cut(edit rng, row), result: cut(edit rng, row) })
  var script = Script { shapes, steps: [] }
  for _ in 0..rng.below(max_steps + 1) {
    method = rng.below(shapes.size)
    inputs = random_inputs(edit rng, script, shapes[method].arguments)
    script.steps.push(Step { method, inputs, is_requested: rng.below(2) == 0 })
  }

  script
}

fn cut(edit rng: random.Rng, row: [Unit]) -> List<Unit> {
  (a, b) = (rng.below(row.size + 1), rng.below(row.size + 1))
  row[min(a, b)..max(a, b)].list()
}

fn random_inputs(edit rng: random.Rng, script: Script, arguments: [Unit]) -> List<Given> {
  var inputs = List<Given>()
  for unit in arguments {
    var sources = List<Given>()
    for call, step in script.steps {
      for field, other in script.shapes[step.method].result {
        if other == unit { sources.push(:wired(call, field)) }
      }
    }

    if inputs.last() is some(:wired(call, field))
        and sources.has(:wired(call, field + 1))
        and rng.below(4) > 0 {
      inputs.push(:wired(call, field + 1))
    } else if not sources.is_empty() and rng.below(3) > 0 {
      inputs.push(sources[rng.below(sources.size)])
    } else {
      inputs.push(:value(fit(unit, mix(1, u64(rng.below(1000))))))
    }
  }

  inputs
}

fn mix(hash: u64, number: u64) -> u64 { ((hash ^ number) *% 0x9e37_79b9_7f4a_7c15).rotate_left(29) }

fn fit(unit: Unit, number: u64) -> u64 { number >> (64 - 8 * unit.size) }

// The work that every method does depends on each bit of its arguments. It fails one time in six,
// and leaves some fields of its result unset.
data Work { result: List<u64?>, code: u32? }

fn work(shapes: [Shape], method: Int, arguments: [u64]) -> Work {
  var hash = mix(7, u64(method))
  for argument in arguments { hash = mix(hash, argument) }
  result: List<u64?> = shapes[method].result.map(unit => {
    hash = mix(hash, 3)
    if hash % 8 == 0 { none } else { some(fit(unit, hash)) }
  })

  Work { result, code: if mix(hash, 5) % 6 == 0 { u32.wrap(hash) } else { none } }
}

pub fn call_separately(script: Script) -> History {
  var history = History {}, results = List<List<u64>?>()
  for step in script.steps {
    arguments = step.inputs.filter_map(input => match input {
      :value(number) => some(number)
      :wired(call, field) => results[call].map(result => result[field])
    })

    if arguments.size < step.inputs.size {
      results.push(none)
      history.endings.push(:skipped)
      continue
    }

    history.ran.push((step.method, arguments))
    done = work(script.shapes, step.method, arguments)
    if done.code is some(code) {
      results.push(none)
      history.endings.push(:failed(code))
    } else {
      result = done.result.map(field => field else 0)
      results.push(result)
      history.endings.push(:done(if step.is_requested { result } else { none }))
    }
  }

  history
}

// The rest of this file runs a Script through the package.

pub fn service_for(shapes: [Shape]) -> Service {
  Service(List.filled_by(shapes.size, i => Signature {
    name: "{i}",
    arguments: declare(shapes[i].arguments),
    result: declare(shapes[i].result),
  }))
}

fn declare(units: [Unit]) -> List<(Text, Type)> {
  List.filled_by(units.size, i => {
    kind: chained.Kind = match units[i] {
      :left | :right => :u8
      :medium => :u32
      :wide => :u64
    }

    ("{i}", Type { name: units[i].name, kind })
  })
}

pub fn record(service: Service, script: Script, edit chain: Chain) -> List<Call> {
  var calls = List<Call>()
  for step in script.steps {
    var inputs = List<Input>()
    for position, given in step.inputs {
      size = script.shapes[step.method].arguments[position].size
      inputs.push(match given {
        :value(n) => match size {
          1 => :u8(u8(n))
          4 => :u32(u32(n))
          else => :u64(n)
        }
        :wired(call, field) => {
          source = service.method("{script.steps[call].method}")
          match size {
            1 => calls[call].field(service.output<u8>(source, "{field}"))
            4 => calls[call].field(service.output<u32>(source, "{field}"))
            else => calls[call].field(service.output<u64>(source, "{field}"))
          }
        }
      })
    }

    call = chain.call(service.method("{step.method}"), inputs)
    if step.is_requested { chain.request(call) }
    calls.push(call)
  }

  calls
}

// Runs a block that holds the script's calls. The receiver may have run others before.
pub fn run_block(
  service: Service,
  script: Script,
  edit receiver: Receiver,
  take block: List<u8>,
) -> History {
  var history = History {}, bytes = List<u8>(), chain = Chain(service)
  receiver.run(
    edit block,
    edit bytes,
    (edit frame) => handle(service, script.shapes, edit frame, edit history),
  )
  calls = record(service, script, edit chain)
  reply = chain.read_reply(bytes)
  for call in calls {
    history.endings.push(match reply.outcome(call) {
      :done => :done(read_result(service, script, reply, call))
      :failed(code) => :failed(code)
      :skipped(_) => :skipped
    })
  }

  history
}

fn handle(service: Service, shapes: [Shape], edit frame: Frame, edit history: History)
    fails Failure {
  method = frame.method
  index = List.filled_by(shapes.size, i => service.method("{i}")).find(method)
    else panic("it's the service's")
  arguments = read_arguments(service, shapes[index].arguments, frame)
  history.ran.push((index, arguments))
  done = work(shapes, index, arguments)
  for i, field in done.result {
    number = field else continue
    match shapes[index].result[i].size {
      1 => frame.set(service.output<u8>(method, "{i}"), u8(number))
      4 => frame.set(service.output<u32>(method, "{i}"), u32(number))
      else => frame.set(service.output<u64>(method, "{i}"), number)
    }
  }

  expect read_arguments(service, shapes[index].arguments, frame) == arguments
  if done.code is some(code) { fail Failure { code } }
}

fn read_arguments(service: Service, units: [Unit], frame: Frame) -> List<u64> {
  List.filled_by(units.size, i => match units[i].size {
    1 => u64(frame.get(service.argument<u8>(frame.method, "{i}")))
    4 => u64(frame.get(service.argument<u32>(frame.method, "{i}")))
    else => frame.get(service.argument<u64>(frame.method, "{i}"))
  })
}

fn read_result(service: Service, script: Script, reply: chained.Reply, call: Call) -> List<u64>? {
  step = script.steps[call.index]
  if not step.is_requested { return none }
  (method, units) = (service.method("{step.method}"), script.shapes[step.method].result)
  List.filled_by(units.size, i => match units[i].size {
    1 => u64(reply.get(call, service.output<u8>(method, "{i}")))
    4 => u64(reply.get(call, service.output<u32>(method, "{i}")))
    else => reply.get(call, service.output<u64>(method, "{i}"))
  })
}

test "a chain gives the same answers as making its calls separately" (seed: Int) {
  var rng = random.new(seed)
  for max_steps in [3, 6, 12, 40] {
    script = random_script(edit rng, max_steps)
    service = service_for(script.shapes)
    var chain = Chain(service), receiver = Receiver(service)
    _ = record(service, script, edit chain)
    expect run_block(service, script, edit receiver, chain.pack()) == call_separately(script)

    // A shorter chain follows, so that anything left over from the first would show.
    shorter = Script { ..script, steps: script.steps[..script.steps.size / 2].list() }
    chain.clear()
    _ = record(service, shorter, edit chain)
    expect run_block(service, shorter, edit receiver, chain.pack()) == call_separately(shorter)
  }
}
