// Random services and chains, and a plain version that makes their calls one at a time. The plain
// version passes each value as a list of bytes, and knows nothing about blocks.
import chained { Call, Chain, Failure, Frame, Input, Raw, Receiver, Service, Signature, Type }
import random
import ./messages

// With so few types, layouts often agree. Two have the same width, so only their names differ.
// A token is wider than any number, and a page is wider than two words of the receiver's bit set.
pub table Unit | size: Int {
  left         | 1
  right        | 1
  medium       | 4
  wide         | 8
  empty        | 0
  token        | 19
  page         | 150
}

pub data Shape { arguments: List<Unit>, result: List<Unit> }
pub type Value = List<u8>
pub type Given = value(Value) | wired(Int, Int)

// A step is a recovery call if it watches any others.
pub data Step {
  method: Int,
  inputs: List<Given>,
  is_requested: Bool,
  waits: List<Int> = [],
  watches: List<Int> = [],
}

pub data Script { shapes: List<Shape>, steps: List<Step> }

// A result is none unless it was requested. A skipped call names the earliest failure behind it.
pub type Ending = done(List<Value>?) | failed(u32) | skipped(Int) | not_needed

// What the caller learns by asking for an argument. A number is the call that the reason names.
pub type Reading = value(Value) | done | skipped(Int) | not_needed | unrequested_source(Int)

// The method and the arguments of each call that ran, in order, and what the caller learned.
pub data History {
  ran: List<(Int, List<Value>)> = [],
  endings: List<Ending> = [],
  readings: List<List<Reading>> = [],
}

// Returns a script that a chain can record.
pub fn random_script(edit rng: random.Rng, max_steps: Int) -> Script {
  recordable(any_script(edit rng, max_steps))
}

// A chain refuses a recovery call that waits for, or has a wire from, each call that it watches. So
// this makes those into ordinary calls.
pub fn recordable(take script: Script) -> Script {
  for edit step in script.steps {
    sources =
      step.inputs.filter_map(input => if input is :wired(call, _) { some(call) } else { none })
    if step.watches.all(call => step.waits.has(call) or sources.has(call)) { step.watches = [] }
  }

  script
}

// Returns a script that some other sender could put in a block.
pub fn any_script(edit rng: random.Rng, max_steps: Int) -> Script {
  // Records are cut from one row of types, so that one often overlaps another.
  row = List.filled_by(5, _ => Unit.all[rng.below(Unit.all.size)])
  shapes =
    List.filled_by(4, _ => Shape { arguments: cut(edit rng, row), result: cut(edit rng, row) })
  var script = Script { shapes, steps: [] }
  for _ in 0..rng.below(max_steps + 1) {
    method = rng.below(shapes.size)
    inputs = random_inputs(edit rng, script, shapes[method].arguments)
    script.steps.push(Step { method, inputs, is_requested: rng.below(2) == 0 })
  }

  // Half of the scripts have only wires, so that more of their calls run.
  if rng.below(2) == 0 {
    for index, edit step in script.steps {
      (step.waits, step.watches) = (random_calls(edit rng, index), random_calls(edit rng, index))
    }
  }

  script
}

// Returns up to three of the first `count` calls, which may repeat, and often none.
pub fn random_calls(edit rng: random.Rng, count: Int) -> List<Int> {
  if count == 0 or rng.below(2) == 0 { return [] }
  List.filled_by(1 + rng.below(3), _ => rng.below(count))
}

fn cut(edit rng: random.Rng, row: [Unit]) -> List<Unit> {
  (a, b) = (rng.below(row.size + 1), rng.below(row.size + 1))
  row[min(a, b)..max(a, b)].list()
}

pub fn random_inputs(edit rng: random.Rng, script: Script, arguments: [Unit]) -> List<Given> {
  var inputs = List<Given>()
  for unit in arguments {
    var sources = List<Given>()
    for call, step in script.steps {
      for field, other in script.shapes[step.method].result {
        if other == unit { sources.push(:wired(call, field)) }
      }
    }

    if inputs.last() is some(:wired(call, field))
        and sources.has(:wired(call, field + 1))
        and rng.below(4) > 0 {
      inputs.push(:wired(call, field + 1))
    } else if not sources.is_empty() and rng.below(3) > 0 {
      inputs.push(sources[rng.below(sources.size)])
    } else {
      inputs.push(:value(value_from(unit, u64(rng.below(1000)))))
    }
  }

  inputs
}

fn mix(hash: u64, number: u64) -> u64 { ((hash ^ number) *% 0x9e37_79b9_7f4a_7c15).rotate_left(29) }

fn value_from(unit: Unit, seed: u64) -> Value {
  List.filled_by(unit.size, i => u8.wrap(mix(mix(1, seed), u64(i))))
}

// The work that every method does depends on each bit of its arguments. It fails one time in six,
// and leaves some fields of its result unset.
data Work { result: List<Value?>, code: u32? }

fn work(shapes: [Shape], method: Int, arguments: [Value]) -> Work {
  var hash = mix(7, u64(method))
  for argument in arguments {
    for byte in argument { hash = mix(hash, u64(byte)) }
  }

  result: List<Value?> = shapes[method].result.map(unit => {
    hash = mix(hash, 3)
    if hash % 8 == 0 { none } else { some(value_from(unit, hash)) }
  })

  Work { result, code: if mix(hash, 5) % 6 == 0 { u32.wrap(hash) } else { none } }
}

pub fn call_separately(script: Script) -> History {
  var history = History {}, results = List<List<Value>?>()
  for step in script.steps {
    if ending_without_running(script, history.endings) is some(ending) {
      results.push(none)
      history.endings.push(ending)
      reason: Reading = if ending is :skipped(cause) { :skipped(cause) } else { :not_needed }
      history.readings.push(List.filled(step.inputs.size, reason))
      continue
    }

    arguments: List<Value> = step.inputs.map(input => match input {
      :value(bytes) => bytes
      :wired(call, field) => (results[call] else panic("a call ran without its input"))[field]
    })

    history.ran.push((step.method, arguments))
    done = work(script.shapes, step.method, arguments)
    if done.code is some(code) {
      results.push(none)
      history.endings.push(:failed(code))
      history.readings.push(List.filled_by(arguments.size, i => match step.inputs[i] {
        :wired(call, _) if not script.steps[call].is_requested => Reading.unrequested_source(call)
        else => Reading.value(arguments[i])
      }))
    } else {
      units = script.shapes[step.method].result
      result =
        List.filled_by(units.size, i => done.result[i] else List.filled(units[i].size, u8(0)))
      results.push(result)
      history.endings.push(:done(if step.is_requested { result } else { none }))
      history.readings.push(List.filled(arguments.size, Reading.done))
    }
  }

  history
}

// Returns how the next step ends, after those that have ended so far, or none if it runs.
pub fn ending_without_running(script: Script, endings: [Ending]) -> Ending? {
  (depended_on, watched) = (ancestors(script, endings.size), script.steps[endings.size].watches)
  if depended_on.filter(call => endings[call] is :failed(_)).min() is some(cause) {
    return :skipped(cause)
  }

  if depended_on.any(call => endings[call] is :not_needed) { return :not_needed }
  if watched.size > 0 and watched.all(call => endings[call] is :done(_) | :not_needed) {
    return :not_needed
  }

  none
}

// The calls that this one depends on, directly or through others.
fn ancestors(script: Script, index: Int) -> List<Int> {
  var found = List<Int>()
  for call in reverse 0..=index {
    if call != index and not found.has(call) { continue }
    for input in script.steps[call].inputs {
      if input is :wired(source, _) { found.push_unique(source) }
    }

    for source in script.steps[call].waits { found.push_unique(source) }
  }

  found
}

// The rest of this file runs a Script through the package.

pub fn service_for(shapes: [Shape]) -> Service {
  Service(List.filled_by(shapes.size, i => Signature {
    name: "{i}",
    arguments: declare(shapes[i].arguments),
    result: declare(shapes[i].result),
  }))
}

fn declare(units: [Unit]) -> List<(Text, Type)> {
  List.filled_by(units.size, i => {
    kind: chained.Kind = match units[i] {
      :left | :right => :u8
      :medium => :u32
      :wide => :u64
      :empty | :token | :page => :bytes(u16(units[i].size))
    }

    ("{i}", Type { name: units[i].name, kind })
  })
}

pub fn record(service: Service, script: Script, edit chain: Chain) -> List<Call> {
  var calls = List<Call>()
  for step in script.steps {
    var inputs = List<Input>()
    for position, given in step.inputs {
      unit = script.shapes[step.method].arguments[position]
      inputs.push(match given {
        :value(bytes) => match unit {
          :left | :right => :u8(bytes[0])
          :medium => :u32(bytes.load_le32(0))
          :wide => :u64(bytes.load_le64(0))
          :empty | :token | :page => :bytes(bytes)
        }
        :wired(call, field) => {
          (source, name) = (service.method("{script.steps[call].method}"), "{field}")
          match unit {
            :left | :right => calls[call].field(service.output<u8>(source, name))
            :medium => calls[call].field(service.output<u32>(source, name))
            :wide => calls[call].field(service.output<u64>(source, name))
            :empty => calls[call].field(service.output<Raw<0>>(source, name))
            :token => calls[call].field(service.output<Raw<19>>(source, name))
            :page => calls[call].field(service.output<Raw<150>>(source, name))
          }
        }
      })
    }

    (waits, watched) =
      (step.waits.map(index => calls[index]), step.watches.map(index => calls[index]))
    method = service.method("{step.method}")
    call = if watched.is_empty() {
      chain.call(method, inputs, waits)
    } else {
      chain.call(method, inputs, waits, watched)
    }

    if step.is_requested { chain.request(call) }
    calls.push(call)
  }

  calls
}

// Runs a block that holds the script's calls. The receiver may have run others before.
pub fn run_block(
  service: Service,
  script: Script,
  edit receiver: Receiver,
  take block: List<u8>,
) -> History {
  var history = History {}, bytes = List<u8>(), chain = Chain(service)
  calls = record(service, script, edit chain)
  is_laid_out_by_chain = block == chain.pack()
  receiver.run(
    edit block,
    edit bytes,
    (edit frame) => handle(service, script.shapes, edit frame, edit history),
  )
  if not is_laid_out_by_chain {
    expect chain.read_reply(bytes) fails :other_block
    bytes = messages.readdressed(bytes, chain)
  }

  reply = chain.read_reply(bytes)
  for call in calls {
    history.endings.push(match reply.outcome(call) {
      :done => :done(read_result(service, script, reply, call))
      :failed(code) => :failed(code)
      :skipped(cause) => :skipped(cause.index)
      :not_needed => :not_needed
    })

    history.readings.push(ask_for_arguments(service, script, reply, call))
  }

  history
}

// Runs a block whose script no chain could record, and checks the reply without one.
pub fn expect_separate_answers(
  service: Service,
  script: Script,
  edit receiver: Receiver,
  take block: List<u8>,
) {
  var history = History {}, bytes = List<u8>()
  receiver.run(
    edit block,
    edit bytes,
    (edit frame) => handle(service, script.shapes, edit frame, edit history),
  )

  expected = call_separately(script)
  expect history.ran == expected.ran
  expect messages.body_of(bytes) == expected.endings.flat_map(report_of)
}

fn report_of(ending: Ending) -> List<u8> {
  match ending {
    :done(result) => concat([[0], (result else []).flatten()])
    :failed(code) => concat([[1], code.le_bytes()])
    :skipped(_) => [2]
    :not_needed => [3]
  }
}

fn handle(service: Service, shapes: [Shape], edit frame: Frame, edit history: History)
    fails Failure {
  method = frame.method
  index = List.filled_by(shapes.size, i => service.method("{i}")).find(method)
    else panic("it's the service's")
  arguments = read_arguments(service, shapes[index].arguments, frame)
  history.ran.push((index, arguments))
  done = work(shapes, index, arguments)
  for i, field in done.result {
    (bytes, name) = (field else continue, "{i}")
    match shapes[index].result[i] {
      :left | :right => frame.set(service.output<u8>(method, name), bytes[0])
      :medium => frame.set(service.output<u32>(method, name), bytes.load_le32(0))
      :wide => frame.set(service.output<u64>(method, name), bytes.load_le64(0))
      :empty => frame.set(service.output<Raw<0>>(method, name), raw<0>(bytes))
      :token => frame.set(service.output<Raw<19>>(method, name), raw<19>(bytes))
      :page => frame.set(service.output<Raw<150>>(method, name), raw<150>(bytes))
    }
  }

  expect read_arguments(service, shapes[index].arguments, frame) == arguments
  if done.code is some(code) { fail Failure { code } }
}

fn raw<n>(bytes: [u8]) -> Raw<n> {
  var value = Raw<n> { bytes: [0; n] }
  value.bytes.copy_from(bytes)
  value
}

fn read_arguments(service: Service, units: [Unit], frame: Frame) -> List<Value> {
  method = frame.method
  List.filled_by(units.size, i => match units[i] {
    :left | :right => [frame.get(service.argument<u8>(method, "{i}"))].list()
    :medium => frame.get(service.argument<u32>(method, "{i}")).le_bytes().list()
    :wide => frame.get(service.argument<u64>(method, "{i}")).le_bytes().list()
    :empty => frame.get(service.argument<Raw<0>>(method, "{i}")).bytes.list()
    :token => frame.get(service.argument<Raw<19>>(method, "{i}")).bytes.list()
    :page => frame.get(service.argument<Raw<150>>(method, "{i}")).bytes.list()
  })
}

fn read_result(service: Service, script: Script, reply: chained.Reply, call: Call) -> List<Value>? {
  step = script.steps[call.index]
  if not step.is_requested { return none }
  (method, units) = (service.method("{step.method}"), script.shapes[step.method].result)
  List.filled_by(units.size, i => match units[i] {
    :left | :right => [reply.get(call, service.output<u8>(method, "{i}"))].list()
    :medium => reply.get(call, service.output<u32>(method, "{i}")).le_bytes().list()
    :wide => reply.get(call, service.output<u64>(method, "{i}")).le_bytes().list()
    :empty => reply.get(call, service.output<Raw<0>>(method, "{i}")).bytes.list()
    :token => reply.get(call, service.output<Raw<19>>(method, "{i}")).bytes.list()
    :page => reply.get(call, service.output<Raw<150>>(method, "{i}")).bytes.list()
  })
}

fn ask_for_arguments(
  service: Service,
  script: Script,
  reply: chained.Reply,
  call: Call,
) -> List<Reading> {
  step = script.steps[call.index]
  (method, units) = (service.method("{step.method}"), script.shapes[step.method].arguments)
  List.filled_by(
    units.size,
    i => Reading.value(match units[i] {
      :left | :right => [reply.argument(call, service.argument<u8>(method, "{i}"))].list()
      :medium => reply.argument(call, service.argument<u32>(method, "{i}")).le_bytes().list()
      :wide => reply.argument(call, service.argument<u64>(method, "{i}")).le_bytes().list()
      :empty => reply.argument(call, service.argument<Raw<0>>(method, "{i}")).bytes.list()
      :token => reply.argument(call, service.argument<Raw<19>>(method, "{i}")).bytes.list()
      :page => reply.argument(call, service.argument<Raw<150>>(method, "{i}")).bytes.list()
    }) catch reason {
      match reason {
        :done => Reading.done
        :skipped(cause) => Reading.skipped(cause.index)
        :not_needed => Reading.not_needed
        :unrequested_source(source) => Reading.unrequested_source(source.index)
      }
    },
  )
}
