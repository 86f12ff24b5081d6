// The plain model, which makes a Script's calls one at a time. It passes each value as a list of
// bytes, knows nothing about blocks, and mustn't import the package.
import ./scripts { Script, Shape, Value, mix, value_from }

// A result is none unless it was requested. A skipped call names the earliest failure behind it.
pub type Ending = done(List<Value>?) | failed(u32) | skipped(Int) | not_needed

// What the caller learns by asking for an argument. A number is the call that the reason names.
pub type Reading = value(Value) | done | skipped(Int) | not_needed | unrequested_source(Int)

// The method and the arguments of each call that ran, in order, and what the caller learned.
pub data History {
  ran: List<(Int, List<Value>)> = [],
  endings: List<Ending> = [],
  readings: List<List<Reading>> = [],
}

// The work that every method does depends on each bit of its arguments. It fails one time in six,
// and leaves some fields of its result unset.
pub data Work { result: List<Value?>, code: u32? }

pub fn work(shapes: [Shape], method: Int, arguments: [Value]) -> Work {
  var hash = mix(7, u64(method))
  for argument in arguments {
    for byte in argument { hash = mix(hash, u64(byte)) }
  }

  result: List<Value?> = shapes[method].result.map(unit => {
    hash = mix(hash, 3)
    if hash % 8 == 0 { none } else { some(value_from(unit, hash)) }
  })

  Work { result, code: if mix(hash, 5) % 6 == 0 { u32.wrap(hash) } else { none } }
}

pub fn call_separately(script: Script) -> History {
  var history = History {}, results = List<List<Value>?>()
  for step in script.steps {
    if ending_without_running(script, history.endings) is some(ending) {
      results.push(none)
      history.endings.push(ending)
      reason: Reading = if ending is :skipped(cause) { :skipped(cause) } else { :not_needed }
      history.readings.push(List.filled(step.inputs.size, reason))
      continue
    }

    arguments: List<Value> = step.inputs.map(input => match input {
      :value(bytes) => bytes
      :wired(call, field) => (results[call] else panic("a call ran without its input"))[field]
    })

    history.ran.push((step.method, arguments))
    done = work(script.shapes, step.method, arguments)
    if done.code is some(code) {
      results.push(none)
      history.endings.push(:failed(code))
      history.readings.push(List.filled_by(arguments.size, i => match step.inputs[i] {
        :wired(call, _) if not script.steps[call].is_requested => Reading.unrequested_source(call)
        else => Reading.value(arguments[i])
      }))
    } else {
      units = script.shapes[step.method].result
      result =
        List.filled_by(units.size, i => done.result[i] else List.filled(units[i].size, u8(0)))
      results.push(result)
      history.endings.push(:done(if step.is_requested { result } else { none }))
      history.readings.push(List.filled(arguments.size, Reading.done))
    }
  }

  history
}

// Returns how the next step ends, after those that have ended so far, or none if it runs.
pub fn ending_without_running(script: Script, endings: [Ending]) -> Ending? {
  (depended_on, watched) = (ancestors(script, endings.size), script.steps[endings.size].watches)
  if depended_on.filter(call => endings[call] is :failed(_)).min() is some(cause) {
    return :skipped(cause)
  }

  if depended_on.any(call => endings[call] is :not_needed) { return :not_needed }
  if watched.size > 0 and watched.all(call => endings[call] is :done(_) | :not_needed) {
    return :not_needed
  }

  none
}

// The calls that this one depends on, directly or through others.
fn ancestors(script: Script, index: Int) -> List<Int> {
  var found = List<Int>()
  for call in reverse 0..=index {
    if call != index and not found.has(call) { continue }
    for input in script.steps[call].inputs {
      if input is :wired(source, _) { found.push_unique(source) }
    }

    for source in script.steps[call].waits { found.push_unique(source) }
  }

  found
}
