// Runs a Script through the package, and reports what happened in the model's terms.
import chained {
  Call, Chain, Failure, Frame, Input, Kind, Raw, Receiver, Reply, Service, Signature, Type,
}
import ./messages
import ./model { Ending, History, Reading }
import ./scripts { Script, Shape, Unit, Value }

pub fn service_for(shapes: [Shape]) -> Service {
  Service(List.filled_by(shapes.size, i => Signature {
    name: "{i}",
    arguments: declare(shapes[i].arguments),
    result: declare(shapes[i].result),
  }))
}

fn declare(units: [Unit]) -> List<(Text, Type)> {
  List.filled_by(units.size, i => {
    kind: Kind = match units[i] {
      :left | :right => :u8
      :medium => :u32
      :wide => :u64
      :empty | :token | :page => :bytes(u16(units[i].size))
    }

    ("{i}", Type { name: units[i].name, kind })
  })
}

pub fn record(service: Service, script: Script, edit chain: Chain) -> List<Call> {
  var calls = List<Call>()
  for step in script.steps {
    var inputs = List<Input>()
    for position, given in step.inputs {
      unit = script.shapes[step.method].arguments[position]
      inputs.push(match given {
        :value(bytes) => match unit {
          :left | :right => :u8(bytes[0])
          :medium => :u32(bytes.load_le32(0))
          :wide => :u64(bytes.load_le64(0))
          :empty | :token | :page => :bytes(bytes)
        }
        :wired(call, field) => {
          (source, name) = (service.method("{script.steps[call].method}"), "{field}")
          match unit {
            :left | :right => calls[call].field(service.output<u8>(source, name))
            :medium => calls[call].field(service.output<u32>(source, name))
            :wide => calls[call].field(service.output<u64>(source, name))
            :empty => calls[call].field(service.output<Raw<0>>(source, name))
            :token => calls[call].field(service.output<Raw<19>>(source, name))
            :page => calls[call].field(service.output<Raw<150>>(source, name))
          }
        }
      })
    }

    (waits, watched) =
      (step.waits.map(index => calls[index]), step.watches.map(index => calls[index]))
    method = service.method("{step.method}")
    call = if watched.is_empty() {
      chain.call(method, inputs, waits)
    } else {
      chain.call(method, inputs, waits, watched)
    }

    if step.is_requested { chain.request(call) }
    calls.push(call)
  }

  calls
}

// Runs a block that holds the script's calls. Returns the reply, and a History of only what ran.
fn run(
  service: Service,
  script: Script,
  edit receiver: Receiver,
  take block: List<u8>,
) -> (List<u8>, History) {
  var history = History {}, bytes = List<u8>()
  receiver.run(
    edit block,
    edit bytes,
    (edit frame) => handle(service, script.shapes, edit frame, edit history),
  )

  (bytes, history)
}

// Runs such a block, and has a chain read the reply. The receiver may have run others before.
pub fn run_block(
  service: Service,
  script: Script,
  edit receiver: Receiver,
  take block: List<u8>,
) -> History {
  var chain = Chain(service)
  calls = record(service, script, edit chain)
  is_laid_out_by_chain = block == chain.pack()
  var (bytes, history) = run(service, script, edit receiver, block)
  if not is_laid_out_by_chain {
    expect chain.read_reply(bytes) fails :other_block
    bytes = messages.readdressed(bytes, chain)
  }

  reply = chain.read_reply(bytes)
  for call in calls {
    history.endings.push(match reply.outcome(call) {
      :done => :done(read_result(service, script, reply, call))
      :failed(code) => :failed(code)
      :skipped(cause) => :skipped(cause.index)
      :not_needed => :not_needed
    })

    history.readings.push(ask_for_arguments(service, script, reply, call))
  }

  history
}

// Runs a block whose script no chain could record, and checks the reply without one.
pub fn expect_separate_answers(
  service: Service,
  script: Script,
  edit receiver: Receiver,
  take block: List<u8>,
) {
  (bytes, history) = run(service, script, edit receiver, block)
  expected = model.call_separately(script)
  expect history.ran == expected.ran
  expect messages.body_of(bytes) == expected.endings.flat_map(report_of)
}

fn report_of(ending: Ending) -> List<u8> {
  match ending {
    :done(result) => concat([[0], (result else []).flatten()])
    :failed(code) => concat([[1], code.le_bytes()])
    :skipped(_) => [2]
    :not_needed => [3]
  }
}

fn handle(service: Service, shapes: [Shape], edit frame: Frame, edit history: History)
    fails Failure {
  method = frame.method
  index = List.filled_by(shapes.size, i => service.method("{i}")).find(method)
    else panic("it's the service's")
  arguments = read_arguments(service, shapes[index].arguments, frame)
  history.ran.push((index, arguments))
  done = model.work(shapes, index, arguments)
  for i, field in done.result {
    (bytes, name) = (field else continue, "{i}")
    match shapes[index].result[i] {
      :left | :right => frame.set(service.output<u8>(method, name), bytes[0])
      :medium => frame.set(service.output<u32>(method, name), bytes.load_le32(0))
      :wide => frame.set(service.output<u64>(method, name), bytes.load_le64(0))
      :empty => frame.set(service.output<Raw<0>>(method, name), raw<0>(bytes))
      :token => frame.set(service.output<Raw<19>>(method, name), raw<19>(bytes))
      :page => frame.set(service.output<Raw<150>>(method, name), raw<150>(bytes))
    }
  }

  expect read_arguments(service, shapes[index].arguments, frame) == arguments
  if done.code is some(code) { fail Failure { code } }
}

fn raw<n>(bytes: [u8]) -> Raw<n> {
  var value = Raw<n> { bytes: [0; n] }
  value.bytes.copy_from(bytes)
  value
}

fn read_arguments(service: Service, units: [Unit], frame: Frame) -> List<Value> {
  method = frame.method
  List.filled_by(units.size, i => match units[i] {
    :left | :right => [frame.get(service.argument<u8>(method, "{i}"))].list()
    :medium => frame.get(service.argument<u32>(method, "{i}")).le_bytes().list()
    :wide => frame.get(service.argument<u64>(method, "{i}")).le_bytes().list()
    :empty => frame.get(service.argument<Raw<0>>(method, "{i}")).bytes.list()
    :token => frame.get(service.argument<Raw<19>>(method, "{i}")).bytes.list()
    :page => frame.get(service.argument<Raw<150>>(method, "{i}")).bytes.list()
  })
}

fn read_result(service: Service, script: Script, reply: Reply, call: Call) -> List<Value>? {
  step = script.steps[call.index]
  if not step.is_requested { return none }
  (method, units) = (service.method("{step.method}"), script.shapes[step.method].result)
  List.filled_by(units.size, i => match units[i] {
    :left | :right => [reply.get(call, service.output<u8>(method, "{i}"))].list()
    :medium => reply.get(call, service.output<u32>(method, "{i}")).le_bytes().list()
    :wide => reply.get(call, service.output<u64>(method, "{i}")).le_bytes().list()
    :empty => reply.get(call, service.output<Raw<0>>(method, "{i}")).bytes.list()
    :token => reply.get(call, service.output<Raw<19>>(method, "{i}")).bytes.list()
    :page => reply.get(call, service.output<Raw<150>>(method, "{i}")).bytes.list()
  })
}

fn ask_for_arguments(service: Service, script: Script, reply: Reply, call: Call) -> List<Reading> {
  step = script.steps[call.index]
  (method, units) = (service.method("{step.method}"), script.shapes[step.method].arguments)
  List.filled_by(
    units.size,
    i => Reading.value(match units[i] {
      :left | :right => [reply.argument(call, service.argument<u8>(method, "{i}"))].list()
      :medium => reply.argument(call, service.argument<u32>(method, "{i}")).le_bytes().list()
      :wide => reply.argument(call, service.argument<u64>(method, "{i}")).le_bytes().list()
      :empty => reply.argument(call, service.argument<Raw<0>>(method, "{i}")).bytes.list()
      :token => reply.argument(call, service.argument<Raw<19>>(method, "{i}")).bytes.list()
      :page => reply.argument(call, service.argument<Raw<150>>(method, "{i}")).bytes.list()
    }) catch reason {
      match reason {
        :done => Reading.done
        :skipped(cause) => Reading.skipped(cause.index)
        :not_needed => Reading.not_needed
        :unrequested_source(source) => Reading.unrequested_source(source.index)
      }
    },
  )
}
