// The exact words in which failures are shown.
import chained { BadCall, BadReply, Chain, NoArgument, NoResult, Refusal, Service, Signature, Type }
import ./helpers/bank

test "failures say what went wrong" {
  expect "{BadReply.refused(Refusal { fault: :wrong_type, call: 2 })}"
    == "the block was refused at call 2, as a wire joins fields of different types"
  expect "{Refusal { fault: :other_service }}"
    == "the block was refused, as it was packed for a different service"
  expect "{Refusal { fault: :damaged }}" == "the block was refused, as it was damaged on its way"
  expect "{NoResult.failed(402)}" == "the call failed with code 402"
  expect "{BadCall.wrong_type(1)}" == "argument 1 has the wrong type"
  expect "{BadCall.unknown_wait(1)}" == "wait 1 is for a call that the chain doesn't have"
  expect "{BadCall.unknown_watch(2)}" == "watch 2 is on a call that the chain doesn't have"
  expect "{BadCall.nothing_to_watch}" == "a recovery call has to watch at least one call"
  expect "{BadCall.can_never_run}"
    == "a recovery call can never run if it depends on each call that it watches"
  expect "{NoResult.not_needed}" == "the call was not needed, so it didn't run"
  expect "{NoResult.not_requested}" == "the call succeeded, but its result wasn't requested"
  expect "{BadReply.malformed}" == "the reply is damaged, or isn't a reply at all"
  expect "{BadReply.other_block}" == "the reply is for a different block"
}

test "a service that repeats a name says where" {
  open = Signature { name: "open" }
  expect Service([open, open]) fails why and "{why}" == "two methods are named open"

  field = ("order", Type { name: "OrderId", kind: :u32 })
  expect Service([Signature { ..open, result: [field, field] }]) fails why
    and "{why}" == "open has a record in which two fields have the same name"
}

test "an argument that can't be read says why" {
  var chain = Chain(bank.service)
  found = chain.call(bank.find, [:u16(1)])
  expect "{NoArgument.done}" == "the call was done, and only a failed call's arguments can be read"
  expect "{NoArgument.skipped(found)}" == "the call was skipped, as call 0 failed"
  expect "{NoArgument.not_needed}" == "the call was not needed, so it didn't run"
  expect "{NoArgument.unrequested_source(found)}"
    == "the argument was wired from call 0, whose result wasn't requested"
}
