// A handle that's used in the wrong place would read or write another field's bytes, so it panics.
import chained { Chain, NoArgument, Receiver, Service, Signature }
import sim
import tasks
import ./helpers/bank
import ./helpers/shop

type Misuse =
  | unknown_method
  | unknown_field
  | wrong_kind
  | other_service
  | wire_from_other_method
  | get_from_other_method
  | set_on_other_method
  | read_from_other_method
  | argument_of_other_service
  | output_of_other_service
  | wire_from_other_service
  | get_from_other_service
  | set_on_other_service
  | read_from_other_service

// These have the same positions and offsets as the bank's own, so only the fingerprint differs.
const newer_find = bank.newer.method("find")
const newer_branch = bank.newer.argument<u16>(newer_find, "branch")
const newer_balance = bank.newer.output<u32>(newer_find, "balance")

fn commit(misuse: Misuse?) {
  var chain = Chain(bank.service), receiver = Receiver(bank.service), reply = List<u8>()
  found = chain.call(bank.find, [:u16(1)])
  chain.request(found)
  var block = chain.pack()
  receiver.run(edit block, edit reply, (edit frame) => {
    if misuse == :get_from_other_method { _ = frame.get(bank.withdraw_amount) }
    if misuse == :set_on_other_method { frame.set(bank.left, 1) }
    if misuse == :get_from_other_service { _ = frame.get(newer_branch) }
    if misuse == :set_on_other_service { frame.set(newer_balance, 1) }
  })

  chosen = misuse else return
  match chosen {
    :unknown_method => _ = bank.service.method("rob")
    :unknown_field => _ = bank.service.output<u16>(bank.find, "branch")
    :wrong_kind => _ = bank.service.output<i32>(bank.find, "balance")
    :other_service => _ = chain.call(Service([Signature { name: "find" }]).method("find"), [])
    :argument_of_other_service => _ = bank.service.argument<u16>(newer_find, "branch")
    :output_of_other_service => _ = bank.service.output<u32>(newer_find, "balance")
    :wire_from_other_service => _ = found.field(newer_balance)
    :read_from_other_service => _ = chain.read_reply(reply).get(found, newer_balance)
    :wire_from_other_method => _ = found.field(bank.left)
    :read_from_other_method => _ = chain.read_reply(reply).get(found, bank.left)
    :get_from_other_method | :set_on_other_method => {}
    :get_from_other_service | :set_on_other_service => {}
  }
}

test "a handle only works where it belongs" {
  expect commit(none) succeeds
  misuse = each(Misuse.all)
  sim.allow_panics(1)
  expect tasks.isolated(() => commit(misuse)) fails tasks.StopReport { .. }
}

// Branch 0 doesn't exist, so finding it fails.
fn ask_about_find(branch: u16, argument: chained.Argument<u16>) -> u16? {
  var chain = Chain(bank.service)
  found = chain.call(bank.find, [:u16(branch)])
  bytes = bank.send(chain.pack()).reply
  some(chain.read_reply(bytes).argument(found, argument)) catch NoArgument.done { none }
}

test "a call can't be asked for another method's argument, however it ended" {
  expect ask_about_find(0, bank.find_branch) == 0 and ask_about_find(1, bank.find_branch) is none
  (branch, argument) = (u16(each(0, 1)), each(bank.withdraw_account, newer_branch))
  sim.allow_panics(1)
  expect tasks.isolated(() => ask_about_find(branch, argument)) fails tasks.StopReport { .. }
}

// How a Call differs from the one that the chain has.
type Stranger =
  | of_other_service
  | of_other_method
  | of_other_customer
  | at_later_position
  | of_other_generation

type Use = request | outcome | get | argument

// Hands one checkout the charge of another, which is recorded alike unless it's a stranger.
fn use_call(use: Use, stranger: Stranger?) {
  var chain = Chain(shop.service)
  _ = shop.pay(edit chain, customer: 1)
  bytes = shop.send(chain.pack()).reply
  reply = chain.read_reply(bytes)

  service = if stranger == :of_other_service { shop.newer } else { shop.service }
  (open, charge) = (service.method("open"), service.method("charge"))
  var other = Chain(service)
  if stranger == :of_other_generation { other.clear() }
  opened = other.call(open, [:u32(if stranger == :of_other_customer { 3 } else { 1 })])
  order = opened.field(service.output<u32>(open, "order"))
  if stranger == :at_later_position { _ = other.call(charge, [order, :u32(1)]) }
  (call, output, argument) = if stranger == :of_other_method {
    (other.call(shop.refund, [:u32(1101)]), shop.credit_note, shop.refunded_receipt)
  } else {
    (
      other.call(charge, [order, :u32(1)]),
      service.output<u32>(charge, "receipt"),
      service.argument<u32>(charge, "order"),
    )
  }

  match use {
    :request => chain.request(call)
    :outcome => _ = reply.outcome(call)
    :get => _ = reply.get(call, output)
    :argument => expect reply.argument(call, argument) fails :done
  }
}

test "a Call that the chain doesn't have can't be requested or looked up" {
  (use, stranger) = (each(Use.all), each(Stranger.all))
  expect use_call(use, none) succeeds
  sim.allow_panics(1)
  expect tasks.isolated(() => use_call(use, stranger)) fails tasks.StopReport { .. }
}
