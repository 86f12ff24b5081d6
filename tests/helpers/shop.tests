// A shop that can take a checkout from its order to its refund. The tests share it.
import chained { Call, Chain, Failure, Frame, Service, Signature, Type }
import ./delivery { Visit }

const customer_id = Type { name: "CustomerId", kind: :u32 }
const order_id = Type { name: "OrderId", kind: :u32 }
const card_id = Type { name: "Card", kind: :u32 }
const receipt_id = Type { name: "ReceiptId", kind: :u32 }
const note_id = Type { name: "CreditNoteId", kind: :u32 }

const signatures: List<Signature> = [
  Signature { name: "open", arguments: [("customer", customer_id)], result: [("order", order_id)] },
  Signature { name: "hold", arguments: [("order", order_id)] },
  Signature {
    name: "charge",
    arguments: [("order", order_id), ("card", card_id)],
    result: [("receipt", receipt_id)],
  },
  Signature { name: "ship", arguments: [("receipt", receipt_id)] },
  Signature { name: "refund", arguments: [("receipt", receipt_id)], result: [("note", note_id)] },
  Signature { name: "release", arguments: [("order", order_id)] },
]

pub const service = Service(signatures)
pub const newer = Service(signatures + [Signature { name: "close" }])

pub const open = service.method("open")
pub const hold = service.method("hold")
pub const charge = service.method("charge")
pub const ship = service.method("ship")
pub const refund = service.method("refund")
pub const release = service.method("release")

pub const order = service.output<u32>(open, "order")
pub const receipt = service.output<u32>(charge, "receipt")
pub const credit_note = service.output<u32>(refund, "note")

pub const held_order = service.argument<u32>(hold, "order")
pub const charged_order = service.argument<u32>(charge, "order")
pub const charged_card = service.argument<u32>(charge, "card")
pub const shipped_receipt = service.argument<u32>(ship, "receipt")
pub const refunded_receipt = service.argument<u32>(refund, "receipt")

fn given(frame: Frame, name: Str) -> u32 { frame.get(service.argument<u32>(frame.method, name)) }

// Customer 3's stock can't be held, even cards are declined, and receipt 1104 can't be shipped.
pub fn handle(edit frame: Frame) fails Failure {
  match frame.method {
    shop.open => frame.set(order, 100 + given(frame, "customer"))
    shop.hold => if given(frame, "order") == 103 { fail Failure { code: 409 } }
    shop.charge => {
      if given(frame, "card") % 2 == 0 { fail Failure { code: 402 } }
      frame.set(receipt, 1000 * given(frame, "card") + given(frame, "order"))
    }
    shop.ship => if given(frame, "receipt") == 1104 { fail Failure { code: 503 } }
    shop.refund => frame.set(credit_note, 5000 + given(frame, "receipt"))
    shop.release => {}
    else => panic("the shop has no other methods")
  }
}

pub type Stage = open | hold | charge | ship | refund | release

// Records the whole checkout, and returns a Call for each Stage.
pub fn check_out(
  edit chain: Chain,
  customer: u32,
  card: u32,
  requested: [Stage] = [:charge, :refund],
) -> [Call; 6] {
  opened = chain.call(open, [:u32(customer)])
  held = chain.call(hold, [opened.field(order)])
  charged = chain.call(charge, [opened.field(order), :u32(card)], waits_for: [held])
  shipped = chain.call(ship, [charged.field(receipt)])
  refunded = chain.call(refund, [charged.field(receipt)], watches: [shipped])
  released = chain.call(release, [opened.field(order)], waits_for: [held], watches: [shipped])
  calls = [opened, held, charged, shipped, refunded, released]
  for stage in requested { chain.request(calls[Int(stage)]) }
  calls
}

// The next three hold no stock and request nothing. Each adds one call to the one before.
pub fn open_and_charge(edit chain: Chain, customer: u32 = 1, card: u32 = 1) -> [Call; 2] {
  opened = chain.call(open, [:u32(customer)])
  [opened, chain.call(charge, [opened.field(order), :u32(card)])]
}

pub fn open_charge_and_ship(edit chain: Chain, customer: u32 = 1) -> [Call; 3] {
  [opened, charged] = open_and_charge(edit chain, customer)
  [opened, charged, chain.call(ship, [charged.field(receipt)])]
}

pub fn check_out_simply(edit chain: Chain) -> [Call; 4] {
  [opened, charged, shipped] = open_charge_and_ship(edit chain)
  [opened, charged, shipped, chain.call(refund, [charged.field(receipt)], watches: [shipped])]
}

// Opens an order and charges it. Returns the charge, which is the only call that's requested.
pub fn pay(edit chain: Chain, customer: u32, card: u32 = 1) -> Call {
  [_, charged] = open_and_charge(edit chain, customer, card)
  chain.request(charged)
  charged
}

pub fn send(take block: List<u8>, to: Service = service) -> Visit {
  delivery.send(block, to, handle)
}
