// What the checkout and the shop agree on. Both programs would import this file.
import chained { Service, Signature, Type }

const customer_id = Type { name: "CustomerId", kind: :u64 }
const order_id = Type { name: "OrderId", kind: :u64 }
const receipt_id = Type { name: "ReceiptId", kind: :u64 }
const card = Type { name: "Card", kind: :u64 }
const quantity = Type { name: "Quantity", kind: :u16 }
const cents = Type { name: "Cents", kind: :u32 }
const days = Type { name: "Days", kind: :u8 }

pub const service = Service([
  Signature {
    name: "open_order",
    arguments: [("customer", customer_id), ("quantity", quantity)],
    result: [("order", order_id), ("total", cents)],
  },
  Signature {
    name: "charge",
    arguments: [("order", order_id), ("amount", cents), ("card", card)],
    result: [("receipt", receipt_id)],
  },
  Signature { name: "ship", arguments: [("receipt", receipt_id)], result: [("days", days)] },
  Signature { name: "hold_stock", arguments: [("order", order_id)] },
  Signature { name: "refund", arguments: [("receipt", receipt_id)] },
  Signature { name: "release_stock", arguments: [("order", order_id)] },
])

pub const open_order = service.method("open_order")
pub const ordering_customer = service.argument<u64>(open_order, "customer")
pub const ordered_quantity = service.argument<u16>(open_order, "quantity")
pub const new_order = service.output<u64>(open_order, "order")
pub const total = service.output<u32>(open_order, "total")

pub const charge = service.method("charge")
pub const charged_order = service.argument<u64>(charge, "order")
pub const charged_amount = service.argument<u32>(charge, "amount")
pub const receipt = service.output<u64>(charge, "receipt")

pub const ship = service.method("ship")
pub const shipped_receipt = service.argument<u64>(ship, "receipt")
pub const delivery_days = service.output<u8>(ship, "days")

pub const hold_stock = service.method("hold_stock")
pub const held_order = service.argument<u64>(hold_stock, "order")

pub const refund = service.method("refund")
pub const release_stock = service.method("release_stock")

pub const declined: u32 = 402
pub const no_such_order: u32 = 404
pub const out_of_stock: u32 = 409
pub const no_courier: u32 = 503
