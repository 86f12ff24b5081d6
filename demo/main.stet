// A checkout that holds stock, charges and ships in one visit to a shop, and undoes those steps if
// one goes wrong. The two sides exchange only bytes, so `visit` is where a real program would use a
// socket or a pipe.
import chained { Chain, Failure, Frame, Receiver }
import ./shop

// The caller's side.
fn check_out(edit store: Store, customer: u64, quantity: u16, card: u64) {
  var chain = Chain(shop.service)
  opened = chain.call(shop.open_order, [:u64(customer), :u16(quantity)])
  (order, total) = (opened.field(shop.new_order), opened.field(shop.total))

  // Holding stock returns nothing to wire, so the charge waits for it.
  held = chain.call(shop.hold_stock, [order])
  charged = chain.call(shop.charge, [order, total, :u64(card)], waits_for: [held])
  shipped = chain.call(shop.ship, [charged.field(shop.receipt)])

  // If nothing is shipped, undo the charge and the hold, but only those that happened.
  refunded = chain.call(shop.refund, [charged.field(shop.receipt)], watches: [shipped])
  released = chain.call(shop.release_stock, [order], waits_for: [held], watches: [shipped])
  chain.request(charged)
  chain.request(shipped)

  // The charge's order and amount are fields of this result, so it has to come back too.
  chain.request(opened)

  bytes = store.visit(chain.pack())
  reply = chain.read_reply(bytes)
  Console.print("Customer {customer}: sent {chain.block_size} bytes, and got {bytes.size} back")
  steps = [
    ("hold", held),
    ("charge", charged),
    ("ship", shipped),
    ("refund", refunded),
    ("release", released),
  ]
  for (name, call) in steps {
    Console.print(match reply.outcome(call) {
      :done => "  {call.index} {name}: done"
      :failed(code) => "  {call.index} {name}: failed with code {code}"
      :skipped(cause) => "  {call.index} {name}: skipped, as call {cause.index} failed"
      :not_needed => "  {call.index} {name}: not needed"
    })
  }

  if reply.outcome(charged) == :failed(shop.declined) {
    number = reply.argument(charged, shop.charged_order)
    amount = reply.argument(charged, shop.charged_amount)
    Console.print("  the charge of {amount} cents for order {number} was declined")
  }

  if reply.outcome(shipped) is :done {
    (receipt, days) = (reply.get(charged, shop.receipt), reply.get(shipped, shop.delivery_days))
    Console.print("  paid with receipt {receipt}, and arrives in {days} days")
  }
}

// The receiver's side. Orders are numbered from 1.
type Order { customer: u64, quantity: u16 }
type Store { orders: List<Order> = [] }

const unit_price: u32 = 1250
const credit_limit: u32 = 10_000
const most_in_stock = 50
const remote_customer = 10
const first_receipt: u64 = 9000

fn Store.visit(edit self, take block: List<u8>) -> List<u8> {
  var receiver = Receiver(shop.service), reply = List<u8>()
  receiver.run(edit block, edit reply, (edit frame) => @handle(edit frame)) catch refusal {
    Log.line("{refusal}")
  }

  reply
}

// A sender can pass any value in place of a wire, so check arguments as for a lone call.
//
// This shop doesn't check enough, as it keeps no record of its receipts. So `ship` takes a receipt
// that was never issued, if its number fits an order, even one whose charge was declined. `refund`
// takes any receipt at all. A real shop has to look up each receipt, and refund it only once.
fn Store.order(self, number: u64) -> Order fails Failure {
  if not (1 <= number <= @orders.size) { fail Failure { code: shop.no_such_order } }
  @orders[Int(number) - 1]
}

fn Store.handle(edit self, edit frame: Frame) fails Failure {
  match frame.method {
    shop.open_order => {
      quantity = frame.get(shop.ordered_quantity)
      @orders.push(Order { customer: frame.get(shop.ordering_customer), quantity })
      frame.set(shop.new_order, u64(@orders.size))
      frame.set(shop.total, unit_price * quantity)
    }
    shop.hold_stock => {
      order = @order(frame.get(shop.held_order))
      if order.quantity > most_in_stock { fail Failure { code: shop.out_of_stock } }
    }
    shop.charge => {
      number = frame.get(shop.charged_order)
      _ = @order(number)
      if frame.get(shop.charged_amount) > credit_limit { fail Failure { code: shop.declined } }
      frame.set(shop.receipt, first_receipt + number)
    }
    shop.ship => {
      number = frame.get(shop.shipped_receipt).checked_sub(first_receipt)
        else fail Failure { code: shop.no_such_order }
      if @order(number).customer == remote_customer { fail Failure { code: shop.no_courier } }
      frame.set(shop.delivery_days, 3)
    }
    shop.refund | shop.release_stock => {}
    else => panic("the shop has no other methods")
  }
}

fn main() {
  var store = Store {}
  check_out(edit store, customer: 7, quantity: 2, card: 4242)
  check_out(edit store, customer: 8, quantity: 40, card: 4242)
  check_out(edit store, customer: 9, quantity: 60, card: 4242)
  check_out(edit store, customer: remote_customer, quantity: 2, card: 4242)
}
