// A checkout that makes four dependent calls in one visit to a shop. The two sides exchange only
// bytes, so `visit` is where a real program would use a socket or a pipe.
import chained { Chain, Failure, Frame, Receiver }
import ./shop

// The caller's side.
fn check_out(edit store: Store, customer: u64, quantity: u16, card: u64) {
  var chain = Chain(shop.service)
  opened = chain.call(shop.open_order, [:u64(customer), :u16(quantity)])
  order = opened.field(shop.new_order)
  charged = chain.call(shop.charge, [order, opened.field(shop.total), :u64(card)])
  shipped = chain.call(shop.ship, [charged.field(shop.receipt)])
  held = chain.call(shop.hold_stock, [order])
  chain.request(charged)
  chain.request(shipped)

  bytes = store.visit(chain.pack())
  reply = chain.read_reply(bytes)
  Console.print("Customer {customer}: sent {chain.block_size} bytes, and got {bytes.size} back")
  Console.print(match reply.outcome(charged) {
    :done => "  paid, with receipt {reply.get(charged, shop.receipt)}"
    :failed(code) => "  not paid, as the charge failed with code {code}"
    :skipped(_) | :not_needed => "  not paid, as there's no order"
  })

  Console.print(match reply.outcome(shipped) {
    :done => "  arrives in {reply.get(shipped, shop.delivery_days)} days"
    :failed(code) => "  not shipped, as that failed with code {code}"
    :skipped(cause) => "  not shipped, as call {cause.index} failed"
    :not_needed => "  not shipped"
  })

  if reply.outcome(held) is :done { Console.print("  the stock is held") }
}

// The receiver's side.
type Store { order_count: u64 = 0 }

const unit_price: u32 = 1250
const credit_limit: u32 = 10_000

fn Store.visit(edit self, take block: List<u8>) -> List<u8> {
  var receiver = Receiver(shop.service), reply = List<u8>()
  receiver.run(edit block, edit reply, (edit frame) => @handle(edit frame)) catch refusal {
    Log.line("{refusal}")
  }

  reply
}

fn Store.handle(edit self, edit frame: Frame) fails Failure {
  match frame.method {
    shop.open_order => {
      @order_count += 1
      frame.set(shop.new_order, @order_count)
      frame.set(shop.total, unit_price * frame.get(shop.ordered_quantity))
    }
    shop.charge => {
      // A sender can pass any value in place of a wire, so check arguments as for a lone call.
      order = frame.get(shop.charged_order)
      if not (1 <= order <= @order_count) { fail Failure { code: shop.no_such_order } }
      if frame.get(shop.charged_amount) > credit_limit { fail Failure { code: shop.declined } }
      frame.set(shop.receipt, 9000 + order)
    }
    shop.ship => frame.set(shop.delivery_days, 3)
    shop.hold_stock => {}
    else => panic("the shop has no other methods")
  }
}

fn main() {
  var store = Store {}
  check_out(edit store, customer: 7, quantity: 2, card: 4242)
  check_out(edit store, customer: 8, quantity: 40, card: 4242)
}
