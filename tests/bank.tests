// A small service that the tests share.
import chained { Service, Signature, Type }

const account = Type { name: "Account", kind: :u16 }
const branch = Type { name: "Branch", kind: :u16 }
const cents = Type { name: "Cents", kind: :u32 }

pub const service = Service([
  Signature {
    name: "find",
    arguments: [("branch", branch)],
    result: [("account", account), ("balance", cents)],
  },
  Signature {
    name: "withdraw",
    arguments: [("amount", cents), ("account", account)],
    result: [("left", cents)],
  },
  Signature {
    name: "audit",
    arguments: [("account", account), ("balance", cents)],
    result: [("fee", cents)],
  },
])

pub const find = service.method("find")
pub const find_branch = service.argument<u16>(find, "branch")
pub const found_account = service.output<u16>(find, "account")
pub const found_balance = service.output<u32>(find, "balance")

pub const withdraw = service.method("withdraw")
pub const withdraw_amount = service.argument<u32>(withdraw, "amount")
pub const withdraw_account = service.argument<u16>(withdraw, "account")
pub const left = service.output<u32>(withdraw, "left")

pub const audit = service.method("audit")
pub const audit_balance = service.argument<u32>(audit, "balance")
pub const fee = service.output<u32>(audit, "fee")
