// A small service that the tests share.
import chained { Failure, Frame, Service, Signature, Type }
import ./delivery { Visit }

const account = Type { name: "Account", kind: :u16 }
const branch = Type { name: "Branch", kind: :u16 }
const cents = Type { name: "Cents", kind: :u32 }

const signatures: List<Signature> = [
  Signature {
    name: "find",
    arguments: [("branch", branch)],
    result: [("account", account), ("balance", cents)],
  },
  Signature {
    name: "withdraw",
    arguments: [("amount", cents), ("account", account)],
    result: [("left", cents)],
  },
  Signature {
    name: "audit",
    arguments: [("account", account), ("balance", cents)],
    result: [("fee", cents)],
  },
]

pub const service = Service(signatures)

// A later version, whose first methods have the same positions and the same layouts.
pub const newer = Service(signatures + [Signature { name: "close" }])

pub const find = service.method("find")
pub const find_branch = service.argument<u16>(find, "branch")
pub const found_account = service.output<u16>(find, "account")
pub const found_balance = service.output<u32>(find, "balance")

pub const withdraw = service.method("withdraw")
pub const withdraw_amount = service.argument<u32>(withdraw, "amount")
pub const withdraw_account = service.argument<u16>(withdraw, "account")
pub const left = service.output<u32>(withdraw, "left")

pub const audit = service.method("audit")
pub const audit_balance = service.argument<u32>(audit, "balance")
pub const fee = service.output<u32>(audit, "fee")

pub const no_such_branch: u32 = 404
pub const overdrawn: u32 = 402

// Branch n has the account n + 100, which holds 50 cents. Branch 0 doesn't exist.
pub fn handle(edit frame: Frame) fails Failure {
  if frame.method == find {
    // This is written before the failure, so that a test would notice if it got out.
    frame.set(found_account, frame.get(find_branch) +% 100)
    if frame.get(find_branch) == 0 { fail Failure { code: no_such_branch } }
    frame.set(found_balance, 50)
  } else if frame.method == withdraw {
    if frame.get(withdraw_amount) > 50 { fail Failure { code: overdrawn } }
    frame.set(left, 50 - frame.get(withdraw_amount))
  } else if frame.get(audit_balance) < 10 {
    frame.set(fee, 3)
  }
}

pub fn send(take block: List<u8>) -> Visit { delivery.send(block, service, handle) }
