import system { FakeLog, FakeStdout }

test "a checkout that goes wrong at any step undoes the steps before it" {
  var stdout = FakeStdout.new()
  code = with Console = edit stdout, Log = FakeLog.new() { main() }
  expect code == 0
  expect stdout.out.utf8_lossy().lines() == [
    "Customer 7: sent 229 bytes, and got 47 back",
    "  1 hold: done",
    "  2 charge: done",
    "  3 ship: done",
    "  4 refund: not needed",
    "  5 release: not needed",
    "  paid with receipt 9001, and arrives in 3 days",
    "Customer 8: sent 229 bytes, and got 42 back",
    "  1 hold: done",
    "  2 charge: failed with code 402",
    "  3 ship: skipped, as call 2 failed",
    "  4 refund: skipped, as call 2 failed",
    "  5 release: done",
    "  the charge of 50000 cents for order 2 was declined",
    "Customer 9: sent 229 bytes, and got 42 back",
    "  1 hold: failed with code 409",
    "  2 charge: skipped, as call 1 failed",
    "  3 ship: skipped, as call 1 failed",
    "  4 refund: skipped, as call 1 failed",
    "  5 release: skipped, as call 1 failed",
    "Customer 10: sent 229 bytes, and got 50 back",
    "  1 hold: done",
    "  2 charge: done",
    "  3 ship: failed with code 503",
    "  4 refund: done",
    "  5 release: done",
  ]
}
