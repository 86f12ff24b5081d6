import system { FakeLog, FakeStdout }

test "a declined charge stops the shipment, but not the hold on the stock" {
  var stdout = FakeStdout.new()
  code = with Console = edit stdout, Log = FakeLog.new() { main() }
  expect code == 0
  expect stdout.out.utf8_lossy().lines() == [
    "Customer 7: sent 147 bytes, and got 25 back",
    "  paid, with receipt 9001",
    "  arrives in 3 days",
    "  the stock is held",
    "Customer 8: sent 147 bytes, and got 20 back",
    "  not paid, as the charge failed with code 402",
    "  not shipped, as call 1 failed",
    "  the stock is held",
  ]
}
