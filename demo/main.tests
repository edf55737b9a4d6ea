import system { FakeLog, FakeStdout }

test "one look settles the invoice" {
  var stdout = FakeStdout.new()
  code = with Console = edit stdout, Log = FakeLog.new() { main() }
  record = "account=79927398713 date=31/01/2027 net=130.00 tax=12.50 total=142.50"
  expect code == 0
  expect stdout.out.utf8_lossy().lines() == [
    "Unsure of {record}: a lead of 300",
    "A person looks at character 2 of total, and sees a 4",
    "Accepted {record}: no rival",
  ]
}
