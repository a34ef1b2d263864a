import system { FakeLog, FakeStdout }

test "the demo prints each gift's credits, and compares five rules" {
  var stdout = FakeStdout.new()
  code = with Console = edit stdout, Log = FakeLog.new() { main() }
  expect code == 0
  expect stdout.out.utf8_lossy().trim_end() == """
    Ann gave 10000 cents on 2026-03-16
      1429 to the letter of 2026-03-01
      2857 to the letter of 2026-03-08
      5714 to the call of 2026-03-15
    Ann gave 2000 cents on 2026-03-22
      2000 to the letter of 2026-03-20
    Bob gave 500 cents on 2026-03-25
      500 unattributed

                    first     last     even  recency     ours
    letter          12000     2000     8667     6286     6000
    call                0    10000     3333     5714     6000
    unattributed      500      500      500      500      500
    """
}
