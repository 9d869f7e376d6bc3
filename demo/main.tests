import system { FakeLog, FakeStdout }

test "the shop finds that its cents bind, and makes little use of the dear coupon" {
  var stdout = FakeStdout.new()
  code = with Console = edit stdout, Log = FakeLog.new() { main() }
  expect code == 0

  output = stdout.out.utf8_lossy()
  expect output.contains("After 5000 visitors, what binds is cents.")
  expect output.cut_text("$10 coupon: ").1 is some(rest)
    and rest.cut(' ').0.to_int() is some(offers)
    and offers < 200
}
