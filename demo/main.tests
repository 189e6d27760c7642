import system { FakeLog, FakeStdout }

test "the demo shows an edit's knock-on effects" {
  var screen = FakeStdout.new()
  _ = with Console = edit screen, Log = FakeLog.new() { main() }
  text = screen.out.utf8_lossy()
  expect text.lines().has("Remove Vostok: -Vostok -Salyut +Sputnik +Luna +Viking")
  expect text.lines().has("Insert Apollo: -Luna -Viking +Apollo")
  expect text.lines().has("  |Sputnik    |Apollo              |Hubble")
}
