import system { FakeLog, FakeStdout }

fn printed() -> Text {
  var screen = FakeStdout.new()
  _ = with Console = edit screen, Log = FakeLog.new() { main() }
  screen.out.utf8_lossy()
}

test "the demo shows an edit's knock-on effects" {
  text = printed()
  expect text.lines().has("Remove Vostok: -Vostok -Salyut +Sputnik +Luna +Viking")
  expect text.lines().has("Insert Apollo: -Luna -Viking +Apollo")
  expect text.lines().has("  |Sputnik    |Apollo              |Hubble")
}

test "the demo zooms out, and then in to a hidden event" {
  text = printed()
  expect text.lines().has("Zoom out to 90 years: -Sputnik")
  expect text.lines().has("         |Apollo       |Hubble")
  expect text.lines().has("Zoom in to 37 years for Viking: +Sputnik +Viking")
}

test "the demo pins a hidden event, and then unpins it" {
  text = printed()
  expect text.lines().has("Pin Salyut: -Apollo +Luna +Salyut")
  expect text.lines().has("   |Sputnik      |Luna   *Salyut  |Viking               |Hubble")
  expect text.lines().has("Unpin Salyut: -Luna -Salyut +Apollo")
}
