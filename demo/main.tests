import system { FakeStdout }

fn printed_report(interlock: Interlock) -> Text {
  var stdout = FakeStdout.new()
  with Console = edit stdout { report(Controller { floors: 2, interlock }) }
  stdout.out.utf8_lossy()
}

test "the search prints the shortest way to the bug" {
  expect printed_report(:trusts_timer).lines() == [
    "trusts_timer: a car can move with its door open",
    "  1. car0.button[1] = 1",
    "  2. car0.going_up = 1",
    "  3. car0.motor_on = 1, car0.timer = 1",
    "  4. car0.timer = 0",
    "  5. car0.door_open = 1, car0.timer = 2",
  ]
}

// The count comes from a separate search that kept whole states in a plain set.
test "the mended controller is safe" {
  expect printed_report(:checks_motor).lines() == [
    "checks_motor: all 24,992 states are safe",
    "  Each takes 29.1 bytes, where a plain copy takes 64.",
  ]
}
