import system { FakeEnv, FakeLog, FakeStdout }

fn printed_report(interlock: Interlock) -> Text {
  var stdout = FakeStdout.new()
  with Console = edit stdout { report(Controller { floors: 2, interlock }) }
  stdout.out.utf8_lossy()
}

test "the search prints the shortest way to the bug" {
  expect printed_report(:trusts_timer).lines() == [
    "trusts_timer: a car can move with its door open",
    "  1. car0.button[1] = 1",
    "  2. car0.going_up = 1",
    "  3. car0.motor_on = 1, car0.timer = 1",
    "  4. car0.timer = 0",
    "  5. car0.door_open = 1, car0.timer = 2",
  ]
}

// The count comes from a separate search that kept whole states in a plain set.
test "the mended controller is safe" {
  expect printed_report(:checks_motor).lines() == [
    "checks_motor: all 24,992 states are safe",
    "  Each takes 29.1 bytes, where a plain copy takes 64.",
  ]
}

test "with no argument, it searches three floors"
    with Env = FakeEnv.new(), Console = FakeStdout.new() {
  expect main() == 0
  expect Console.out.utf8_lossy().lines().has("checks_motor: all 522,016 states are safe")
}

test "bad arguments get the usage" with Env = FakeEnv.new(), Log = FakeLog.new() {
  // A damaged argument could be a good one, such as 10 floors, whose search wouldn't fit in memory.
  Env.trusts_arguments = true
  Env.arguments = each<List<Text>>(["1"], ["101"], ["x"], ["3", "3"])
  expect main() == 2
  expect Log.lines == ["usage: demo [FLOORS], with 2 to 100 floors"]
}
