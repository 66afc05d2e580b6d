import system { FakeLog, FakeStdin, FakeStdout }

fn last_line(typed: Str) -> Text {
  var stdout = FakeStdout.new()
  code = with Console = edit stdout, Stdin = FakeStdin.new(typed), Log = FakeLog.new() { main() }
  expect code == 0
  printed = stdout.out.utf8_lossy()
  printed.lines().last() else panic("the demo printed nothing")
}

test "three answers find a flat battery, despite a typo" {
  expect last_line("n\nyse\ny\ny\n") == "Found it: battery"
}

test "a skip can leave several candidates" {
  expect last_line("n\nskip\nn\nn\nn\nn\n")
    == "No test tells these apart: car, electrics, immobilizer"
}
