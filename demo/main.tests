import system { FakeLog, FakeStdin, FakeStdout }

// Returns the exit code and what was printed.
fn run(input: Str) -> (u8, Text) {
  var stdout = FakeStdout.new()
  code = with Stdin = FakeStdin.new(input), Console = edit stdout, Log = FakeLog.new() { main() }
  (code, stdout.out.utf8_lossy())
}

expect run("1 2.5 -3\n0.5 4 -1e1")
  == (0, "2 atoms\nx from 0.5 to 1\ny from 2.5 to 4\nz from -10 to -3\n")

expect run("") == (0, "0 atoms\n")
expect run("1 2 3 4") == (1, "")
expect run("1 2 3.4.5") == (1, "")
