import system { FakeEnv, FakeLog, FakeStdin, FakeStdout }

// Returns the exit code and what was printed.
fn run(input: Str, arguments: List<Text> = []) -> (u8, Text) {
  var stdout = FakeStdout.new()
  code = with Env = FakeEnv { arguments }, Stdin = FakeStdin.new(input) {
    with Console = edit stdout, Log = FakeLog.new() { main() }
  }

  (code, stdout.out.utf8_lossy())
}

expect run("1 2.5 -3\n0.5 4 -1e1")
  == (0, "2 atoms\nx from 0.5 to 1\ny from 2.5 to 4\nz from -10 to -3\n")

expect run("") == (0, "0 atoms\n")
expect run("1 2 3 4") == (1, "")
expect run("1 2 3.4.5") == (1, "")

test "each format gives the box around its atoms" {
  box = "2 atoms\nx from 11.104 to 12.345\ny from -123.456 to 6.134\nz from -100.001 to -6.504\n"
  pdb = """
    REMARK 1.2.3 isn't a number
    ATOM      1  N   ALA A   1      11.104   6.134  -6.504  1.00  0.00           N
    TER
    HETATM    2  O   HOH A   2      12.345-123.456-100.001
    END
    """
  expect run(pdb + "\n", ["pdb"]) == (0, box)
  expect run("2\n1 2 3 4\nN 11.104 6.134 -6.504\nO 12.345 -123.456 -100.001", ["xyz"]) == (0, box)

  cif = "loop_\nATOM 'N 1' 11.104 6.134 -6.504 1\nHETATM O 12.345 -123.456 -100.001\n#\n"
  expect run(cif, ["cif", "3"]) == (0, box)
}

expect run("END\n", ["pdb"]) == (0, "0 atoms\n")
expect run("2\n\nO 1 2 3\nH 1 2\n", ["xyz"]) == (1, "")

test "other arguments are refused" {
  line = each(
    "mol",
    "pdb 1",
    "xyz xyz",
    "cif",
    "cif x",
    "cif 0",
    "cif -1",
    "cif 1 2",
    "cif 9223372036854775806",
  )
  expect run("1 2 3", line.words().map(word => copy word)) == (2, "")
}
