import system { FakeEnv, FakeLog, FakeStdin, FakeStdout }

// Returns the exit code and what was printed.
fn run(input: Str, arguments: List<Text> = []) -> (u8, Text) {
  var stdout = FakeStdout.new()
  code = with Env = FakeEnv { arguments }, Stdin = FakeStdin.new(input) {
    with Console = edit stdout, Log = FakeLog.new() { main() }
  }

  (code, stdout.out.utf8_lossy())
}

expect run("1 2.5 -3\n0.5 4 -1e1")
  == (0, "2 atoms\nx from 0.5 to 1\ny from 2.5 to 4\nz from -10 to -3\n")

expect run("1 2 3\n".repeat(1000))
  == (0, "1,000 atoms\nx from 1 to 1\ny from 2 to 2\nz from 3 to 3\n")

expect run("") == (0, "0 atoms\n")
expect run("1 2 3 4") == (1, "")
expect run("1 2 3.4.5") == (1, "")

test "each format gives the box around its atoms" {
  box = "2 atoms\nx from 11.104 to 12.345\ny from -123.456 to 6.134\nz from -100.001 to -6.504\n"
  pdb = """
    REMARK 1.2.3 isn't a number
    ATOM      1  N   ALA A   1      11.104   6.134  -6.504  1.00  0.00           N
    TER
    HETATM    2  O   HOH A   2      12.345-123.456-100.001
    END
    """
  expect run(pdb + "\n", ["pdb"]) == (0, box)
  expect run("2\n1 2 3 4\nN 11.104 6.134 -6.504\nO 12.345 -123.456 -100.001", ["xyz"]) == (0, box)

  cif = "loop_\nATOM 'N 1' 11.104 6.134 -6.504 1\nHETATM O 12.345 -123.456 -100.001\n#\n"
  expect run(cif, ["cif", "3"]) == (0, box)
}

test "indented mmCIF rows are atoms too" {
  cif = "  ATOM 1 O O . DA A 1 1 ? 1.5 2.5 3.5\n"
    + "HETATM 2 O O . HOH B 2 . ? 4 5 6\n"
    + "\t ATOM 3 C C . DA A 1 1 ? 7 8 9\n"
  expect run(cif, ["cif", "11"])
    == (0, "3 atoms\nx from 1.5 to 7\ny from 2.5 to 8\nz from 3.5 to 9\n")
}

test "an XYZ file that's cut short gives the atoms that it has" {
  expect run("3\nw\nO 1 2 3\nH 4 5 6.1", ["xyz"])
    == (0, "2 atoms\nx from 1 to 4\ny from 2 to 5\nz from 3 to 6.1\n")
}

expect run("END\n", ["pdb"]) == (0, "0 atoms\n")
expect run("2\n\nO 1 2 3\nH 1 2\n", ["xyz"]) == (1, "")

test "a refusal goes to standard error" {
  input = "2\n\nO 1 2 3\nH 1 2\n"
  with Env = FakeEnv { arguments: ["xyz"] }, Stdin = FakeStdin.new(input), Log = FakeLog.new() {
    _ = with Console = FakeStdout.new() { main() }
    expect Log.lines
      == ["error: line 4, word 4: missing number: found the end of the line at offset 16"]
  }
}

test "other arguments are refused" {
  line = each(
    "mol",
    "pdb 1",
    "xyz xyz",
    "cif",
    "cif x",
    "cif 0",
    "cif -1",
    "cif 1 2",
    "cif 9223372036854775806",
  )
  expect run("1 2 3", line.words().map(word => copy word)) == (2, "")
}

test "a power gives the box in other units" {
  pdb = "REMARK 1.2.3 isn't a number\n"
    + "ATOM      1  N   ALA A   1      12.500   5.000  -2.500  1.00  0.00           N\n"
    + "HETATM    2  O   HOH A   2      20.000-125.000-100.000\n"
  expect run(pdb, ["pdb", "power", "-1"])
    == (0, "2 atoms\nx from 1.25 to 2\ny from -12.5 to 0.5\nz from -10 to -0.25\n")
  expect run(pdb, ["pdb", "power", "0"]) == run(pdb, ["pdb"])

  cif = `ATOM 1 O "O5'" . DA A 1 1 ? 1.5 -2.25 5E-1 1.00` + "\n"
  expect run(cif, ["cif", "11", "power", "1"])
    == (0, "1 atom\nx from 15 to 15\ny from -22.5 to -22.5\nz from 5 to 5\n")

  (power, atom) = each(("30", "1e-30 2e-30 3e-30"), ("-30", "1e30 2e30 3e30"), ("+01", ".1 .2 .3"))
  expect run("1\n\nO {atom}", ["xyz", "power", power])
    == (0, "1 atom\nx from 1 to 1\ny from 2 to 2\nz from 3 to 3\n")
}

test "a power that's wrong or out of place gets the usage line" {
  line = each(
    "pdb power",
    "pdb power 31",
    "pdb power -31",
    "pdb power 99999999999999999999",
    "xyz power 0.5",
    "cif power 1",
    "power 1",
    "power 1 pdb",
    "pdb power 1 power 1",
  )
  arguments = line.words().map(word => copy word)
  expect run("1 2 3", arguments) == (2, "")

  with Env = FakeEnv { arguments }, Stdin = FakeStdin.new(""), Log = FakeLog.new() {
    _ = with Console = FakeStdout.new() { main() }
    expect Log.lines is [usage] and usage.starts_with("usage: demo") and usage.contains("power P")
  }
}
