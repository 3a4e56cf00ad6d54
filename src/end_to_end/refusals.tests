// Scripts and options that are refused. script.tests has each kind of mistake in a script.
import server/scenarios { CommandResult, run_command }
import ../main { expect_refusal, with_tool }

with scenarios

test "a missing file, a file that isn't UTF-8 and a bad seed are refused" {
  with_tool(() => {
    expect run_command("run x")
      == CommandResult { exit_code: 2, stderr: "apiary: \"x\": no such file or folder\n" }
    scenarios.write_file("binary", [0xff])
    expect run_command("run binary")
      == CommandResult { exit_code: 2, stderr: "apiary: the script isn't UTF-8\n" }
    expect run_command("run season --seed -1").exit_code == 2
  })
}

test "a bad scale number is refused before any of the script runs" {
  (input, line_number) = each(
    ("hives 1\nshow\ncrash 2", 3),
    ("hives 40 50 60\nread 1\nreplace 4\n", 3),
    ("hives 40 50\nsignout 2\nroll 1\nsignin 3\n", 4),
    ("hives 40 50\nsignout 2\nroll 1\nsignout 3\n", 4),
    ("hives 40 50\nsignout 2\nroll 1\nroll 3\n", 4),
  )
  expect_refusal(input, "line {line_number}: no scale has that number")
}

test "a mesh that's too large is refused at its layout line" {
  input = "hives{" 9".repeat(2000)}\nlayout mesh\nhives 40\nread 1\n"
  expect_refusal(input, "line 2: a mesh can have at most 2,000 scales")
}

test "a setup line that comes after a step is refused" {
  expect_refusal(
    "hives 40 50\nread 1\nsilence 2h\n",
    "line 3: the yard has to be set up before anything happens to it",
  )
}
