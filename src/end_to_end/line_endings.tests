// A script means the same, however its editor saved it.
import server/scenarios { CommandResult, run_command }
import ../main { expect_log, with_tool }

with scenarios

test "a lone CR ends a comment, so the check after it runs" {
  stdout = """
      0:00:00  NOT SETTLED:
               scale  hive kg   shows   truth  state
                   1   40.000  40.000  45.000  misses 2
                   2   50.000  50.000  45.000  misses 1

    """
  expect_log("hives 40 50 # two hives\rcheck\r", stdout, exit_code: 1)
}

test "a mistake's line number counts each kind of line ending once" {
  with_tool(() => {
    scenarios.write_file("mixed.yard", "hives 40 50\r\nwait 5m # calm\rcheck\n\r\r\nread 3\n")
    expect run_command("run mixed.yard")
      == CommandResult { exit_code: 2, stderr: "apiary: line 6: no scale has that number\n" }
  })
}

table Ending | chars: Str {
  lf         | "\n"
  cr_lf      | "\r\n"
  cr         | "\r"
}

table Line     | source: Str {
  empty        | ""
  spaces       | " \t"
  comment      | "# check"
  failed_check | "check"
  step         | "weigh 1 40"
  noted_step   | "weigh 1 40 # as before"
  mistake      | "read 3"
}

test "every line of a script counts once, whichever way each is ended" (
  first_ending: Ending,
  lines: List<(Line, Ending)>,
  unended: Line,
) {
  var saved = "hives 40 50 # two hives{first_ending.chars}"
  for (line, ending) in lines {
    // An LF straight after a CR would make one ending of the two, and not an empty line.
    if saved.ends_with("\r") and line == :empty and ending == :lf { saved.add(" ") }
    saved.add("{line.source}{ending.chars}")
  }

  saved.add(unended.source)

  body = lines.map(((line, _)) => line) + [unended]
  with_line_feeds = "hives 40 50\n{body.map(line => line.source).join("\n")}"
  with_tool(() => {
    outcome = run_command("run", input: saved)
    expect outcome == run_command("run", input: with_line_feeds)
    if body.find(:mistake) is some(index) {
      stderr = "apiary: line {index + 2}: no scale has that number\n"
      expect outcome == CommandResult { exit_code: 2, stderr }
    } else {
      expect outcome.stdout.count("NOT SETTLED") == body.count(line => line == :failed_check)
      expect outcome.exit_code == if body.has(:failed_check) { 1 } else { 0 }
    }
  })
}

test "a byte order mark at the start of a script is ignored" {
  input = "\u{FEFF}hives 0 1000000\nread 2\ncrash 1\ncrash 2\nsettle 1h\nshow\n"
  stdout = """
      0:00:00  scale 2 shows 1000000.000 kg, over 1 hive
      0:00:00  crash 1
      0:00:00  crash 2
      0:00:00  settled: every scale is down
      0:00:00  the yard:
               scale      hive kg  shows  truth  state
                   1        0.000      -      -  down
                   2  1000000.000      -      -  down

    """
  expect_log(input, stdout)
}
