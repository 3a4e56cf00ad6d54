// These tests run the real main on a simulated machine.
import server/scenarios { CommandResult, run_command }

with scenarios

const season: [u8] = embed "../examples/season.yard"

// The machine starts with the example script, in a file called season.
fn with_tool(scene: fn()) {
  scenarios.run(main, autostart: false, files: [("season", season)], scene)
}

// Plays a script from standard input, which has to print exactly this log and no error.
fn expect_log(input: Str, stdout: Str, command: Str = "run", exit_code: u8 = 0) {
  with_tool(() => {
    expect run_command(command, input: input) == CommandResult { exit_code, stdout }
  })
}

// The script has to be refused with this message, before any of it runs.
fn expect_refusal(input: Str, message: Str) {
  with_tool(() => {
    expect run_command("run", input: input)
      == CommandResult { exit_code: 2, stderr: "apiary: {message}\n" }
  })
}

test "a yard settles, splits and is read" {
  input = """
    hives 30 40 80 50
    wait 1h
    check
    crash 2
    wait 2h
    check
    read 2
    read 3
    """
  stdout = """
      1:00:00  settled: 50.000 kg on scales 1-4
      1:00:00  crash 2
      3:00:00  settled: 30.000 kg on scale 1; 65.000 kg on scales 3-4
      3:00:00  scale 2 is down
      3:00:00  scale 3 shows 65.000 kg, over 2 hives

    """
  expect_log(input, stdout)
}

test "a failed check says what's wrong, and the script goes on" {
  input = """
    hives 30 40 80 50
    crash 1
    wait 1h
    network loss 100%
    restart 1
    weigh 2 10
    remove 4
    settle 5m
    read 1
    """
  stdout = """
      0:00:00  crash 1
      1:00:00  network loss 100%
      1:00:00  restart 1
      1:00:00  weigh 2 10
      1:00:00  remove 4
      1:05:00  NOT SETTLED after 0:05:00:
               scale  hive kg   shows   truth  state
                   1   30.000  30.000  40.000  misses 2-3
                   2   10.000  46.667  40.000  misses 1; still counts 4
                   3   80.000  56.667  40.000  misses 1; still counts 4; has an old weight for 2
                   4   50.000  56.667  50.000  away, still counts 2-3
      1:05:00  scale 1 shows 30.000 kg, over 1 hive

    """
  expect_log(input, stdout, exit_code: 1)
}

test "one failed check or settle decides the exit code, and a check doesn't wait" {
  input = """
    hives 30 40
    {each("check", "settle 0s")}
    wait 1h
    {each("check", "settle 1h")}
    """
  stdout = """
      0:00:00  NOT SETTLED:
               scale  hive kg   shows   truth  state
                   1   30.000  30.000  35.000  misses 2
                   2   40.000  40.000  35.000  misses 1
      1:00:00  settled: 35.000 kg on scales 1-2

    """
  expect_log(input, stdout, exit_code: 1)
}

test "a yard whose scales are all down has nothing to get wrong" {
  stdout = """
      0:00:00  crash 1
      0:00:00  settled: every scale is down
      0:00:00  the yard:
               scale  hive kg  shows  truth  state
                   1   30.000      -      -  down

    """
  expect_log("hives 30\ncrash 1\ncheck\nshow", stdout)
}

test "a script and a seed decide the whole run" {
  with_tool(() => {
    first = run_command("run season")
    expect first.exit_code == 0
    expect run_command("run season") == first
    expect run_command("run season --seed 7") == first
    expect run_command("run season --seed 8") != first
  })
}

// These times were recorded, and not worked out. A change that moves them has also changed the run
// of every script that someone has saved, so make it only on purpose.
test "the example script settles at the times that were recorded" {
  with_tool(() => {
    lines = run_command("run season").stdout.lines().map(line => Text(line.trim()))
    times = lines.filter(line => line.contains("settled")).map(line => Text(line.cut(' ').0))
    expect times == ["0:17:00", "2:20:00", "4:28:00", "4:43:00", "28:43:00"]
  })
}

test "a missing file, a file that isn't UTF-8 and a bad seed are refused" {
  with_tool(() => {
    expect run_command("run x")
      == CommandResult { exit_code: 2, stderr: "apiary: \"x\": no such file or folder\n" }
    scenarios.write_file("binary", [0xff])
    expect run_command("run binary")
      == CommandResult { exit_code: 2, stderr: "apiary: the script isn't UTF-8\n" }
    expect run_command("run season --seed -1").exit_code == 2
  })
}

test "a trace shows each message's fate, and changes nothing else" {
  with_tool(() => {
    traced = run_command("run season --trace").stdout.lines().map(line => Text(line))
    expect traced.filter(line => not line.contains(" from "))
      == run_command("run season").stdout.lines().map(line => Text(line))
    expect traced.any(line => line.ends_with("call from 1 to 2, reports on 1-12: lost"))
    expect traced.any(line => line.ends_with("call from 11 to 12, reports on 11: out of range"))
    expect traced.any(line => line.contains("reply from 2 to 1") and line.contains("s and "))
  })
}

test "an invented storm is the same each time, and the yard settles after it" {
  command = "storm --scales {each(1, 2, 17, 40)} --seed {each(1, 2)}"
  with_tool(() => {
    invented = run_command(command)
    expect invented.exit_code == 0 and run_command(command) == invented
    expect run_command("run", input: invented.stdout).exit_code == 0
  })
}

test "a lone CR ends a comment, so the check after it runs" {
  stdout = """
      0:00:00  NOT SETTLED:
               scale  hive kg   shows   truth  state
                   1   40.000  40.000  45.000  misses 2
                   2   50.000  50.000  45.000  misses 1

    """
  expect_log("hives 40 50 # two hives\rcheck\r", stdout, exit_code: 1)
}

test "a mistake's line number counts each kind of line ending once" {
  with_tool(() => {
    scenarios.write_file("mixed.yard", "hives 40 50\r\nwait 5m # calm\rcheck\n\r\r\nread 3\n")
    expect run_command("run mixed.yard")
      == CommandResult { exit_code: 2, stderr: "apiary: line 6: no scale has that number\n" }
  })
}

table Ending | chars: Str {
  lf         | "\n"
  cr_lf      | "\r\n"
  cr         | "\r"
}

table Line     | source: Str {
  empty        | ""
  spaces       | " \t"
  comment      | "# check"
  failed_check | "check"
  step         | "weigh 1 40"
  noted_step   | "weigh 1 40 # as before"
  mistake      | "read 3"
}

test "every line of a script counts once, whichever way each is ended" (
  first_ending: Ending,
  lines: List<(Line, Ending)>,
  unended: Line,
) {
  var saved = "hives 40 50 # two hives{first_ending.chars}"
  for (line, ending) in lines {
    // An LF straight after a CR would make one ending of the two, and not an empty line.
    if saved.ends_with("\r") and line == :empty and ending == :lf { saved.add(" ") }
    saved.add("{line.source}{ending.chars}")
  }

  saved.add(unended.source)

  body = lines.map(((line, _)) => line) + [unended]
  with_line_feeds = "hives 40 50\n{body.map(line => line.source).join("\n")}"
  with_tool(() => {
    outcome = run_command("run", input: saved)
    expect outcome == run_command("run", input: with_line_feeds)
    if body.find(:mistake) is some(index) {
      stderr = "apiary: line {index + 2}: no scale has that number\n"
      expect outcome == CommandResult { exit_code: 2, stderr }
    } else {
      expect outcome.stdout.count("NOT SETTLED") == body.count(line => line == :failed_check)
      expect outcome.exit_code == if body.has(:failed_check) { 1 } else { 0 }
    }
  })
}

test "a trace says that a call to a dead scale is lost" {
  input = """
    hives 40 50
    crash 2
    wait 2m
    """
  stdout = """
      0:00:00  crash 2
      0:00:43    call from 1 to 2, reports on 1: takes 0s
      0:00:43    call from 1 to 2, reports on 1: lost, scale 2 is down
      0:01:41    call from 1 to 2, reports on 1: takes 0s
      0:01:41    call from 1 to 2, reports on 1: lost, scale 2 is down

    """
  expect_log(input, stdout, command: "run --trace")
}

test "a trace has a line for each copy of a call or a reply that finds its scale away" {
  input = """
    hives 40 50
    network repeat 100% delay 5m
    wait 1m
    remove 2
    wait 5m
    read 1
    read 2
    """
  stdout = """
      0:00:00  network repeat 100% delay 5m
      0:00:32    call from 2 to 1, reports on 2: takes 209s and 21s
      0:00:43    call from 1 to 2, reports on 1: takes 280s and 280s
      0:00:53    reply from 1 to 2, reports on 1: takes 24s and 13s
      0:01:00  remove 2
      0:01:06    reply from 1 to 2, reports on 1: lost, scale 2 is away
      0:01:17    reply from 1 to 2, reports on 1: lost, scale 2 is away
      0:01:31    call from 2 to 1, reports on 2: out of range
      0:01:44    call from 1 to 2, reports on 1: out of range
      0:02:28    call from 2 to 1, reports on 2: out of range
      0:02:44    call from 1 to 2, reports on 1: out of range
      0:03:28    call from 2 to 1, reports on 2: out of range
      0:03:45    call from 1 to 2, reports on 1: out of range
      0:04:01    reply from 1 to 2, reports on 1: out of range
      0:04:27    call from 2 to 1, reports on 2: out of range
      0:04:44    call from 1 to 2, reports on 1: out of range
      0:05:23    call from 1 to 2, reports on 1: lost, scale 2 is away
      0:05:23    call from 1 to 2, reports on 1: lost, scale 2 is away
      0:05:25    call from 2 to 1, reports on 2: out of range
      0:05:43    call from 1 to 2, reports on 1: out of range
      0:06:00  scale 1 shows 45.000 kg, over 2 hives
      0:06:00  scale 2 shows 50.000 kg, over 1 hive

    """
  expect_log(input, stdout, command: "run --trace")
}

test "a scale that's both down and away is traced as down" {
  input = """
    hives 40 50
    network delay 5m
    wait 1m
    crash 1
    crash 2
    remove 2
    wait 5m
    """
  stdout = """
      0:00:00  network delay 5m
      0:00:32    call from 2 to 1, reports on 2: takes 209s
      0:00:43    call from 1 to 2, reports on 1: takes 261s
      0:01:00  crash 1
      0:01:00  crash 2
      0:01:00  remove 2
      0:04:01    call from 2 to 1, reports on 2: lost, scale 1 is down
      0:05:04    call from 1 to 2, reports on 1: lost, scale 2 is down

    """
  expect_log(input, stdout, command: "run --trace")
}

test "a call that's sent to a dead scale is heard if the scale restarts in time" {
  input = """
    hives 40 50
    network delay 5m
    crash 2
    wait 1m
    crash 1
    restart 2
    network loss 100%
    wait 5m
    read 2
    """
  stdout = """
      0:00:00  network delay 5m
      0:00:00  crash 2
      0:00:43    call from 1 to 2, reports on 1: takes 209s
      0:01:00  crash 1
      0:01:00  restart 2
      0:01:00  network loss 100%
      0:01:05    call from 2 to 1, reports on 2: lost
      0:02:05    call from 2 to 1, reports on 2: lost
      0:03:08    call from 2 to 1, reports on 2: lost
      0:04:11    call from 2 to 1, reports on 2: lost
      0:04:12    reply from 2 to 1, reports on 2: lost
      0:05:08    call from 2 to 1, reports on 2: lost
      0:06:00  scale 2 shows 45.000 kg, over 2 hives

    """
  expect_log(input, stdout, command: "run --trace")
}

test "a mesh that's too large is refused at its layout line" {
  input = "hives{" 9".repeat(2000)}\nlayout mesh\nhives 40\nread 1\n"
  expect_refusal(input, "line 2: a mesh can have at most 2,000 scales")
}

test "a signed-out scale relays, and shows the average of the others" {
  input = """
    hives 40 10 50
    wait 1h
    signout 2
    wait 1s
    read 1
    read 2
    weigh 3 60
    wait 1d
    check
    show
    """
  stdout = """
      1:00:00  signout 2
      1:00:01  scale 1 shows 45.000 kg, over 2 hives
      1:00:01  scale 2 shows 45.000 kg, over 2 hives
      1:00:01  weigh 3 60
     25:00:01  settled: 50.000 kg on scales 1-3
     25:00:01  the yard:
               scale  hive kg   shows   truth  state
                   1   40.000  50.000  50.000  right
                   2   10.000  50.000  50.000  signed out, right
                   3   60.000  50.000  50.000  right

    """
  expect_log(input, stdout)
}

test "a press on a down scale only says so, even if it's already in force" {
  input = """
    hives 40 50
    crash 2
    signin 2
    signout 2
    restart 2
    read 2
    signout 2
    read 2
    crash 2
    show
    """
  stdout = """
      0:00:00  crash 2
      0:00:00  signin 2: scale 2 is down
      0:00:00  signout 2: scale 2 is down
      0:00:00  restart 2
      0:00:00  scale 2 shows 50.000 kg, over 1 hive
      0:00:00  signout 2
      0:00:00  scale 2 shows no average
      0:00:00  crash 2
      0:00:00  the yard:
               scale  hive kg   shows   truth  state
                   1   40.000  40.000  40.000  right
                   2   50.000       -       -  down

    """
  expect_log(input, stdout)
}

test "a trace lists a message's reports, and then the signed-out ones" {
  input = """
    hives 10 20 30 40
    link 1 2
    link 2 3
    link 2 4
    signout 3
    signout 4
    wait 0s
    signout 2
    show
    """
  stdout = """
      0:00:00  signout 3
      0:00:00    call from 3 to 2, reports on 3 (3 signed out): takes 0s
      0:00:00  signout 4
      0:00:00    call from 4 to 2, reports on 4 (4 signed out): takes 0s
      0:00:00    reply from 2 to 3, reports on 2: takes 0s
      0:00:00    reply from 2 to 4, reports on 2-3 (3 signed out): takes 0s
      0:00:00  signout 2
      0:00:00    call from 2 to 1, reports on 2-4 (2-4 signed out): takes 0s
      0:00:00    call from 2 to 3, reports on 2-4 (2-4 signed out): takes 0s
      0:00:00    call from 2 to 4, reports on 2-4 (2-4 signed out): takes 0s
      0:00:00  the yard:
               scale  hive kg   shows   truth  state
                   1   10.000  10.000  10.000  right
                   2   20.000       -  10.000  signed out, misses 1
                   3   30.000  20.000  10.000  signed out, misses 1; still counts 2
                   4   40.000  20.000  10.000  signed out, misses 1; still counts 2

    """
  expect_log(input, stdout, command: "run --trace")
}

test "a roll has its four parts in order, and a restart forgets the silent hives" {
  input = """
    hives 41 42 43 44 45
    layout mesh
    crash 5
    wait 1h
    signout 2
    remove 2
    crash 3
    wait 1d
    roll 1
    restart 4
    wait 1h
    roll 4
    roll 3
    read 4
    """
  stdout = """
      0:00:00  crash 5
      1:00:00  signout 2
      1:00:00  remove 2
      1:00:00  crash 3
     25:00:00  scale 1: counted 1,4; signed out 2; silent 3; not heard 5
     25:00:00  restart 4
     26:00:00  scale 4: counted 1,4; signed out 2; not heard 3,5
     26:00:00  scale 3 is down
     26:00:00  scale 4 shows 42.500 kg, over 2 hives

    """
  expect_log(input, stdout)
}

test "a bad scale number is refused before any of the script runs" {
  (input, line_number) = each(
    ("hives 1\nshow\ncrash 2", 3),
    ("hives 40 50 60\nread 1\nreplace 4\n", 3),
    ("hives 40 50\nsignout 2\nroll 1\nsignin 3\n", 4),
    ("hives 40 50\nsignout 2\nroll 1\nsignout 3\n", 4),
    ("hives 40 50\nsignout 2\nroll 1\nroll 3\n", 4),
  )
  expect_refusal(input, "line {line_number}: no scale has that number")
}

test "eight hives that are signed out and lifted are gone from the average in a second" {
  input = """
    hives 70 70 70 70 70 70 70 70
    hives 36 37 38 39 40 41 35 36 37 38 39 40 41 35 36 37
    hives 38 39 40 41 35 36 37 38 39 40 41 35 36 37 38 39
    layout mesh
    wait 6h
    read 40
    signout 1
    remove 1
    signout 2
    remove 2
    signout 3
    remove 3
    signout 4
    remove 4
    signout 5
    remove 5
    signout 6
    remove 6
    signout 7
    remove 7
    signout 8
    remove 8
    wait 1s
    read 40
    roll 40
    """
  stdout = """
      6:00:00  scale 40 shows 44.350 kg, over 40 hives
      6:00:00  signout 1
      6:00:00  remove 1
      6:00:00  signout 2
      6:00:00  remove 2
      6:00:00  signout 3
      6:00:00  remove 3
      6:00:00  signout 4
      6:00:00  remove 4
      6:00:00  signout 5
      6:00:00  remove 5
      6:00:00  signout 6
      6:00:00  remove 6
      6:00:00  signout 7
      6:00:00  remove 7
      6:00:00  signout 8
      6:00:00  remove 8
      6:00:01  scale 40 shows 37.938 kg, over 32 hives
      6:00:01  scale 40: counted 9-40; signed out 1-8

    """
  expect_log(input, stdout)
}

test "a hive stays signed out through a crash and a journey, and is weighed when signed in" {
  input = """
    hives 40 10 50
    layout mesh
    wait 1h
    signout 2
    remove 2
    crash 2
    signin 2
    wait 1d
    restart 2
    return 2
    wait 1h
    check
    roll 2
    weigh 2 33.5
    signin 2
    wait 1s
    read 1
    check
    """
  stdout = """
      1:00:00  signout 2
      1:00:00  remove 2
      1:00:00  crash 2
      1:00:00  signin 2: scale 2 is down
     25:00:00  restart 2
     25:00:00  return 2
     26:00:00  settled: 45.000 kg on scales 1-3
     26:00:00  scale 2: counted 1,3; signed out 2
     26:00:00  weigh 2 33.5
     26:00:00  signin 2
     26:00:01  scale 1 shows 41.167 kg, over 3 hives
     26:00:01  settled: 41.167 kg on scales 1-3

    """
  expect_log(input, stdout)
}

test "the last of several presses in one second wins, though calls are late and repeated" {
  input = """
    hives 40 10 50 20
    layout mesh
    wait 1h
    network repeat 100% delay 30s
    signout 2
    signin 2
    signout 2
    crash 2
    signout 4
    signin 4
    crash 4
    wait 5m
    roll 1
    roll 3
    read 1
    """
  stdout = """
      1:00:00  network repeat 100% delay 30s
      1:00:00  signout 2
      1:00:00  signin 2
      1:00:00  signout 2
      1:00:00  crash 2
      1:00:00  signout 4
      1:00:00  signin 4
      1:00:00  crash 4
      1:05:00  scale 1: counted 1,3-4; signed out 2
      1:05:00  scale 3: counted 1,3-4; signed out 2
      1:05:00  scale 1 shows 36.667 kg, over 3 hives

    """
  expect_log(input, stdout)
}

test "an unheard sign-out is left to the silence, and a group may have no average" {
  input = """
    hives 40 50
    wait 1h
    remove 2
    signout 2
    wait 5m
    read 2
    check
    wait 1d
    check
    roll 1
    return 2
    signout 1
    wait 1h
    check
    roll 1
    """
  stdout = """
      1:00:00  remove 2
      1:00:00  signout 2
      1:05:00  scale 2 shows 40.000 kg, over 1 hive
      1:05:00  NOT SETTLED:
               scale  hive kg   shows   truth  state
                   1   40.000  45.000  40.000  still counts 2
                   2   50.000  40.000       -  away, signed out, still counts 1
     25:05:00  settled: 40.000 kg on scale 1; no average on scale 2
     25:05:00  scale 1: counted 1; silent 2
     25:05:00  return 2
     25:05:00  signout 1
     26:05:00  settled: no average on scales 1-2
     26:05:00  scale 1: signed out 1-2

    """
  expect_log(input, stdout, exit_code: 1)
}

test "a press is logged, and then its calls are traced, lowest neighbor first" {
  input = """
    hives 40 10 50 20
    link 2 4
    link 2 3
    link 1 2
    crash 3
    cut 2 4
    signin 2
    signout 2
    signout 2
    wait 1s
    roll 1
    roll 2
    """
  stdout = """
      0:00:00  crash 3
      0:00:00  cut 2 4
      0:00:00  signin 2
      0:00:00  signout 2
      0:00:00    call from 2 to 1, reports on 2 (2 signed out): takes 0s
      0:00:00    call from 2 to 3, reports on 2 (2 signed out): takes 0s
      0:00:00    call from 2 to 4, reports on 2 (2 signed out): out of range
      0:00:00  signout 2
      0:00:00    reply from 1 to 2, reports on 1: takes 0s
      0:00:00    call from 2 to 3, reports on 2 (2 signed out): lost, scale 3 is down
      0:00:01  scale 1: counted 1; signed out 2; not heard 3-4
      0:00:01  scale 2: counted 1; signed out 2; not heard 3-4

    """
  expect_log(input, stdout, command: "run --trace")
}

test "a spare knows only its own hive, at the weight that it has now" {
  input = """
    hives 40 50 60
    wait 30m
    roll 2
    weigh 2 52.5
    replace 2
    roll 2
    read 2
    read 1
    """
  stdout = """
      0:30:00  scale 2: counted 1-3
      0:30:00  weigh 2 52.5
      0:30:00  replace 2
      0:30:00  scale 2: counted 2; not heard 1,3
      0:30:00  scale 2 shows 52.500 kg, over 1 hive
      0:30:00  scale 1 shows 50.000 kg, over 3 hives

    """
  expect_log(input, stdout)
}

test "a spare takes the place of a scale that's down" {
  input = """
    hives 40 50 63
    crash 3
    wait 30m
    read 3
    roll 1
    replace 3
    read 3
    wait 30m
    roll 1
    check
    """
  stdout = """
      0:00:00  crash 3
      0:30:00  scale 3 is down
      0:30:00  scale 1: counted 1-2; not heard 3
      0:30:00  replace 3
      0:30:00  scale 3 shows 63.000 kg, over 1 hive
      1:00:00  scale 1: counted 1-3
      1:00:00  settled: 51.000 kg on scales 1-3

    """
  expect_log(input, stdout)
}

test "a spare's hive is signed in, and stays away" {
  input = """
    hives 40 50 63
    remove 2
    signout 2
    restart 2
    read 2
    replace 2
    read 2
    show
    return 2
    wait 30m
    check
    """
  stdout = """
      0:00:00  remove 2
      0:00:00  signout 2
      0:00:00  restart 2
      0:00:00  scale 2 shows no average
      0:00:00  replace 2
      0:00:00  scale 2 shows 50.000 kg, over 1 hive
      0:00:00  the yard:
               scale  hive kg   shows   truth  state
                   1   40.000  40.000  40.000  right
                   2   50.000  50.000  50.000  away, right
                   3   63.000  63.000  63.000  right
      0:00:00  return 2
      0:30:00  settled: 51.000 kg on scales 1-3

    """
  expect_log(input, stdout)
}

test "a spare can be replaced in its turn, and a cut link stays cut" {
  input = """
    hives 40 50 63
    cut 1 2
    replace 2
    replace 2
    wait 30m
    check
    """
  stdout = """
      0:00:00  cut 1 2
      0:00:00  replace 2
      0:00:00  replace 2
      0:30:00  settled: 40.000 kg on scale 1; 56.500 kg on scales 2-3

    """
  expect_log(input, stdout)
}

test "a call that's on its way reaches the spare, which calls nobody itself" {
  input = """
    hives 40 50
    signout 1
    replace 2
    wait 0s
    roll 1
    roll 2
    """
  stdout = """
      0:00:00  signout 1
      0:00:00    call from 1 to 2, reports on 1 (1 signed out): takes 0s
      0:00:00  replace 2
      0:00:00    reply from 2 to 1, reports on 2: takes 0s
      0:00:00  scale 1: counted 2; signed out 1
      0:00:00  scale 2: counted 2; signed out 1

    """
  expect_log(input, stdout, command: "run --trace")
}

test "a spare keeps its own flash, and has none of the old scale's" {
  input = """
    hives 40
    signout 1
    crash 1
    replace 1
    restart 1
    read 1
    signout 1
    restart 1
    roll 1
    """
  stdout = """
      0:00:00  signout 1
      0:00:00  crash 1
      0:00:00  replace 1
      0:00:00  restart 1
      0:00:00  scale 1 shows 40.000 kg, over 1 hive
      0:00:00  signout 1
      0:00:00  restart 1
      0:00:00  scale 1: signed out 1

    """
  expect_log(input, stdout)
}

test "the whole yard counts a spare whose old scale had restarted, signed out and died" {
  input = """
    hives 40 50 60 70
    restart 1
    wait 1d
    signout 1
    crash 1
    wait 1d
    roll 4
    weigh 1 20
    replace 1
    wait 10m
    check
    """
  stdout = """
      0:00:00  restart 1
     24:00:00  signout 1
     24:00:00  crash 1
     48:00:00  scale 4: counted 2-4; signed out 1
     48:00:00  weigh 1 20
     48:00:00  replace 1
     48:10:00  settled: 50.000 kg on scales 1-4

    """
  expect_log(input, stdout)
}

test "a sign-out crosses from one large group to another" {
  var input = "hives 40 40 90{" 40".repeat(57)}\n"
  for id in 2..=60 { input.add("link {if id <= 31 { 1 } else { 2 }} {id}\n") }
  input += """
    wait 495m
    check
    signout 3
    remove 3
    wait 4h
    read 1
    read 2
    wait 7d
    roll 1
    roll 2
    roll 60
    """
  stdout = """
      8:15:00  settled: 40.833 kg on scales 1-60
      8:15:00  signout 3
      8:15:00  remove 3
     12:15:00  scale 1 shows 40.000 kg, over 59 hives
     12:15:00  scale 2 shows 40.000 kg, over 59 hives
    180:15:00  scale 1: counted 1-2,4-60; signed out 3
    180:15:00  scale 2: counted 1-2,4-60; signed out 3
    180:15:00  scale 60: counted 1-2,4-60; signed out 3

    """
  expect_log(input, stdout)
}

test "a scale that was cut off learns of a day-old sign-out" {
  input = """
    hives 40 50 90
    wait 1h
    cut 1 2
    signout 3
    wait 0s
    remove 3
    wait 1d
    roll 1
    mend 1 2
    wait 5m
    roll 1
    read 1
    """
  stdout = """
      1:00:00  cut 1 2
      1:00:00  signout 3
      1:00:00  remove 3
     25:00:00  scale 1: counted 1; silent 2-3
     25:00:00  mend 1 2
     25:05:00  scale 1: counted 1-2; signed out 3
     25:05:00  scale 1 shows 45.000 kg, over 2 hives

    """
  expect_log(input, stdout)
}

test "an old sign-out that comes back undoes neither a sign-in nor a spare" {
  input = """
    hives 40 50 90 62
    layout mesh
    signout 2
    signout 3
    wait 1h
    roll 4
    remove 4
    signin 2
    replace 3
    wait 1h
    crash 2
    wait 1d
    return 4
    wait 1h
    roll 1
    check
    """
  stdout = """
      0:00:00  signout 2
      0:00:00  signout 3
      1:00:00  scale 4: counted 1,4; signed out 2-3
      1:00:00  remove 4
      1:00:00  signin 2
      1:00:00  replace 3
      2:00:00  crash 2
     26:00:00  return 4
     27:00:00  scale 1: counted 1,3-4; silent 2
     27:00:00  settled: 64.000 kg on scales 1,3-4

    """
  expect_log(input, stdout)
}

test "a mesh of 100 settles in 2 hours, and again after each change" {
  input = """
    hives{" 40".repeat(100)}
    layout mesh
    wait 2h
    check
    weigh 50 90
    wait 2h
    check
    restart 1
    wait 2h
    read 1
    weigh 100 65
    replace 100
    wait 2h
    check
    """
  stdout = """
      2:00:00  settled: 40.000 kg on scales 1-100
      2:00:00  weigh 50 90
      4:00:00  settled: 40.500 kg on scales 1-100
      4:00:00  restart 1
      6:00:00  scale 1 shows 40.500 kg, over 100 hives
      6:00:00  weigh 100 65
      6:00:00  replace 100
      8:00:00  settled: 40.750 kg on scales 1-100

    """
  expect_log(input, stdout)
}

test "two neighbors that are lifted at once take the further one's sign-out with them" {
  input = """
    hives 40 50 90
    wait 1h
    signout 3
    signout 2
    remove 3
    remove 2
    wait 1h
    read 1
    wait 1h
    roll 1
    """
  stdout = """
      1:00:00  signout 3
      1:00:00  signout 2
      1:00:00  remove 3
      1:00:00  remove 2
      2:00:00  scale 1 shows 65.000 kg, over 2 hives
      3:00:00  scale 1: counted 1; signed out 2; silent 3

    """
  expect_log(input, stdout)
}

test "two neighbors can be lifted together once a scale that's staying has both as signed out" {
  input = """
    hives 40 50 90
    wait 1h
    signout 3
    signout 2
    wait 5m
    roll 1
    remove 3
    remove 2
    read 1
    wait 1h
    read 1
    """
  stdout = """
      1:00:00  signout 3
      1:00:00  signout 2
      1:05:00  scale 1: counted 1; signed out 2-3
      1:05:00  remove 3
      1:05:00  remove 2
      1:05:00  scale 1 shows 40.000 kg, over 1 hive
      2:05:00  scale 1 shows 40.000 kg, over 1 hive

    """
  expect_log(input, stdout)
}

test "each of the table's columns is as wide as its widest cell, even in the last row" {
  input = """
    hives 40 41 42 43 44 45 1000000
    signout 2
    signout 4
    signout 6
    show
    """
  stdout = """
      0:00:00  signout 2
      0:00:00  signout 4
      0:00:00  signout 6
      0:00:00  the yard:
               scale      hive kg        shows       truth  state
                   1       40.000       40.000  250031.500  misses 3,5,7
                   2       41.000            -  250031.500  signed out, misses 1,3,5,7
                   3       42.000       42.000  250031.500  misses 1,5,7
                   4       43.000            -  250031.500  signed out, misses 1,3,5,7
                   5       44.000       44.000  250031.500  misses 1,3,7
                   6       45.000            -  250031.500  signed out, misses 1,3,5,7
                   7  1000000.000  1000000.000  250031.500  misses 1,3,5

    """
  expect_log(input, stdout)
}
