// What `--trace` adds to the log.
import server/scenarios { run_command }
import ../main { expect_log, with_tool }

with scenarios

test "a trace shows each message's fate, and changes nothing else" {
  with_tool(() => {
    traced = run_command("run season --trace").stdout.lines().map(line => Text(line))
    expect traced.filter(line => not line.contains(" from "))
      == run_command("run season").stdout.lines().map(line => Text(line))
    expect traced.any(line => line.ends_with("call from 1 to 2, reports on 1-12: lost"))
    expect traced.any(line => line.ends_with("call from 11 to 12, reports on 11: out of range"))
    expect traced.any(line => line.contains("reply from 2 to 1") and line.contains("s and "))
  })
}

test "a trace says that a call to a dead scale is lost" {
  input = """
    hives 40 50
    crash 2
    wait 2m
    """
  stdout = """
      0:00:00  crash 2
      0:00:43    call from 1 to 2, reports on 1: takes 0s
      0:00:43    call from 1 to 2, reports on 1: lost, scale 2 is down
      0:01:41    call from 1 to 2, reports on 1: takes 0s
      0:01:41    call from 1 to 2, reports on 1: lost, scale 2 is down

    """
  expect_log(input, stdout, command: "run --trace")
}

test "a trace has a line for each copy of a call or a reply that finds its scale away" {
  input = """
    hives 40 50
    network repeat 100% delay 5m
    wait 1m
    remove 2
    wait 5m
    read 1
    read 2
    """
  stdout = """
      0:00:00  network repeat 100% delay 5m
      0:00:32    call from 2 to 1, reports on 2: takes 209s and 21s
      0:00:43    call from 1 to 2, reports on 1: takes 280s and 280s
      0:00:53    reply from 1 to 2, reports on 1: takes 24s and 13s
      0:01:00  remove 2
      0:01:06    reply from 1 to 2, reports on 1: lost, scale 2 is away
      0:01:17    reply from 1 to 2, reports on 1: lost, scale 2 is away
      0:01:31    call from 2 to 1, reports on 2: out of range
      0:01:44    call from 1 to 2, reports on 1: out of range
      0:02:28    call from 2 to 1, reports on 2: out of range
      0:02:44    call from 1 to 2, reports on 1: out of range
      0:03:28    call from 2 to 1, reports on 2: out of range
      0:03:45    call from 1 to 2, reports on 1: out of range
      0:04:01    reply from 1 to 2, reports on 1: out of range
      0:04:27    call from 2 to 1, reports on 2: out of range
      0:04:44    call from 1 to 2, reports on 1: out of range
      0:05:23    call from 1 to 2, reports on 1: lost, scale 2 is away
      0:05:23    call from 1 to 2, reports on 1: lost, scale 2 is away
      0:05:25    call from 2 to 1, reports on 2: out of range
      0:05:43    call from 1 to 2, reports on 1: out of range
      0:06:00  scale 1 shows 45.000 kg, over 2 hives
      0:06:00  scale 2 shows 50.000 kg, over 1 hive

    """
  expect_log(input, stdout, command: "run --trace")
}

test "a scale that's both down and away is traced as down" {
  input = """
    hives 40 50
    network delay 5m
    wait 1m
    crash 1
    crash 2
    remove 2
    wait 5m
    """
  stdout = """
      0:00:00  network delay 5m
      0:00:32    call from 2 to 1, reports on 2: takes 209s
      0:00:43    call from 1 to 2, reports on 1: takes 261s
      0:01:00  crash 1
      0:01:00  crash 2
      0:01:00  remove 2
      0:04:01    call from 2 to 1, reports on 2: lost, scale 1 is down
      0:05:04    call from 1 to 2, reports on 1: lost, scale 2 is down

    """
  expect_log(input, stdout, command: "run --trace")
}

test "a call that's sent to a dead scale is heard if the scale restarts in time" {
  input = """
    hives 40 50
    network delay 5m
    crash 2
    wait 1m
    crash 1
    restart 2
    network loss 100%
    wait 5m
    read 2
    """
  stdout = """
      0:00:00  network delay 5m
      0:00:00  crash 2
      0:00:43    call from 1 to 2, reports on 1: takes 209s
      0:01:00  crash 1
      0:01:00  restart 2
      0:01:00  network loss 100%
      0:01:05    call from 2 to 1, reports on 2: lost
      0:02:05    call from 2 to 1, reports on 2: lost
      0:03:08    call from 2 to 1, reports on 2: lost
      0:04:11    call from 2 to 1, reports on 2: lost
      0:04:12    reply from 2 to 1, reports on 2: lost
      0:05:08    call from 2 to 1, reports on 2: lost
      0:06:00  scale 2 shows 45.000 kg, over 2 hives

    """
  expect_log(input, stdout, command: "run --trace")
}

test "a trace lists a message's reports, and then the signed-out ones" {
  input = """
    hives 10 20 30 40
    link 1 2
    link 2 3
    link 2 4
    signout 3
    signout 4
    wait 0s
    signout 2
    show
    """
  stdout = """
      0:00:00  signout 3
      0:00:00    call from 3 to 2, reports on 3 (3 signed out): takes 0s
      0:00:00  signout 4
      0:00:00    call from 4 to 2, reports on 4 (4 signed out): takes 0s
      0:00:00    reply from 2 to 3, reports on 2: takes 0s
      0:00:00    reply from 2 to 4, reports on 2-3 (3 signed out): takes 0s
      0:00:00  signout 2
      0:00:00    call from 2 to 1, reports on 2-4 (2-4 signed out): takes 0s
      0:00:00    call from 2 to 3, reports on 2-4 (2-4 signed out): takes 0s
      0:00:00    call from 2 to 4, reports on 2-4 (2-4 signed out): takes 0s
      0:00:00  the yard:
               scale  hive kg   shows   truth  state
                   1   10.000  10.000  10.000  right
                   2   20.000       -  10.000  signed out, misses 1
                   3   30.000  20.000  10.000  signed out, misses 1; still counts 2
                   4   40.000  20.000  10.000  signed out, misses 1; still counts 2

    """
  expect_log(input, stdout, command: "run --trace")
}

test "a press is logged, and then its calls are traced, lowest neighbor first" {
  input = """
    hives 40 10 50 20
    link 2 4
    link 2 3
    link 1 2
    crash 3
    cut 2 4
    signin 2
    signout 2
    signout 2
    wait 1s
    roll 1
    roll 2
    """
  stdout = """
      0:00:00  crash 3
      0:00:00  cut 2 4
      0:00:00  signin 2
      0:00:00  signout 2
      0:00:00    call from 2 to 1, reports on 2 (2 signed out): takes 0s
      0:00:00    call from 2 to 3, reports on 2 (2 signed out): takes 0s
      0:00:00    call from 2 to 4, reports on 2 (2 signed out): out of range
      0:00:00  signout 2
      0:00:00    reply from 1 to 2, reports on 1: takes 0s
      0:00:00    call from 2 to 3, reports on 2 (2 signed out): lost, scale 3 is down
      0:00:01  scale 1: counted 1; signed out 2; not heard 3-4
      0:00:01  scale 2: counted 1; signed out 2; not heard 3-4

    """
  expect_log(input, stdout, command: "run --trace")
}

test "a call that's on its way reaches the spare, which calls nobody itself" {
  input = """
    hives 40 50
    signout 1
    replace 2
    wait 0s
    roll 1
    roll 2
    """
  stdout = """
      0:00:00  signout 1
      0:00:00    call from 1 to 2, reports on 1 (1 signed out): takes 0s
      0:00:00  replace 2
      0:00:00    reply from 2 to 1, reports on 2: takes 0s
      0:00:00  scale 1: counted 2; signed out 1
      0:00:00  scale 2: counted 2; signed out 1

    """
  expect_log(input, stdout, command: "run --trace")
}

test "a press and its replies carry only the page of the pressed hive" {
  input = """
    hives 31 32 33 34 35 36 37 38 39 40 41 42 43 44 45 46 47 48
    signout 17
    wait 0s
    signout 16
    wait 0s
    roll 16
    roll 17
    read 17
    """
  stdout = """
      0:00:00  signout 17
      0:00:00    call from 17 to 16, reports on 17 (17 signed out): takes 0s
      0:00:00    call from 17 to 18, reports on 17 (17 signed out): takes 0s
      0:00:00    reply from 16 to 17, no reports: takes 0s
      0:00:00    reply from 18 to 17, reports on 18: takes 0s
      0:00:00  signout 16
      0:00:00    call from 16 to 15, reports on 16 (16 signed out): takes 0s
      0:00:00    call from 16 to 17, reports on 16 (16 signed out): takes 0s
      0:00:00    reply from 15 to 16, reports on 15: takes 0s
      0:00:00    reply from 17 to 16, no reports: takes 0s
      0:00:00  scale 16: counted 15; signed out 16-17; not heard 1-14,18
      0:00:00  scale 17: counted 18; signed out 16-17; not heard 1-15
      0:00:00  scale 17 shows 48.000 kg, over 1 hive

    """
  expect_log(input, stdout, command: "run --trace")
}
