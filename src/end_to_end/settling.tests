// What `settle` and `check` print, and the exit code that they decide.
import server/scenarios
import ../main { expect_log }

with scenarios

test "a yard settles, splits and is read" {
  input = """
    hives 30 40 80 50
    wait 1h
    check
    crash 2
    wait 2h
    check
    read 2
    read 3
    """
  stdout = """
      1:00:00  settled: 50.000 kg on scales 1-4
      1:00:00  crash 2
      3:00:00  settled: 30.000 kg on scale 1; 65.000 kg on scales 3-4
      3:00:00  scale 2 is down
      3:00:00  scale 3 shows 65.000 kg, over 2 hives

    """
  expect_log(input, stdout)
}

test "one failed check or settle decides the exit code, and a check doesn't wait" {
  input = """
    hives 30 40
    {each("check", "settle 0s")}
    wait 1h
    {each("check", "settle 1h")}
    """
  stdout = """
      0:00:00  NOT SETTLED:
               scale  hive kg   shows   truth  state
                   1   30.000  30.000  35.000  misses 2
                   2   40.000  40.000  35.000  misses 1
      1:00:00  settled: 35.000 kg on scales 1-2

    """
  expect_log(input, stdout, exit_code: 1)
}

test "a yard whose scales are all down has nothing to get wrong" {
  stdout = """
      0:00:00  crash 1
      0:00:00  settled: every scale is down
      0:00:00  the yard:
               scale  hive kg  shows  truth  state
                   1   30.000      -      -  down

    """
  expect_log("hives 30\ncrash 1\ncheck\nshow", stdout)
}

test "a mesh of 100 settles in 2 hours, and again after each change" {
  input = """
    hives{" 40".repeat(100)}
    layout mesh
    wait 2h
    check
    weigh 50 90
    wait 2h
    check
    restart 1
    wait 2h
    read 1
    weigh 100 65
    replace 100
    wait 2h
    check
    """
  stdout = """
      2:00:00  settled: 40.000 kg on scales 1-100
      2:00:00  weigh 50 90
      4:00:00  settled: 40.500 kg on scales 1-100
      4:00:00  restart 1
      6:00:00  scale 1 shows 40.500 kg, over 100 hives
      6:00:00  weigh 100 65
      6:00:00  replace 100
      8:00:00  settled: 40.750 kg on scales 1-100

    """
  expect_log(input, stdout)
}

test "a grid with a short last row splits into groups whose ids aren't in a run" {
  input = """
    hives 40 41 42 43.001 44
    layout grid 3
    wait 1h
    settle 1h
    crash 2
    cut 5 4
    wait 1d
    settle 1h
    roll 4
    """
  stdout = """
      1:00:00  settled: 42.000 kg on scales 1-5
      1:00:00  crash 2
      1:00:00  cut 5 4
     25:00:00  settled: 41.501 kg on scales 1,4; 42.000 kg on scale 3; 44.000 kg on scale 5
     25:00:00  scale 4: counted 1,4; silent 2-3,5

    """
  expect_log(input, stdout)
}
