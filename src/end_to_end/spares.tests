// Replacing a scale with a spare.
import server/scenarios
import ../main { expect_log }

with scenarios

test "a spare knows only its own hive, at the weight that it has now" {
  input = """
    hives 40 50 60
    wait 30m
    roll 2
    weigh 2 52.5
    replace 2
    roll 2
    read 2
    read 1
    """
  stdout = """
      0:30:00  scale 2: counted 1-3
      0:30:00  weigh 2 52.5
      0:30:00  replace 2
      0:30:00  scale 2: counted 2; not heard 1,3
      0:30:00  scale 2 shows 52.500 kg, over 1 hive
      0:30:00  scale 1 shows 50.000 kg, over 3 hives

    """
  expect_log(input, stdout)
}

test "a spare takes the place of a scale that's down" {
  input = """
    hives 40 50 63
    crash 3
    wait 30m
    read 3
    roll 1
    replace 3
    read 3
    wait 30m
    roll 1
    check
    """
  stdout = """
      0:00:00  crash 3
      0:30:00  scale 3 is down
      0:30:00  scale 1: counted 1-2; not heard 3
      0:30:00  replace 3
      0:30:00  scale 3 shows 63.000 kg, over 1 hive
      1:00:00  scale 1: counted 1-3
      1:00:00  settled: 51.000 kg on scales 1-3

    """
  expect_log(input, stdout)
}

test "a spare's hive is signed in, and stays away" {
  input = """
    hives 40 50 63
    remove 2
    signout 2
    restart 2
    read 2
    replace 2
    read 2
    show
    return 2
    wait 30m
    check
    """
  stdout = """
      0:00:00  remove 2
      0:00:00  signout 2
      0:00:00  restart 2
      0:00:00  scale 2 shows no average
      0:00:00  replace 2
      0:00:00  scale 2 shows 50.000 kg, over 1 hive
      0:00:00  the yard:
               scale  hive kg   shows   truth  state
                   1   40.000  40.000  40.000  right
                   2   50.000  50.000  50.000  away, right
                   3   63.000  63.000  63.000  right
      0:00:00  return 2
      0:30:00  settled: 51.000 kg on scales 1-3

    """
  expect_log(input, stdout)
}

test "a spare can be replaced in its turn, and a cut link stays cut" {
  input = """
    hives 40 50 63
    cut 1 2
    replace 2
    replace 2
    wait 30m
    check
    """
  stdout = """
      0:00:00  cut 1 2
      0:00:00  replace 2
      0:00:00  replace 2
      0:30:00  settled: 40.000 kg on scale 1; 56.500 kg on scales 2-3

    """
  expect_log(input, stdout)
}

test "a spare keeps its own flash, and has none of the old scale's" {
  input = """
    hives 40
    signout 1
    crash 1
    replace 1
    restart 1
    read 1
    signout 1
    restart 1
    roll 1
    """
  stdout = """
      0:00:00  signout 1
      0:00:00  crash 1
      0:00:00  replace 1
      0:00:00  restart 1
      0:00:00  scale 1 shows 40.000 kg, over 1 hive
      0:00:00  signout 1
      0:00:00  restart 1
      0:00:00  scale 1: signed out 1

    """
  expect_log(input, stdout)
}

test "the whole yard counts a spare whose old scale had restarted, signed out and died" {
  input = """
    hives 40 50 60 70
    restart 1
    wait 1d
    signout 1
    crash 1
    wait 1d
    roll 4
    weigh 1 20
    replace 1
    wait 10m
    check
    """
  stdout = """
      0:00:00  restart 1
     24:00:00  signout 1
     24:00:00  crash 1
     48:00:00  scale 4: counted 2-4; signed out 1
     48:00:00  weigh 1 20
     48:00:00  replace 1
     48:10:00  settled: 50.000 kg on scales 1-4

    """
  expect_log(input, stdout)
}
