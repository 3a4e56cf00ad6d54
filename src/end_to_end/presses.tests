// Signing hives out and in, and how the rest of the yard learns of it.
import server/scenarios
import ../main { expect_log }

with scenarios

test "a signed-out scale relays, and shows the average of the others" {
  input = """
    hives 40 10 50
    wait 1h
    signout 2
    wait 1s
    read 1
    read 2
    weigh 3 60
    wait 1d
    check
    show
    """
  stdout = """
      1:00:00  signout 2
      1:00:01  scale 1 shows 45.000 kg, over 2 hives
      1:00:01  scale 2 shows 45.000 kg, over 2 hives
      1:00:01  weigh 3 60
     25:00:01  settled: 50.000 kg on scales 1-3
     25:00:01  the yard:
               scale  hive kg   shows   truth  state
                   1   40.000  50.000  50.000  right
                   2   10.000  50.000  50.000  signed out, right
                   3   60.000  50.000  50.000  right

    """
  expect_log(input, stdout)
}

test "a press on a down scale only says so, even if it's already in force" {
  input = """
    hives 40 50
    crash 2
    signin 2
    signout 2
    restart 2
    read 2
    signout 2
    read 2
    crash 2
    show
    """
  stdout = """
      0:00:00  crash 2
      0:00:00  signin 2: scale 2 is down
      0:00:00  signout 2: scale 2 is down
      0:00:00  restart 2
      0:00:00  scale 2 shows 50.000 kg, over 1 hive
      0:00:00  signout 2
      0:00:00  scale 2 shows no average
      0:00:00  crash 2
      0:00:00  the yard:
               scale  hive kg   shows   truth  state
                   1   40.000  40.000  40.000  right
                   2   50.000       -       -  down

    """
  expect_log(input, stdout)
}

test "a hive stays signed out through a crash and a journey, and is weighed when signed in" {
  input = """
    hives 40 10 50
    layout mesh
    wait 1h
    signout 2
    remove 2
    crash 2
    signin 2
    wait 1d
    restart 2
    return 2
    wait 1h
    check
    roll 2
    weigh 2 33.5
    signin 2
    wait 1s
    read 1
    check
    """
  stdout = """
      1:00:00  signout 2
      1:00:00  remove 2
      1:00:00  crash 2
      1:00:00  signin 2: scale 2 is down
     25:00:00  restart 2
     25:00:00  return 2
     26:00:00  settled: 45.000 kg on scales 1-3
     26:00:00  scale 2: counted 1,3; signed out 2
     26:00:00  weigh 2 33.5
     26:00:00  signin 2
     26:00:01  scale 1 shows 41.167 kg, over 3 hives
     26:00:01  settled: 41.167 kg on scales 1-3

    """
  expect_log(input, stdout)
}

test "the last of several presses in one second wins, though calls are late and repeated" {
  input = """
    hives 40 10 50 20
    layout mesh
    wait 1h
    network repeat 100% delay 30s
    signout 2
    signin 2
    signout 2
    crash 2
    signout 4
    signin 4
    crash 4
    wait 5m
    roll 1
    roll 3
    read 1
    """
  stdout = """
      1:00:00  network repeat 100% delay 30s
      1:00:00  signout 2
      1:00:00  signin 2
      1:00:00  signout 2
      1:00:00  crash 2
      1:00:00  signout 4
      1:00:00  signin 4
      1:00:00  crash 4
      1:05:00  scale 1: counted 1,3-4; signed out 2
      1:05:00  scale 3: counted 1,3-4; signed out 2
      1:05:00  scale 1 shows 36.667 kg, over 3 hives

    """
  expect_log(input, stdout)
}

test "an unheard sign-out is left to the silence, and a group may have no average" {
  input = """
    hives 40 50
    wait 1h
    remove 2
    signout 2
    wait 5m
    read 2
    check
    wait 1d
    check
    roll 1
    return 2
    signout 1
    wait 1h
    check
    roll 1
    """
  stdout = """
      1:00:00  remove 2
      1:00:00  signout 2
      1:05:00  scale 2 shows 40.000 kg, over 1 hive
      1:05:00  NOT SETTLED:
               scale  hive kg   shows   truth  state
                   1   40.000  45.000  40.000  still counts 2
                   2   50.000  40.000       -  away, signed out, still counts 1
     25:05:00  settled: 40.000 kg on scale 1; no average on scale 2
     25:05:00  scale 1: counted 1; silent 2
     25:05:00  return 2
     25:05:00  signout 1
     26:05:00  settled: no average on scales 1-2
     26:05:00  scale 1: signed out 1-2

    """
  expect_log(input, stdout, exit_code: 1)
}

test "a sign-out crosses from one large group to another" {
  var input = "hives 40 40 90{" 40".repeat(57)}\n"
  for id in 2..=60 { input.add("link {if id <= 31 { 1 } else { 2 }} {id}\n") }
  input += """
    wait 495m
    check
    signout 3
    remove 3
    wait 4h
    read 1
    read 2
    wait 7d
    roll 1
    roll 2
    roll 60
    """
  stdout = """
      8:15:00  settled: 40.833 kg on scales 1-60
      8:15:00  signout 3
      8:15:00  remove 3
     12:15:00  scale 1 shows 40.000 kg, over 59 hives
     12:15:00  scale 2 shows 40.000 kg, over 59 hives
    180:15:00  scale 1: counted 1-2,4-60; signed out 3
    180:15:00  scale 2: counted 1-2,4-60; signed out 3
    180:15:00  scale 60: counted 1-2,4-60; signed out 3

    """
  expect_log(input, stdout)
}

test "a scale that was cut off learns of a day-old sign-out" {
  input = """
    hives 40 50 90
    wait 1h
    cut 1 2
    signout 3
    wait 0s
    remove 3
    wait 1d
    roll 1
    mend 1 2
    wait 5m
    roll 1
    read 1
    """
  stdout = """
      1:00:00  cut 1 2
      1:00:00  signout 3
      1:00:00  remove 3
     25:00:00  scale 1: counted 1; silent 2-3
     25:00:00  mend 1 2
     25:05:00  scale 1: counted 1-2; signed out 3
     25:05:00  scale 1 shows 45.000 kg, over 2 hives

    """
  expect_log(input, stdout)
}

test "an old sign-out that comes back undoes neither a sign-in nor a spare" {
  input = """
    hives 40 50 90 62
    layout mesh
    signout 2
    signout 3
    wait 1h
    roll 4
    remove 4
    signin 2
    replace 3
    wait 1h
    crash 2
    wait 1d
    return 4
    wait 1h
    roll 1
    check
    """
  stdout = """
      0:00:00  signout 2
      0:00:00  signout 3
      1:00:00  scale 4: counted 1,4; signed out 2-3
      1:00:00  remove 4
      1:00:00  signin 2
      1:00:00  replace 3
      2:00:00  crash 2
     26:00:00  return 4
     27:00:00  scale 1: counted 1,3-4; silent 2
     27:00:00  settled: 64.000 kg on scales 1,3-4

    """
  expect_log(input, stdout)
}

test "eight hives that are signed out and lifted are gone from the average in a second" {
  input = """
    hives 70 70 70 70 70 70 70 70
    hives 36 37 38 39 40 41 35 36 37 38 39 40 41 35 36 37
    hives 38 39 40 41 35 36 37 38 39 40 41 35 36 37 38 39
    layout mesh
    wait 6h
    read 40
    signout 1
    remove 1
    signout 2
    remove 2
    signout 3
    remove 3
    signout 4
    remove 4
    signout 5
    remove 5
    signout 6
    remove 6
    signout 7
    remove 7
    signout 8
    remove 8
    wait 1s
    read 40
    roll 40
    """
  stdout = """
      6:00:00  scale 40 shows 44.350 kg, over 40 hives
      6:00:00  signout 1
      6:00:00  remove 1
      6:00:00  signout 2
      6:00:00  remove 2
      6:00:00  signout 3
      6:00:00  remove 3
      6:00:00  signout 4
      6:00:00  remove 4
      6:00:00  signout 5
      6:00:00  remove 5
      6:00:00  signout 6
      6:00:00  remove 6
      6:00:00  signout 7
      6:00:00  remove 7
      6:00:00  signout 8
      6:00:00  remove 8
      6:00:01  scale 40 shows 37.938 kg, over 32 hives
      6:00:01  scale 40: counted 9-40; signed out 1-8

    """
  expect_log(input, stdout)
}

test "two neighbors that are lifted at once take the further one's sign-out with them" {
  input = """
    hives 40 50 90
    wait 1h
    signout 3
    signout 2
    remove 3
    remove 2
    wait 1h
    read 1
    wait 1h
    roll 1
    """
  stdout = """
      1:00:00  signout 3
      1:00:00  signout 2
      1:00:00  remove 3
      1:00:00  remove 2
      2:00:00  scale 1 shows 65.000 kg, over 2 hives
      3:00:00  scale 1: counted 1; signed out 2; silent 3

    """
  expect_log(input, stdout)
}

test "two neighbors can be lifted together once a scale that's staying has both as signed out" {
  input = """
    hives 40 50 90
    wait 1h
    signout 3
    signout 2
    wait 5m
    roll 1
    remove 3
    remove 2
    read 1
    wait 1h
    read 1
    """
  stdout = """
      1:00:00  signout 3
      1:00:00  signout 2
      1:05:00  scale 1: counted 1; signed out 2-3
      1:05:00  remove 3
      1:05:00  remove 2
      1:05:00  scale 1 shows 40.000 kg, over 1 hive
      2:05:00  scale 1 shows 40.000 kg, over 1 hive

    """
  expect_log(input, stdout)
}
