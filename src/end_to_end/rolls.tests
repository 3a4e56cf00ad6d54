// What `roll` says that one scale knows.
import server/scenarios
import ../main { expect_log }

with scenarios

test "a roll has its four parts in order, and a restart forgets the silent hives" {
  input = """
    hives 41 42 43 44 45
    layout mesh
    crash 5
    wait 1h
    signout 2
    remove 2
    crash 3
    wait 1d
    roll 1
    restart 4
    wait 1h
    roll 4
    roll 3
    read 4
    """
  stdout = """
      0:00:00  crash 5
      1:00:00  signout 2
      1:00:00  remove 2
      1:00:00  crash 3
     25:00:00  scale 1: counted 1,4; signed out 2; silent 3; not heard 5
     25:00:00  restart 4
     26:00:00  scale 4: counted 1,4; signed out 2; not heard 3,5
     26:00:00  scale 3 is down
     26:00:00  scale 4 shows 42.500 kg, over 2 hives

    """
  expect_log(input, stdout)
}

test "a crashed hive is counted through a long silence, and then listed as silent" {
  input = """
    hives 30 40 50 80
    layout ring
    silence 3h
    wait 1h
    cut 2 3
    crash 1
    wait 2h
    read 4
    mend 2 3
    wait 3h
    roll 4
    read 2
    """
  stdout = """
      1:00:00  cut 2 3
      1:00:00  crash 1
      3:00:00  scale 4 shows 50.000 kg, over 4 hives
      3:00:00  mend 2 3
      6:00:00  scale 4: counted 2-4; silent 1
      6:00:00  scale 2 shows 56.667 kg, over 3 hives

    """
  expect_log(input, stdout)
}
