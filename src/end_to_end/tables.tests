// The table that `show` prints, as does a failed `settle` or `check`.
import server/scenarios
import ../main { expect_log }

with scenarios

test "a failed check says what's wrong, and the script goes on" {
  input = """
    hives 30 40 80 50
    crash 1
    wait 1h
    network loss 100%
    restart 1
    weigh 2 10
    remove 4
    settle 5m
    read 1
    """
  stdout = """
      0:00:00  crash 1
      1:00:00  network loss 100%
      1:00:00  restart 1
      1:00:00  weigh 2 10
      1:00:00  remove 4
      1:05:00  NOT SETTLED after 0:05:00:
               scale  hive kg   shows   truth  state
                   1   30.000  30.000  40.000  misses 2-3
                   2   10.000  46.667  40.000  misses 1; still counts 4
                   3   80.000  56.667  40.000  misses 1; still counts 4; has an old weight for 2
                   4   50.000  56.667  50.000  away, still counts 2-3
      1:05:00  scale 1 shows 30.000 kg, over 1 hive

    """
  expect_log(input, stdout, exit_code: 1)
}

test "each of the table's columns is as wide as its widest cell, even in the last row" {
  input = """
    hives 40 41 42 43 44 45 1000000
    signout 2
    signout 4
    signout 6
    show
    """
  stdout = """
      0:00:00  signout 2
      0:00:00  signout 4
      0:00:00  signout 6
      0:00:00  the yard:
               scale      hive kg        shows       truth  state
                   1       40.000       40.000  250031.500  misses 3,5,7
                   2       41.000            -  250031.500  signed out, misses 1,3,5,7
                   3       42.000       42.000  250031.500  misses 1,5,7
                   4       43.000            -  250031.500  signed out, misses 1,3,5,7
                   5       44.000       44.000  250031.500  misses 1,3,7
                   6       45.000            -  250031.500  signed out, misses 1,3,5,7
                   7  1000000.000  1000000.000  250031.500  misses 1,3,5

    """
  expect_log(input, stdout)
}

test "a settle that ends partway through a minute prints each kind of fault" {
  input = """
    hives 30 40 50 60
    wait 1h
    network loss 100%
    weigh 1 36
    crash 4
    restart 2
    settle 150s
    network perfect
    wait 1d
    check
    """
  stdout = """
      1:00:00  network loss 100%
      1:00:00  weigh 1 36
      1:00:00  crash 4
      1:00:00  restart 2
      1:02:30  NOT SETTLED after 0:02:30:
               scale  hive kg   shows   truth  state
                   1   36.000  46.500  42.000  still counts 4
                   2   40.000  40.000  42.000  misses 1,3
                   3   50.000  45.000  42.000  still counts 4; has an old weight for 1
                   4   60.000       -       -  down
      1:02:30  network perfect
     25:02:30  settled: 42.000 kg on scales 1-3

    """
  expect_log(input, stdout, exit_code: 1)
}
