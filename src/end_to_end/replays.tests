// The same script and seed always give the same run, and so does a storm.
import server/scenarios { run_command }
import ../main { expect_log, with_tool }

with scenarios

test "a script and a seed decide the whole run" {
  with_tool(() => {
    first = run_command("run season")
    expect first.exit_code == 0
    expect run_command("run season") == first
    expect run_command("run season --seed 7") == first
    expect run_command("run season --seed 8") != first
  })
}

test "an invented storm is the same each time, and the yard settles after it" {
  command = "storm --scales {each(1, 2, 17, 40)} --seed {each(1, 2)}"
  with_tool(() => {
    invented = run_command(command)
    expect invented.exit_code == 0 and run_command(command) == invented
    expect run_command("run", input: invented.stdout).exit_code == 0
  })
}

// The answers from here on were recorded, and not worked out. A change that moves them has also
// changed the run of every script that someone has saved, so make it only on purpose.
test "the example script settles at the times that were recorded" {
  with_tool(() => {
    lines = run_command("run season").stdout.lines().map(line => Text(line.trim()))
    times = lines.filter(line => line.contains("settled")).map(line => Text(line.cut(' ').0))
    expect times == ["0:17:00", "2:20:00", "4:28:00", "4:43:00", "28:43:00"]
  })
}

test "a yard of two pages runs as was recorded, with the seed from the command line" {
  input = """
    hives 31 32 33 34 35 36 37 38 39 40 41 42 43 44 45 46 47 48 49 50
    layout grid 5
    seed 3
    network loss 20% repeat 10% delay 2m
    settle 1d
    signout 20
    settle 1d
    weigh 1 50
    replace 1
    settle 1d
    crash 19
    settle 2d
    """
  stdout = """
      0:00:00  network loss 20% repeat 10% delay 2m
      0:21:00  settled after 0:21:00: 40.500 kg on scales 1-20
      0:21:00  signout 20
      0:43:00  settled after 0:22:00: 40.000 kg on scales 1-20
      0:43:00  weigh 1 50
      0:43:00  replace 1
      1:02:00  settled after 0:19:00: 41.000 kg on scales 1-20
      1:02:00  crash 19
      4:25:00  settled after 3:23:00: 40.556 kg on scales 1-18,20

    """
  expect_log(input, stdout, command: "run --seed 8")
}

test "a seed gives the storm that was recorded" {
  stdout = """
    hives 41.519 76.199 78.486 57.346
    layout grid 2
    seed 5

    network loss 18% repeat 35% delay 20m
    wait 19m
    crash 2
    wait 5m
    network loss 2% repeat 2% delay 58m
    wait 25m
    restart 2
    wait 4m
    cut 1 2
    wait 18m
    mend 1 2
    wait 3m
    crash 1
    wait 18m
    remove 1
    wait 2m
    crash 4
    wait 1m
    network loss 72% repeat 11% delay 25m
    wait 9m
    network loss 72% repeat 33% delay 15m
    wait 5m
    restart 1
    wait 11m
    cut 2 4

    # The storm ends, and its last messages land.
    network perfect
    wait 90m
    settle 1y
    show

    """
  expect_log("", stdout, command: "storm --scales 4 --hours 2 --seed 5")
}
