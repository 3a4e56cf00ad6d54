// The same script and seed always give the same run, and so does a storm.
import server/scenarios { run_command }
import ../main { with_tool }

with scenarios

test "a script and a seed decide the whole run" {
  with_tool(() => {
    first = run_command("run season")
    expect first.exit_code == 0
    expect run_command("run season") == first
    expect run_command("run season --seed 7") == first
    expect run_command("run season --seed 8") != first
  })
}

// These times were recorded, and not worked out. A change that moves them has also changed the run
// of every script that someone has saved, so make it only on purpose.
test "the example script settles at the times that were recorded" {
  with_tool(() => {
    lines = run_command("run season").stdout.lines().map(line => Text(line.trim()))
    times = lines.filter(line => line.contains("settled")).map(line => Text(line.cut(' ').0))
    expect times == ["0:17:00", "2:20:00", "4:28:00", "4:43:00", "28:43:00"]
  })
}

test "an invented storm is the same each time, and the yard settles after it" {
  command = "storm --scales {each(1, 2, 17, 40)} --seed {each(1, 2)}"
  with_tool(() => {
    invented = run_command(command)
    expect invented.exit_code == 0 and run_command(command) == invented
    expect run_command("run", input: invented.stdout).exit_code == 0
  })
}
