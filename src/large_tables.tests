// Prints tables that are several times as large as the memory that the run may use.
import tasks
import ./play
import ./script

const yard_size = 2000

// This is room for the yard and a few short cells for each scale.
const memory_limit = 2000 * yard_size

shared type Meter { lines: Int = 0, bytes: Int = 0 }

Meter is Console {
  fn print(edit self, line: Str) {
    @lines += 1
    @bytes += line.size
  }

  forward line
}

with Console = Meter {}

fn play_in_little_memory(steps: Str) {
  parsed = script.parse("hives{" 40".repeat(yard_size)}\n{steps}")
  _ = tasks.isolated(limits: tasks.Limits { memory: memory_limit }, () => play.play(parsed))
}

test "a row with every even hive signed out is shown in little memory" {
  var steps = ""
  for id in 2..=yard_size by 2 { steps.add("signout {id}\n") }
  play_in_little_memory("{steps}show")
  expect Console.lines == yard_size / 2 + 2 + yard_size
  expect Console.bytes > 2 * memory_limit
}

// Scale 1 hears all, so the rest stay in one group whichever are taken out.
test "no table needs more memory, whatever scatters its ids and whichever step prints it" {
  trouble = each("signout", "crash", "remove", "cut 1")
  stride = each(2, 3)
  var steps = ""
  for id in 2..=yard_size { steps.add("link 1 {id}\n") }
  for id in stride..=yard_size by stride { steps.add("{trouble} {id}\n") }
  play_in_little_memory(steps + each("show", "check", "settle 1s"))
  expect Console.lines == yard_size / stride + 2 + yard_size
  expect Console.bytes > memory_limit
}
