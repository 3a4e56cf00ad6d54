// Exits with 0 if every check passed, 1 if the scales were wrong at one, and 2 if it couldn't run.
import cli
import io
import ./hive { Id }
import ./play
import ./script
import ./storm
import ./yard

// Simulates hive scales that gossip until they agree on the yard's average weight.
data Apiary { command: Command }

type Command =
  | run(file: cli.File?, Run)  // play a script, from a file or standard input
  | storm(Storm)               // print a script of random trouble, for run to play

data Run {
  seed: u64?,   // use this seed in place of the script's
  trace: Bool,  // log every message
}

data Storm {
  scales: Id = 24,                // how many scales the yard has
  hours: u16 = 12,                // how long the trouble lasts
  seed: u64 = yard.default_seed,  // which storm to invent
}

Apiary is cli.Cli { command as "COMMAND" }
Run is cli.Cli { seed as "--seed N" }
Storm is cli.Cli

fn run(file: cli.File?, options: Run) -> u8 {
  bytes = io.reader_or_stdin(file?.path()).read_all() catch e { return io.report(2, "apiary: {e}") }
  source = bytes.utf8() else return io.report(2, "apiary: the script isn't UTF-8")
  var parsed = script.parse(source) catch mistake {
    return io.report(2, "apiary: line {mistake.line_number}: {mistake.problem.message}")
  }

  if options.seed is some(seed) { parsed.plan.seed = seed }
  all_passed = if options.trace { play.play_traced(parsed) } else { play.play(parsed) }
  if all_passed { 0 } else { 1 }
}

fn print_storm(options: Storm) -> u8 {
  text = storm.invent(options.scales, options.hours, options.seed)
  io.with_stdout(add => add(text)) catch e { return io.report(2, "apiary: {e}") }
  0
}

fn main() -> u8 {
  apiary = cli.read<Apiary>("apiary") catch e { return cli.report(e) }
  match apiary.command {
    :run(file, options) => run(file, options)
    :storm(options) => print_storm(options)
  }
}
