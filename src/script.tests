fn links_of(source: Str) -> Text {
  "{parse(source).plan.links.map(link => (link.low, link.high)).sorted()}"
}

fn action_of(line: Str) -> Action { parse("hives 1 2 3\n{line}").steps[0].action }

// Returns what's wrong with a line that follows the setup of a row of three.
fn problem_with(line: Str) -> Problem? {
  _ = parse("hives 1 2 3\n{line}") catch mistake {
    expect mistake.line_number == 2
    return mistake.problem
  }

  none
}

test "a script has setup lines, then steps, and may have comments" {
  script = parse("# A yard\r\nhives 40 41.5\nhives 0\n\nsilence 2h\nseed 7\n  wait \t 5m  # rest\n")
  expect script.plan.weights == [40, 41.5, 0]
  expect script.plan.silence == 120 and script.plan.seed == 7
  expect script.steps == [Step { text: "wait 5m", action: :wait(300) }]
}

expect links_of("hives 1 2 3") == "[(1, 2), (2, 3)]"
expect links_of("hives 1 2 3\nlink 3 1") == "[(1, 3)]"
expect links_of("hives 1 2 3\nlayout row") == "[(1, 2), (2, 3)]"
expect links_of("hives 1 2 3 4\nlayout ring") == "[(1, 2), (1, 4), (2, 3), (3, 4)]"
expect links_of("hives 1 2 3 4\nlayout mesh") == "[(1, 2), (1, 3), (1, 4), (2, 3), (2, 4), (3, 4)]"
expect parse("hives 1").plan.silence == 60 and parse("hives 1").plan.seed == 1

expect links_of("hives 1 2\nlayout grid 2\nhives 3 4\nlink 1 4\nlink 2 1")
  == "[(1, 2), (1, 3), (1, 4), (2, 4), (3, 4)]"

expect action_of("settle 1d2h") == :settle(26 * 3600)
expect action_of("read 3") == :read_scale(3)
expect action_of("roll 3") == :roll(3)
expect action_of("weigh 2 38.125") == :change(:weigh(2, 38.125))
expect action_of("replace 2") == :change(:replace(2))
expect action_of("remove 2") == :change(:carry_away(2))
expect action_of("return 2") == :change(:bring_back(2))
expect action_of("signout 2") == :change(:press(2, :signed_out))
expect action_of("signin 3") == :change(:press(3, :signed_in))
expect action_of("cut 1 2") == :change(:cut(Link { low: 1, high: 2 }))
expect action_of("mend 3 2") == :change(:mend(Link { low: 2, high: 3 }))
expect action_of("network perfect") == :change(:network(Network {}))

expect action_of("network delay 90s loss 100% repeat 5%")
  == :change(:network(Network { loss: 100, repeat: 5, delay: 90 }))

test "each mistake is named" {
  expect problem_with(each("dance", "crash", "crash 1 2", "hives", "check 1")) == :unknown_command
  expect problem_with(each("hives -1", "hives 0.0001", "weigh 1 1000000.001")) == :bad_weight
}

// Only ASCII spaces make a line blank, and only the script's start may have a byte order mark.
expect problem_with(each("\u{A0}", "\u{FEFF}")) == :unknown_command

expect problem_with(each("crash 0", "read 4", "link 1 4", "return one")) == :bad_id
expect problem_with("{each("signout", "signin", "roll")} {each("0", "4", "-1", "two")}") == :bad_id
expect problem_with("{each("signout", "signin", "roll")}{each("", " 1 2")}") == :unknown_command
expect problem_with("replace {each("0", "4", "-1", "two")}") == :bad_id
expect problem_with(each("replace", "replace 1 2")) == :unknown_command
expect problem_with(each("layout", "layout star", "layout grid", "layout grid 0")) == :bad_layout
expect problem_with("link 2 2") == :own_neighbor
expect problem_with("cut 1 3") == :not_neighbors
expect problem_with(each("wait 5", "wait -1s", "wait 1.5s", "settle 137y")) == :bad_time
expect problem_with(each("silence 0s", "silence 90s")) == :bad_silence
expect problem_with(each("seed -1", "seed 18446744073709551616")) == :bad_seed
expect problem_with(each("network", "network loss", "network rain 5%")) == :bad_network
expect problem_with(each("network loss 101%", "network repeat 0.3")) == :bad_percent
expect problem_with("hives" + " 1".repeat(65_532)) is none
expect problem_with("hives" + " 1".repeat(65_533)) == :too_many_hives

expect parse(each("", "show", "seed 1")) fails Mistake { line_number: 1, problem: :no_hives }
expect parse("# A yard\n\nshow") fails Mistake { line_number: 3, problem: :no_hives }
expect parse("# A yard\n\nseed 1\nhives 1") fails Mistake { line_number: 3, problem: :no_hives }
expect parse("# A yard\n\n") fails Mistake { line_number: 1, problem: :no_hives }
expect parse("seed x\nhives 1") fails Mistake { line_number: 1, problem: :bad_seed }
expect parse("hives 1\nshow\nhives 2") fails Mistake { line_number: 3, problem: :late_setup }

fn hives(count: Size) -> Text { "hives" + " 9".repeat(count) }

test "an oversized mesh is blamed on the last layout line, with or without steps" {
  setup = each(
    "{hives(2001)}\n\nlayout mesh",
    "{hives(2001)}\nlayout {each("mesh", "row")}\nlayout mesh",
    "{hives(2000)}\n# One more comes later.\nlayout mesh\nhives 9\nlink 1 2\nseed 2",
  )
  expect parse("{setup}\n{each("", "check", "dance", "check\nlayout row")}") fails Mistake {
    line_number: 3,
    problem: :oversized_mesh,
  }
}

test "a mesh that a later layout replaces isn't refused" {
  kept = "layout {each("row", "ring", "grid 256")}"
  yard_size = each(2001, 65_535)
  expect parse("{hives(yard_size)}\nlayout mesh\n{kept}") == parse("{hives(yard_size)}\n{kept}")
}

expect parse("{hives(2001)}\nlayout mesh\nseed x") fails Mistake {
  line_number: 3,
  problem: :bad_seed,
}

test "damaged text is read or refused, and never panics" (position: u16, inserted: Text) {
  whole = "hives 1 2.5 3\nlayout grid 2\nsilence 1h\nnetwork loss 5% delay 2m\ncut 1 2\nwait 1h"
  at = Int(position) % whole.size
  _ = parse("{whole[..at]}{inserted}{whole[at + 1..]}") catch _ { return }
}
