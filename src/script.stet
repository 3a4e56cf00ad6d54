// Reads the script of a simulation, which sets up a yard and then says what happens to it.
// README.md lists the commands.
import time
import ./hive { Id, Kilograms, Weight }
import ./layout { Layout, Link }
import ./network { Network, Percent, Seconds }
import ./yard { Change, Plan }

pub type Action =
  | change(Change)
  | wait(Seconds)
  | settle(Seconds)
  | check
  | read_scale(Id)
  | roll(Id)
  | show

// `text` is the line without its comment, for the log.
pub data Step { text: Text, action: Action }
pub data Script { plan: Plan, steps: List<Step> }

pub table Problem | message: LogLine {
  unknown_command | "unknown command, or the wrong number of words for it"
  no_hives        | "a script has to begin with `hives` and their weights"
  too_many_hives  | "there are only 65,535 ids for scales"
  oversized_mesh  | "a mesh can have at most 2,000 scales"
  late_setup      | "the yard has to be set up before anything happens to it"
  bad_weight      | "expected a weight from 0 to 1000000 kg, with at most 3 decimal places"
  bad_id          | "no scale has that number"
  bad_layout      | "expected row, ring, mesh, or grid and a number of columns"
  own_neighbor    | "a scale can't be its own neighbor"
  not_neighbors   | "those scales aren't neighbors"
  bad_time        | "expected whole seconds, as in 90s, 15m, 2h30m or 3d, and under 136 years"
  bad_silence     | "the silence has to be a whole number of minutes, and at least one"
  bad_seed        | "expected a seed from 0 to 18446744073709551615"
  bad_network     | "expected perfect, or some of loss N%, repeat N% and delay TIME"
  bad_percent     | "expected a whole percentage from 0% to 100%"
}

pub data Mistake { line_number: Int, problem: Problem }

// A line that has a command. `code` is what comes before any comment.
data Line { number: Int, code: Str }

fn Line.words(self) -> List<Str> { @code.words().list() }

fn Line.is_setup(self) -> Bool { @code.words().first() is some(command) and is_setup(command) }

fn is_setup(command: Str) -> Bool { command is "hives" | "layout" | "link" | "silence" | "seed" }

fn Line.mistake(self, problem: Problem) -> Mistake { Mistake { line_number: @number, problem } }

data LayoutLine { line_number: Int, shape: Layout }

// The setup lines that have been read so far.
data Draft {
  weights: List<Weight> = [],
  last_layout: LayoutLine? = none,
  links: Set<Link> = Set(),
  silence: Int = yard.default_silence,
  seed: u64 = yard.default_seed,
}

pub fn parse(source: Str) -> Script uses nothing {
  text = normalized(source)
  lines = command_lines(text)
  setup_size = lines.find_where(line => not line.is_setup()) else lines.size

  var draft = Draft.begin(lines.first())
  for line in lines[1..setup_size] { draft.add(line) }
  plan = draft.plan()

  steps = lines[setup_size..].map(line => {
    parse_step(line, plan) catch problem { fail line.mistake(problem) }
  })

  Script { plan, steps }
}

// Editors differ in how they save a file. This drops the byte order mark that some put first, and
// turns each line ending into an LF, since `lines` doesn't take a lone CR for one.
fn normalized(source: Str) -> Text {
  source.trim_prefix("\u{FEFF}").replace("\r\n", "\n").replace("\r", "\n")
}

fn command_lines(text: Str) -> List<Line> {
  var lines = List<Line>()
  for index, line in text.lines() {
    code = line.cut('#').0
    if not code.trim().is_empty() { lines.push(Line { number: index + 1, code }) }
  }

  lines
}

// The first command has to add hives. Any other mistake in a setup line is reported before that.
fn Draft.begin(first: Line?) -> Draft {
  var draft = Draft {}
  if first is some(line) and line.is_setup() { draft.add(line) }
  if draft.weights.is_empty() {
    fail Mistake { line_number: first?.number else 1, problem: :no_hives }
  }

  draft
}

fn Draft.add(edit self, line: Line) {
  words = line.words()
  {
    match words {
      ["hives", _, ..] => for word in words[1..] { @weights.push(parse_weight(word)) }
      ["layout", ..] => {
        @last_layout = LayoutLine { line_number: line.number, shape: parse_layout(words[1..]) }
      }
      ["link", a, b] => @links.add(parse_link(a, b, @weights.size))
      ["silence", span] => @silence = parse_silence(span)
      ["seed", number] => @seed = number.to_u64() else fail Problem.bad_seed
      else => fail Problem.unknown_command
    }

    if @weights.size > hive.max_id { fail Problem.too_many_hives }
  } catch problem {
    fail line.mistake(problem)
  }
}

// Judges the finished setup.
fn Draft.plan(self) -> Plan {
  links = match @last_layout {
    some(LayoutLine { line_number, shape }) => {
      if not shape.can_hold(@weights.size) {
        fail Mistake { line_number, problem: :oversized_mesh }
      }

      shape.links(@weights.size).union(@links)
    }
    none => if @links.is_empty() { Layout.row.links(@weights.size) } else { @links }
  }

  Plan { weights: @weights, links, silence: @silence, seed: @seed }
}

fn parse_step(line: Line, plan: Plan) -> Step {
  words = line.words()
  if is_setup(words[0]) { fail Problem.late_setup }
  Step { text: words.join(" "), action: parse_action(words, plan) }
}

fn parse_action(words: [Str], plan: Plan) -> Action {
  match words {
    ["wait", span] => :wait(parse_time(span))
    ["settle", limit] => :settle(parse_time(limit))
    ["check"] => :check
    ["read", id] => :read_scale(parse_id(id, plan.weights.size))
    ["roll", id] => :roll(parse_id(id, plan.weights.size))
    ["show"] => :show
    else => :change(parse_change(words, plan))
  }
}

fn parse_change(words: [Str], plan: Plan) -> Change {
  yard_size = plan.weights.size
  match words {
    ["weigh", id, weight] => :weigh(parse_id(id, yard_size), parse_weight(weight))
    ["network", ..] => :network(parse_network(words[1..]))
    ["crash", id] => :crash(parse_id(id, yard_size))
    ["restart", id] => :restart(parse_id(id, yard_size))
    ["replace", id] => :replace(parse_id(id, yard_size))
    ["remove", id] => :carry_away(parse_id(id, yard_size))
    ["return", id] => :bring_back(parse_id(id, yard_size))
    ["signout", id] => :press(parse_id(id, yard_size), :signed_out)
    ["signin", id] => :press(parse_id(id, yard_size), :signed_in)
    ["cut", a, b] => :cut(parse_existing_link(a, b, plan))
    ["mend", a, b] => :mend(parse_existing_link(a, b, plan))
    else => fail Problem.unknown_command
  }
}

fn parse_layout(words: [Str]) -> Layout {
  match words {
    ["row"] => :row
    ["ring"] => :ring
    ["mesh"] => :mesh
    ["grid", width] if width.to_int() is some(n) and Id.of(n) is some(columns) => :grid(columns)
    else => fail Problem.bad_layout
  }
}

fn parse_network(words: [Str]) -> Network {
  var network = Network {}
  if words is ["perfect"] { return network }
  if words.is_empty() { fail Problem.bad_network }
  for setting in words.chunks(2) {
    match setting {
      ["loss", chance] => network.loss = parse_percent(chance)
      ["repeat", chance] => network.repeat = parse_percent(chance)
      ["delay", span] => network.delay = parse_time(span)
      else => fail Problem.bad_network
    }
  }

  network
}

fn parse_existing_link(a: Str, b: Str, plan: Plan) -> Link {
  link = parse_link(a, b, plan.weights.size)
  if not plan.links.has(link) { fail Problem.not_neighbors }
  link
}

fn parse_link(a: Str, b: Str, yard_size: Int) -> Link {
  Link.between(parse_id(a, yard_size), parse_id(b, yard_size)) else fail Problem.own_neighbor
}

fn parse_id(word: Str, yard_size: Int) -> Id {
  if word.to_int() is some(id) and 1 <= id <= yard_size { id } else { fail Problem.bad_id }
}

fn parse_weight(word: Str) -> Weight {
  kilograms = Kilograms.read(word) else fail Problem.bad_weight
  Weight.of(kilograms) else fail Problem.bad_weight
}

fn parse_percent(word: Str) -> Percent {
  number = word.strip_suffix("%")?.to_int() else fail Problem.bad_percent
  Percent.of(number) else fail Problem.bad_percent
}

fn parse_time(word: Str) -> Seconds {
  span = time.parse_duration(word) else fail Problem.bad_time
  if span % 1s != 0s { fail Problem.bad_time }
  Seconds.of(span.seconds()) else fail Problem.bad_time
}

// A scale measures time by counting its wakes.
fn parse_silence(word: Str) -> Int {
  seconds = parse_time(word)
  if seconds == 0 or seconds % yard.wake_interval != 0 { fail Problem.bad_silence }
  seconds / yard.wake_interval
}
