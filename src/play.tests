// Reads the trace of a generated script, and follows each copy of a message to its end.
import ./troubles { ScriptTrouble, Span }

shared type Printer { lines: List<Text> = [] }

Printer is Console {
  fn print(edit self, line: Str) { @lines.push(line) }
  forward line
}

fn Printer.take_lines(edit self) -> List<Text> { replace(edit @lines, []) }

with Console = Printer {}

fn log_of(source: Str, is_traced: Bool) -> List<Text> {
  parsed = script.parse(source)
  _ = if is_traced { play_traced(parsed) } else { play(parsed) }
  Console.take_lines()
}

data Traced { at: Int, kind: Text, from: Int, to: Int, contents: Text, outcome: Text }

fn number(word: Str) -> Int { word.to_int() else panic("the trace has a number here") }

// Reads a line such as "0:00:43    call from 1 to 2, reports on 1: takes 0s".
fn read_traced(line: Str) -> Traced? {
  (route, some(rest)) = line.cut_text(", ") else return none
  words = route.words().list()
  [clock, kind, "from", from, "to", to] = words else return none
  (contents, some(outcome)) = rest.cut_text(": ") else panic("a message has an outcome")

  var at = 0
  for part in clock.split(':') { at = 60 * at + number(part) }
  Traced { at, kind, from: number(from), to: number(to), contents, outcome }
}

fn Traced.is_arrival(self) -> Bool { @outcome.starts_with("lost, ") }

// When each copy that this line sent on its way is due.
fn Traced.times_due(self) -> List<Int> {
  delays = @outcome.strip_prefix("takes ") else return []
  delays.split_text(" and ").map(delay => @at + number(delay.trim_suffix("s")))
}

// Works out from the script alone why a scale can't hear at this second, if it can't. A message
// that arrives just as a wait ends comes before the next step.
fn deafness(story: [(ScriptTrouble, Span)], id: Int, at: Int) -> Text? {
  var now = 0, is_down = false, is_away = false
  for (trouble, span) in story {
    if now >= at { break }
    now += span
    if trouble is :scale(order, target) and target == id {
      match order {
        :crash => is_down = true
        :restart | :replace => is_down = false
        :remove => is_away = true
        :bring_back => is_away = false
        :signout | :signin => {}
      }
    }
  }

  if is_down { "down" } else if is_away { "away" } else { none }
}

fn script_of(seed: u64, story: [(ScriptTrouble, Span)]) -> Text {
  var source = "hives 30 40 80\nlayout mesh\nseed {seed}\nnetwork repeat 50% delay 2m\n"
  for (trouble, span) in story { source.add("{trouble.line()}\nwait {span}s\nshow\n") }
  source
}

test "each copy that arrives is heard or logged as lost once, and tracing changes nothing" (
  seed: u64,
  story: List<(ScriptTrouble, Span)>,
) {
  source = script_of(seed, story)
  end = story.sum(((_, span)) => Int(span))

  lines = log_of(source, is_traced: true)
  expect lines.filter(line => read_traced(line) is none) == log_of(source, is_traced: false)
  traced = lines.filter_map(line => read_traced(line))
  expect traced.map(line => line.at).is_sorted()

  // A call that's heard shows itself by a reply in the same second.
  var losses = List<Traced>(), replies = List<(Int, Int, Int)>()
  for sent in traced {
    for at in sent.times_due() {
      if at > end { continue }
      if deafness(story, sent.to, at) is some(reason) {
        losses.push(Traced { ..sent, at, outcome: "lost, scale {sent.to} is {reason}" })
      } else if sent.kind == "call" {
        replies.push((at, sent.to, sent.from))
      }
    }
  }

  expect traced.filter(line => line.is_arrival()) == losses.sorted_by(loss => loss.at)
  replies_sent = traced.filter(line => line.kind == "reply" and not line.is_arrival())
  expect replies_sent.map(reply => (reply.at, reply.from, reply.to)).sorted() == replies.sorted()
}

// A restart keeps the sign-out, so this leaves out those of the scales that are replaced.
test "to the rest of the yard, a spare is just like a signed-in scale that has restarted" (
  seed: u64,
  story: List<(ScriptTrouble, Span)>,
) {
  troubles = story.map(((trouble, _)) => trouble)
  kept = story.filter(((trouble, _)) => {
    not (trouble is :scale(:signout, id) and troubles.has(:scale(:replace, id)))
  })

  source = script_of(seed, kept)
  expect log_of(source, is_traced: true).map(line => line.replace("replace", "restart"))
    == log_of(source.replace("replace", "restart"), is_traced: true)
}
