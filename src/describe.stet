// Puts the state of a yard into words.
import unicode
import ./hive { Id, Kilograms, Weight }
import ./runs { Runs }
import ./scale { Message, Scale, Standing }
import ./truth { Group }
import ./yard { Absence, Fate, Stand, Yard }

// Writes seconds as hours, minutes and seconds, such as 26:05:00.
pub fn clock(seconds: Int) -> Text {
  "{seconds / 3600}:{(seconds / 60 % 60).zero_pad(2)}:{(seconds % 60).zero_pad(2)}"
}

// Says what the beekeeper sees on one scale.
pub fn display(yard: Yard, id: Id) -> Text {
  running = yard.stand(id).scale else return down(id)
  average = running.average() else return "scale {id} shows no average"
  "scale {id} shows {average} kg, over {running.counted().size.with_noun("hive", "hives")}"
}

// Says what one scale knows of each hive in the yard. Those that it hasn't heard of are found by
// runs, since they may be nearly all of a large yard.
pub fn roll(yard: Yard, id: Id) -> Text {
  running = yard.stand(id).scale else return down(id)
  standings = running.roll()
  heard = standings.keys()

  var parts = List<Text>()
  for standing in [Standing.counted, :signed_out, :silent] {
    ids = heard.filter(other => standings[other] == standing)
    if not ids.is_empty() { parts.push("{label(standing)} {Runs.of(ids)}") }
  }

  not_heard = Runs.up_to(yard.stands.size).without(heard)
  if not not_heard.is_empty() { parts.push("not heard {not_heard}") }
  "scale {id}: {parts.join("; ")}"
}

table label(standing: Standing) -> Str {
  :counted    => "counted"
  :signed_out => "signed out"
  :silent     => "silent"
}

pub fn down(id: Id) -> Text { "scale {id} is down" }

// Says what each group's scales show. They have to have settled, since it asks only one of each.
pub fn agreement(yard: Yard) -> Text {
  groups = truth.groups(yard)
  if groups.is_empty() { return "every scale is down" }
  groups
    .map(group => {
      ids = group.members
      running = yard.stand(ids[0]).scale else panic("a group's scales are running")
      shown: Text = if running.average() is some(average) { "{average} kg" } else { "no average" }
      "{shown} on {if ids.size == 1 { "scale" } else { "scales" }} {Runs.of(ids)}"
    })
    .join("; ")
}

// Writes a table that sets what each scale shows beside the truth, a line at a time.
//
// A row's state may list half of the yard, so only one is held at once. It's the last column, and
// the others can be lined up without it.
pub fn survey(yard: Yard, write_line: fn(Str)) {
  groups = truth.groups(yard)
  var group_of = Map<Id, Size>()
  for at, group in groups {
    for id in group.members { group_of[id] = at }
  }

  signed_in = groups.map(group => Runs.of(group.weights.keys()))
  left_columns = figures(yard, groups)
  lines = left_columns.lines()
  write_line("{lines[0]}  state")
  for stand in yard.stands {
    id = stand.setup.id
    match group_of.get(id) {
      some(at) => write_line("{lines[id]}  {state(stand, groups[at].weights, signed_in[at])}")
      none => write_line("{lines[id]}  down")
    }
  }
}

// Returns the table without its last column. After the heading, line n is scale n's.
fn figures(yard: Yard, groups: [Group]) -> Text {
  // These rows stay for the scales that are in no group.
  var rows: List<List<Text>> =
    yard.stands.map(stand => ["{stand.setup.id}", "{stand.weight}", "-", "-"])
  for group in groups {
    true_average = cell(hive.average(group.weights.values()))
    for id in group.members {
      stand = yard.stand(id)
      running = stand.scale else panic("a group's scales are running")
      rows[id - 1] = ["{id}", "{stand.weight}", cell(running.average()), true_average]
    }
  }

  rows.insert(0, ["scale", "hive kg", "shows", "truth"])
  unicode.format_table(rows, [:right, :right, :right, :right])
}

fn state(stand: Stand, real: Map<Id, Weight>, real_ids: Runs) -> Text {
  running = stand.scale else panic("a group's scales are running")
  away = if stand.is_away { "away, " } else { "" }
  signed_out = if stand.status == :signed_out { "signed out, " } else { "" }
  "{away}{signed_out}{verdict(running, real, real_ids)}"
}

fn cell(average: Kilograms?) -> Text {
  if average is some(shown) { "{shown}" } else { "-" }
}

// Says what the network did with a message.
pub fn transmission(message: Message, fate: Fate) -> Text {
  outcome: Text = match fate {
    :out_of_range => "out of range"
    :carried([]) => "lost"
    :carried(delays) => "takes {delays.map(delay => "{delay}s").join(" and ")}"
  }

  "{heading(message)}: {outcome}"
}

// Says why a copy of a message was lost when it arrived.
pub fn unheard(message: Message, absence: Absence) -> Text {
  "{heading(message)}: lost, scale {message.to} is {absence.name}"
}

// Says who sent a message to whom, which hives it reports on, and which of those are signed out.
fn heading(message: Message) -> Text {
  ids = message.reports.map(report => report.id)
  contents = if ids.is_empty() { "no reports" } else { "reports on {Runs.of(ids)}" }
  signed_out =
    message.reports.filter(report => report.status == :signed_out).map(report => report.id)
  note: Text = if signed_out.is_empty() { "" } else { " ({Runs.of(signed_out)} signed out)" }
  "{message.kind.name} from {message.from} to {message.to}, {contents}{note}"
}

// `real` is what the scale ought to count, and `real_ids` is its ids. A scale may miss most of a
// large yard, so going through those one by one, for each scale, would take too long.
fn verdict(scale: Scale, real: Map<Id, Weight>, real_ids: Runs) -> Text {
  counted = scale.counted()
  missing = real_ids.without(counted.keys())
  departed = counted.keys().filter(id => not real.has(id))
  outdated = counted.keys().filter(id => real.get(id) is some(weight) and weight != counted[id])

  var faults = List<Text>()
  if not missing.is_empty() { faults.push("misses {missing}") }
  if not departed.is_empty() { faults.push("still counts {Runs.of(departed)}") }
  if not outdated.is_empty() { faults.push("has an old weight for {Runs.of(outdated)}") }
  if faults.is_empty() { "right" } else { faults.join("; ") }
}

expect clock(0) == "0:00:00" and clock(26 * 3600 + 305) == "26:05:05"
