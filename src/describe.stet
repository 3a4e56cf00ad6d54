// Puts the state of a yard into words.
import unicode
import ./hive { Id, Kilograms, Weight }
import ./scale { Message, Scale, Standing }
import ./truth { Group }
import ./yard { Absence, Fate, Stand, Yard }

// Writes seconds as hours, minutes and seconds, such as 26:05:00.
pub fn clock(seconds: Int) -> Text {
  "{seconds / 3600}:{(seconds / 60 % 60).zero_pad(2)}:{(seconds % 60).zero_pad(2)}"
}

// Says what the beekeeper sees on one scale.
pub fn display(yard: Yard, id: Id) -> Text {
  running = yard.stand(id).scale else return down(id)
  average = running.average() else return "scale {id} shows no average"
  "scale {id} shows {average} kg, over {running.counted().size.with_noun("hive", "hives")}"
}

// Says what one scale knows of each hive in the yard. Those that it hasn't heard of are found by
// runs, since they may be nearly all of a large yard.
pub fn roll(yard: Yard, id: Id) -> Text {
  running = yard.stand(id).scale else return down(id)
  standings = running.roll()
  heard = standings.keys()

  var parts = List<Text>()
  for standing in [Standing.counted, :signed_out, :silent] {
    ids = heard.filter(other => standings[other] == standing)
    if not ids.is_empty() { parts.push("{label(standing)} {ranges(ids)}") }
  }

  not_heard = without([Run { first: 1, last: yard.stands.size }], heard)
  if not not_heard.is_empty() { parts.push("not heard {list_runs(not_heard)}") }
  "scale {id}: {parts.join("; ")}"
}

table label(standing: Standing) -> Str {
  :counted    => "counted"
  :signed_out => "signed out"
  :silent     => "silent"
}

pub fn down(id: Id) -> Text { "scale {id} is down" }

// Says what each group's scales show. They have to have settled, since it asks only one of each.
pub fn agreement(yard: Yard) -> Text {
  groups = truth.groups(yard)
  if groups.is_empty() { return "every scale is down" }
  groups
    .map(group => {
      ids = group.members
      running = yard.stand(ids[0]).scale else panic("a group's scales are running")
      shown: Text = if running.average() is some(average) { "{average} kg" } else { "no average" }
      "{shown} on {if ids.size == 1 { "scale" } else { "scales" }} {ranges(ids)}"
    })
    .join("; ")
}

// Writes a table that sets what each scale shows beside the truth, a line at a time.
//
// A row's state may list half of the yard, so only one is held at once. It's the last column, and
// the others can be lined up without it.
pub fn survey(yard: Yard, write_line: fn(Str)) {
  groups = truth.groups(yard)
  var group_of = Map<Id, Size>()
  for at, group in groups {
    for id in group.members { group_of[id] = at }
  }

  signed_in = groups.map(group => runs_of(group.weights.keys()))
  left_columns = figures(yard, groups)
  lines = left_columns.lines()
  write_line("{lines[0]}  state")
  for stand in yard.stands {
    id = stand.setup.id
    match group_of.get(id) {
      some(at) => write_line("{lines[id]}  {state(stand, groups[at].weights, signed_in[at])}")
      none => write_line("{lines[id]}  down")
    }
  }
}

// Returns the table without its last column. After the heading, line n is scale n's.
fn figures(yard: Yard, groups: [Group]) -> Text {
  // These rows stay for the scales that are in no group.
  var rows: List<List<Text>> =
    yard.stands.map(stand => ["{stand.setup.id}", "{stand.weight}", "-", "-"])
  for group in groups {
    true_average = cell(hive.average(group.weights.values()))
    for id in group.members {
      stand = yard.stand(id)
      running = stand.scale else panic("a group's scales are running")
      rows[id - 1] = ["{id}", "{stand.weight}", cell(running.average()), true_average]
    }
  }

  rows.insert(0, ["scale", "hive kg", "shows", "truth"])
  unicode.format_table(rows, [:right, :right, :right, :right])
}

fn state(stand: Stand, real: Map<Id, Weight>, real_ids: [Run]) -> Text {
  running = stand.scale else panic("a group's scales are running")
  away = if stand.is_away { "away, " } else { "" }
  signed_out = if stand.status == :signed_out { "signed out, " } else { "" }
  "{away}{signed_out}{verdict(running, real, real_ids)}"
}

fn cell(average: Kilograms?) -> Text {
  if average is some(shown) { "{shown}" } else { "-" }
}

// Says what the network did with a message.
pub fn transmission(message: Message, fate: Fate) -> Text {
  outcome: Text = match fate {
    :out_of_range => "out of range"
    :carried([]) => "lost"
    :carried(delays) => "takes {delays.map(delay => "{delay}s").join(" and ")}"
  }

  "{heading(message)}: {outcome}"
}

// Says why a copy of a message was lost when it arrived.
pub fn unheard(message: Message, absence: Absence) -> Text {
  "{heading(message)}: lost, scale {message.to} is {absence.name}"
}

// Says who sent a message to whom, which hives it reports on, and which of those are signed out.
fn heading(message: Message) -> Text {
  ids = message.reports.map(report => report.id)
  contents = if ids.is_empty() { "no reports" } else { "reports on {ranges(ids)}" }
  signed_out =
    message.reports.filter(report => report.status == :signed_out).map(report => report.id)
  note: Text = if signed_out.is_empty() { "" } else { " ({ranges(signed_out)} signed out)" }
  "{message.kind.name} from {message.from} to {message.to}, {contents}{note}"
}

// `real` is what the scale ought to count, and `real_ids` is its ids. A scale may miss most of a
// large yard, so going through those one by one, for each scale, would take too long.
fn verdict(scale: Scale, real: Map<Id, Weight>, real_ids: [Run]) -> Text {
  counted = scale.counted()
  missing = without(real_ids, counted.keys())
  departed = counted.keys().filter(id => not real.has(id))
  outdated = counted.keys().filter(id => real.get(id) is some(weight) and weight != counted[id])

  var faults = List<Text>()
  if not missing.is_empty() { faults.push("misses {list_runs(missing)}") }
  if not departed.is_empty() { faults.push("still counts {ranges(departed)}") }
  if not outdated.is_empty() { faults.push("has an old weight for {ranges(outdated)}") }
  if faults.is_empty() { "right" } else { faults.join("; ") }
}

// Lists ids in order, with each run shortened, as in 1-4,7.
fn ranges(ids: [Id]) -> Text { list_runs(runs_of(ids)) }

// The ids from `first` to `last`. A list of runs is in order, with gaps between them.
data Run { first: Id, last: Id }

fn runs_of(ids: [Id]) -> List<Run> {
  var runs = List<Run>()
  for id in ids.sorted() {
    if edit runs.last() is some(run) and run.last + 1 == id {
      run.last = id
    } else {
      runs.push(Run { first: id, last: id })
    }
  }

  runs
}

// Returns what's left of the runs once these ids are taken out.
fn without(runs: [Run], ids: [Id]) -> List<Run> {
  holes = ids.sorted()
  var left = List<Run>()
  for run in runs {
    var first: Int = run.first
    for hole in holes[holes.partition_point(id => id < run.first)..] {
      if hole > run.last { break }
      if first < hole { left.push(Run { first, last: hole - 1 }) }
      first = hole + 1
    }

    if first <= run.last { left.push(Run { first, last: run.last }) }
  }

  left
}

// One table may list two billion runs, so this makes no text for each.
fn list_runs(runs: [Run]) -> Text {
  var text = ""
  for at, run in runs {
    if at > 0 { text.push(',') }
    text.add_int(run.first)
    if run.last != run.first {
      text.push('-')
      text.add_int(run.last)
    }
  }

  text
}

expect clock(0) == "0:00:00" and clock(26 * 3600 + 305) == "26:05:05"
expect ranges([7, 2, 1, 3, 10, 9]) == "1-3,7,9-10"
expect list_runs(without(runs_of([1, 2, 3, 5, 7, 8]), [8, 2, 4, 5])) == "1,3,7"
expect without(runs_of([hive.max_id]), [hive.max_id]).is_empty()
