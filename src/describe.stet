// Puts the state of a yard into words.
import unicode
import ./hive { Id }
import ./scale { Message, Scale }
import ./truth { Group }
import ./yard { Fate, Yard }

// Writes seconds as hours, minutes and seconds, such as 26:05:00.
pub fn clock(seconds: Int) -> Text {
  "{seconds / 3600}:{(seconds / 60 % 60).zero_pad(2)}:{(seconds % 60).zero_pad(2)}"
}

// Says what the beekeeper sees on one scale.
pub fn display(yard: Yard, id: Id) -> Text {
  running = yard.stand(id).scale else return "scale {id} is down"
  "scale {id} shows {running.average()} kg, over {running.counted().size.with_noun("hive", "hives")}"
}

// Says what each group's scales show. They have to have settled, since it asks only one of each.
pub fn agreement(yard: Yard) -> Text {
  groups = truth.groups(yard)
  if groups.is_empty() { return "every scale is down" }
  groups
    .map(group => {
      ids = group.keys()
      running = yard.stand(ids[0]).scale else panic("a group's scales are running")
      "{running.average()} kg on {if ids.size == 1 { "scale" } else { "scales" }} {ranges(ids)}"
    })
    .join("; ")
}

// Returns a table that sets what each scale shows beside the truth.
pub fn survey(yard: Yard) -> Text {
  // These rows stay for the scales that are in no group.
  var rows: List<List<Text>> =
    yard.stands.map(stand => ["{stand.setup.id}", "{stand.weight}", "-", "-", "down"])
  for group in truth.groups(yard) {
    true_average = hive.average(group.values())
    for id, weight in group {
      stand = yard.stand(id)
      running = stand.scale else panic("a group's scales are running")
      state = "{if stand.is_away { "away, " } else { "" }}{verdict(running, group)}"
      rows[id - 1] = ["{id}", "{weight}", "{running.average()}", "{true_average}", state]
    }
  }

  rows.insert(0, ["scale", "hive kg", "shows", "truth", "state"])
  unicode.format_table(rows, [:right, :right, :right, :right])
}

// Says who sent a message, which hives it reports on, and what became of it.
pub fn transmission(message: Message, fate: Fate) -> Text {
  ids = message.reports.map(report => report.id)
  contents = if ids.is_empty() { "no reports" } else { "reports on {ranges(ids)}" }
  outcome: Text = match fate {
    :out_of_range => "out of range"
    :carried([]) => "lost"
    :carried(delays) => "takes {delays.map(delay => "{delay}s").join(" and ")}"
  }

  "{message.kind.name} from {message.from} to {message.to}, {contents}: {outcome}"
}

fn verdict(scale: Scale, group: Group) -> Text {
  counted = scale.counted()
  missing = group.keys().filter(id => not counted.has(id))
  departed = counted.keys().filter(id => not group.has(id))
  outdated = counted.keys().filter(id => group.get(id) is some(weight) and weight != counted[id])

  var faults = List<Text>()
  if not missing.is_empty() { faults.push("misses {ranges(missing)}") }
  if not departed.is_empty() { faults.push("still counts {ranges(departed)}") }
  if not outdated.is_empty() { faults.push("has an old weight for {ranges(outdated)}") }
  if faults.is_empty() { "right" } else { faults.join("; ") }
}

// Lists ids in order, with each run shortened, as in 1-4,7.
fn ranges(ids: [Id]) -> Text {
  var runs = List<(Id, Id)>()
  for id in ids.sorted() {
    if edit runs.last() is some(run) and run.1 + 1 == id { run.1 = id } else { runs.push((id, id)) }
  }

  runs.map(((first, last)) => if first == last { "{first}" } else { "{first}-{last}" }).join(",")
}

expect clock(0) == "0:00:00" and clock(26 * 3600 + 305) == "26:05:05"
expect ranges([7, 2, 1, 3, 10, 9]) == "1-3,7,9-10"
