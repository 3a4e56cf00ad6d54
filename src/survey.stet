// The table that sets what each scale shows beside the truth.
import ./hive { Id, Kilograms, Weight }
import ./runs { Runs }
import ./scale { Scale }
import ./truth { Group }
import ./yard { Stand, Yard }

// What each scale of one group ought to count and show.
data Truth {
  weights: Map<Id, Weight>,
  // The ids of those weights. A scale may miss most of a large yard, so going through them one by
  // one, for each scale, would take too long.
  ids: Runs,
  average: Kilograms?,
}

// The cells of a row, apart from the last, which is its state.
type Figures = [Text; 4]

// Writes the table a line at a time.
//
// A row's state may list half of the yard, so only one is held at once. It's the last column, and
// the others can be lined up without it.
pub fn write(yard: Yard, write_line: fn(Str)) {
  truths = truth_by_scale(yard)
  heading: Figures = ["scale", "hive kg", "shows", "truth"]
  rows = yard.stands.map(stand => figures(stand, truths))

  var widths = heading.map(title => title.size)
  for row in rows {
    for column, figure in row { widths[column] = max(widths[column], figure.size) }
  }

  write_line(line(heading, widths, "state"))
  for index, stand in yard.stands { write_line(line(rows[index], widths, state(stand, truths))) }
}

// Each running scale has a truth, which it shares with the rest of its group.
type Truths = Map<Id, Frozen<Truth>>

fn truth_by_scale(yard: Yard) -> Truths {
  var truths = Truths()
  for group in take truth.groups(yard) {
    Group { members, weights } = take group
    ids = Runs.of(weights.keys())
    average = hive.average(weights.values())
    shared_truth = Frozen.of(Truth { weights, ids, average })
    for id in members { truths[id] = shared_truth }
  }

  truths
}

fn figures(stand: Stand, truths: Truths) -> Figures {
  id = stand.setup.id
  ["{id}", "{stand.weight}", cell(stand.scale?.average()), cell(truths.get(id)?.average)]
}

fn cell(average: Kilograms?) -> Text {
  if average is some(shown) { "{shown}" } else { "-" }
}

fn state(stand: Stand, truths: Truths) -> Text {
  running = stand.scale else return "down"
  away = if stand.is_away { "away, " } else { "" }
  signed_out = if stand.status == :signed_out { "signed out, " } else { "" }
  "{away}{signed_out}{verdict(running, truths[stand.setup.id])}"
}

fn verdict(scale: Scale, real: Truth) -> Text {
  counted = scale.counted()
  ids = counted.keys()
  missing = real.ids.without(ids)
  departed = ids.filter(id => not real.weights.has(id))
  outdated = ids.filter(id => real.weights.get(id) is some(weight) and weight != counted[id])

  var faults = List<Text>()
  if not missing.is_empty() { faults.push("misses {missing}") }
  if not departed.is_empty() { faults.push("still counts {Runs.of(departed)}") }
  if not outdated.is_empty() { faults.push("has an old weight for {Runs.of(outdated)}") }
  if faults.is_empty() { "right" } else { faults.join("; ") }
}

fn line(row: Figures, widths: [Int], last_cell: Str) -> Text {
  var text = ""
  for column, figure in row { text.add("{figure.pad_start(widths[column])}  ") }
  text.add(last_cell)
  text
}
