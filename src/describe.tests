import ./layout { Layout }
import ./trials { Trial }
import ./troubles { HiveTrouble, medium_yard }
import ./yard { Plan }

type Minutes = Int where 0 <= it <= 15

// Reads back the ids that follow these words in a roll or a row of the table. Each run has to be as
// long as it can be, and in order.
fn ids_after(words: Str, row: Str) -> List<Int> {
  var ids = List<Int>()
  rest = row.cut_text(words).1 else return ids
  for run in rest.cut(';').0.split(',') {
    ends = run.split('-').map(end => end.to_int() else panic("a run is one or two numbers"))
    expect ends.size == 1 or ends.size == 2 and ends[0] < ends[1]
    if ids.last() is some(previous) { expect ends[0] > previous + 1 }
    for id in ends[0]..=ends[ends.size - 1] { ids.push(id) }
  }

  ids
}

// The wait comes before each trouble, so that the scales haven't caught up with the last one.
fn just_after(story: [(HiveTrouble, Minutes)], seed: u64, silence: Int) -> Trial {
  weights = List<hive.Weight>.filled(medium_yard, 40)
  var trial = Trial(Plan { weights, links: Layout.grid(4).links(medium_yard), silence, seed })
  for (trouble, minutes) in story {
    trial.yard.run(minutes * 60)
    trial.apply(trouble.change())
  }

  trial
}

test "the table names exactly the hives that each scale has wrong" (
  seed: u64,
  story: List<(HiveTrouble, Minutes)>,
) {
  Trial { model, yard } = just_after(story, seed, silence: 60)
  var rows = List<Text>()
  survey(yard, line => rows.push(line))
  ids = List<Id>.filled_by(medium_yard, index => index + 1)
  for id in ids {
    running = yard.stand(id).scale else continue
    counted = running.counted()
    real = model.counted_by(id)
    expect ids_after("misses ", rows[id]) == ids.filter(n => real.has(n) and not counted.has(n))
    expect ids_after("counts ", rows[id]) == ids.filter(n => counted.has(n) and not real.has(n))
    expect ids_after("weight for ", rows[id])
      == ids.filter(n => counted.has(n) and real.has(n) and counted[n] != real[n])
    expect rows[id].ends_with("right") == (counted == real)
    expect rows[id].contains("signed out, ") == model.is_signed_out(id)
  }
}

test "a roll has each hive in one part, and leaves out the empty parts" (
  seed: u64,
  story: List<(HiveTrouble, Minutes)>,
) {
  Trial { yard, .. } = just_after(story, seed, silence: 1)
  ids = List<Id>.filled_by(medium_yard, index => index + 1)
  for id in ids {
    running = yard.stand(id).scale else continue
    line = roll(yard, id)
    standings = running.roll()
    expected = [
      ("counted ", ids.filter(n => running.counted().has(n))),
      ("signed out ", ids.filter(n => standings.get(n) == :signed_out)),
      ("silent ", ids.filter(n => standings.get(n) == :silent)),
      ("not heard ", ids.filter(n => not standings.has(n))),
    ]
    for (words, hives) in expected { expect ids_after(words, line) == hives }
    expect expected.flat_map(((words, _)) => ids_after(words, line)).sorted() == ids
    expect line.count("; ") + 1 == expected.count(((_, hives)) => not hives.is_empty())
  }
}
