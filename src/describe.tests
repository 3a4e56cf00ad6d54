import ./layout { Layout }
import ./trials { Trial }
import ./troubles { HiveTrouble, medium_yard }
import ./yard { Plan }

pub type Minutes = Int where 0 <= it <= 15

// Reads back the ids that follow these words in a roll or a row of the table. Each run has to be as
// long as it can be, and in order.
pub fn ids_after(words: Str, row: Str) -> List<Int> {
  var ids = List<Int>()
  rest = row.cut_text(words).1 else return ids
  for run in rest.cut(';').0.split(',') {
    ends = run.split('-').map(end => end.to_int() else panic("a run is one or two numbers"))
    expect ends.size == 1 or ends.size == 2 and ends[0] < ends[1]
    if ids.last() is some(previous) { expect ends[0] > previous + 1 }
    for id in ends[0]..=ends[ends.size - 1] { ids.push(id) }
  }

  ids
}

// The wait comes before each trouble, so that the scales haven't caught up with the last one.
pub fn just_after(story: [(HiveTrouble, Minutes)], seed: u64, silence: Int) -> Trial {
  weights = List<hive.Weight>.filled(medium_yard, 40)
  var trial = Trial(Plan { weights, links: Layout.grid(4).links(medium_yard), silence, seed })
  for (trouble, minutes) in story {
    trial.yard.run(minutes * 60)
    trial.apply(trouble.change())
  }

  trial
}

test "a roll has each hive in one part, and leaves out the empty parts" (
  seed: u64,
  story: List<(HiveTrouble, Minutes)>,
) {
  Trial { yard, .. } = just_after(story, seed, silence: 1)
  ids = List<Id>.filled_by(medium_yard, index => index + 1)
  for id in ids {
    running = yard.stand(id).scale else continue
    line = roll(yard, id)
    standings = running.roll()
    expected = [
      ("counted ", ids.filter(n => running.counted().has(n))),
      ("signed out ", ids.filter(n => standings.get(n) == :signed_out)),
      ("silent ", ids.filter(n => standings.get(n) == :silent)),
      ("not heard ", ids.filter(n => not standings.has(n))),
    ]
    for (words, hives) in expected { expect ids_after(words, line) == hives }
    expect expected.flat_map(((words, _)) => ids_after(words, line)).sorted() == ids
    expect line.count("; ") + 1 == expected.count(((_, hives)) => not hives.is_empty())
  }
}
