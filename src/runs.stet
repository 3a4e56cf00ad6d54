// A set of ids, kept as runs of consecutive ones and printed that way, as in 1-4,7. So it stays
// small and quick when it has most of a large yard.
import ./hive { Id }

// The ids from `first` to `last`.
data Run { first: Id, last: Id }

// The runs are in order, with gaps between them.
pub type Runs { runs: List<Run> }

// The ids may come in any order, but each only once.
pub fn Runs.of(ids: [Id]) -> Runs {
  var runs = List<Run>()
  for id in ids.sorted() {
    if edit runs.last() is some(run) and run.last + 1 == id {
      run.last = id
    } else {
      runs.push(Run { first: id, last: id })
    }
  }

  Runs { runs }
}

pub fn Runs.up_to(last: Id) -> Runs { Runs { runs: [Run { first: 1, last }] } }

pub fn Runs.is_empty(self) -> Bool { @runs.is_empty() }

// Returns what's left once these ids are taken out.
pub fn Runs.without(self, ids: [Id]) -> Runs {
  holes = ids.sorted()
  var left = List<Run>(), passed = 0
  for run in @runs {
    var first: Int = run.first
    while holes.get(passed) is some(hole) and hole <= run.last {
      if first < hole { left.push(Run { first, last: hole - 1 }) }
      first = max(first, hole + 1)
      passed += 1
    }

    if first <= run.last { left.push(Run { first, last: run.last }) }
  }

  Runs { runs: left }
}

Runs is Shown {
  // One table may list two billion runs, so this makes no text for each.
  fn text(self) -> Text {
    var text = ""
    for at, run in @runs {
      if at > 0 { text.push(',') }
      text.add_int(run.first)
      if run.last != run.first {
        text.push('-')
        text.add_int(run.last)
      }
    }

    text
  }
}

expect "{Runs.of([7, 2, 1, 3, 10, 9])}" == "1-3,7,9-10"
expect "{Runs.of([1, 2, 3, 5, 7, 8]).without([8, 2, 4, 5])}" == "1,3,7"
expect Runs.of([hive.max_id]).without([hive.max_id]).is_empty()

type FewIds = Int where 1 <= it <= 12

test "taking ids out leaves the runs of the rest" (picked: List<FewIds>, holes: List<FewIds>) {
  ids = Set<Id>.of(picked.map(id => Id(id))).keys()
  taken = holes.map(id => Id(id))
  expect Runs.of(ids).without(taken) == Runs.of(ids.filter(id => not taken.has(id)))
}
