// Compares yards of two to four pages with the plain model, through generated trouble.
import ./hive { Id }
import ./layout { Layout }
import ./network { Network }
import ./trials { Counting, ExtraLinks, Pick, ShortSilence, Trial, hour, numbered_plan }
import ./troubles { Minutes, RepairableTrouble }
import ./yard { Change, Plan }

const counting = Counting.up_from_end_of_first_page

type YardSize = Int where 17 <= it <= 50
type MeshSize = Int where 17 <= it <= 20
type Columns = Int where 2 <= it <= 17
type Shape = row | ring | grid(Columns)

type Story = List<(RepairableTrouble, Minutes)> where it.size <= 32

// Gives the yard the time that NOTES.md allows, and then it has to be right and stay right.
fn expect_to_settle(edit trial: Trial) {
  trial.apply(:network(Network { repeat: 20, delay: 60 }))
  trial.yard.run(trial.model.time_to_forget(delay: 60))
  trial.expect_agreement_up_to_the_edge()
  trial.expect_same_groups()
}

fn expect_to_recover(plan: Plan, story: Story) {
  var trial = Trial(plan), repairs = List<Change>()
  for (trouble, minutes) in story {
    if trouble.change(plan, counting, edit repairs) is some(change) { trial.apply(change) }
    trial.yard.run(minutes * 60)
  }

  // The last stale message lands.
  trial.apply(:network(Network {}))
  trial.yard.run(3 * hour)
  expect_to_settle(edit trial)

  // All that was lost comes back, and every hive has a new weight.
  for id in 1..=plan.weights.size { trial.apply(:weigh(id, hive.Kilograms(100 + id))) }
  while repairs.pop() is some(repair) { trial.apply(repair) }
  expect_to_settle(edit trial)
}

test "a yard of several pages settles after any trouble, and again when that's repaired" (
  yard_size: YardSize,
  shape: Shape,
  extra_links: ExtraLinks,
  silence: ShortSilence,
  seed: u64,
  story: Story,
) {
  sparse: Layout = match shape {
    :row => :row
    :ring => :ring
    :grid(columns) => :grid(columns)
  }

  var plan = numbered_plan(yard_size, sparse, silence, seed)
  plan.links.extend(counting.links_for(extra_links, yard_size))
  expect_to_recover(plan, story)
}

// A mesh has long rounds, so a large one would take too long to forget a scale.
test "a mesh of two pages settles after any trouble, and again when that's repaired" (
  yard_size: MeshSize,
  silence: ShortSilence,
  seed: u64,
  story: Story,
) {
  expect_to_recover(numbered_plan(yard_size, :mesh, silence, seed), story)
}

// Generated numbers are often small, so a mesh's size is counted down from 100.
type Fewer = Int where 0 <= it <= 83
type Upset = weigh | restart | replace
type Upsets = List<(Minutes, Upset, Pick)> where it.size <= 4

test "a mesh of up to 100 settles within 2 hours of its start, and of any change to a hive" (
  fewer: Fewer,
  seed: u64,
  upsets: Upsets,
) {
  yard_size: Id = 100 - fewer
  var trial = Trial(numbered_plan(yard_size, :mesh, yard.default_silence, seed))
  expect_right_after(edit trial, 2 * hour)
  for at, (minutes, upset, pick) in upsets {
    id = counting.id_for(pick, yard_size)
    trial.yard.run(minutes * 60)
    trial.apply(:weigh(id, hive.Kilograms(200 + at)))
    match upset {
      :weigh => {}
      :restart => trial.apply(:restart(id))
      :replace => trial.apply(:replace(id))
    }

    expect_right_after(edit trial, 2 * hour)
  }
}

fn expect_right_after(edit trial: Trial, span: network.Seconds) {
  trial.yard.run(span)
  trial.expect_agreement(spans: 1, span: 0)
}
