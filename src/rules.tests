// Puts generated yards through generated trouble, and checks the rules that must always hold. What
// the scales should show comes from the plain model in model.tests.
import ./hive { Id, Status, Weight }
import ./layout { Layout, Link }
import ./network { Network }
import ./trials { ShortSilence, Trial, hour, numbered_plan }
import ./troubles { AnyTrouble, Minutes, SmallId, small_yard }
import ./truth
import ./yard { Plan, Yard }

test "after any trouble, every scale settles on its group's true average and stays there" (
  shape: Layout,
  extra_links: List<(SmallId, SmallId)>,
  silence: ShortSilence,
  seed: u64,
  story: List<(AnyTrouble, Minutes)>,
) {
  var links = shape.links(small_yard)
  links.extend(extra_links.filter_map(((a, b)) => Link.between(a, b)))
  weights: List<Weight> = [31, 42.5, 38.001, 55, 0, 47.25]
  var trial = Trial(Plan { weights, links, silence, seed })
  for (trouble, minutes) in story {
    if trouble.change() is some(change) { trial.apply(change) }
    trial.yard.run(minutes * 60)
  }

  // The last stale message lands within 3 hours. Its reports then have at most 60 wakes of silence
  // left, and gain 12 wakes and a minute on the air at each of 5 hops. That's under 6 hours in all.
  trial.apply(:network(Network { repeat: 50, delay: 60 }))
  trial.yard.run(6 * hour)
  trial.expect_agreement(spans: 30, span: 47)
  trial.expect_agreement_up_to_the_edge()
  trial.expect_same_groups()
}

fn expect_to_stay_settled(edit yard: Yard, hours: Int) {
  for _ in 0..hours * 6 {
    yard.run(600)
    expect truth.settle(edit yard, 0)
  }
}

test "no layout makes a working scale look silent, even with the shortest silence" {
  shape = each(Layout.row, Layout.ring, Layout.grid(7), Layout.mesh)
  var yard = Yard(numbered_plan(50, shape, silence: 1, seed: 1))
  yard.apply(:network(Network { delay: each(0, 60) }))
  expect truth.settle(edit yard, 24 * hour)
  expect_to_stay_settled(edit yard, 12)
}

type Presses = Int where 1 <= it <= 20
type Pause = Int where 0 <= it <= 120

// The silence is the shortest, and the delay is one that rule 1 allows in any yard.
test "however often a button is pressed, every scale keeps counting the other hives" (
  shape: Layout,
  pressed: SmallId,
  seed: u64,
  bursts: List<(Presses, Pause)>,
) {
  var yard = Yard(numbered_plan(small_yard, shape, silence: 1, seed))
  yard.apply(:network(Network { repeat: 50, delay: 108 }))
  yard.run(2 * hour)
  for (presses, pause) in bursts {
    for _ in 0..presses {
      is_in = yard.stand(pressed).status == :signed_in
      yard.apply(:press(pressed, if is_in { :signed_out } else { :signed_in }))
    }

    yard.run(pause)
    for stand in yard.stands {
      counted = (stand.scale else panic("none crashed")).counted()
      for id in 1..=small_yard {
        expect id == pressed or counted.get(id) == hive.Kilograms(id)
      }
    }
  }

  expect truth.settle(edit yard, hour)
}

type Handling = replace | restart | crash | press(Status)
type Watch = Int where 0 <= it <= 300

// The hive gains weight at each step, so a scale that goes back to a lighter one has gone back in
// time.
test "no scale goes back to an older report of a hive, however often its scale is replaced" (
  shape: Layout,
  handled: SmallId,
  seed: u64,
  story: List<(Handling, Watch)>,
) {
  var yard = Yard(numbered_plan(small_yard, shape, silence: 60, seed))
  yard.apply(:network(Network { loss: 20, repeat: 50, delay: 600 }))
  yard.run(hour)

  var heaviest = List<Weight>.filled(small_yard, 0)
  for at, (handling, seconds) in story {
    yard.apply(:weigh(handled, hive.Kilograms(100 + at)))
    yard.apply(match handling {
      :replace => :replace(handled)
      :restart => :restart(handled)
      :crash => :crash(handled)
      :press(status) => :press(handled, status)
    })

    for _ in 0..seconds {
      yard.run(1)
      for index, stand in yard.stands {
        weight = stand.scale?.counted().get(handled) else continue
        expect weight >= heaviest[index]
        heaviest[index] = weight
      }
    }
  }
}

test "a network that stays bad causes no bias and no false departures" {
  shape = each(Layout.row, Layout.grid(6))
  var yard = Yard(numbered_plan(24, shape, silence: 60, seed: u64(each(1..4))))
  yard.apply(:network(Network { loss: 30, repeat: 30, delay: 600 }))
  expect truth.settle(edit yard, 24 * hour)
  expect_to_stay_settled(edit yard, 24)
}

test "a departed scale drops out even if the others keep forgetting and messages are late" {
  is_replaced = each(false, true)
  var yard = Yard(numbered_plan(5, :mesh, silence: 60, seed: u64(each(1..9))))
  yard.apply(:network(Network { repeat: 100, delay: hour }))
  yard.run(3 * hour)
  yard.apply(:carry_away(5))

  // Each of 4 hops can take an hour on the air, and add 10 wakes to the 60 of silence.
  for turn in 0..100 {
    id = 1 + turn % 4
    yard.apply(if is_replaced { :replace(id) } else { :restart(id) })
    yard.run(hour / 6)
    is_counted = yard.stands[..4].any(stand => stand.scale is some(s) and s.counted().has(5))
    if turn == 0 { expect is_counted }
    if turn >= 36 { expect not is_counted }
  }
}

// Crashes scale 1 in a ring of 50, on a perfect network. Its neighbor, scale 2, then gets most of
// its news the long way round. Returns what that scale counts at each minute of the next day.
fn beside_a_crash(silence: Int, seed: u64) -> List<Map<Id, Weight>> {
  var yard = Yard(numbered_plan(50, :ring, silence, seed)), seen = List<Map<Id, Weight>>()
  yard.run(72 * hour)
  yard.apply(:crash(1))
  for _ in 0..24 * 60 {
    running = yard.stand(2).scale else panic("only scale 1 crashed")
    seen.push(running.counted())
    yard.run(60)
  }

  expect truth.settle(edit yard, 24 * hour)
  seen
}

fn spells_of_counting(id: Id, seen: [Map<Id, Weight>]) -> List<Bool> {
  var spells = seen.map(counted => counted.has(id))
  spells.dedup()
  spells
}

// README.md warns of this. Hive 1 comes back only if its last report set off the long way round, as
// it does with this seed.
test "a detour longer than the silence drops a working hive and brings back a departed one" {
  hasty = beside_a_crash(silence: 60, seed: 3)
  expect spells_of_counting(50, hasty) == [true, false, true]
  expect spells_of_counting(1, hasty) == [true, false, true, false]
}

test "a silence that covers the detour does neither" {
  patient = beside_a_crash(silence: 8 * 60, seed: u64(each(1..5)))
  for id in 2..=50 { expect spells_of_counting(id, patient) == [true] }
  expect spells_of_counting(1, patient) == [true, false]
}
