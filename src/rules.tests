// Puts generated yards through generated trouble, and checks the rules that must always hold. What
// the scales should show comes from a plain model, which calls none of the program's code.
import ./hive { Id, Weight }
import ./layout { Layout, Link }
import ./network { Network, Percent }
import ./truth
import ./yard { Change, Plan, Yard }

const hour = 3600
const small_yard = 6

type SmallId = Int where 1 <= it <= small_yard
type Delay = Int where 0 <= it <= 3 * hour
type Minutes = Int where 0 <= it <= 120
type ShortSilence = Int where 1 <= it <= 60

// How many wakes a scale takes to call each of its neighbors about each page.
pub fn round_of(neighbor_count: Int, yard_size: Id) -> Int {
  neighbor_count * yard_size.ceil_div(16)
}

// The condition on rule 1 in NOTES.md. `lateness` is in seconds, and `silence` in minutes.
pub fn is_timely(lateness: Int, yard_size: Id, shortest_round: Int, silence: Int) -> Bool {
  (yard_size - 1) * (lateness - 57 - 51 * shortest_round) < 57 * silence
}

type Trouble =
  | weigh(SmallId, Weight)
  | weather(loss: Percent, repeat: Percent, Delay)
  | crash(SmallId)
  | restart(SmallId)
  | carry_away(SmallId)
  | bring_back(SmallId)
  | cut(SmallId, SmallId)
  | mend(SmallId, SmallId)

data Model {
  weights: List<Weight>,
  is_down: List<Bool>,
  is_away: List<Bool>,
  links: Set<(Id, Id)>,
  cuts: Set<(Id, Id)> = Set(),
}

fn Model.hears(self, a: Id, b: Id) -> Bool {
  is_present = [a, b].all(id => not @is_down[id - 1] and not @is_away[id - 1])
  is_present
    and [(a, b), (b, a)].any(pair => @links.has(pair))
    and not [(a, b), (b, a)].any(pair => @cuts.has(pair))
}

// Returns the weights that a running scale should count.
fn Model.connected_to(self, id: Id) -> Map<Id, Weight> {
  var found = Map<Id, Weight>()
  found[id] = @weights[id - 1]
  for _ in @weights {
    for other in 1..=@weights.size {
      if found.any((member, _) => @hears(member, other)) { found[other] = @weights[other - 1] }
    }
  }

  found
}

// Does the same to the model and to the yard.
fn suffer(edit model: Model, edit yard: Yard, trouble: Trouble) {
  change: Change = match trouble {
    :weigh(id, weight) => {
      model.weights[id - 1] = weight
      :weigh(id, weight)
    }
    :weather(loss, repeat, delay) => :network(Network { loss, repeat, delay })
    :crash(id) => {
      model.is_down[id - 1] = true
      :crash(id)
    }
    :restart(id) => {
      model.is_down[id - 1] = false
      :restart(id)
    }
    :carry_away(id) => {
      model.is_away[id - 1] = true
      :carry_away(id)
    }
    :bring_back(id) => {
      model.is_away[id - 1] = false
      :bring_back(id)
    }
    :cut(a, b) => {
      model.cuts.add((min(a, b), max(a, b)))
      :cut(Link.between(a, b) else return)
    }
    :mend(a, b) => {
      model.cuts.swap_remove((min(a, b), max(a, b)))
      :mend(Link.between(a, b) else return)
    }
  }

  yard.apply(change)
}

fn expect_agreement(model: Model, yard: Yard) {
  for id in 1..=small_yard {
    expect (yard.stand(id).scale is none) == model.is_down[id - 1]
    running = yard.stand(id).scale else continue
    expected = model.connected_to(id)
    expect running.counted() == expected

    total = expected.values().sum(weight => weight.units)
    expect running.average().units == (2 * total + expected.size) / (2 * expected.size)
  }
}

test "after any trouble, every scale settles on its group's true average and stays there" (
  shape: Layout,
  extra_links: List<(SmallId, SmallId)>,
  silence: ShortSilence,
  seed: u64,
  story: List<(Trouble, Minutes)>,
) {
  var links = shape.links(small_yard)
  links.extend(extra_links.filter_map(((a, b)) => Link.between(a, b)))
  weights: List<Weight> = [31, 42.5, 38.001, 55, 0, 47.25]
  var yard = Yard(Plan { weights, links, silence, seed })
  var model = Model {
    weights,
    is_down: List.filled(small_yard, false),
    is_away: List.filled(small_yard, false),
    links: Set.of(links.map(link => (link.low, link.high))),
  }

  for (trouble, minutes) in story {
    suffer(edit model, edit yard, trouble)
    yard.run(minutes * 60)
  }

  // The last stale message lands within 3 hours. Its reports then have at most 60 wakes of silence
  // left, and gain 12 wakes and a minute on the air at each of 5 hops. That's under 6 hours in all.
  yard.apply(:network(Network { repeat: 50, delay: 60 }))
  yard.run(6 * hour)
  for _ in 0..30 {
    expect_agreement(model, yard)
    yard.run(47)
  }

  for group in truth.groups(yard) { expect group.all((id, _) => group == model.connected_to(id)) }
}

// Hive n weighs n kilograms.
fn numbered_yard(yard_size: Id, shape: Layout, silence: Int, seed: u64) -> Yard {
  weights = List<Weight>.filled_by(yard_size, index => hive.Kilograms(index + 1))
  Yard(Plan { weights, links: shape.links(yard_size), silence, seed })
}

fn expect_to_stay_settled(edit yard: Yard, hours: Int) {
  for _ in 0..hours * 6 {
    yard.run(600)
    expect truth.settle(edit yard, 0)
  }
}

test "no layout makes a working scale look silent, even with the shortest silence" {
  shape = each(Layout.row, Layout.ring, Layout.grid(7), Layout.mesh)
  var yard = numbered_yard(50, shape, silence: 1, seed: 1)
  yard.apply(:network(Network { delay: each(0, 60) }))
  expect truth.settle(edit yard, 24 * hour)
  expect_to_stay_settled(edit yard, 12)
}

test "a network that stays bad causes no bias and no false departures" {
  shape = each(Layout.row, Layout.grid(6))
  var yard = numbered_yard(24, shape, silence: 60, seed: u64(each(1..4)))
  yard.apply(:network(Network { loss: 30, repeat: 30, delay: 600 }))
  expect truth.settle(edit yard, 24 * hour)
  expect_to_stay_settled(edit yard, 24)
}

test "a departed scale drops out even if the others keep restarting and messages are late" {
  var yard = numbered_yard(5, :mesh, silence: 60, seed: u64(each(1..9)))
  yard.apply(:network(Network { repeat: 100, delay: hour }))
  yard.run(3 * hour)
  yard.apply(:carry_away(5))

  // Each of 4 hops can take an hour on the air, and add 10 wakes to the 60 of silence.
  for turn in 0..100 {
    yard.apply(:restart(1 + turn % 4))
    yard.run(hour / 6)
    is_counted = yard.stands[..4].any(stand => stand.scale is some(s) and s.counted().has(5))
    if turn == 0 { expect is_counted }
    if turn >= 36 { expect not is_counted }
  }
}
