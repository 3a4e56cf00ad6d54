import ./layout { Layout, Link }
import ./network { Network }
import ./yard { Plan }

fn ring_of_six() -> Yard {
  Yard(Plan { weights: [10, 20, 30, 40, 50, 60], links: Layout.ring.links(6) })
}

fn members(yard: Yard) -> Text { "{groups(yard).map(group => group.members)}" }

test "crashes, departures and cuts split the yard into groups" {
  var yard = ring_of_six()
  yard.apply(:crash(2))
  expect members(yard) == "[[1, 3, 4, 5, 6]]"
  yard.apply(:carry_away(6))
  expect members(yard) == "[[1], [3, 4, 5], [6]]"
  yard.apply(:cut(Link { low: 3, high: 4 }))
  expect members(yard) == "[[1], [3], [4, 5], [6]]"
}

test "a signed-out scale holds its group together, and its weight is left out" {
  var yard = ring_of_six()
  for id in [1, 4] { yard.apply(:crash(id)) }
  for id in [2, 3, 6] { yard.apply(:press(id, :signed_out)) }
  yard.apply(:restart(1))
  expect members(yard) == "[[1, 2, 3, 5, 6]]"
  expect groups(yard)[0].weights == Map<Id, Weight>.of_pairs([(1, 10), (5, 50)])
}

test "the right average of the wrong weights isn't right" {
  var yard = ring_of_six()
  expect settle(edit yard, 3600)
  yard.apply(:weigh(1, 20))
  yard.apply(:weigh(2, 10))
  expect not is_right(yard, 4, groups(yard)[0])
}

test "settling stops at the first minute in which every scale is right" {
  var yard = ring_of_six(), twin = ring_of_six()
  while not twin.stands.all(stand => is_right(twin, stand.setup.id, groups(twin)[0])) {
    twin.run(60)
  }

  expect settle(edit yard, 3600)
  expect yard.now == twin.now and yard.now > 0
}

test "settling gives up when the time is up" {
  var yard = ring_of_six()
  yard.apply(:network(Network { loss: 100 }))
  expect not settle(edit yard, 90)
  expect yard.now == 90
}
