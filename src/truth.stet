// What the scales ought to show, worked out from outside by looking at the whole yard.
import graph
import ./hive { Id, Weight }
import ./network { Seconds }
import ./yard { Yard }

pub data Group {
  // Running scales that can all reach each other, in order.
  members: List<Id>,
  // The real weights of their hives, apart from those that are signed out.
  weights: Map<Id, Weight>,
}

// Puts each running scale in one group. There's just one, unless the yard is split.
pub fn groups(yard: Yard) -> List<Group> {
  var found = List<Group>(), is_placed = Set<Id>()
  for stand in yard.stands {
    if stand.scale is none or is_placed.has(stand.setup.id) { continue }
    members = graph.reachable([stand.setup.id], id => working_neighbors(yard, id)).keys().sorted()
    is_placed.extend(members)
    signed_in = members.filter(id => yard.stand(id).status == :signed_in)
    found.push(Group { members, weights: Map.of(signed_in, id => (id, yard.stand(id).weight)) })
  }

  found
}

// A scale is right if it counts exactly its group's signed-in hives, at their real weights. That's
// stricter than showing the right average, which two mistakes could do by canceling out.
pub fn is_right(yard: Yard, id: Id, group: Group) -> Bool {
  yard.stand(id).scale is some(running) and running.counted() == group.weights
}

// Runs the yard a minute at a time, until every running scale is right or the time is up. Returns
// whether they're all right.
pub fn settle(edit yard: Yard, limit: Seconds) -> Bool {
  deadline = yard.now + limit
  expected = groups(yard)
  loop {
    began = yard.now

    // This waits for one scale at a time, since looking at them all costs more than the gossip
    // does. Those that it has passed may go wrong meanwhile, so it ends on a pass with no waiting.
    for group in expected {
      for id in group.members {
        while not is_right(yard, id, group) {
          if yard.now == deadline { return false }
          yard.run(min(60, deadline - yard.now))
        }
      }
    }

    if yard.now == began { return true }
  }
}

fn working_neighbors(yard: Yard, id: Id) -> List<Id> {
  neighbors = yard.stand(id).setup.neighbors
  neighbors.filter(other => yard.stand(other).scale is not none and yard.is_in_range(id, other))
}
