// A plain model of what the scales should show, written from NOTES.md. It calls none of the
// program's code, and the yard is only compared with it.
import ./hive { Id, Weight }
import ./layout { Link }
import ./yard { Change, Plan }

// How many wakes a scale takes to call each of its neighbors about each page.
pub fn round_of(neighbor_count: Int, yard_size: Id) -> Int {
  neighbor_count * yard_size.ceil_div(16)
}

// The condition on rule 1 in NOTES.md. `lateness` is in seconds, and `silence` in minutes.
pub fn is_timely(lateness: Int, yard_size: Id, shortest_round: Int, silence: Int) -> Bool {
  (yard_size - 1) * (lateness - 57 - 51 * shortest_round) < 57 * silence
}

pub type Model {
  pub readonly plan: Plan,
  weights: List<Weight>,
  down: Set<Id> = Set(),
  away: Set<Id> = Set(),
  cuts: Set<Link> = Set(),
  signed_out: Set<Id> = Set(),
}

pub fn Model.new(take plan: Plan) -> Model { Model { weights: plan.weights, plan } }

pub fn Model.apply(edit self, change: Change) {
  match change {
    :weigh(id, weight) => @weights[id - 1] = weight
    :network(_) => {}
    :crash(id) => _ = @down.add(id)
    :restart(id) => _ = @down.swap_remove(id)
    :replace(id) => {
      _ = @down.swap_remove(id)
      _ = @signed_out.swap_remove(id)
    }
    :carry_away(id) => _ = @away.add(id)
    :bring_back(id) => _ = @away.swap_remove(id)
    :cut(link) => _ = @cuts.add(link)
    :mend(link) => _ = @cuts.swap_remove(link)
    :press(id, _) if @down.has(id) => {}
    :press(id, :signed_out) => _ = @signed_out.add(id)
    :press(id, :signed_in) => _ = @signed_out.swap_remove(id)
  }
}

fn Model.hears(self, a: Id, b: Id) -> Bool {
  if a == b or [a, b].any(id => @down.has(id) or @away.has(id)) { return false }
  link = Link { low: min(a, b), high: max(a, b) }
  @plan.links.has(link) and not @cuts.has(link)
}

pub fn Model.is_down(self, id: Id) -> Bool { @down.has(id) }

pub fn Model.is_signed_out(self, id: Id) -> Bool { @signed_out.has(id) }

// Returns the scales that a running scale can reach, in order and including itself.
pub fn Model.connected_to(self, id: Id) -> List<Id> {
  var found = Set<Id>.of([id]), to_visit: List<Id> = [id]
  while to_visit.pop() is some(member) {
    for other in 1..=@weights.size {
      if found.has(other) or not @hears(member, other) { continue }
      found.add(other)
      to_visit.push(other)
    }
  }

  found.keys().sorted()
}

// Returns the weights that a running scale should count.
pub fn Model.counted_by(self, id: Id) -> Map<Id, Weight> {
  signed_in = @connected_to(id).filter(other => not @signed_out.has(other))
  Map.of(signed_in, other => (other, @weights[other - 1]))
}

// The round of each scale that has a neighbor.
fn Model.rounds(self) -> List<Int> {
  ends = @plan.links.keys().flat_map(link => [link.low, link.high])
  ends.map(id => round_of(ends.count(end => end == id), @weights.size))
}

// The seconds that rule 4 gives a silent scale to drop out. News gets everywhere sooner than that,
// since it waits at most a round at each hop.
pub fn Model.time_to_forget(self, delay: Int) -> Int {
  longest_round = @rounds().max() else 0
  63 * @plan.silence + (@weights.size - 1) * (63 * (2 * longest_round + 3) + delay)
}

// The edge of rule 1's condition, on a network that loses nothing.
pub fn Model.longest_timely_delay(self) -> Int {
  shortest_round = @rounds().min() else panic("the yard has a link")
  var delay = 0
  while is_timely(delay + 1, @weights.size, shortest_round, @plan.silence) { delay += 1 }
  delay
}
