// The harness of the generated tests, which builds a yard and keeps it in step with the plain model
// in model.tests.
import ./hive { Id, Weight }
import ./layout { Layout, Link }
import ./model { Model }
import ./network { Network }
import ./truth
import ./yard { Change, Plan, Yard }

pub const hour = 3600

// In minutes, up to the default.
pub type ShortSilence = Int where 1 <= it <= 60

// Hive n weighs n kilograms.
pub fn numbered_plan(yard_size: Id, shape: Layout, silence: Int, seed: u64) -> Plan {
  weights = List<Weight>.filled_by(yard_size, index => hive.Kilograms(index + 1))
  Plan { weights, links: shape.links(yard_size), silence, seed }
}

// A number that picks a scale, a link or a repair, by counting round those that there are.
pub type Pick = u8

// Generated numbers are often small, so a test counts from the scales that matter most to it.
pub type Counting = up_from_end_of_first_page | down_from_last

pub fn Counting.id_for(self, pick: Pick, yard_size: Id) -> Id {
  match self {
    :up_from_end_of_first_page => (15 + Int(pick)) % yard_size + 1
    :down_from_last => yard_size - Int(pick) % yard_size
  }
}

pub type ExtraLinks = List<(Pick, Pick)> where it.size <= 4

pub fn Counting.links_for(self, picks: ExtraLinks, yard_size: Id) -> List<Link> {
  picks.filter_map(((a, b)) => Link.between(@id_for(a, yard_size), @id_for(b, yard_size)))
}

pub fn link_for(pick: Pick, plan: Plan) -> Link { plan.links.keys()[Int(pick) % plan.links.size] }

pub data Trial { model: Model, yard: Yard }

pub fn Trial.new(plan: Plan) -> Trial { Trial { model: Model(plan), yard: Yard(plan) } }

pub fn Trial.apply(edit self, change: Change) {
  @model.apply(change)
  @yard.apply(change)
}

// Runs the yard in spans of this many seconds, and compares every scale with the model before each.
pub fn Trial.expect_agreement(edit self, spans: Int, span: u16) {
  groups = List.filled_by(@model.plan.weights.size, index => @model.counted_by(index + 1))
  for _ in 0..spans {
    for index, expected in groups {
      expect (@yard.stands[index].scale is none) == @model.is_down(index + 1)
      running = @yard.stands[index].scale else continue
      expect running.counted() == expected

      if expected.is_empty() {
        expect running.average() is none
        continue
      }

      total = expected.values().sum(weight => weight.units)
      expect running.average()?.units == (2 * total + expected.size) / (2 * expected.size)
    }

    @yard.run(span)
  }
}

// A settled yard stays right while the network swings between perfect and as late as rule 1 allows.
pub fn Trial.expect_agreement_up_to_the_edge(edit self) {
  edge = @model.longest_timely_delay()
  for (delay, spans) in [(0, 20), (edge, 60), (0, 10)] {
    @apply(:network(Network { delay }))
    @expect_agreement(spans, span: 181)
  }
}

// Compares what `settle` and `check` go by with the model.
pub fn Trial.expect_same_groups(self) {
  for group in truth.groups(@yard) {
    for id in group.members {
      expect group.members == @model.connected_to(id) and group.weights == @model.counted_by(id)
    }
  }
}
