// Follows a sign-out across generated yards. These go by the rolls, since a scale that never hears
// of one still shows the right average in the end.
import ./hive { Id, Weight }
import ./layout { Link }
import ./network { Network, Percent }
import ./scale { Standing }
import ./trials { Counting, ExtraLinks, Pick, Trial, link_for }
import ./yard { Plan, Yard }

// The relays have the lowest ids, and the quiet scales the highest.
const counting = Counting.down_from_last

type YardSize = Int where 2 <= it <= 60
type Minutes = Int where 0 <= it <= 600
type Silence = Int where 1 <= it <= 180

// The first few scales are a row of relays, and share out the rest. So it may be a star, a plain
// row, or anything between, where a quiet scale's news has to wait in a busy one.
data Shape { yard_size: YardSize, relays: Pick, extra_links: ExtraLinks }

fn Shape.plan(self, silence: Silence, seed: u64) -> Plan {
  relays = Int(@relays) % @yard_size + 1
  var links = Set<Link>()
  for id in 2..=@yard_size {
    links.add(Link { low: if id <= relays { id - 1 } else { id % relays + 1 }, high: id })
  }

  links.extend(counting.links_for(@extra_links, @yard_size))
  Plan { weights: List<Weight>.filled(@yard_size, 40), links, silence, seed }
}

fn Yard.standing(self, id: Id, by: Id) -> Standing? { @stand(by).scale?.roll().get(id) }

// Runs the yard until each of these scales has the hive as signed out. No news takes as long as
// rule 4's limit.
fn expect_to_learn(edit trial: Trial, scales: [Id], id: Id) {
  deadline = trial.yard.now + trial.model.time_to_forget(delay: 0)
  edit yard = trial.yard
  for other in scales {
    while yard.standing(id, by: other) != :signed_out and yard.now < deadline { yard.run(600) }
    expect yard.standing(id, by: other) == :signed_out
  }
}

type Afterward = stays | lifted | crashes

// A spell in which messages may not get through.
data Spell { loss: Percent, repeat: Percent, delay: Minutes, cut: Pick?, lasts: Minutes }

test "a sign-out that one scale has heard reaches every scale that stays connected to it" (
  shape: Shape,
  silence: Silence,
  seed: u64,
  pick: Pick,
  before: Minutes,
  afterward: Afterward,
  spell: Spell,
) {
  plan = shape.plan(silence, seed)
  id = counting.id_for(pick, shape.yard_size)
  var trial = Trial(plan)
  trial.yard.run(before * 60)
  trial.apply(:press(id, :signed_out))
  match afterward {
    :stays => {}
    :lifted => trial.apply(:carry_away(id))
    :crashes => trial.apply(:crash(id))
  }

  trial.yard.run(0)

  cut = spell.cut.map(at => link_for(at, plan))
  if cut is some(link) { trial.apply(:cut(link)) }
  trial.apply(:network(Network { loss: spell.loss, repeat: spell.repeat, delay: spell.delay * 60 }))
  trial.yard.run(spell.lasts * 60)
  if cut is some(link) { trial.apply(:mend(link)) }
  trial.apply(:network(Network {}))

  for heard in copy trial.yard.stand(id).setup.neighbors {
    expect_to_learn(edit trial, trial.model.connected_to(heard), id)
  }
}
