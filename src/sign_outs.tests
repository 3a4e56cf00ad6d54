// Follows a sign-out across generated yards. These go by the rolls, since a scale that never hears
// of one still shows the right average in the end.
import ./hive { Id, Weight }
import ./layout { Link }
import ./model { Model }
import ./network { Network, Percent }
import ./scale { Standing }
import ./yard { Change, Plan, Yard }

const hour = 3600

type YardSize = Int where 2 <= it <= 60
type Minutes = Int where 0 <= it <= 600
type Silence = Int where 1 <= it <= 180

// A number that picks a scale or a link, by counting round those that there are.
type Pick = u8

type ExtraLinks = List<(Pick, Pick)> where it.size <= 4

// The first few scales are a row of relays, and share out the rest. So it may be a star, a plain
// row, or anything between, where a quiet scale's news has to wait in a busy one.
data Shape { yard_size: YardSize, relays: Pick, extra_links: ExtraLinks }

fn Shape.id_for(self, pick: Pick) -> Id { @yard_size - Int(pick) % @yard_size }

fn Shape.plan(self, silence: Silence, seed: u64) -> Plan {
  relays = Int(@relays) % @yard_size + 1
  var links = Set<Link>()
  for id in 2..=@yard_size {
    links.add(Link { low: if id <= relays { id - 1 } else { id % relays + 1 }, high: id })
  }

  links.extend(@extra_links.filter_map(((a, b)) => Link.between(@id_for(a), @id_for(b))))
  Plan { weights: List<Weight>.filled(@yard_size, 40), links, silence, seed }
}

fn Yard.standing(self, id: Id, by: Id) -> Standing? { @stand(by).scale?.roll().get(id) }

// Runs the yard until each of these scales has the hive as signed out. No news takes as long as
// rule 4's limit.
fn expect_to_learn(model: Model, edit yard: Yard, scales: [Id], id: Id) {
  deadline = yard.now + model.time_to_forget(delay: 0)
  for other in scales {
    while yard.standing(id, by: other) != :signed_out and yard.now < deadline { yard.run(600) }
    expect yard.standing(id, by: other) == :signed_out
  }
}

type Afterward = stays | lifted | crashes

// A spell in which messages may not get through.
data Spell { loss: Percent, repeat: Percent, delay: Minutes, cut: Pick?, lasts: Minutes }

test "a sign-out that one scale has heard reaches every scale that stays connected to it" (
  shape: Shape,
  silence: Silence,
  seed: u64,
  pick: Pick,
  before: Minutes,
  afterward: Afterward,
  spell: Spell,
) {
  var model = Model(shape.plan(silence, seed)), yard = Yard(model.plan)
  id = shape.id_for(pick)
  yard.run(before * 60)
  yard.apply(:press(id, :signed_out))
  if afterward != :stays {
    change: Change = if afterward == :lifted { :carry_away(id) } else { :crash(id) }
    model.apply(change)
    yard.apply(change)
  }

  yard.run(0)

  links = model.plan.links.keys()
  cut = spell.cut.map(at => links[Int(at) % links.size])
  if cut is some(link) { yard.apply(:cut(link)) }
  yard.apply(:network(Network { loss: spell.loss, repeat: spell.repeat, delay: spell.delay * 60 }))
  yard.run(spell.lasts * 60)
  if cut is some(link) { yard.apply(:mend(link)) }
  yard.apply(:network(Network {}))

  for heard in copy yard.stand(id).setup.neighbors {
    expect_to_learn(model, edit yard, model.connected_to(heard), id)
  }
}
