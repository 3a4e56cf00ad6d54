// Compares yards of two to four pages with the plain model, through generated trouble.
import ./hive { Id, Weight }
import ./layout { Layout, Link }
import ./model { Model }
import ./network { Network, Percent }
import ./yard { Change, Plan, Yard }

const hour = 3600

type YardSize = Int where 17 <= it <= 50
type MeshSize = Int where 17 <= it <= 20
type Columns = Int where 2 <= it <= 17
type Shape = row | ring | grid(Columns)
type Delay = Int where 0 <= it <= 3 * hour
type Minutes = Int where 0 <= it <= 120
type ShortSilence = Int where 1 <= it <= 60

// A number that picks a scale, a link or a fault, by counting round those that there are.
type Pick = u8

type ExtraLinks = List<(Pick, Pick)> where it.size <= 4

// Random ids would seldom meet in a yard this large, so a repair picks one of the faults so far.
type Trouble =
  | weigh(Pick, Weight)
  | weather(loss: Percent, repeat: Percent, Delay)
  | crash(Pick)
  | restart(Pick)
  | replace(Pick)
  | carry_away(Pick)
  | cut(Pick)
  | sign_out(Pick)
  | repair(Pick)

type Story = List<(Trouble, Minutes)> where it.size <= 32

data Trial { model: Model, yard: Yard, repairs: List<Change> = [] }

fn Trial.apply(edit self, change: Change) {
  @model.apply(change)
  @yard.apply(change)
}

fn Trial.suffer(edit self, trouble: Trouble) {
  yard_size = @yard.stands.size
  match trouble {
    :weigh(pick, weight) => @apply(:weigh(id_for(pick, yard_size), weight))
    :weather(loss, repeat, delay) => @apply(:network(Network { loss, repeat, delay }))
    :restart(pick) => @apply(:restart(id_for(pick, yard_size)))
    :replace(pick) => @apply(:replace(id_for(pick, yard_size)))
    :crash(pick) => {
      id = id_for(pick, yard_size)
      @apply(:crash(id))
      @repairs.push(:restart(id))
    }
    :carry_away(pick) => {
      id = id_for(pick, yard_size)
      @apply(:carry_away(id))
      @repairs.push(:bring_back(id))
    }
    :cut(pick) => {
      links = @model.plan.links.keys()
      link = links[Int(pick) % links.size]
      @apply(:cut(link))
      @repairs.push(:mend(link))
    }
    :sign_out(pick) => {
      id = id_for(pick, yard_size)
      @apply(:press(id, :signed_out))
      @repairs.push(:press(id, :signed_in))
    }
    :repair(pick) => if not @repairs.is_empty() {
      @apply(@repairs.remove(Int(pick) % @repairs.size))
    }
  }
}

// Generated numbers are often small, so counting starts where the first page ends.
fn id_for(pick: Pick, yard_size: Id) -> Id { (15 + Int(pick)) % yard_size + 1 }

fn Trial.new(
  yard_size: Id,
  shape: Layout,
  extra_links: [(Pick, Pick)],
  silence: Int,
  seed: u64,
) -> Trial {
  var links = shape.links(yard_size)
  for (a, b) in extra_links {
    if Link.between(id_for(a, yard_size), id_for(b, yard_size)) is some(link) { links.add(link) }
  }

  weights = List<Weight>.filled_by(yard_size, index => hive.Kilograms(index + 1))
  plan = Plan { weights, links, silence, seed }
  Trial { model: Model(plan), yard: Yard(plan) }
}

// Gives the yard the time that NOTES.md allows, and then it has to be right and stay right.
fn Trial.expect_to_settle(edit self) {
  @apply(:network(Network { repeat: 20, delay: 60 }))
  @yard.run(@model.time_to_forget(delay: 60))
  @model.expect_agreement_up_to_the_edge(edit @yard)
  @model.expect_same_groups(@yard)
}

fn Trial.live_through(edit self, story: [(Trouble, Minutes)]) {
  for (trouble, minutes) in story {
    @suffer(trouble)
    @yard.run(minutes * 60)
  }

  // The last stale message lands.
  @apply(:network(Network {}))
  @yard.run(3 * hour)
  @expect_to_settle()

  // All that was lost comes back, and every hive has a new weight.
  for id in 1..=@yard.stands.size { @apply(:weigh(id, hive.Kilograms(100 + id))) }
  while @repairs.pop() is some(repair) { @apply(repair) }
  @expect_to_settle()
}

test "a yard of several pages settles after any trouble, and again when that's repaired" (
  yard_size: YardSize,
  shape: Shape,
  extra_links: ExtraLinks,
  silence: ShortSilence,
  seed: u64,
  story: Story,
) {
  sparse: Layout = match shape {
    :row => :row
    :ring => :ring
    :grid(columns) => :grid(columns)
  }

  var trial = Trial(yard_size, sparse, extra_links, silence, seed)
  trial.live_through(story)
}

// A mesh has long rounds, so a large one would take too long to forget a scale.
test "so does a mesh of two pages" (
  yard_size: MeshSize,
  silence: ShortSilence,
  seed: u64,
  story: Story,
) {
  var trial = Trial(yard_size, :mesh, [], silence, seed)
  trial.live_through(story)
}

// Generated numbers are often small, so a mesh's size is counted down from 100.
type Fewer = Int where 0 <= it <= 83
type Upset = weigh | restart | replace
type Upsets = List<(Minutes, Upset, Pick)> where it.size <= 4

test "a mesh of up to 100 settles within 2 hours of its start, and of any change to a hive" (
  fewer: Fewer,
  seed: u64,
  upsets: Upsets,
) {
  yard_size: Id = 100 - fewer
  var trial = Trial(yard_size, :mesh, [], yard.default_silence, seed)
  trial.expect_right_after(2 * hour)
  for at, (minutes, upset, pick) in upsets {
    id = id_for(pick, yard_size)
    trial.yard.run(minutes * 60)
    trial.apply(:weigh(id, hive.Kilograms(200 + at)))
    match upset {
      :weigh => {}
      :restart => trial.apply(:restart(id))
      :replace => trial.apply(:replace(id))
    }

    trial.expect_right_after(2 * hour)
  }
}

fn Trial.expect_right_after(edit self, span: network.Seconds) {
  @yard.run(span)
  @model.expect_agreement(edit @yard, spans: 1, span: 0)
}
