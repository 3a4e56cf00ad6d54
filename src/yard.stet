// A simulated bee yard, which runs the scales' rules on the simulated network.
//
// All chance comes from one seeded generator, and events at the same second happen in the order
// that they were scheduled. So the same plan and the same changes always give the same run.
import random
import ./hive { Id, Status, Weight }
import ./layout { Link }
import ./network { Network, Seconds }
import ./scale { Message, Scale, Setup, Silence }

// A scale sleeps for about a minute. Its timer is cheap, so no two stay in step.
pub const wake_interval = 60
const timer_error = 3

pub const default_silence = 60
pub const default_seed: u64 = 1

pub type Weights = List<Weight> where 1 <= it.size <= hive.max_id

// How a yard starts out. The first weight is hive 1's.
pub data Plan {
  weights: Weights,
  links: Set<Link>,
  silence: Silence = default_silence,
  seed: u64 = default_seed,
}

// Something that's done to the yard from outside.
pub type Change =
  | weigh(Id, Weight)
  | network(Network)
  | crash(Id)
  | restart(Id)     // boots the scale afresh, whether or not it had crashed
  | replace(Id)     // installs a blank scale, and boots that
  | carry_away(Id)  // takes it out of everyone's range, though it keeps running
  | bring_back(Id)
  | cut(Link)
  | mend(Link)
  | press(Id, Status)  // signs the hive out or in, unless its scale is down

// What the network does with a message. `carried` has the delay of each copy that isn't lost.
pub type Fate = out_of_range | carried(List<Seconds>)

// Why a scale doesn't hear a copy that reaches it. One that's both down and away is `down`.
pub type Absence = down | away

// Overhears each message as it's sent, and notes each copy that arrives and isn't heard. It has no
// effect on the run.
pub port Listener {
  overhear(now: Int, message: Message, fate: Fate)
  note_unheard(now: Int, message: Message, absence: Absence)
}

type Nobody {}

Nobody is Listener {
  fn overhear(self, _now: Int, _message: Message, _fate: Fate) {}
  fn note_unheard(self, _now: Int, _message: Message, _absence: Absence) {}
}

default Listener = Nobody {}

// One hive, with the scale under it.
pub data Stand {
  setup: Setup,
  weight: Weight,
  // The scale's flash, which is all that survives a crash.
  boots: Int = 0,
  status: Status = :signed_in,
  // This is none while the scale is down.
  scale: Scale? = none,
  is_away: Bool = false,
}

// A timer names the installation and the boot that set it, so that it doesn't go off after a
// replacement or a restart.
data Timer { id: Id, installation: Int, boot: Int }

// The one timer that may wake this stand's scale.
fn Stand.timer(self) -> Timer {
  Timer { id: @setup.id, installation: @setup.installation, boot: @boots }
}

type Event = timer(Timer) | arrival(Message)
data Scheduled { at: Int, order: Int, event: Event }

pub type Yard {
  // Seconds since the simulation began.
  pub readonly now: Int = 0,
  pub readonly stands: List<Stand>,
  cut_links: Set<Link> = Set(),
  network: Network = Network {},
  rng: random.Rng,
  agenda: Heap<Scheduled> = Heap(),
  events_scheduled: Int = 0,
  // This stands in for the date and time that an installer would give a spare.
  spares_installed: Int = 0,
}
  // So the next spare's number is higher than that of any scale in the yard.
  claim every stand in @stands { stand.setup.installation <= @spares_installed }

// Returns a yard whose scales have all just been switched on.
pub fn Yard.new(plan: Plan) -> Yard {
  yard_size = plan.weights.size
  var stands = List<Stand>()
  for index, neighbors in layout.neighbors(plan.links, yard_size) {
    setup = Setup { id: index + 1, yard_size, neighbors, silence: plan.silence, installation: 0 }
    stands.push(Stand { setup, weight: plan.weights[index] })
  }

  var yard = Yard { stands, rng: random.new(plan.seed) }
  for id in 1..=yard_size { yard.boot(id) }
  yard
}

pub fn Yard.stand(self, id: Id) -> edit Stand { @stands[id - 1] }

// Returns the scale that this change needs to be running, if that's down. Only a press needs one.
pub fn Yard.blocked_by(self, change: Change) -> Id? {
  if change is :press(id, _) and @stand(id).scale is none { id } else { none }
}

// A change that's blocked does nothing. Nor does one that's already in force, like a second crash.
pub fn Yard.apply(edit self, change: Change) {
  if @blocked_by(change) is not none { return }
  match change {
    :weigh(id, weight) => @stand(id).weight = weight
    :network(network) => @network = network
    :crash(id) => @stand(id).scale = none
    :restart(id) => @boot(id)
    :replace(id) => @replace(id)
    :carry_away(id) => @stand(id).is_away = true
    :bring_back(id) => @stand(id).is_away = false
    :cut(link) => _ = @cut_links.add(link)
    :mend(link) => _ = @cut_links.swap_remove(link)
    :press(id, status) => @press(id, status)
  }
}

// Lets time pass.
pub fn Yard.run(edit self, span: Seconds) {
  end = @now + span
  while @agenda.peek() is some(next) and next.at <= end {
    Scheduled { at, event, .. } = @agenda.pop(is_earlier) else panic("it was just seen")
    @now = at
    match event {
      :timer(timer) => @wake(timer)
      :arrival(message) => @deliver(message)
    }
  }

  @now = end
}

// Says whether a message between two neighbors has a way through.
pub fn Yard.is_in_range(self, a: Id, b: Id) -> Bool {
  link = Link.between(a, b) else panic("no scale is its own neighbor")
  not (@stand(a).is_away or @stand(b).is_away or @cut_links.has(link))
}

fn Yard.boot(edit self, id: Id) {
  edit stand = @stand(id)
  stand.boots += 1
  stand.scale = Scale.start(stand.setup, stand.boots, stand.weight, stand.status)
  timer = stand.timer()
  @schedule(@rng.between(1, wake_interval), :timer(timer))
}

// The stand is made afresh, so that nothing is left of the old scale's memory or flash.
fn Yard.replace(edit self, id: Id) {
  // Only this stand is touched, and the hive and its place don't change.
  claim @stands.size == (old @stands).size and identical(@cut_links, old @cut_links)
  claim every index, stand in @stands { index == id - 1 or identical(stand, (old @stands)[index]) }
  claim @stand(id).weight == (old self).stand(id).weight
  claim @stand(id).is_away == (old self).stand(id).is_away

  // The spare is set up as the old scale was, but for the next installation number.
  claim @spares_installed == old @spares_installed + 1
  claim @stand(id).setup == Setup { ..(old self).stand(id).setup, installation: @spares_installed }

  // It's in its first boot, and knows only its own hive.
  claim @stand(id).boots == 1 and @stand(id).status == :signed_in
  claim @stand(id).scale is some(spare)
    and every other: Id { spare.roll().has(other) == (other == @stand(id).setup.id) }

  claim @stand(id).scale is some(spare)
    and spare.counted().get(@stand(id).setup.id) == @stand(id).weight
  claim Yard.send never called

  @spares_installed += 1
  Stand { setup, weight, is_away, .. } = @stand(id)
  @stand(id) = Stand { setup: Setup { ..setup, installation: @spares_installed }, weight, is_away }
  @boot(id)
}

fn Yard.wake(edit self, timer: Timer) {
  edit stand = @stand(timer.id)
  if timer != stand.timer() { return }
  edit running = stand.scale else return
  if running.wake(stand.weight) is some(call) { @send(call) }
  sleep = wake_interval + @rng.between(-timer_error, timer_error)
  @schedule(sleep, :timer(timer))
}

fn Yard.press(edit self, id: Id, status: Status) {
  edit stand = @stand(id)
  edit running = stand.scale else panic("a press on a down scale is blocked")
  stand.status = status
  for call in running.press(status, stand.weight) { @send(call) }
}

// Range is only tested here, so a message can still arrive long after its sender has left.
fn Yard.send(edit self, message: Message) {
  is_in_range = @is_in_range(message.from, message.to)
  fate: Fate = if is_in_range { :carried(@network.carry(edit @rng)) } else { :out_of_range }
  Listener.overhear(@now, message, fate)
  :carried(delays) = fate else return
  for delay in delays { @schedule(delay, :arrival(message)) }
}

fn Yard.deliver(edit self, message: Message) {
  // A copy is heard or else noted, just once.
  claim Scale.receive.calls.size + Listener.note_unheard.calls.size == 1

  edit stand = @stand(message.to)
  edit running = stand.scale else return Listener.note_unheard(@now, message, :down)
  if stand.is_away { return Listener.note_unheard(@now, message, :away) }
  if running.receive(message) is some(reply) { @send(reply) }
}

fn Yard.schedule(edit self, delay: Seconds, take event: Event) {
  @agenda.push(Scheduled { at: @now + delay, order: @events_scheduled, event }, is_earlier)
  @events_scheduled += 1
}

fn is_earlier(a: Scheduled, b: Scheduled) -> Bool { (a.at, a.order) < (b.at, b.order) }
