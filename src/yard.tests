import ./trials { hour }

// Returns a row of three scales that have settled.
fn settled_row() -> Yard {
  var yard = Yard(Plan { weights: [30, 40, 80], links: layout.Layout.row.links(3) })
  yard.run(hour)
  expect yard.displays() == "50.000 50.000 50.000"
  yard
}

fn Yard.displays(self) -> Text { @stands.map(stand => stand.display()).join(" ") }

fn Stand.display(self) -> Text {
  running = @scale else return "down"
  if running.average() is some(average) { "{average}" } else { "-" }
}

// Makes a change, and returns what the scales show two hours later.
fn Yard.after(edit self, change: Change) -> Text {
  @apply(change)
  @run(2 * hour)
  @displays()
}

test "a new weight reaches every scale" {
  var yard = settled_row()
  expect yard.after(:weigh(3, 20)) == "30.000 30.000 30.000"
}

test "a crashed scale drops out, and is counted again when it restarts" {
  var yard = settled_row()
  expect yard.after(:crash(3)) == "35.000 35.000 down"
  expect yard.after(:weigh(3, 20)) == "35.000 35.000 down"
  expect yard.after(:restart(3)) == "30.000 30.000 30.000"
}

test "carrying away the middle scale leaves each on its own, until it's back" {
  var yard = settled_row()
  expect yard.after(:carry_away(2)) == "30.000 40.000 80.000"
  expect yard.after(:bring_back(2)) == "50.000 50.000 50.000"
}

test "a cut link splits the yard, until it's mended" {
  var yard = settled_row()
  link = Link { low: 1, high: 2 }
  expect yard.after(:cut(link)) == "30.000 60.000 60.000"
  expect yard.after(:mend(link)) == "50.000 50.000 50.000"
}

test "with every message lost, each scale ends up on its own" {
  var yard = settled_row()
  expect yard.after(:network(Network { loss: 100 })) == "30.000 40.000 80.000"
  expect yard.after(:network(Network {})) == "50.000 50.000 50.000"
}

test "a short crash of a relay doesn't disturb the others" {
  var yard = settled_row()
  yard.apply(:crash(2))
  yard.run(hour / 2)
  expect yard.displays() == "50.000 down 50.000"
}

test "restarts leave a scale with one timer" {
  var yard = settled_row()
  for _ in 0..10 { yard.apply(:restart(1)) }
  yard.run(hour)
  expect yard.agenda.size == 3
}

data Overheard { now: Int, message: Message, fate: Fate }
type Recorder { log: List<Overheard> = [] }

Recorder is Listener {
  fn overhear(edit self, now: Int, message: Message, fate: Fate) {
    @log.push(Overheard { now, message, fate })
  }

  fn note_unheard(self, _now: Int, _message: Message, _absence: Absence) {}
}

fn Recorder.sent(self, kind: scale.Kind, from: Id) -> List<Overheard> {
  @log.filter(heard => heard.message.kind == kind and heard.message.from == from)
}

// When each copy of this scale's calls is due to arrive.
fn Recorder.calls_due(self, from: Id) -> List<Int> {
  var times = List<Int>()
  for call in @sent(:call, from) {
    if call.fate is :carried(delays) { times.extend(delays.map(delay => call.now + delay)) }
  }

  times.sorted()
}

// A reply is sent at once, so this is when calls really reached the scale.
fn Recorder.reply_times(self, from: Id) -> List<Int> { @sent(:reply, from).map(reply => reply.now) }

with Listener = Recorder {}

fn pair(silence: Silence = default_silence) -> Yard {
  Yard(Plan { weights: [30, 40], links: layout.Layout.row.links(2), silence })
}

// The limits of rules 1 and 4 in NOTES.md are worked out from these times.
test "a scale calls once at each wake, and wakes are 57 to 63 seconds apart" {
  var yard = Yard(Plan { weights: [30, 40, 80], links: layout.Layout.mesh.links(3) })
  yard.run(6 * hour)
  times = Listener.sent(:call, 1).map(call => call.now)
  gaps = Set.of(List.filled_by(times.size - 1, at => times[at + 1] - times[at]))
  expect 1 <= times[0] <= 60
  expect gaps.keys().sorted() == [57, 58, 59, 60, 61, 62, 63]
}

// The scales put up with every fault, so no other test would notice if one never reached them.
test "every copy that the network carries arrives when it's due, and no other does" {
  var yard = pair()
  yard.apply(:network(Network { loss: 30, repeat: 50, delay: 600 }))
  for _ in 0..hour {
    yard.run(1)
    expect Listener.reply_times(2) == Listener.calls_due(1).filter(at => at <= yard.now)
  }

  expect Listener.reply_times(2).size > 30
}

// Returns a pair with many of scale 1's calls on their way.
fn pair_with_calls_on_their_way() -> Yard {
  var yard = pair()
  yard.apply(:network(Network { delay: hour }))
  yard.run(hour)
  expect Listener.calls_due(1).count(at => at > yard.now) > 10
  yard
}

test "a message on its way still arrives if its sender crashes, leaves or is cut off" {
  var yard = pair_with_calls_on_their_way()
  yard.apply(each(Change.crash(1), Change.carry_away(1), Change.cut(Link { low: 1, high: 2 })))
  yard.run(2 * hour)
  expect Listener.reply_times(2) == Listener.calls_due(1)
}

test "a message is lost if its receiver is down or away when it arrives" {
  var yard = pair_with_calls_on_their_way()
  yard.apply(each(Change.crash(2), Change.carry_away(2)))
  yard.run(2 * hour)
  expect Listener.reply_times(2) == Listener.calls_due(1).filter(at => at <= hour)
}

test "a restart forgets the other hives, even if the scale hadn't crashed" {
  var yard = settled_row()
  if each(false, true) { yard.apply(:crash(2)) }
  yard.apply(:weigh(2, 45))
  yard.apply(:restart(2))
  expect yard.displays() == "50.000 45.000 50.000"
}

test "a crashed neighbor is counted for the silence that was chosen, and its allowance" {
  minutes = each(1, 60, 10_000)
  var yard = pair(silence: minutes)
  yard.run(hour)
  yard.apply(:crash(2))
  yard.run(57 * (minutes + 1))
  expect yard.displays() == "35.000 down"
  yard.run(63 * (minutes + 4) - 57 * (minutes + 1))
  expect yard.displays() == "30.000 down"
}

test "a hive stays signed out through crashes, restarts, removals and returns" {
  var yard = settled_row()
  expect yard.after(:press(2, :signed_out)) == "55.000 55.000 55.000"
  expect yard.after(:carry_away(2)) == "30.000 - 80.000"
  expect yard.after(:crash(2)) == "30.000 down 80.000"
  expect yard.after(:press(2, :signed_in)) == "30.000 down 80.000"
  expect yard.after(:restart(2)) == "30.000 - 80.000"
  expect yard.after(:bring_back(2)) == "55.000 55.000 55.000"
  expect yard.after(:press(2, :signed_in)) == "50.000 50.000 50.000"
}

test "a press moves no timer" {
  var yard = settled_row()
  timers = copy yard.agenda.unordered()
  yard.apply(:press(2, :signed_out))
  yard.run(0)
  expect yard.displays() == "55.000 55.000 55.000"
  expect yard.agenda.size == 3 and timers.all(timer => yard.agenda.unordered().has(timer))
}

test "a sign-out that nobody hears leaves the hive to the usual silence" {
  var yard = settled_row()
  yard.apply(:carry_away(3))
  yard.apply(:press(3, :signed_out))
  yard.run(hour / 2)
  expect yard.displays() == "50.000 50.000 35.000"
  yard.run(hour)
  expect yard.displays() == "35.000 35.000 -"
}

test "a spare is counted at once, however long the old scale ran, and whatever became of it" {
  var yard = settled_row()
  for _ in 0..each(0, 5) { _ = yard.after(each(Change.restart(3), Change.replace(3))) }
  if each(false, true) { _ = yard.after(:press(3, :signed_out)) }
  if each(false, true) { _ = yard.after(:crash(3)) }
  yard.apply(:weigh(3, 20))
  yard.apply(:replace(3))

  // That's the spare's first wake, and then scale 1's next.
  yard.run(60 + 63)
  expect yard.displays() == "30.000 30.000 30.000"
}

test "a spare has nothing of the old scale's, and no other stand is touched" {
  var yard = settled_row()
  _ = yard.after(:restart(2))
  _ = yard.after(:press(2, :signed_out))
  yard.apply(:weigh(2, 45))
  is_away = each(false, true)
  if is_away { yard.apply(:carry_away(2)) }
  if each(false, true) { yard.apply(:crash(2)) }
  before = copy yard
  messages_sent = Listener.log.size

  yard.apply(:replace(2))
  setup = Setup { id: 2, yard_size: 3, neighbors: [1, 3], silence: 60, installation: 1 }
  scale = Scale.start(setup, 1, 45, :signed_in)
  spare = Stand { setup, weight: 45, boots: 1, status: :signed_in, scale, is_away }
  expect yard.stands == [before.stands[0], spare, before.stands[2]]
  expect before.agenda.unordered().all(event => yard.agenda.unordered().has(event))
  expect Listener.log.size == messages_sent
}

// Each of these scales is in its first boot, so their counts of boots can't tell their timers
// apart.
test "replacements leave a stand with one timer" {
  var yard = settled_row()
  for _ in 0..10 { yard.apply(:replace(1)) }
  yard.run(hour)
  expect yard.agenda.size == 3
}

test "a message on its way still arrives if its sender or its receiver is replaced" {
  var yard = pair_with_calls_on_their_way()
  yard.apply(:replace(each(1, 2)))
  yard.run(2 * hour)
  expect Listener.reply_times(2) == Listener.calls_due(1).filter(at => at <= yard.now)
}

test "a spare's sign-out is heard, though the hive is lifted before any reply" {
  var yard = settled_row()
  yard.apply(:replace(2))
  yard.apply(:press(2, :signed_out))
  yard.apply(:carry_away(2))
  yard.run(0)
  expect yard.displays() == "55.000 - 55.000"
}
