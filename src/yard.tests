const hour = 3600

// Returns a row of three scales that have settled.
fn settled_row() -> Yard {
  var yard = Yard(Plan { weights: [30, 40, 80], links: layout.Layout.row.links(3) })
  yard.run(hour)
  expect yard.displays() == "50.000 50.000 50.000"
  yard
}

fn Yard.displays(self) -> Text {
  @stands.map(stand => stand.scale.map(running => "{running.average()}") else "down").join(" ")
}

// Makes a change, and returns what the scales show two hours later.
fn Yard.after(edit self, change: Change) -> Text {
  @apply(change)
  @run(2 * hour)
  @displays()
}

test "a new weight reaches every scale" {
  var yard = settled_row()
  expect yard.after(:weigh(3, 20)) == "30.000 30.000 30.000"
}

test "a crashed scale drops out, and is counted again when it restarts" {
  var yard = settled_row()
  expect yard.after(:crash(3)) == "35.000 35.000 down"
  expect yard.after(:weigh(3, 20)) == "35.000 35.000 down"
  expect yard.after(:restart(3)) == "30.000 30.000 30.000"
}

test "carrying away the middle scale leaves each on its own, until it's back" {
  var yard = settled_row()
  expect yard.after(:carry_away(2)) == "30.000 40.000 80.000"
  expect yard.after(:bring_back(2)) == "50.000 50.000 50.000"
}

test "a cut link splits the yard, until it's mended" {
  var yard = settled_row()
  link = Link { low: 1, high: 2 }
  expect yard.after(:cut(link)) == "30.000 60.000 60.000"
  expect yard.after(:mend(link)) == "50.000 50.000 50.000"
}

test "with every message lost, each scale ends up on its own" {
  var yard = settled_row()
  expect yard.after(:network(Network { loss: 100 })) == "30.000 40.000 80.000"
  expect yard.after(:network(Network {})) == "50.000 50.000 50.000"
}

test "a short crash of a relay doesn't disturb the others" {
  var yard = settled_row()
  yard.apply(:crash(2))
  yard.run(hour / 2)
  expect yard.displays() == "50.000 down 50.000"
}

test "restarts leave a scale with one timer" {
  var yard = settled_row()
  for _ in 0..10 { yard.apply(:restart(1)) }
  yard.run(hour)
  expect yard.agenda.size == 3
}

// Notes the time of each call.
type CallTimes { times: List<Int> = [] }

CallTimes is Listener {
  fn overhear(edit self, now: Int, message: Message, _fate: Fate) {
    if message.kind == :call and message.from == 1 { @times.push(now) }
  }
}

// The limits of rules 1 and 4 in NOTES.md are worked out from these times.
test "a scale calls once at each wake, and wakes are 57 to 63 seconds apart"
    with Listener = CallTimes {} {
  var yard = Yard(Plan { weights: [30, 40, 80], links: layout.Layout.mesh.links(3) })
  yard.run(6 * hour)
  times = Listener.times
  gaps = Set.of(List.filled_by(times.size - 1, at => times[at + 1] - times[at]))
  expect 1 <= times[0] <= 60
  expect gaps.keys().sorted() == [57, 58, 59, 60, 61, 62, 63]
}
