fn start(
  id: Id,
  neighbors: [Id],
  weight: Weight,
  boot: Int = 1,
  yard_size: Id = 3,
  status: Status = :signed_in,
  installation: Int = 0,
) -> Scale {
  setup = Setup { id, yard_size, neighbors: copy neighbors, silence: 10, installation }
  Scale.start(setup, boot, weight, status)
}

fn Scale.call(edit self, weight: Weight) -> Message {
  @wake(weight) else panic("it has a neighbor")
}

// Wakes the caller, and delivers both its call and the reply.
fn swap_news(edit caller: Scale, weight: Weight, edit neighbor: Scale) {
  reply = neighbor.receive(caller.call(weight)) else panic("a call gets a reply")
  expect caller.receive(reply) is none
}

test "a scale on its own shows its own weight" {
  var scale = start(1, [], 40)
  expect scale.average() == 40
  expect scale.wake(41.5) is none
  expect scale.average() == 41.5
}

test "one swap tells both scales, and news is passed on" {
  var a = start(1, [2], 30), b = start(2, [1, 3], 40), c = start(3, [2], 80)
  swap_news(edit a, 30, edit b)
  expect a.average() == 35 and b.average() == 35
  swap_news(edit c, 80, edit b)
  swap_news(edit a, 30, edit b)
  expect a.average() == 50 and b.average() == 50 and c.average() == 50
}

test "late and repeated messages leave no mark" {
  var a = start(1, [2], 10), b = start(2, [1], 40)
  calls = [a.call(10), a.call(20), a.call(30)]
  _ = b.receive(calls[each(0..3)])
  _ = b.receive(calls[2])
  _ = b.receive(calls[each(0..3)])
  expect b.counted() == Map<Id, Weight>.of_pairs([(1, 30), (2, 40)])
}

test "a report from after a restart replaces those from before it" {
  var a = start(1, [2], 10), b = start(2, [1], 40)
  for _ in 0..100 { swap_news(edit a, 10, edit b) }
  late = a.call(10)
  a = start(1, [2], 20, boot: 2)
  swap_news(edit a, 20, edit b)
  _ = b.receive(late)
  expect a.average() == 30 and b.average() == 30
}

test "a spare's first report replaces the old scale's, even one that's signed out or has expired" {
  var a = start(1, [2], 10, boot: 9, status: each(Status.all)), b = start(2, [1], 40)
  for _ in 0..100 { swap_news(edit a, 10, edit b) }
  late = a.call(10)
  for _ in 0..each(0, 100) { _ = b.wake(40) }
  a = start(1, [2], 20, installation: 1)
  swap_news(edit a, 20, edit b)
  _ = b.receive(late)
  expect a.average() == 30 and b.average() == 30
}

test "each neighbor is offered each page in turn" {
  var scale = start(1, [2, 3], 40, yard_size: 64), turns = List<(Id, Page)>()
  for _ in 0..each(0..8) { _ = scale.call(40) }
  for _ in 0..8 {
    call = scale.call(40)
    turns.push((call.to, call.page))
  }

  expect turns.sorted() == [(2, 0), (2, 1), (2, 2), (2, 3), (3, 0), (3, 1), (3, 2), (3, 3)]
}

test "with one page, the neighbors are called in the order that saved scripts rely on" {
  var scale = start(1, [5, 2, 16], 40, yard_size: 16)
  for neighbor in [2, 16, 5, 2, 16, 5] { expect scale.call(40).to == neighbor }
}

test "the last id is on the last page" {
  var scale = start(hive.max_id, [1], 40, yard_size: hive.max_id), offered = 0
  for _ in 0..4096 { offered += scale.call(40).reports.size }
  expect offered == 1
}

fn Scale.counts(self, id: Id) -> Bool { @counted().has(id) }

test "a silent scale is dropped after the silence and its allowance, and no sooner" {
  var a = start(1, [2], 10), b = start(2, [1], 40)
  swap_news(edit a, 10, edit b)
  for _ in 0..13 { _ = b.wake(40) }
  expect b.average() == 25
  expect b.call(40).reports.map(report => report.id) == [2]
  expect b.average() == 40
}

test "stale gossip neither keeps a scale nor brings it back, but a real return does" {
  var a = start(1, [2], 10), b = start(2, [1], 40)
  last_words = a.call(10)
  for wakes in 0..100 {
    _ = b.receive(last_words)
    expect b.counts(1) == (wakes < 14)
    _ = b.wake(40)
  }

  if each(false, true) { a = start(1, [2], 20, boot: 2) }
  swap_news(edit a, 20, edit b)
  expect b.counted() == Map<Id, Weight>.of_pairs([(1, 20), (2, 40)])
}

test "two scales that keep restarting can't pass a departed one back and forth forever" {
  var a = start(1, [2], 10), b = start(2, [3], 40), c = start(3, [2], 40)
  swap_news(edit a, 10, edit b)
  for boot in 2..4 {
    c = start(3, [2], 40, boot)
    swap_news(edit b, 40, edit c)
    b = start(2, [3], 40, boot)
    swap_news(edit c, 40, edit b)
  }

  expect not b.counts(1) and not c.counts(1)
}

test "a scale takes nobody's word about its own hive" {
  var scale = start(1, [2], 10)
  stamp = Stamp { installation: 9, boot: 9, wake: 9, press: 9 }
  report = Report { id: 1, stamp, weight: 99, status: each(Status.all), hops: 2, life: 0 }
  _ = scale.receive(Message { kind: :reply, from: 2, to: 1, page: 0, reports: [report] })
  expect scale.average() == 10
}

test "a signed-out scale on its own shows no average" {
  var scale = start(1, [], 40, status: :signed_out)
  expect scale.average() is none
  expect scale.wake(41.5) is none
  expect scale.average() is none
}

test "a signed-out hive counts nowhere, and its scale still relays and shows the others" {
  var a = start(1, [2], 30), b = start(2, [1, 3], 40, status: :signed_out), c = start(3, [2], 80)
  swap_news(edit a, 30, edit b)
  swap_news(edit c, 80, edit b)
  swap_news(edit a, 30, edit b)
  expect a.average() == 55 and b.average() == 55 and c.average() == 55
}

test "a signed-in report is passed on until it expires, and a sign-out however old it is" {
  status = each(Status.all)
  var a = start(1, [2], 10, status: status), b = start(2, [1], 40)
  swap_news(edit a, 10, edit b)
  for _ in 0..13 {
    expect b.call(40).reports.first_where(report => report.id == 1)?.status == status
  }

  told: List<Id> = if status == :signed_out { [1, 2] } else { [2] }
  for _ in 0..1000 { expect b.call(40).reports.map(report => report.id) == told }
  reply = b.receive(Message { kind: :call, from: 1, to: 2, page: 0, reports: [] })
  expect reply?.reports.map(report => report.id) == told
}

test "a sign-out stops when it has used its hops" {
  var a = start(1, [2], 10, status: :signed_out), b = start(2, [3], 40), c = start(3, [2], 40)
  swap_news(edit a, 10, edit b)
  swap_news(edit b, 40, edit c)
  expect c.roll().get(1) == :signed_out
  expect c.call(40).reports.map(report => report.id) == [2, 3]
}

test "a press weighs the hive, and calls each neighbor in order about the hive's own page" {
  (id, page): (Id, Page) = each((1, 0), (16, 0), (17, 1), (hive.max_id, 4095))
  var scale = start(id, [40, 2, 9], 40, yard_size: hive.max_id, status: :signed_out)
  calls = scale.press(:signed_in, 33)
  expect calls.map(call => call.to) == [2, 9, 40]
  for call in calls {
    expect call.kind == :call and call.page == page
    expect call.reports.map(report => (report.id, report.weight)) == [(id, 33)]
  }

  expect scale.average() == 33
}

test "a press that's already in force neither weighs nor calls" {
  status = each(Status.all)
  before = start(1, [2], 40, status: status)
  var scale = copy before
  expect scale.press(status, 99).is_empty() and scale == before
}

test "presses age no report, and move no turn" {
  var a = start(1, [2], 10), b = start(2, [3, 1], 40, yard_size: 40)
  swap_news(edit a, 10, edit b)
  var unpressed = copy b
  for _ in 0..20 {
    for _ in 0..25 {
      _ = b.press(:signed_out, 40)
      _ = b.press(:signed_in, 40)
    }

    call = b.call(40)
    usual = unpressed.call(40)
    expect call.to == usual.to and call.page == usual.page
    expect call.reports.map(report => report.life) == usual.reports.map(report => report.life)
    expect b.counted() == unpressed.counted()
  }
}

type Happening = press | wake | restart | replace

// Scale 1 has a new weight each time, so what scale 2 counts says which call it's going by.
test "the last press wins, in whatever order and however often the calls arrive" (
  story: List<Happening>,
  arrivals: List<u8>,
) {
  var a = start(1, [2], 0), status = Status.signed_in, boot = 1, installation = 0
  var calls: List<Message> = [a.call(0)], meanings: List<Weight?> = [0]
  for at, happening in story {
    weight: Weight = Kilograms(at + 1)
    match happening {
      :press => {
        status = if status == :signed_in { :signed_out } else { :signed_in }
        calls.append(a.press(status, weight))
      }
      :wake => calls.push(a.call(weight))
      :restart => {
        boot += 1
        a = start(1, [2], weight, boot, status: status, installation: installation)
        calls.push(a.call(weight))
      }
      :replace => {
        installation += 1
        boot = 1
        status = :signed_in
        a = start(1, [2], weight, installation: installation)
        calls.push(a.call(weight))
      }
    }

    meanings.push(if status == :signed_in { weight } else { none })
  }

  var b = start(2, [1], 40), latest = 0
  for pick in arrivals {
    at = Int(pick) % calls.size
    latest = max(latest, at)
    _ = b.receive(calls[at])
    expect b.counted().get(1) == meanings[latest]
  }
}

test "a sign-out that has expired still keeps out a late report from before it" {
  var a = start(1, [2], 10), b = start(2, [1], 40)
  late = a.call(10)
  _ = b.receive(a.press(:signed_out, 10)[0])
  for _ in 0..100 { _ = b.wake(40) }
  _ = b.receive(late)
  expect not b.counts(1)
}

test "when a report expires, a signed-in hive is silent and a signed-out one stays signed out" {
  (status, before, after) = each(
    (Status.signed_in, Standing.counted, Standing.silent),
    (Status.signed_out, Standing.signed_out, Standing.signed_out),
  )
  var a = start(1, [2], 10, status: status), b = start(2, [1], 40)
  swap_news(edit a, 10, edit b)
  for wakes in 0..20 {
    expect b.roll()
      == Map<Id, Standing>.of_pairs([(1, if wakes < 14 { before } else { after }), (2, :counted)])
    _ = b.wake(40)
  }
}

// A World that delivered nothing would keep its claims too. This one's limit is 1045 seconds.
test "a departed hive can be counted until a wake before the proved limit" {
  cut_off = Set<Id>.of([1])
  var world = World(Departure {
    yard_size: 2,
    silence: 10,
    longest_round: 1,
    longest_delay: 100,
    cut_off,
    at: 0,
  })

  setup = Setup { id: 1, yard_size: 2, neighbors: [2], silence: 10, installation: 0 }
  world.boot(setup, 1, 30, :signed_in)
  world.wake(1, 30)
  world.wait(100)
  world.boot(Setup { ..setup, id: 2, neighbors: [1] }, 1, 40, :signed_in)
  world.deliver(0)
  for _ in 0..14 {
    world.wait(63)
    expect world.is_counted(1, by: 2)
    world.wake(2, 40)
  }

  expect world.now == 1045 - 63 and not world.is_counted(1, by: 2)
}
