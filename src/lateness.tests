// Checks rule 1 of NOTES.md at the edge of its condition, on how late calls may be.
//
// The simulated network's delays are random, so it hardly ever does its worst. These tests play the
// worst case by hand. A ring is cut, so that hive 1's news has to pass through every scale. One
// report gets all the way at once, which leaves it the least time to live. Those after it are as
// late as they may be, and just miss their turn at each scale. Every reply is lost.
import ./hive { Id, Weight }
import ./layout { Layout }
import ./model { is_timely, round_of }
import ./network { Network }
import ./scale { Message, Scale, Setup, Stamp }
import ./trials { hour }
import ./truth
import ./yard { Plan, Yard }

// `lost` is how many calls in a row are lost, of those to one neighbor about one page.
data Spell { delay: Int, lost: Int, lasts: Int }

data Timed { at: Int, call: Message }

fn is_onward(call: Message) -> Bool { call.to == call.from + 1 and call.page == 0 }

fn first_hives_stamp(call: Message) -> Stamp? {
  call.reports.first_where(report => report.id == 1)?.stamp
}

// Returns a scale whose next wake is its turn to pass on hive 1's news.
fn about_to_call(setup: Setup) -> Scale {
  var running = Scale.start(setup, 1, 40, :signed_in)
  if setup.id == setup.yard_size { return running }
  for _ in 0..round_of(setup.neighbors.size, setup.yard_size) {
    var next = copy running
    if next.wake(40) is some(call) and is_onward(call) { return running }
    running = next
  }

  panic("a round has every turn")
}

// Runs one scale through the spell, from a wake at time 0. Returns the calls that it made onward,
// and none if it ever stopped counting hive 1.
fn relay(setup: Setup, arrivals: [Timed], spell: Spell) -> List<Timed>? {
  var running = about_to_call(setup), heard = 0, calls = List<Timed>()

  // Slow timers hold the news up, and the last scale's fast one ends the old report's life early.
  sleep = if setup.id == setup.yard_size { 57 } else { 63 }
  for wake in 0..spell.lasts / sleep {
    now = wake * sleep
    while arrivals.get(heard) is some(next) and next.at < now {
      _ = running.receive(next.call)
      heard += 1
    }

    if running.wake(40) is some(call) and is_onward(call) { calls.push(Timed { at: now, call }) }
    if not running.counted().has(1) { return none }
  }

  calls
}

// Returns when the calls arrive. The first is there just before the next scale's first wake. Of
// those that have newer reports, it loses as many as it may, and delays the rest.
fn carry(calls: [Timed], spell: Spell) -> List<Timed> {
  first = calls[0].call
  var arrivals: List<Timed> = [Timed { at: -1, call: first }]
  for index, sent in calls.filter(
    timed => first_hives_stamp(timed.call) != first_hives_stamp(first)
  ) {
    if index % (spell.lost + 1) == spell.lost {
      arrivals.push(Timed { at: sent.at + spell.delay, call: sent.call })
    }
  }

  arrivals
}

fn is_always_counted(yard_size: Id, silence: Int, spell: Spell) -> Bool {
  var arrivals = List<Timed>()
  for index, neighbors in layout.neighbors(Layout.ring.links(yard_size), yard_size) {
    setup = Setup { id: index + 1, yard_size, neighbors, silence, installation: 0 }
    calls = relay(setup, arrivals, spell) else return false
    if setup.id < yard_size { arrivals = carry(calls, spell) }
  }

  true
}

test "in the worst case, the silence that rule 1 asks for is enough, and a minute less isn't" {
  yard_size: Id = each(2, 3, 16, 17, 24, 33)
  round = round_of(min(2, yard_size - 1), yard_size)

  // A call that takes a whole number of rounds arrives just after the next scale's turn.
  delay = each(0, 1, 3) * 63 * round
  lost = each(0, 2)
  lateness = delay + lost * 63 * round
  spell = Spell { delay, lost, lasts: 2 * yard_size * (lateness + 2 * 63 * round) }

  var silence = 1
  while not is_timely(lateness, yard_size, round, silence) { silence += 1 }
  expect is_always_counted(yard_size, silence, spell)
  if silence > 1 { expect not is_always_counted(yard_size, silence - 1, spell) }
}

// These are the figures in README.md, for 24 scales in a row, whose shortest round is 2.
expect is_timely(307, 24, 2, silence: 60) and not is_timely(308, 24, 2, silence: 60)
expect is_timely(3 * hour, 24, 2, silence: 72 * 60)
expect is_timely(108, hive.max_id, 1, silence: 1)

fn slow_row(silence: Int, seed: u64) -> Yard {
  weights = List<Weight>.filled(24, 40)
  var yard = Yard(Plan { weights, links: Layout.row.links(24), silence, seed })
  yard.apply(:network(Network { delay: 3 * hour }))
  yard
}

test "a row whose messages take 3 hours needs a longer silence than the default" {
  seed = u64(each(1, 2))
  var hasty = slow_row(silence: 60, seed)
  expect not truth.settle(edit hasty, 48 * hour)

  var patient = slow_row(silence: 72 * 60, seed)
  expect truth.settle(edit patient, 48 * hour)

  // This outlasts the silence, so the first reports can't carry it.
  for _ in 0..96 * 6 {
    patient.run(600)
    expect truth.settle(edit patient, 0)
  }
}
