// Proves of a whole yard that a hive which is cut off drops out, and by when. The program calls
// none of this.
//
// A World runs the real scales, and leaves all else to its caller: who wakes, restarts or has its
// button pressed when, and which messages arrive, how often and in what order. Its claims hold
// after any series of calls.
part of scale

// A scale that hasn't woken for longer than this many seconds has crashed.
const longest_sleep = 63

pub data Departure {
  yard_size: Id,
  silence: Silence,
  // The most wakes that any scale's round takes.
  longest_round: Size,
  // The most seconds that a message takes.
  longest_delay: Size,
  // Nothing that these scales send after the time `at` reaches the rest. They may keep running.
  cut_off: Set<Id>,
  at: Size,
}

data Member { scale: Scale, woke_at: Int }
data Sent { message: Message, at: Int }

pub type World {
  departure: Departure,
  now: Int = 0,
  members: Map<Id, Member> = Map(),
  // Every message so far, since any of them may be repeated.
  sent: List<Sent> = [],
}
  claim every id, member in @members {
    member.scale.setup.id == id and @departure.bounds_member(member, @now)
  }

  claim every sent in @sent { @departure.bounds_message(sent) and sent.at <= @now }

pub fn World.new(take departure: Departure) -> World { World { departure } }

pub fn World.wait(edit self, seconds: Size) { @now += seconds }

// Starts, restarts or replaces a scale.
pub fn World.boot(edit self, take setup: Setup, boot: Int, weight: Weight, status: Status) {
  proved require @departure.allows(setup)

  id = setup.id
  @members[id] = Member { scale: Scale.start(setup, boot, weight, status), woke_at: @now }
}

pub fn World.wake(edit self, id: Id, weight: Weight) {
  var scale = @running(id) else return
  call = scale.wake(weight)
  @members[id] = Member { scale, woke_at: @now }
  if call is some(message) { @sent.push(Sent { message, at: @now }) }
}

pub fn World.press(edit self, id: Id, status: Status, weight: Weight) {
  var scale = @running(id) else return
  calls = scale.press(status, weight)
  @members[id] = Member { scale, woke_at: @members[id].woke_at }
  prove @departure.bounds_member(@members[id], @now)
  prove every message in calls { @departure.bounds_message(Sent { message, at: @now }) }
  @sent.append(calls.map(message => Sent { message, at: @now }))
}

// Delivers a copy of the message that was sent in this position, unless it's too late or cut off.
pub fn World.deliver(edit self, position: Size) {
  Sent { message, at } = @sent.get(position) else return
  is_crossing = @departure.cut_off.has(message.from) and not @departure.cut_off.has(message.to)
  if @now - at > @departure.longest_delay or is_crossing and at > @departure.at { return }

  id = message.to
  var scale = @running(id) else return
  reply = scale.receive(message)
  @members[id] = Member { scale, woke_at: @members[id].woke_at }
  if reply is some(answer) { @sent.push(Sent { message: answer, at: @now }) }
}

// Says whether a running scale has a hive in its average.
pub fn World.is_counted(self, id: Id, by: Id) -> Bool {
  claim if result and @departure.cut_off.has(id) and not @departure.cut_off.has(by) {
    @now <= @departure.at + @departure.longest_life(@departure.yard_size - 1)
  }

  @running(by) is some(scale) and scale.counted().has(id)
}

fn World.running(self, id: Id) -> Scale? {
  member = try @members.get(id)
  if @now - member.woke_at <= longest_sleep { member.scale } else { none }
}

// How many seconds a report can last, from when it's first sent, if it takes this many hops. At
// each it gains an allowance, its time on the air, and part of a wake.
spec fn Departure.longest_life(self, hops: Int) -> Int {
  longest_sleep * @silence + hops * (longest_sleep * (2 * @longest_round + 3) + @longest_delay)
}

spec fn Departure.allows(self, setup: Setup) -> Bool {
  setup.yard_size == @yard_size and setup.silence == @silence and setup.round() <= @longest_round
}

// The latest that a cut-off scale can have sent any report that this scale holds now.
spec fn Departure.last_heard(self, by: Id, now: Int) -> Int {
  if @cut_off.has(by) { now } else { min(now, @at) }
}

spec fn Departure.bounds_member(self, member: Member, now: Int) -> Bool {
  Member { scale, woke_at } = member
  @allows(scale.setup) and woke_at <= now and every id: Id {
    if scale.entry_of(id) is some(entry) {
      0 <= entry.hops < @yard_size
        and if @cut_off.has(id) {
          woke_at + longest_sleep * scale.life_left(id)
            <= @last_heard(scale.setup.id, now) + @longest_life(entry.hops)
        }
    }
  }
}

spec fn Departure.bounds_message(self, sent: Sent) -> Bool {
  every report in sent.message.reports {
    0 < report.hops < @yard_size
      and if @cut_off.has(report.id) {
        sent.at + @longest_delay + longest_sleep * report.life
          <= @last_heard(sent.message.from, sent.at) + @longest_life(report.hops)
      }
  }
}
