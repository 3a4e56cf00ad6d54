// The rules that each scale follows. They use no clock, radio or random numbers.
//
// A scale keeps the newest report that it has heard of each hive, and averages those. Only a hive's
// own scale makes its reports, and the others pass them on. Nothing is ever added to a running
// total, so a message can be lost, late or repeated without leaving a mark.
//
// A report counts for a limited number of wakes, and only a newer report starts that count again.
// So a hive whose scale has gone silent drops out everywhere, without anyone announcing it.
//
// A report also says whether its hive is signed out. One that does is left out of the average, and
// is passed on however old it is, since its scale may be gone and never make another.
part scale_claims, scale_departure

import ./hive { Id, Kilograms, Status, Weight }

// A message carries one page of a scale's table. Page 0 is hives 1 to 16, and so on.
pub const page_size = 16
pub type Page = Int where 0 <= it <= hive.max_id / page_size

// What a scale is told when it's installed.
pub data Setup {
  id: Id,
  yard_size: Id,
  neighbors: List<Id>,
  silence: Silence,
  // This has to be higher than that of each scale that had the id before, as the date and time
  // would be. A spare's flash is blank, so nothing else says that its reports are the newer ones.
  installation: Int,
}

// How many wakes a report counts for, before the allowance for passing it on.
pub type Silence = Int where it >= 1

// Orders one hive's reports. The installation and the count of boots come first, so a report from
// after a replacement or a restart is newer than all those from before it. The count of presses
// orders those between two wakes.
pub data Stamp { installation: Int, boot: Int, wake: Int, press: Int }

Stamp is Ordered

// The other claims take this order as given, so they'd still hold if the fields were swapped.
claim every earlier: Stamp, later: Stamp {
  is_same_scale = earlier.installation == later.installation
  is_same_boot = is_same_scale and earlier.boot == later.boot
  if earlier.installation < later.installation
      or is_same_scale and earlier.boot < later.boot
      or is_same_boot and earlier.wake < later.wake
      or is_same_boot and earlier.wake == later.wake and earlier.press < later.press {
    earlier < later
  }
}

pub data Report {
  id: Id,
  stamp: Stamp,
  weight: Weight,
  status: Status,
  // How many times it has been sent, on its way here. That's fewer than the yard has scales.
  hops: u16,
  // How many more wakes it counts for. This is relative, so that scales need no shared clock.
  // Nothing goes by a sign-out's life, which may be below 0.
  life: Int,
}

// A report as a scale holds it. It lives until the holder reaches the wake `expires`.
data Entry { stamp: Stamp, weight: Weight, status: Status, hops: u16, expires: Int }

pub type Kind = call | reply
pub data Message { kind: Kind, from: Id, to: Id, page: Page, reports: List<Report> }

// What a scale makes of a hive that it has heard of.
pub type Standing = counted | signed_out | silent

pub type Scale {
  setup: Setup,
  // The stamp of this scale's latest report.
  now: Stamp,
  status: Status,
  // The newest report of each hive, including this scale's own. One that has expired is kept, since
  // its stamp is what stops the same report, or an older one, from counting again.
  entries: Map<Id, Entry>,
}
  // A scale always has a live report of its own hive, so it counts that unless it's signed out.
  claim @entries.get(@setup.id) is some(own) and own.stamp == @now and own.expires > @now.wake
  claim @entries.get(@setup.id) is some(own) and own.status == @status
  // Its own report starts out with all of its hops, and the silence for its life.
  claim @entries.get(@setup.id) is some(own) and own.hops == 0
  claim @life_left(@setup.id) == @setup.silence
  claim @now.wake >= 0 and @now.installation == @setup.installation

// Starts a scale that knows only its own weight. `boot` has to be higher at each start of one
// installation, so the caller keeps it in flash, along with `status`. Everything else may be lost
// in a crash.
pub fn Scale.start(take setup: Setup, boot: Int, weight: Weight, status: Status) -> Scale {
  claim every id: Id {
    result.weight_of(id) == if id == old setup.id { counts_as(weight, status) } else { none }
  }

  claim result.now == Stamp { installation: old setup.installation, boot, wake: 0, press: 0 }
  claim result.setup == old setup and result.status == status

  // It holds no expired report either, which could make it refuse news.
  claim every id: Id { result.entries.has(id) == (id == old setup.id) }

  now = Stamp { installation: setup.installation, boot, wake: 0, press: 0 }
  var entries = Map<Id, Entry>()
  entries[setup.id] = setup.own_entry(now, weight, status)
  Scale { setup, now, status, entries }
}

// Records what the hive weighs now, and returns the call to send, unless there's nobody to call.
pub fn Scale.wake(edit self, weight: Weight) -> Message? {
  claim @now.boot == old @now.boot and @now.wake == old @now.wake + 1
  claim @weight_of(@setup.id) == counts_as(weight, @status)
  claim @status == old @status and @setup == old @setup
  claim every id: Id {
    id == @setup.id or @entries.get(id) == (old @entries).get(id)
  }

  claim match result {
    some(call) => call.kind == :call
      and @setup.neighbors.has(call.to)
      and @setup.is_turn_of(@now.wake, call.to, call.page)
      and @is_honest(call)
    none => @setup.neighbors.is_empty()
  }

  @now.wake += 1
  @entries[@setup.id] = @setup.own_entry(@now, weight, @status)
  if @setup.neighbors.is_empty() { return none }

  (neighbor, page) = @setup.turn(@now.wake)
  @message(:call, neighbor, page)
}

// Signs the hive out or in, and records what it weighs now. Returns a call to each neighbor, since
// the hive may be carried off before the next wake. If it's already so signed, this does nothing.
pub fn Scale.press(edit self, status: Status, weight: Weight) -> List<Message> {
  claim @status == status and @setup == old @setup

  // It isn't a wake, so no report ages and no turn is skipped.
  claim @now.boot == old @now.boot and @now.wake == old @now.wake
  claim every id: Id {
    id == @setup.id or @entries.get(id) == (old @entries).get(id)
  }

  claim if status == old @status {
    identical(self, old self) and result.is_empty()
  } else {
    @now > old @now
      and @weight_of(@setup.id) == counts_as(weight, status)
      and result.map(call => call.to) == @setup.neighbors.sorted()
  }

  claim every call in result {
    call.kind == :call and call.page == page_of(@setup.id) and @is_honest(call)
  }

  if status == @status { return [] }
  @status = status
  @now.press += 1
  @entries[@setup.id] = @setup.own_entry(@now, weight, status)

  own_page = (@setup.id - 1) / page_size
  @setup.neighbors.sorted().map(neighbor => @message(:call, neighbor, own_page))
}

// Keeps whatever is news in a message. Returns the reply to send, if the message is a call.
pub fn Scale.receive(edit self, message: Message) -> Message? {
  claim @now == old @now and @status == old @status and @setup == old @setup

  // No news is missed, and an entry changes only by taking a newer report of the same hive.
  claim every report in message.reports { report.id == @setup.id or @has_seen(report) }
  claim every id: Id { @is_updated_from(old self, id, message.reports) }
  claim match result {
    some(reply) => message.kind == :call
      and reply.kind == :reply
      and reply.to == message.from
      and reply.page == message.page
      and (old self).is_honest(reply)
    none => message.kind == :reply
  }

  reply: Message? = match message.kind {
    :call => @message(:reply, message.from, message.page)
    :reply => none
  }

  for report in message.reports { @hear(report) }

  reply
}

// Returns the weight of each hive that this scale counts in its average.
pub fn Scale.counted(self) -> Map<Id, Weight> {
  claim every id: Id { result.get(id) == @weight_of(id) }

  var weights = Map<Id, Weight>()
  for id, entry in @entries {
    if entry.status == :signed_in and entry.expires > @now.wake { weights[id] = entry.weight }
  }

  weights
}

// Returns what the beekeeper reads on this scale, which is none if it counts no hive.
pub fn Scale.average(self) -> Kilograms? {
  claim hive.is_average(result, @counted().values())

  hive.average(@counted().values())
}

// Returns the standing of each hive that this scale has heard of since it booted, and of its own.
pub fn Scale.roll(self) -> Map<Id, Standing> {
  claim every id: Id { result.has(id) == @entries.has(id) }
  claim every id: Id { (result.get(id) == :counted) == (@weight_of(id) is not none) }
  claim every id, entry in @entries {
    (result.get(id) == :signed_out) == (entry.status == :signed_out)
  }

  var standings = Map<Id, Standing>()
  for id, entry in @entries {
    standings[id] = match entry.status {
      :signed_out => :signed_out
      :signed_in => if entry.expires > @now.wake { :counted } else { :silent }
    }
  }

  standings
}

fn Scale.hear(edit self, report: Report) {
  if not @is_news(report) { return }
  Report { id, stamp, weight, status, hops, life } = report
  @entries[id] = Entry { stamp, weight, status, hops, expires: @now.wake + life }
}

// A scale takes nobody's word about its own hive.
fn Scale.is_news(self, report: Report) -> Bool {
  if report.id == @setup.id { return false }
  held = @entries.get(report.id) else return true
  report.stamp > held.stamp
}

fn Scale.message(self, kind: Kind, to: Id, page: Page) -> Message {
  claim result.kind == kind and result.to == to and result.page == page and @is_honest(result)

  var reports = List<Report>()
  reports.reserve(page_size)
  for offset in 0..page_size {
    invariant every id: Id {
      if page * page_size < id <= page * page_size + offset and @has_news_of(id) {
        any report in reports { report.id == id }
      }
    }

    if Id.of(page * page_size + offset + 1) is some(id) and @report_on(id) is some(report) {
      reports.push(report)
    }
  }

  Message { kind, from: @setup.id, to, page, reports }
}

// Returns what this scale would tell a neighbor about a hive, if anything.
fn Scale.report_on(self, id: Id) -> Report? {
  Entry { stamp, weight, status, hops, expires } = try @entries.get(id)
  if status == :signed_in and expires <= @now.wake { return none }

  // A scale takes a report only once, so one that has visited the whole yard has nowhere new to go.
  // Without this limit, scales that restart and forget could pass it round forever.
  if Int(hops) + 1 >= @setup.yard_size { return none }

  life = expires - @now.wake + @setup.allowance()
  Report { id, stamp, weight, status, hops: hops + 1, life }
}

fn Setup.own_entry(self, now: Stamp, weight: Weight, status: Status) -> Entry {
  Entry { stamp: now, weight, status, hops: 0, expires: now.wake + @silence }
}

// The life that a scale adds to each report that it sends. The next report of that hive may have to
// wait here for a whole round of turns, and that mustn't be mistaken for silence, however long the
// chain of scales is. One more wake covers the radio, and doubling covers uneven timers and some
// loss.
fn Setup.allowance(self) -> Int { 2 * (@neighbors.size * @page_count() + 1) }

fn Setup.page_count(self) -> Int { @yard_size.ceil_div(page_size) }

// Says who is called at this wake, and about which page. Each neighbor is offered each page in
// turn, and not at random, so that there's a limit to how long news can wait. The page moves on
// along with the neighbor, or a scale with many neighbors would spend hours on one page. Each pass
// through the neighbors starts one page later than the last.
fn Setup.turn(self, wake: Int) -> (Id, Page) {
  require @neighbors.size > 0, wake >= 0

  pass = wake / @neighbors.size
  position = wake % @neighbors.size
  (@neighbors[position], (pass + position) % @page_count())
}
