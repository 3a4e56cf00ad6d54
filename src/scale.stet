// The rules that each scale follows. They use no clock, radio or random numbers.
//
// A scale keeps the newest report that it has heard of each hive, and averages those. Only a hive's
// own scale makes its reports, and the others pass them on. Nothing is ever added to a running
// total, so a message can be lost, late or repeated without leaving a mark.
//
// A report counts for a limited number of wakes, and only a newer report starts that count again.
// So a hive whose scale has gone silent drops out everywhere, without anyone announcing it.
//
// A report also says whether its hive is signed out. One that does is left out of the average, and
// is passed on however old it is, since its scale may be gone and never make another.
part scale_terms, scale_turns, scale_claims, scale_departure

import ./hive { Id, Kilograms, Status, Weight }

// A message carries one page of a scale's table. Page 0 is hives 1 to 16, and so on.
pub const page_size = 16
pub type Page = Int where 0 <= it <= hive.max_id / page_size

// What a scale is told when it's installed.
pub data Setup {
  id: Id,
  yard_size: Id,
  neighbors: List<Id>,
  silence: Silence,
  // This has to be higher than that of each scale that had the id before, as the date and time
  // would be. A spare's flash is blank, so nothing else says that its reports are the newer ones.
  installation: Int,
}

// How many wakes a report counts for, before the allowance for passing it on.
pub type Silence = Int where it >= 1

// Orders one hive's reports. The installation and the count of boots come first, so a report from
// after a replacement or a restart is newer than all those from before it. The count of presses
// orders those between two wakes.
pub data Stamp { installation: Int, boot: Int, wake: Int, press: Int }

Stamp is Ordered

// The other claims take this order as given, so they'd still hold if the fields were swapped.
claim every earlier: Stamp, later: Stamp {
  is_same_scale = earlier.installation == later.installation
  is_same_boot = is_same_scale and earlier.boot == later.boot
  if earlier.installation < later.installation
      or is_same_scale and earlier.boot < later.boot
      or is_same_boot and earlier.wake < later.wake
      or is_same_boot and earlier.wake == later.wake and earlier.press < later.press {
    earlier < later
  }
}

pub data Report {
  id: Id,
  stamp: Stamp,
  weight: Weight,
  status: Status,
  // How many times it has been sent, on its way here. That's fewer than the yard has scales, so it
  // fits in 16 bits, beside the status. An Int would make every report and entry larger, and yards
  // of a few hundred scales about 6% slower.
  hops: u16,
  // How many more wakes it counts for. This is relative, so that scales need no shared clock.
  // Nothing goes by a sign-out's life, which may be below 0.
  life: Int,
}

// A report as a scale holds it. It lives until the holder reaches the wake `expires`.
data Entry { stamp: Stamp, weight: Weight, status: Status, hops: u16, expires: Int }

pub type Kind = call | reply
pub data Message { kind: Kind, from: Id, to: Id, page: Page, reports: List<Report> }

// What a scale makes of a hive that it has heard of.
pub type Standing = counted | signed_out | silent

pub type Scale {
  setup: Setup,
  // The latest report of this scale's own hive.
  own: Entry,
  // The newest report of each other hive. One that has expired is kept, since its stamp is what
  // stops the same report, or an older one, from counting again.
  others: Map<Id, Entry>,
}
  claim not @others.has(@setup.id)
  // Its own report always has all of its hops, and the silence for its life. So a scale counts its
  // own hive unless that's signed out.
  claim @own.hops == 0 and @life_left(@setup.id) == @setup.silence
  claim @wakes() >= 0 and @own.stamp.installation == @setup.installation

// How many times this scale has woken since it booted, which is its only measure of time.
fn Scale.wakes(self) -> Int { @own.stamp.wake }

// Starts a scale that knows only its own weight. `boot` has to be higher at each start of one
// installation, so the caller keeps it in flash, along with `status`. Everything else may be lost
// in a crash.
pub fn Scale.start(take setup: Setup, boot: Int, weight: Weight, status: Status) -> Scale {
  claim every id: Id {
    result.weight_of(id) == if id == old setup.id { counts_as(weight, status) } else { none }
  }

  claim result.own.stamp == Stamp { installation: old setup.installation, boot, wake: 0, press: 0 }
  claim result.setup == old setup and result.own.status == status

  // It holds no expired report either, which could make it refuse news.
  claim result.others.is_empty()

  stamp = Stamp { installation: setup.installation, boot, wake: 0, press: 0 }
  own = setup.own_entry(stamp, weight, status)
  Scale { setup, own, others: Map() }
}

// Records what the hive weighs now, and returns the call to send, unless there's nobody to call.
pub fn Scale.wake(edit self, weight: Weight) -> Message? {
  claim @own.stamp.boot == old @own.stamp.boot and @wakes() == (old self).wakes() + 1
  claim @weight_of(@setup.id) == counts_as(weight, @own.status)
  claim @own.status == old @own.status and @setup == old @setup
  claim identical(@others, old @others)

  claim match result {
    some(call) => call.kind == :call
      and @setup.neighbors.has(call.to)
      and @setup.is_turn_of(@wakes(), call.to, call.page)
      and @may_send(call)
    none => @setup.neighbors.is_empty()
  }

  @own = @setup.own_entry(Stamp { ..@own.stamp, wake: @wakes() + 1 }, weight, @own.status)
  if @setup.neighbors.is_empty() { return none }

  (neighbor, page) = @setup.turn(@wakes())
  @message(:call, neighbor, page)
}

// Signs the hive out or in, and records what it weighs now. Returns a call to each neighbor, since
// the hive may be carried off before the next wake. If it's already so signed, this does nothing.
pub fn Scale.press(edit self, status: Status, weight: Weight) -> List<Message> {
  claim @own.status == status and @setup == old @setup

  // It isn't a wake, so no report ages and no turn is skipped.
  claim @own.stamp.boot == old @own.stamp.boot and @wakes() == (old self).wakes()
  claim identical(@others, old @others)

  claim if status == old @own.status {
    identical(self, old self) and result.is_empty()
  } else {
    @own.stamp > old @own.stamp
      and @weight_of(@setup.id) == counts_as(weight, status)
      and result.map(call => call.to) == @setup.neighbors.sorted()
  }

  claim every call in result {
    call.kind == :call and call.page == page_of(@setup.id) and @may_send(call)
  }

  if status == @own.status { return [] }
  @own = @setup.own_entry(Stamp { ..@own.stamp, press: @own.stamp.press + 1 }, weight, status)

  own_page = (@setup.id - 1) / page_size
  @setup.neighbors.sorted().map(neighbor => @message(:call, neighbor, own_page))
}

// Keeps whatever is news in a message. Returns the reply to send, if the message is a call.
pub fn Scale.receive(edit self, message: Message) -> Message? {
  claim @own == old @own and @setup == old @setup

  // No news is missed, and an entry changes only by taking a newer report of the same hive.
  claim every report in message.reports { report.id == @setup.id or @has_seen(report) }
  claim every id: Id { @is_updated_from(old self, id, message.reports) }
  claim match result {
    some(reply) => message.kind == :call
      and reply.kind == :reply
      and reply.to == message.from
      and reply.page == message.page
      and (old self).may_send(reply)
    none => message.kind == :reply
  }

  reply: Message? = match message.kind {
    :call => @message(:reply, message.from, message.page)
    :reply => none
  }

  for report in message.reports { @hear(report) }

  reply
}

// Returns the weight of each hive that this scale counts in its average.
pub fn Scale.counted(self) -> Map<Id, Weight> {
  claim every id: Id { result.get(id) == @weight_of(id) }

  var weights = Map<Id, Weight>()
  if @standing(@own) == :counted { weights[@setup.id] = @own.weight }
  for id, entry in @others {
    if @standing(entry) == :counted { weights[id] = entry.weight }
  }

  weights
}

// Returns what the beekeeper reads on this scale, which is none if it counts no hive.
pub fn Scale.average(self) -> Kilograms? {
  claim hive.is_average(result, @counted().values())

  hive.average(@counted().values())
}

// Returns the standing of each hive that this scale has heard of since it booted, and of its own.
pub fn Scale.roll(self) -> Map<Id, Standing> {
  claim every id: Id { result.has(id) == (@entry_of(id) is not none) }
  claim every id: Id { (result.get(id) == :counted) == (@weight_of(id) is not none) }
  claim every id: Id {
    (result.get(id) == :signed_out) == (@entry_of(id)?.status == :signed_out)
  }

  var standings = Map<Id, Standing>()
  standings[@setup.id] = @standing(@own)
  for id, entry in @others { standings[id] = @standing(entry) }
  standings
}

// Only a signed-in report expires.
fn Scale.standing(self, entry: Entry) -> Standing {
  match entry.status {
    :signed_out => :signed_out
    :signed_in => if entry.expires > @wakes() { :counted } else { :silent }
  }
}

// Keeps a report if it's the newest of its hive. A scale takes nobody's word about its own.
fn Scale.hear(edit self, report: Report) {
  if report.id == @setup.id { return }

  wakes = @wakes()
  if edit @others.get(report.id) is some(held) {
    if report.stamp > held.stamp { held = report.heard_at(wakes) }
  } else {
    @others[report.id] = report.heard_at(wakes)
  }
}

fn Report.heard_at(self, wake: Int) -> Entry {
  Entry { stamp: @stamp, weight: @weight, status: @status, hops: @hops, expires: wake + @life }
}

fn Scale.message(self, kind: Kind, to: Id, page: Page) -> Message {
  claim result.kind == kind and result.to == to and result.page == page and @may_send(result)

  var reports = List<Report>()
  reports.reserve(page_size)
  for offset in 0..page_size {
    invariant every id: Id {
      if page * page_size < id <= page * page_size + offset and @has_news_of(id) {
        any report in reports { report.id == id }
      }
    }

    if Id.of(page * page_size + offset + 1) is some(id) and @report_on(id) is some(report) {
      reports.push(report)
    }
  }

  Message { kind, from: @setup.id, to, page, reports }
}

// Returns what this scale would tell a neighbor about a hive, if anything.
fn Scale.report_on(self, id: Id) -> Report? {
  // Trying the other hives first is a little faster, and this is the simulator's busiest line.
  entry = @others.get(id) else if id == @setup.id { @own } else { return none }
  if @standing(entry) == :silent { return none }
  Entry { stamp, weight, status, hops, expires } = entry

  // A scale takes a report only once, so one that has visited the whole yard has nowhere new to go.
  // Without this limit, scales that restart and forget could pass it round forever.
  if Int(hops) + 1 >= @setup.yard_size { return none }

  life = expires - @wakes() + @setup.allowance()
  Report { id, stamp, weight, status, hops: hops + 1, life }
}

fn Setup.own_entry(self, stamp: Stamp, weight: Weight, status: Status) -> Entry {
  Entry { stamp, weight, status, hops: 0, expires: stamp.wake + @silence }
}

// The life that a scale adds to each report that it sends. The next report of that hive may have to
// wait here for a whole round of turns, and that mustn't be mistaken for silence, however long the
// chain of scales is. One more wake covers the radio, and doubling covers uneven timers and some
// loss.
fn Setup.allowance(self) -> Int { 2 * (@neighbors.size * @page_count() + 1) }

fn Setup.page_count(self) -> Int { @yard_size.ceil_div(page_size) }

// Says who is called at this wake, and about which page. Each neighbor is offered each page in
// turn, and not at random, so that there's a limit to how long news can wait. The page moves on
// along with the neighbor, or a scale with many neighbors would spend hours on one page. Each pass
// through the neighbors starts one page later than the last.
fn Setup.turn(self, wake: Int) -> (Id, Page) {
  require @neighbors.size > 0, wake >= 0

  pass = wake / @neighbors.size
  position = wake % @neighbors.size
  (@neighbors[position], (pass + position) % @page_count())
}
