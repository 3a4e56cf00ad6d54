// The rules that each scale follows. They use no clock, radio or random numbers.
//
// A scale keeps the newest report that it has heard of each hive, and averages those. Only a hive's
// own scale makes its reports, and the others pass them on. Nothing is ever added to a running
// total, so a message can be lost, late or repeated without leaving a mark.
import ./hive { Id, Kilograms, Weight }

// A message carries one page of a scale's table. Page 0 is hives 1 to 16, and so on.
pub const page_size = 16
pub type Page = Int where 0 <= it <= hive.max_id / page_size

// What a scale is told when it's installed.
pub data Setup { id: Id, yard_size: Id, neighbors: List<Id> }

// Orders one scale's reports. The count of boots comes first, so a report from after a restart is
// newer than all those from before it.
pub data Stamp { boot: Int, wake: Int }

Stamp is Ordered

pub data Report { id: Id, stamp: Stamp, weight: Weight }

pub type Kind = call | reply
pub data Message { kind: Kind, from: Id, to: Id, page: Page, reports: List<Report> }

pub type Scale {
  setup: Setup,
  // The stamp of this scale's latest report.
  now: Stamp,
  // The newest report of each hive, including this scale's own.
  reports: Map<Id, Report>,
}
  claim @reports.has(@setup.id)
  claim every id, report in @reports { report.id == id }

// Starts a scale that knows only its own weight. `boot` has to be higher at each start, so the
// caller keeps it in flash. Everything else may be lost in a crash.
pub fn Scale.start(take setup: Setup, boot: Int, weight: Weight) -> Scale {
  now = Stamp { boot, wake: 0 }
  var reports = Map<Id, Report>()
  reports[setup.id] = Report { id: setup.id, stamp: now, weight }
  Scale { setup, now, reports }
}

// Records what the hive weighs now, and returns the call to send, unless there's nobody to call.
pub fn Scale.wake(edit self, weight: Weight) -> Message? {
  @now.wake += 1
  @reports[@setup.id] = Report { id: @setup.id, stamp: @now, weight }
  if @setup.neighbors.is_empty() { return none }

  (neighbor, page) = @setup.turn(@now.wake)
  @message(:call, neighbor, page)
}

// Keeps whatever is news in a message. Returns the reply to send, if the message is a call.
pub fn Scale.receive(edit self, message: Message) -> Message? {
  reply: Message? = match message.kind {
    :call => @message(:reply, message.from, message.page)
    :reply => none
  }

  for report in message.reports { @hear(report) }

  reply
}

// Returns the weight of each hive that this scale counts in its average.
pub fn Scale.counted(self) -> Map<Id, Weight> {
  var weights = Map<Id, Weight>()
  for id, report in @reports { weights[id] = report.weight }
  weights
}

// Returns what the beekeeper reads on this scale.
pub fn Scale.average(self) -> Kilograms { hive.average(@counted().values()) }

fn Scale.hear(edit self, report: Report) {
  if @is_news(report) { @reports[report.id] = report }
}

// A scale takes nobody's word about its own hive.
fn Scale.is_news(self, report: Report) -> Bool {
  if report.id == @setup.id { return false }
  held = @reports.get(report.id) else return true
  report.stamp > held.stamp
}

fn Scale.message(self, kind: Kind, to: Id, page: Page) -> Message {
  var reports = List<Report>()
  for offset in 0..page_size {
    if Id.of(page * page_size + offset + 1) is some(id) and @reports.get(id) is some(report) {
      reports.push(report)
    }
  }

  Message { kind, from: @setup.id, to, page, reports }
}

fn Setup.page_count(self) -> Int { @yard_size.ceil_div(page_size) }

// Says who is called at this wake, and about which page. Each neighbor is offered each page in
// turn, and not at random, so that there's a limit to how long news can wait.
fn Setup.turn(self, wake: Int) -> (Id, Page) {
  require @neighbors.size > 0, wake >= 0

  (@neighbors[wake % @neighbors.size], wake / @neighbors.size % @page_count())
}
