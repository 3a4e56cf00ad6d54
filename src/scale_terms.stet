// The terms that the scale's claims use, for what it holds and what it may send. They're written
// apart from the code that they judge, and the program calls none of them.
part of scale

// The newest report that this scale holds of a hive, which may be its own.
spec fn Scale.entry_of(self, id: Id) -> Entry? {
  if id == @setup.id { @own } else { @others.get(id) }
}

// How many more wakes a hive's report counts for.
spec fn Scale.life_left(self, id: Id) -> Int {
  if @entry_of(id) is some(entry) { entry.expires - @wakes() } else { 0 }
}

// The weight that a hive counts for in this scale's average, if it counts at all.
spec fn Scale.weight_of(self, id: Id) -> Weight? {
  entry = try @entry_of(id)
  if entry.expires > @wakes() { counts_as(entry.weight, entry.status) } else { none }
}

spec fn counts_as(weight: Weight, status: Status) -> Weight? {
  if status == :signed_out { none } else { weight }
}

// The scale holds this report, or a newer one of the same hive.
spec fn Scale.has_seen(self, report: Report) -> Bool {
  @entry_of(report.id) is some(entry) and entry.stamp >= report.stamp
}

// The hive's entry is as it was, or else is one of these reports that was news.
spec fn Scale.is_updated_from(self, before: Scale, id: Id, reports: [Report]) -> Bool {
  @entry_of(id) == before.entry_of(id)
    or id != @setup.id and any report in reports {
      report.id == id and not before.has_seen(report) and @holds(report)
    }
}

spec fn Scale.holds(self, report: Report) -> Bool {
  @entry_of(report.id) is some(entry)
    and entry.stamp == report.stamp
    and entry.weight == report.weight
    and entry.status == report.status
    and entry.hops == report.hops
    and entry.expires == @wakes() + report.life
}

// All that's claimed of each message that a scale sends.
spec fn Scale.may_send(self, message: Message) -> Bool {
  is_short(message) and @is_honest(message) and @is_complete(message)
}

spec fn is_short(message: Message) -> Bool {
  message.reports.size <= 16
    and every report in message.reports { page_of(report.id) == message.page }
}

// It names its sender, and says only what the sender holds.
spec fn Scale.is_honest(self, message: Message) -> Bool {
  message.from == @setup.id and every report in message.reports { @may_pass_on(report) }
}

// It reports on each hive of its page that the sender has news of.
spec fn Scale.is_complete(self, message: Message) -> Bool {
  every id: Id {
    if page_of(id) == message.page and @has_news_of(id) {
      any report in message.reports { report.id == id }
    }
  }
}

// The hive's report has a hop left, and is either a sign-out or has life left.
spec fn Scale.has_news_of(self, id: Id) -> Bool {
  @entry_of(id) is some(entry)
    and (entry.status == :signed_out or @life_left(id) > 0)
    and entry.hops + 1 < @setup.yard_size
}

// The sender hasn't changed the report's stamp, weight or status. Each sending uses up one hop, and
// adds the allowance that README.md gives to the life that was left.
spec fn Scale.may_pass_on(self, report: Report) -> Bool {
  @has_news_of(report.id)
    and @entry_of(report.id) is some(entry)
    and report.stamp == entry.stamp
    and report.weight == entry.weight
    and report.status == entry.status
    and report.hops == entry.hops + 1
    and report.life == @life_left(report.id) + 2 * (@setup.round() + 1)
}
