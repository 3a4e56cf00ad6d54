// Words the log's lines: steps, readings, rolls, settled yards and traced messages.
import ./hive { Id }
import ./runs { Runs }
import ./scale { Message, Standing }
import ./truth
import ./yard { Absence, Fate, Yard }

// Writes seconds as hours, minutes and seconds, such as 26:05:00.
pub fn clock(seconds: Int) -> Text {
  "{seconds / 3600}:{(seconds / 60 % 60).zero_pad(2)}:{(seconds % 60).zero_pad(2)}"
}

// Repeats a step of the script, and names the down scale that blocked it, if one did.
pub fn step(text: Str, blocked_by: Id?) -> Text {
  if blocked_by is some(id) { "{text}: {down(id)}" } else { text }
}

// Says what the beekeeper sees on one scale.
pub fn display(yard: Yard, id: Id) -> Text {
  running = yard.stand(id).scale else return down(id)
  average = running.average() else return "scale {id} shows no average"
  "scale {id} shows {average} kg, over {running.counted().size.with_noun("hive", "hives")}"
}

// Says what one scale knows of each hive in the yard. Those that it hasn't heard of are found by
// runs, since they may be nearly all of a large yard.
pub fn roll(yard: Yard, id: Id) -> Text {
  running = yard.stand(id).scale else return down(id)
  standings = running.roll()
  heard = standings.keys()

  var parts = List<Text>()
  for standing in [Standing.counted, :signed_out, :silent] {
    ids = heard.filter(other => standings[other] == standing)
    if not ids.is_empty() { parts.push("{label(standing)} {Runs.of(ids)}") }
  }

  not_heard = Runs.up_to(yard.stands.size).without(heard)
  if not not_heard.is_empty() { parts.push("not heard {not_heard}") }
  "scale {id}: {parts.join("; ")}"
}

table label(standing: Standing) -> Str {
  :counted    => "counted"
  :signed_out => "signed out"
  :silent     => "silent"
}

fn down(id: Id) -> Text { "scale {id} is down" }

// Says what each group's scales show. They have to have settled, since it asks only one of each.
pub fn agreement(yard: Yard) -> Text {
  groups = truth.groups(yard)
  if groups.is_empty() { return "every scale is down" }
  groups
    .map(group => {
      ids = group.members
      running = yard.stand(ids[0]).scale else panic("a group's scales are running")
      shown: Text = if running.average() is some(average) { "{average} kg" } else { "no average" }
      "{shown} on {if ids.size == 1 { "scale" } else { "scales" }} {Runs.of(ids)}"
    })
    .join("; ")
}

// Says what the network did with a message.
pub fn transmission(message: Message, fate: Fate) -> Text {
  outcome: Text = match fate {
    :out_of_range => "out of range"
    :carried([]) => "lost"
    :carried(delays) => "takes {delays.map(delay => "{delay}s").join(" and ")}"
  }

  "{heading(message)}: {outcome}"
}

// Says why a copy of a message was lost when it arrived.
pub fn unheard(message: Message, absence: Absence) -> Text {
  "{heading(message)}: lost, scale {message.to} is {absence.name}"
}

// Says who sent a message to whom, which hives it reports on, and which of those are signed out.
fn heading(message: Message) -> Text {
  ids = message.reports.map(report => report.id)
  contents = if ids.is_empty() { "no reports" } else { "reports on {Runs.of(ids)}" }
  signed_out =
    message.reports.filter(report => report.status == :signed_out).map(report => report.id)
  note: Text = if signed_out.is_empty() { "" } else { " ({Runs.of(signed_out)} signed out)" }
  "{message.kind.name} from {message.from} to {message.to}, {contents}{note}"
}

expect clock(0) == "0:00:00" and clock(26 * 3600 + 305) == "26:05:05"
