// The promises that one scale keeps, whatever happens to it. Each is a function that puts a real
// scale through any events, and claims how that ends. The program calls none of them.
part of scale

// Anything that can happen to a scale while it keeps running.
pub type Event = wake(Weight) | press(Status, Weight) | receive(Message)

// Returns what the scale sends.
fn Scale.undergo(edit self, event: Event) -> List<Message> {
  match event {
    :wake(weight) => if @wake(weight) is some(call) { [call] } else { [] }
    :press(status, weight) => @press(status, weight)
    :receive(message) => if @receive(message) is some(reply) { [reply] } else { [] }
  }
}

// Whatever has happened since a message first arrived, another copy of it changes no weight.
pub fn repeats_are_harmless(take scale: Scale, message: Message, meanwhile: [Event]) -> Bool {
  claim result

  _ = scale.receive(message)
  for event in meanwhile {
    invariant every report in message.reports {
      report.id == scale.setup.id or scale.has_seen(report)
    }

    _ = scale.undergo(event)
  }

  before = scale.counted()
  _ = scale.receive(message)
  scale.counted() == before
}

// While a scale hears no newer report of a hive, that drops out when its report's life ends, and
// stays out. One that's signed out stays out from the start. Returns whether it's still counted
// after the events.
pub fn outlasts_stale_gossip(take scale: Scale, id: Id, events: [Event]) -> Bool {
  proved require scale.others.has(id)
  proved require every event in events { scale.is_stale_for(id, event) }
  claim result
    == ((old scale).others[id].status == :signed_in
      and events.count(event => event is :wake(_)) < (old scale).life_left(id))

  for at, event in events {
    invariant scale.setup == (old scale).setup and scale.entry_of(id) == (old scale).entry_of(id)
    invariant scale.wakes() == (old scale).wakes() + events[..at].count(past => past is :wake(_))

    _ = scale.undergo(event)
  }

  scale.counted().has(id)
}

// The event brings no report of this hive that's newer than the one that the scale holds.
spec fn Scale.is_stale_for(self, id: Id, event: Event) -> Bool {
  match event {
    :wake(_) | :press(_, _) => true
    :receive(message) => every report in message.reports { report.id != id or @has_seen(report) }
  }
}

// A fresh report gets its hive counted at the new weight, whether or not it had been dropped or
// signed out. If the report says that it's signed out, the hive is left out at once.
pub fn fresh_report_takes_effect(take scale: Scale, message: Message, fresh: Report) -> Bool {
  proved require fresh.id != scale.setup.id and not scale.has_seen(fresh)
  proved require fresh.life > 0 or fresh.status == :signed_out
  proved require message.reports.has(fresh)
  proved require every report in message.reports { report.id != fresh.id or report == fresh }
  claim result

  _ = scale.receive(message)
  scale.counted().get(fresh.id)
    == if fresh.status == :signed_in { some(fresh.weight) } else { none }
}

// A scale that holds a hive's status and weight goes by them while it hears nothing newer, though a
// signed-in report may expire. The next two promises both end this way.
fn keeps_going_by(
  take scale: Scale,
  id: Id,
  status: Status,
  weight: Weight,
  events: [Event],
) -> Bool {
  proved require scale.others.get(id) is some(held)
    and held.status == status
    and held.weight == weight
  proved require every event in events { scale.is_stale_for(id, event) }
  claim result

  for event in events {
    invariant scale.others.get(id) == (old scale).others.get(id)

    _ = scale.undergo(event)
  }

  counted = scale.counted().get(id)
  is_listed_out = scale.roll().get(id) == :signed_out
  match status {
    :signed_out => is_listed_out and counted is none
    :signed_in => not is_listed_out and (counted is none or counted == weight)
  }
}

// A neighbor that hears a press goes by it from then on, whatever arrives from before it. So a hive
// that was signed out isn't counted again, and one that was signed in gets no older weight.
pub fn last_press_wins(
  take pressed: Scale,
  status: Status,
  weight: Weight,
  take neighbor: Scale,
  events: [Event],
) -> Bool {
  proved require status != pressed.own.status and pressed.setup.id != neighbor.setup.id
  proved require pressed.setup.yard_size > 1 and not pressed.setup.neighbors.is_empty()
  proved require if neighbor.entry_of(pressed.setup.id) is some(held) {
    held.stamp <= pressed.own.stamp
  }

  proved require every event in events { pressed.is_up_to_date_with(event) }
  claim result

  _ = neighbor.receive(pressed.press(status, weight)[0])
  keeps_going_by(neighbor, pressed.setup.id, status, weight, events)
}

// Each report of this scale's hive that the event brings is one that it could have made by now.
spec fn Scale.is_up_to_date_with(self, event: Event) -> Bool {
  :receive(message) = event else return true
  every report in message.reports { report.id != @setup.id or report.stamp <= @own.stamp }
}

// A neighbor that hears a spare counts its hive at once, whatever it held from the scales before
// it. Nothing that arrives from those brings back their weight, or their sign-out.
pub fn spare_takes_over(
  take setup: Setup,
  weight: Weight,
  take neighbor: Scale,
  events: [Event],
) -> Bool {
  proved require setup.id != neighbor.setup.id and setup.yard_size > 1
  proved require if neighbor.entry_of(setup.id) is some(held) {
    held.stamp.installation < setup.installation
  }

  proved require every event in events { setup.comes_after(event) }
  claim result

  id = setup.id
  spare = Scale.start(setup, 1, weight, :signed_in)
  _ = neighbor.receive(spare.message(:call, neighbor.setup.id, (id - 1) / page_size))
  if neighbor.counted().get(id) != weight { return false }

  keeps_going_by(neighbor, id, :signed_in, weight, events)
}

// Each report of this hive that the event brings is from a scale that was installed earlier.
spec fn Setup.comes_after(self, event: Event) -> Bool {
  :receive(message) = event else return true
  every report in message.reports {
    report.id != @id or report.stamp.installation < @installation
  }
}

// News never gets stuck in a scale. Within one round of wakes, whatever it hears meanwhile, it
// calls each neighbor with a hive's report or a newer one, if those have a hop left. A signed-in
// report also needs the life to wait that long, but a sign-out may be of any age.
pub fn news_is_passed_on(take scale: Scale, id: Id, position: Size, events: [Event]) -> Bool {
  proved require id <= scale.setup.yard_size and position < scale.setup.neighbors.size
  proved require scale.entry_of(id) is some(held)
    and held.hops + 1 < scale.setup.yard_size
    and (id == scale.setup.id
      or held.status == :signed_out
      or scale.life_left(id) > scale.setup.round())
  proved require every event in events { scale.brings_only_lasting_news(id, event) }
  proved require events.count(event => event is :wake(_)) >= scale.setup.round()
  claim result

  neighbor = scale.setup.neighbors[position]
  stamp = if id == scale.setup.id { scale.own.stamp } else { scale.others[id].stamp }
  spec turn = scale.setup.next_turn(scale.wakes(), position, page_of(id))
  for at, event in events {
    invariant scale.setup == (old scale).setup and scale.wakes() < turn
    invariant scale.wakes() == (old scale).wakes() + events[..at].count(past => past is :wake(_))
    invariant scale.has_news_of(id)
      and scale.entry_of(id) is some(held)
      and held.stamp >= stamp
      and (id == scale.setup.id or held.status == :signed_out or held.expires > turn)

    calls = scale.undergo(event).filter(sent => sent.kind == :call and sent.to == neighbor)
    if calls.any(call => call.reports.any(report => report.id == id and report.stamp >= stamp)) {
      return true
    }
  }

  false
}

// Any newer report of the hive can wait here for a round, and has a hop left.
spec fn Scale.brings_only_lasting_news(self, id: Id, event: Event) -> Bool {
  :receive(message) = event else return true
  every report in message.reports {
    report.id != id
      or @has_seen(report)
      or (report.status == :signed_out or report.life > @setup.round())
        and report.hops + 1 < @setup.yard_size
  }
}

// A round is very long in a mesh, so no page may have to wait for one. A scale that has at least as
// many neighbors as the yard has pages calls someone about each page within two wakes per page,
// however many more neighbors it has.
pub fn no_page_waits_long(take scale: Scale, page: Page, events: [Event]) -> Bool {
  proved require page < scale.setup.pages() <= scale.setup.neighbors.size
  proved require events.count(event => event is :wake(_)) >= 2 * scale.setup.pages()
  claim result

  spec turn = scale.setup.next_turn_of_page(scale.wakes(), page)
  for at, event in events {
    invariant scale.setup == (old scale).setup and scale.wakes() < turn
    invariant scale.wakes() == (old scale).wakes() + events[..at].count(past => past is :wake(_))

    if scale.undergo(event).any(sent => sent.kind == :call and sent.page == page) { return true }
  }

  false
}
