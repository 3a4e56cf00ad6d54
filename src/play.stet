// Carries out a script's steps, and prints a log of them.
import ./describe
import ./network { Seconds }
import ./scale { Message }
import ./script { Script }
import ./survey
import ./truth
import ./yard { Absence, Fate, Listener, Yard }

// Returns whether every `settle` and `check` found the scales right. One that doesn't is reported,
// and the script goes on.
//
// The list of ports keeps out the real clock and unseeded chance, which would spoil a replay.
pub fn play(script: Script) -> Bool uses Console, Listener {
  var yard = Yard(script.plan), all_passed = true
  for step in script.steps {
    match step.action {
      :change(change) => {
        // The step is logged first, since a press's calls may be traced.
        log(yard.now, describe.step(step.text, yard.blocked_by(change)))
        yard.apply(change)
      }
      :wait(span) => yard.run(span)
      :settle(limit) => if not settle(edit yard, limit) { all_passed = false }
      :check => if not settle(edit yard, 0) { all_passed = false }
      :read_scale(id) => log(yard.now, describe.display(yard, id))
      :roll(id) => log(yard.now, describe.roll(yard, id))
      :show => show(yard, "the yard:")
    }
  }

  all_passed
}

// Does the same, and logs each message too.
pub fn play_traced(script: Script) -> Bool uses Console {
  with Listener = Tracer {} { play(script) }
}

type Tracer {}

Tracer is Listener {
  fn overhear(self, now: Int, message: Message, fate: Fate) {
    log(now, "  {describe.transmission(message, fate)}")
  }

  fn note_unheard(self, now: Int, message: Message, absence: Absence) {
    log(now, "  {describe.unheard(message, absence)}")
  }
}

fn settle(edit yard: Yard, limit: Seconds) -> Bool {
  began = yard.now
  is_settled = truth.settle(edit yard, limit)
  taken = if yard.now == began { "" } else { " after {describe.clock(yard.now - began)}" }
  if is_settled {
    log(yard.now, "settled{taken}: {describe.agreement(yard)}")
  } else {
    show(yard, "NOT SETTLED{taken}:")
  }

  is_settled
}

const clock_width = 9

fn log(now: Int, text: Str) {
  Console.print("{describe.clock(now).pad_start(clock_width)}  {text}")
}

fn show(yard: Yard, title: Str) {
  log(yard.now, title)
  survey.write(yard, line => Console.print("{" ".repeat(clock_width)}  {line}"))
}
