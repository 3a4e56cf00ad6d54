// The troubles that generated tests draw. A type decides what's drawn and how often, so there's one
// for each mix that a test needs. This is how they differ:
//
//   Type               Scales    Longest delay  Links that are cut  Faults are undone
//   AnyTrouble         6         3 hours        any two ids         by chance
//   RepairableTrouble  17 to 50  3 hours        any of the yard's   on purpose
//   HiveTrouble        20        none           none                by chance, except removals
//   ScriptTrouble      3         5 minutes      1 to 2              by chance
import ./hive { Status, Weight }
import ./layout { Link }
import ./network { Network, Percent }
import ./trials { Counting, Pick, hour, link_for }
import ./yard { Change, Plan }

// The time between troubles, in a yard that has to settle afterward.
pub type Minutes = Int where 0 <= it <= 120

type Delay = Int where 0 <= it <= 3 * hour

pub const small_yard = 6
pub type SmallId = Int where 1 <= it <= small_yard

// Every kind of change, in a yard so small that random ids often meet.
pub type AnyTrouble =
  | weigh(SmallId, Weight)
  | weather(loss: Percent, repeat: Percent, Delay)
  | crash(SmallId)
  | restart(SmallId)
  | replace(SmallId)
  | carry_away(SmallId)
  | bring_back(SmallId)
  | cut(SmallId, SmallId)
  | mend(SmallId, SmallId)
  | press(SmallId, Status)

pub fn AnyTrouble.change(self) -> Change? {
  match self {
    :weigh(id, weight) => :weigh(id, weight)
    :weather(loss, repeat, delay) => :network(Network { loss, repeat, delay })
    :crash(id) => :crash(id)
    :restart(id) => :restart(id)
    :replace(id) => :replace(id)
    :carry_away(id) => :carry_away(id)
    :bring_back(id) => :bring_back(id)
    :cut(a, b) => :cut(try Link.between(a, b))
    :mend(a, b) => :mend(try Link.between(a, b))
    :press(id, status) => :press(id, status)
  }
}

// Random ids would seldom meet in a large yard, so a repair picks one of the faults so far.
pub type RepairableTrouble =
  | weigh(Pick, Weight)
  | weather(loss: Percent, repeat: Percent, Delay)
  | crash(Pick)
  | restart(Pick)
  | replace(Pick)
  | carry_away(Pick)
  | cut(Pick)
  | sign_out(Pick)
  | repair(Pick)

// Returns the change to make, if any. `repairs` holds those that would undo the faults so far.
pub fn RepairableTrouble.change(
  self,
  plan: Plan,
  counting: Counting,
  edit repairs: List<Change>,
) -> Change? {
  yard_size = plan.weights.size
  match self {
    :weigh(pick, weight) => :weigh(counting.id_for(pick, yard_size), weight)
    :weather(loss, repeat, delay) => :network(Network { loss, repeat, delay })
    :restart(pick) => :restart(counting.id_for(pick, yard_size))
    :replace(pick) => :replace(counting.id_for(pick, yard_size))
    :crash(pick) => {
      id = counting.id_for(pick, yard_size)
      repairs.push(:restart(id))
      :crash(id)
    }
    :carry_away(pick) => {
      id = counting.id_for(pick, yard_size)
      repairs.push(:bring_back(id))
      :carry_away(id)
    }
    :cut(pick) => {
      link = link_for(pick, plan)
      repairs.push(:mend(link))
      :cut(link)
    }
    :sign_out(pick) => {
      id = counting.id_for(pick, yard_size)
      repairs.push(:press(id, :signed_in))
      :press(id, :signed_out)
    }
    :repair(pick) => if repairs.is_empty() {
      none
    } else {
      repairs.remove(Int(pick) % repairs.size)
    }
  }
}

pub const medium_yard = 20
type MediumId = Int where 1 <= it <= medium_yard

// Just what it takes to fill each part of a roll, and to make a scale wrong in each way.
pub type HiveTrouble =
  | weigh(MediumId)
  | crash(MediumId)
  | restart(MediumId)
  | carry_away(MediumId)
  | press(MediumId, Status)

pub fn HiveTrouble.change(self) -> Change {
  match self {
    :weigh(id) => :weigh(id, 50)
    :crash(id) => :crash(id)
    :restart(id) => :restart(id)
    :carry_away(id) => :carry_away(id)
    :press(id, status) => :press(id, status)
  }
}

type TinyId = Int where 1 <= it <= 3
pub type Order = crash | restart | replace | remove | bring_back | signout | signin

// Delays and the waits between troubles are alike, so that trouble finds messages on their way.
pub type Span = Int where 0 <= it <= 300

// A line of a script, for the tests that read its trace. No trace shows a weight, so none changes.
pub type ScriptTrouble =
  | scale(Order, TinyId)
  | weather(loss: Percent, repeat: Percent, delay: Span)
  | cut
  | mend

pub fn ScriptTrouble.line(self) -> Text {
  match self {
    :scale(:bring_back, id) => "return {id}"
    :scale(order, id) => "{order.name} {id}"
    :weather(loss, repeat, delay) => "network loss {loss}% repeat {repeat}% delay {delay}s"
    :cut => "cut 1 2"
    :mend => "mend 1 2"
  }
}
