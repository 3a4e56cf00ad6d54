// Invents a script full of trouble. It's written out as text, so that it can be kept, edited and
// replayed like any other.
import random
import ./hive { Id, Kilograms }
import ./layout { Layout, Link }

const max_delay_minutes = 90

// Returns a script in which a grid of scales has `hours` of trouble, and then has to settle. Some
// scales may be left down, away or cut off.
pub fn invent(yard_size: Id, hours: u16, seed: u64) -> Text uses nothing {
  // The run draws from the seed's own generator, so this takes another.
  var rng = random.stream(seed, 1)
  columns = yard_size.isqrt()
  links = Layout.grid(columns).links(yard_size).keys()

  var text = "hives"
  for _ in 0..yard_size { text.add(" {weight(edit rng)}") }
  text.add("\nlayout grid {columns}\nseed {seed}\n\n{weather(edit rng)}\n")

  // The lines that would undo the trouble so far.
  var repairs = List<Text>(), minutes_left = Int(hours) * 60
  while minutes_left > 0 {
    minutes = min(rng.between(1, 30), minutes_left)
    minutes_left -= minutes
    text.add("wait {minutes}m\n{trouble(edit rng, edit repairs, yard_size, links)}\n")
  }

  text.add("\n# The storm ends, and its last messages land.\n")
  text.add("network perfect\nwait {max_delay_minutes}m\nsettle 1y\nshow\n")
  text
}

// Half of the lines are repairs, while there's any to make, so that the yard doesn't empty.
fn trouble(edit rng: random.Rng, edit repairs: List<Text>, yard_size: Id, links: [Link]) -> Text {
  if not repairs.is_empty() and rng.below(2) == 0 {
    return repairs.swap_remove(rng.below(repairs.size))
  }

  id = rng.between(1, yard_size)
  match rng.below(5) {
    0 => {
      repairs.push("restart {id}")
      "crash {id}"
    }
    1 => {
      repairs.push("return {id}")
      "remove {id}"
    }
    2 if rng.choice(links) is some(link) => {
      repairs.push("mend {link.low} {link.high}")
      "cut {link.low} {link.high}"
    }
    3 => weather(edit rng)
    else => "weigh {id} {weight(edit rng)}"
  }
}

fn weather(edit rng: random.Rng) -> Text {
  loss = rng.between(0, 80)
  repeat = rng.between(0, 50)
  "network loss {loss}% repeat {repeat}% delay {rng.between(0, max_delay_minutes)}m"
}

fn weight(edit rng: random.Rng) -> Kilograms { Kilograms.units(rng.between(20_000, 90_000)) }
