// The simulated radio, which loses, delays and repeats messages.
import random

pub type Percent = Int where 0 <= it <= 100

// A length of simulated time. The limit of 136 years keeps the simulation's clock from overflowing.
pub type Seconds = Int where 0 <= it < 1 << 32

// With the defaults, every message arrives once, at once.
pub data Network {
  // The chance that a copy of a message never arrives.
  loss: Percent = 0,
  // The chance that a message travels as two copies.
  repeat: Percent = 0,
  // Each copy takes any time up to this, so messages overtake each other.
  delay: Seconds = 0,
}

// Decides one message's fate. Returns how long each of its copies takes, leaving out the lost ones.
pub fn Network.carry(self, edit rng: random.Rng) -> List<Seconds> {
  copies = if rng.below(100) < @repeat { 2 } else { 1 }
  var delays = List<Seconds>()
  for _ in 0..copies {
    if rng.below(100) >= @loss { delays.push(rng.between(0, @delay)) }
  }

  delays
}
