// How often things go wrong. The default is never.
import random { Rng }

pub type Percent = Int where 0 <= it <= 100

pub data Faults {
  stalls: Percent = 0,  // of rounds
  forks: Percent = 0,   // of turns
}

pub fn happens(edit rng: Rng, chance: Percent) -> Bool { rng.below(100) < chance }
