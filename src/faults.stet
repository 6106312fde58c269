// What goes wrong in a run. The default is nothing.
import random { Rng }
import ./messages { Node }
import ./votes { Round }

pub type Percent = Int where 0 <= it <= 100

// At 100, no message would ever leave the network.
pub type Lingering = Int where 0 <= it <= 90

// A crash that the user asked for, which keeps the node down for that whole round.
pub data Incident { node: Node, round: Round, loses_disk: Bool }

pub data Faults {
  loss: Percent = 0,          // of messages
  delays: Lingering = 0,      // of messages, again in each slot
  duplicates: Lingering = 0,  // of deliveries
  crashes: Percent = 0,       // on average, per 100 rounds that a node is running
  restores: Percent = 0,      // of crashes
  stalls: Percent = 0,        // of the rounds that no earlier stall covers
  forks: Percent = 0,         // of turns
}

pub fn happens(edit rng: Rng, chance: Percent) -> Bool { rng.below(100) < chance }
