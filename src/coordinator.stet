// The rules that the coordinator follows. It says which host may vote in each turn, and never
// names two for one turn, even after it's restored from an old backup.
import ./messages { HostId, Message, Permit }
import ./turns { Turn, Turns }
import ./votes { Round, Validator }

// How many turns ahead a permit may be granted. More would ride out a longer loss of messages, but
// would delay each move.
pub const lead_rounds = 2

pub data Placement { host: HostId }

// What outlasts a crash, and what a backup holds.
pub data Book {
  placements: List<Placement>,  // One for each validator.
  permits: List<Permit> = [],   // Those that are still being sent.
}

pub type Coordinator {
  pub readonly book: Book,
  // Each validator's first round that certainly has no permit. A backup of this would be wrong, so
  // it isn't in the book.
  pub readonly unpromised: List<Round>,
}

// The very first start, with the validators dealt evenly to the hosts.
pub fn Coordinator.new(host_count: Size, validator_count: Size) -> Coordinator {
  require host_count >= 1

  placements =
    List.filled_by(validator_count, validator => Placement { host: validator % host_count })
  Coordinator { book: Book { placements }, unpromised: List.filled(validator_count, 1) }
}

// The book may be old, so this skips every turn that could have been promised since.
pub fn Coordinator.restart(take book: Book, turns: Turns) -> Coordinator {
  Coordinator { book, unpromised: turns.rounds.map(round => round + lead_rounds + 1) }
}

// Grants a permit for the validator's next turn that has none, unless that's too far ahead.
pub fn Coordinator.grant(edit self, validator: Validator, turns: Turns) -> Permit? {
  current = turns.rounds[validator]
  round = max(@unpromised[validator], current + 1)
  if round > current + lead_rounds { return none }

  permit = Permit { turn: Turn { validator, round }, host: @book.placements[validator].host }
  @unpromised[validator] = round + 1
  @book.permits.push(permit)
  permit
}

pub fn Coordinator.forget_old_permits(edit self, turns: Turns) {
  @book.permits.retain(permit => turns.is_ahead(permit.turn))
}

// All that a host needs to know. It's sent afresh in each slot, so a lost copy needs no retry.
pub fn Coordinator.orders(self, host: HostId) -> Message {
  :orders(@book.permits.filter(permit => permit.host == host), [])
}
