// The clock that all nodes share: whose turn has come. A node can work this out from the time and
// the calendar, so it's the one thing that a crash or an old backup can't set back.
import ./votes { Round, Validator }

// One validator's chance to vote for one ending round.
pub data Turn { validator: Validator, round: Round }

// Each validator's latest turn, or 0 before its first.
pub type Turns { pub readonly rounds: List<Round> }

pub fn Turns.new(validator_count: Size) -> Turns {
  Turns { rounds: List.filled(validator_count, 0) }
}

pub fn Turns.advance(edit self, validator: Validator) { @rounds[validator] += 1 }

// Whether the turn has come, and the validator's next one hasn't.
pub fn Turns.is_open(self, turn: Turn) -> Bool { @rounds[turn.validator] == turn.round }

pub fn Turns.is_ahead(self, turn: Turn) -> Bool { @rounds[turn.validator] < turn.round }

pub fn Turns.is_over(self, turn: Turn) -> Bool { @rounds[turn.validator] > turn.round }
