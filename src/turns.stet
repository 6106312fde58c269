// The clock that all nodes share: whose turn has come. A node can work this out from the time and
// the calendar, so it's the one thing that a crash or an old backup can't set back.
import ./votes { Round, Validator }

// One validator's chance to vote for one ending round.
pub data Turn { validator: Validator, round: Round }

// A moment, as the number of turns that had come by then, those of all validators together.
pub type Tick = Size

pub type Turns {
  pub readonly rounds: List<Round>,    // Each validator's latest turn, or 0 before its first.
  pub readonly opened_at: List<Tick>,  // When each of those turns came.
  pub readonly now: Tick = 0,
}
  claim @opened_at.size == @rounds.size and every tick in @opened_at { tick <= @now }

pub fn Turns.new(validator_count: Size) -> Turns {
  Turns { rounds: List.filled(validator_count, 0), opened_at: List.filled(validator_count, 0) }
}

pub fn Turns.advance(edit self, validator: Validator) {
  @now += 1
  @rounds[validator] += 1
  @opened_at[validator] = @now
}

// Whether the turn has come, and the validator's next one hasn't.
pub fn Turns.is_open(self, turn: Turn) -> Bool { @rounds[turn.validator] == turn.round }

pub fn Turns.is_ahead(self, turn: Turn) -> Bool { @rounds[turn.validator] < turn.round }

pub fn Turns.is_over(self, turn: Turn) -> Bool { @rounds[turn.validator] > turn.round }
