// The made-up blockchain, which asks hosts for votes. Some of what it asks for would be penalized.
import random { Rng }
import ./faults { Faults, happens }
import ./turns { Turn }
import ./votes { Round, Vote }

const usual_span = 2
const longest_stall = 6  // rounds
const longest_lag = 3    // rounds
const block_count = 1000

// `settled` is where a vote should start. A stall holds it back, so that spans grow.
pub type Chain { faults: Faults, rng: Rng, settled: Round = 0, stalled_until: Round = 0 }

pub fn Chain.new(faults: Faults, take rng: Rng) -> Chain { Chain { faults, rng } }

pub fn Chain.begin_round(edit self, round: Round) {
  if round < @stalled_until { return }

  if happens(edit @rng, @faults.stalls) {
    @stalled_until = round + @rng.between(1, longest_stall)
  } else {
    @settled = max(round - usual_span, 0)
  }
}

// What one host is asked to vote for in a turn, in order. A fork either leaves the host on a branch
// that lags behind, or has it asked again for a rival block.
pub fn Chain.requests(edit self, turn: Turn) -> List<Vote> {
  block = @rng.below(block_count)
  vote = Vote { validator: turn.validator, start: @settled, end: turn.round, block }
  if not happens(edit @rng, @faults.forks) { return [vote] }

  if happens(edit @rng, 50) {
    [Vote { ..vote, start: max(@settled - @rng.between(1, longest_lag), 0) }]
  } else {
    [vote, Vote { ..vote, block: block + 1 }]
  }
}
