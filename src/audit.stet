// Checks the votes of a run as the chain would, without any of the nodes' rules.
import ./votes { Vote, conflict }

// In this order, if no neighbors conflict, then a validator's starts never go back as its ends go
// forward. So only neighbors need comparing.
pub fn find_conflict(take cast: List<Vote>) -> (Vote, Vote)? {
  cast.sort_by(vote => (vote.validator, vote.end))
  for index in 1..cast.size {
    if conflict(cast[index - 1], cast[index]) { return (cast[index - 1], cast[index]) }
  }

  none
}
