// A validator's compact voting history: three numbers, however many votes it has cast.
import ./votes { Round, Validator, Vote, conflict }

// Says that no vote ending in the rounds `first` to `last` started after `highest_start`. It says
// nothing of other rounds. So a history never becomes false, in an old backup or in a late message.
// It only covers less than a newer one.
//
// The default covers round 0, in which nobody votes.
pub data History { first: Round = 0, last: Round = 0, highest_start: Round = 0 } where first <= last

pub table Refusal | label: Str {
  uncertain       | "uncertain history"
  would_surround  | "would surround an earlier vote"
  second_vote     | "second vote for one round"
}

// Whether the history is true of these votes.
pub spec fn describes(history: History, validator: Validator, cast: [Vote]) -> Bool {
  every vote in cast {
    if vote.validator == validator and history.first <= vote.end <= history.last {
      vote.start <= history.highest_start
    }
  }
}

// Whether the history covers every round of the vote's span before the last, and no later round.
pub spec fn History.leads_up_to(self, vote: Vote) -> Bool {
  @first <= vote.start and @last == vote.end - 1
}

// Returns why this vote can't be cast, or none if it can.
pub fn History.refusal(self, vote: Vote) -> Refusal? {
  // A vote is allowed only if the history covers every round of its span before the last.
  claim if result is none { @first <= vote.start and @last == vote.end - 1 }

  // The next round's vote is allowed if it's covered, and starts no earlier than the others did.
  claim if @last == vote.end - 1 and max(@first, @highest_start) <= vote.start { result is none }

  if vote.end <= @last { return :second_vote }
  if vote.end - 1 > @last or vote.start < @first { return :uncertain }
  if vote.start < @highest_start { return :would_surround }
  none
}

// A vote that a true history allows conflicts with no vote of an earlier round.
pub proof fn allowed_vote_is_safe(history: History, vote: Vote, cast: [Vote]) {
  require describes(history, vote.validator, cast), history.refusal(vote) is none

  claim every earlier in cast {
    if earlier.end < vote.end { not conflict(earlier, vote) }
  }
}

// Returns the history after a later round in which the validator didn't vote.
pub fn History.with_silence(self, round: Round) -> History {
  require round > @last

  // Anything may have happened in rounds that were skipped, so the history starts again after them.
  History { ..self, first: if round - 1 == @last { @first } else { round }, last: round }
}

pub fn History.with_vote(self, vote: Vote) -> History {
  require @refusal(vote) is none

  History { first: @first, last: vote.end, highest_start: vote.start }
}

// Combines two histories of one validator. If there are rounds between them that neither covers,
// only the later one is of use.
pub fn History.merged(self, other: History) -> History {
  claim result.last == max(@last, other.last)

  // Nothing is lost from the later one, nor from the earlier one if the two touch.
  claim if @last <= other.last { result.first <= other.first }
  claim if other.last <= @last { result.first <= @first }
  claim if @first - 1 <= other.last and other.first - 1 <= @last {
    result.first == min(@first, other.first)
  }

  (earlier, later) = if @last <= other.last { (self, other) } else { (other, self) }
  if earlier.last < later.first - 1 { return later }

  History {
    first: min(earlier.first, later.first),
    last: later.last,
    highest_start: max(earlier.highest_start, later.highest_start),
  }
}

pub proof fn merging_keeps_the_truth(a: History, b: History, validator: Validator, cast: [Vote]) {
  require describes(a, validator, cast), describes(b, validator, cast)

  claim describes(a.merged(b), validator, cast)
}
