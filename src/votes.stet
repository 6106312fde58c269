// Votes, and what it means for two of them to conflict.

pub type Validator = Size
pub type Round = Size

// `block` stands for what is voted for. Two votes with the same span can differ in it.
pub data Vote { validator: Validator, start: Round, end: Round, block: Int } where start < end

// The spec's definition. The nodes never call it, since they keep no list of votes.
pub fn conflict(a: Vote, b: Vote) -> Bool {
  is_double = a.end == b.end and a != b
  a.validator == b.validator and (is_double or surrounds(a, b) or surrounds(b, a))
}

fn surrounds(outer: Vote, inner: Vote) -> Bool {
  outer.start < inner.start and inner.end < outer.end
}

// The latest round that any of the validator's votes starts in, or 0 if it has none.
pub spec fn latest_start(cast: [Vote], validator: Validator) -> Round {
  claim result == 0 or any vote in cast { vote.validator == validator and vote.start == result }

  last = cast.last() else return 0
  earlier = latest_start(cast[..cast.size - 1], validator)
  if last.validator == validator { max(earlier, last.start) } else { earlier }
}

pub spec fn is_harmless(vote: Vote, cast: [Vote]) -> Bool {
  every earlier in cast { not conflict(earlier, vote) }
}
