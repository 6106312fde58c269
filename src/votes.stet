// Votes, and what it means for two of them to conflict.

pub type Validator = Size
pub type Round = Size

// `block` stands for what is voted for. Two votes with the same span can differ in it.
pub data Vote { validator: Validator, start: Round, end: Round, block: Int } where start < end

// The spec's definition. The nodes never call it, since they keep no list of votes.
pub fn conflict(a: Vote, b: Vote) -> Bool {
  is_double = a.end == b.end and a != b
  a.validator == b.validator and (is_double or surrounds(a, b) or surrounds(b, a))
}

fn surrounds(outer: Vote, inner: Vote) -> Bool {
  outer.start < inner.start and inner.end < outer.end
}
