// What the nodes send each other. Each message stays true for good, so it does no harm to get one
// late, twice or out of order.
import ./calendar { Slot }
import ./history { History }
import ./roster { Roster }
import ./turns { Turn }
import ./votes { Validator }

pub type HostId = Size
pub type Node = host(HostId) | coordinator

// Says that no host but this one may vote in this turn. It's never taken back. A paused turn falls
// in the gap of a move, so even this host sits it out.
pub data Permit { turn: Turn, host: HostId, is_paused: Bool = false }

// The validator is stopped from the slot `start` up to, but not including, `end`.
pub data Gap { start: Slot, end: Slot, missed_reward: Int }

pub data Move { validator: Validator, from: HostId, to: HostId, gap: Gap }

pub type Message =
  | orders(permits: List<Permit>, departures: List<Move>, roster: Roster)  // from the coordinator
  | handover(move: Move, history: History)  // from a validator's old host
  | receipt(move: Move)  // from its new host
  | reminder(roster: Roster)  // to the coordinator, from a host that has missed its latest plan

pub data Envelope { to: Node, message: Message }
