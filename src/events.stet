// What an observer of the simulation sees.
import ./calendar { Reward, Slot }
import ./history { Refusal }
import ./messages { HostId, Move, Node }
import ./turns { Turn }
import ./votes { Round, Validator, Vote }

pub type Miss = moving | refused(Refusal) | host_down | no_permit

// A row of the Moves table: a validator's permits go to another host from `first_round` on.
pub data MoveRow {
  validator: Validator,
  from: HostId,
  to: HostId,
  first_round: Round,
  move: Move?,  // The planned move. Without one the row is unplanned, and no history follows.
}

// Each duty ends in one `voted` or one `missed`.
pub type Event =
  | voted(host: HostId, vote: Vote, reward: Reward)
  | missed(turn: Turn, cause: Miss, reward: Reward)
  | refused(host: HostId, vote: Vote, reason: Refusal)
  | row_added(MoveRow)
  | history_arrived(Move)
  | maintenance_began(HostId)
  | maintenance_called_off(HostId)
  | crashed(Node)
  | restarted(node: Node, backup: Slot?)
  | message_lost(to: Node)

pub fn Miss.label(self) -> Str {
  match self {
    :moving => "stopped for a move"
    :refused(reason) => reason.label
    :host_down => "host down"
    :no_permit => "no permit"
  }
}
