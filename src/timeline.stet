// Words each event for --trace.
import ./calendar { Slot }
import ./events { Event }
import ./messages { Node }
import ./names { Names }
import ./report { time_text }
import ./votes { Vote }

pub fn line(now: Slot, event: Event, names: Names) -> Text {
  time = time_text(now)
  match event {
    :voted(host, vote, _) => "{time} host {names.host(host)} casts {vote_text(vote, names)}"
    :refused(host, vote, reason) =>
      "{time} host {names.host(host)} refuses {vote_text(vote, names)}: {reason.label}"
    :missed(turn, cause, reward) => {
      validator = names.validator(turn.validator)
      "{time} validator {validator} misses a duty worth {reward}: {cause.label()}"
    }
    :row_added(row) => {
      validator = names.validator(row.validator)
      to = names.host(row.to)
      "{time} validator {validator} belongs to host {to} from round {row.first_round}"
    }
    :history_arrived(move) => {
      validator = names.validator(move.validator)
      from = names.host(move.from)
      "{time} host {names.host(move.to)} gets validator {validator}'s history from host {from}"
    }
    :maintenance_began(host) => "{time} host {names.host(host)} is switched off for maintenance"
    :maintenance_called_off(host) => "{time} host {names.host(host)}'s maintenance is called off"
    :crashed(node) => "{time} {node_text(node, names)} crashes"
    :restarted(node, none) => "{time} {node_text(node, names)} restarts"
    :restarted(node, some(backup)) =>
      "{time} {node_text(node, names)} restarts from the backup of {time_text(backup)}"
    :message_lost(to) => "{time} a message to {node_text(to, names)} is lost"
  }
}

fn vote_text(vote: Vote, names: Names) -> Text {
  validator = names.validator(vote.validator)
  "validator {validator}'s vote {vote.start}->{vote.end} for block {vote.block}"
}

fn node_text(node: Node, names: Names) -> Text {
  match node {
    :host(host) => "host {names.host(host)}"
    :coordinator => "the coordinator"
  }
}
