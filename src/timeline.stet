// Words each event for --trace.
import ./calendar { Slot }
import ./events { Event }
import ./messages { Node }
import ./names { Names }
import ./report { time_text }
import ./votes { Vote }

pub fn line(now: Slot, event: Event, names: Names) -> Text {
  "{time_text(now)} {describe(event, names)}"
}

fn describe(event: Event, names: Names) -> Text {
  match event {
    :voted(host, vote, _) => "host {names.host(host)} casts {vote_text(vote, names)}"
    :refused(host, vote, reason) =>
      "host {names.host(host)} refuses {vote_text(vote, names)}: {reason.label}"
    :missed(turn, cause, reward) =>
      "validator {names.validator(turn.validator)} misses a duty worth {reward}: {cause.label()}"
    :reassigned(change) => {
      validator = names.validator(change.validator)
      "validator {validator} belongs to host {names.host(change.to)} from round {change.first_round}"
    }
    :history_arrived(move) => {
      validator = names.validator(move.validator)
      from = names.host(move.from)
      "host {names.host(move.to)} gets validator {validator}'s history from host {from}"
    }
    :maintenance_began(host) => "host {names.host(host)} is switched off for maintenance"
    :crashed(node) => "{node_text(node, names)} crashes"
    :restarted(node, none) => "{node_text(node, names)} restarts"
    :restarted(node, some(backup)) =>
      "{node_text(node, names)} restarts from the backup of {time_text(backup)}"
    :message_lost(to) => "a message to {node_text(to, names)} is lost"
  }
}

fn vote_text(vote: Vote, names: Names) -> Text {
  validator = names.validator(vote.validator)
  "validator {validator}'s vote {vote.start}->{vote.end} for block {vote.block}"
}

fn node_text(node: Node, names: Names) -> Text {
  match node {
    :host(host) => "host {names.host(host)}"
    :coordinator => "the coordinator"
  }
}
