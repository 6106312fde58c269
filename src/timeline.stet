// Words each event for --trace.
import ./calendar { Slot }
import ./events { Event }
import ./messages { Node }
import ./report { time_text }
import ./votes { Vote }

pub fn line(now: Slot, event: Event) -> Text { "{time_text(now)} {describe(event)}" }

fn describe(event: Event) -> Text {
  match event {
    :voted(host, vote, _) => "host {host} casts {vote_text(vote)}"
    :refused(host, vote, reason) => "host {host} refuses {vote_text(vote)}: {reason.label}"
    :missed(turn, cause, reward) =>
      "validator {turn.validator} misses a duty worth {reward}: {cause.label()}"
    :reassigned(change) =>
      "validator {change.validator} belongs to host {change.to} from round {change.first_round}"
    :history_arrived(move) =>
      "host {move.to} gets validator {move.validator}'s history from host {move.from}"
    :maintenance_began(host) => "host {host} is switched off for maintenance"
    :crashed(node) => "{node_text(node)} crashes"
    :restarted(node, none) => "{node_text(node)} restarts"
    :restarted(node, some(backup)) =>
      "{node_text(node)} restarts from the backup of {time_text(backup)}"
    :message_lost(to) => "a message to {node_text(to)} is lost"
  }
}

fn vote_text(vote: Vote) -> Text {
  "validator {vote.validator}'s vote {vote.start}->{vote.end} for block {vote.block}"
}

fn node_text(node: Node) -> Text {
  match node {
    :host(host) => "host {host}"
    :coordinator => "the coordinator"
  }
}
