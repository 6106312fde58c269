// Runs a scenario, and picks out the events that a test asks about. To look at the nodes as it
// runs, use `each_slot` or `cluster_at`, from src/simulation.tests.
import /src/calendar { Reward, Slot }
import /src/events { Event, Miss, MoveRow }
import /src/messages { Move }
import /src/simulation { Scenario, run }
import /src/turns { Turn }
import /src/votes { Round, Validator }

pub data MissedDuty { turn: Turn, cause: Miss, reward: Reward }

pub fn timed_events(scenario: Scenario) -> List<(Slot, Event)> {
  var events = List<(Slot, Event)>()
  _ = run(scenario, (now, event) => events.push((now, event)))
  events
}

pub fn events_of(scenario: Scenario) -> List<Event> {
  timed_events(scenario).map(((_, event)) => event)
}

pub fn move_rows(events: [Event]) -> List<MoveRow> {
  events.filter_map(event => if event is :row_added(row) { row } else { none })
}

// The moves whose history reached the new host.
pub fn histories(events: [Event]) -> Set<Move> {
  Set.of(events.filter_map(event => if event is :history_arrived(move) { move } else { none }))
}

pub fn misses(events: [Event]) -> List<MissedDuty> {
  events.filter_map(event => {
    :missed(turn, cause, reward) = event else return none
    MissedDuty { turn, cause, reward }
  })
}

// Each round in which the validator missed its duty, and why.
pub fn rounds_missed(events: [Event], validator: Validator) -> List<(Round, Miss)> {
  own = misses(events).filter(miss => miss.turn.validator == validator)
  own.map(miss => (miss.turn.round, miss.cause))
}
