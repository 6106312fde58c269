// Works out the rows of the Moves table from the coordinator's plans and permits. No node has this.
//
// A plan holds only each validator's latest move, and several can go by between two of its permits.
// So the earlier ones are kept here until the next permit.
import ./calendar { Calendar, Slot, round_of }
import ./events { MoveRow }
import ./messages { HostId, Move, Permit }
import ./plan { Plan }
import ./turns { Turn }
import ./votes { Round, Validator }

// A move that was over, and the slot in which the validator's next one took its place in the plan.
data Replaced { move: Move, slot: Slot }

// A validator's rows so far lead to the host of its latest permit. Until it has had one, the round
// is 0, and the host is where it starts.
data LatestPermit { round: Round = 0, host: HostId }

pub type MoveLog {
  latest_permits: List<LatestPermit>,                // One for each validator.
  replaced: Map<Validator, List<Replaced>> = Map(),  // Since that permit, in order.
}

pub fn MoveLog.new(starting_hosts: [HostId]) -> MoveLog {
  MoveLog { latest_permits: starting_hosts.map(host => LatestPermit { host }) }
}

// The coordinator has just made the plan `after` from the plan `before`.
pub fn MoveLog.note_plan(edit self, before: Plan, after: Plan, now: Slot) {
  // A restore has forgotten whatever was decided since the date of `before`.
  for _, edit earlier in @replaced { earlier.retain(entry => entry.slot < before.as_of) }

  // In most slots nothing has changed, which is quicker to see than what has.
  if before.placements == after.placements { return }

  // A move that leaves the plan before it's over was dropped.
  for validator, placement in before.placements {
    if placement.move is some(move)
        and move.gap.end <= now
        and after.placements[validator].move != move {
      @replaced.get_or_insert(validator, []).push(Replaced { move, slot: now })
    }
  }
}

// Returns the rows that begin with this permit. `latest` is the validator's move in the plan.
pub fn MoveLog.note_permit(
  edit self,
  permit: Permit,
  latest: Move?,
  calendar: Calendar,
) -> List<MoveRow> {
  Turn { validator, round } = permit.turn
  previous = replace(edit @latest_permits[validator], LatestPermit { round, host: permit.host })

  var moves = List<Move>()
  for entry in @replaced.swap_remove(validator) else [] {
    if begins_between(entry.move, previous.round, round, calendar) { moves.push(entry.move) }
  }

  if latest is some(move) and begins_between(move, previous.round, round, calendar) {
    moves.push(move)
  }

  rows_through(moves, previous.host, permit)
}

// A move only has a row at the first permit from its gap's start on. If a restore brings it back
// after that, its gap has gone by and its history is out of date.
fn begins_between(move: Move, previous: Round, round: Round, calendar: Calendar) -> Bool {
  not has_begun_by(move, previous, calendar) and has_begun_by(move, round, calendar)
}

// Whether the move's gap starts no later than its validator's duty in this round.
fn has_begun_by(move: Move, round: Round, calendar: Calendar) -> Bool {
  if round != round_of(move.gap.start) { return round > round_of(move.gap.start) }
  round >= 1 and move.gap.start <= calendar.duty(move.validator, round).slot
}

// A row for each move, and an unplanned one wherever those leave a step out.
fn rows_through(moves: [Move], from: HostId, permit: Permit) -> List<MoveRow> {
  claim are_joined(from, result) and last_host(from, result) == permit.host
  claim every move in moves {
    any row in result {
      row.move == move and row.from == move.from and row.to == move.to
    }
  }

  var rows = List<MoveRow>(), host = from
  for move in moves {
    if host != move.from { rows.push(row_of(permit, host, move.from, none)) }
    rows.push(row_of(permit, move.from, move.to, move))
    host = move.to
  }

  if host != permit.host { rows.push(row_of(permit, host, permit.host, none)) }
  rows
}

fn row_of(permit: Permit, from: HostId, to: HostId, move: Move?) -> MoveRow {
  MoveRow { validator: permit.turn.validator, from, to, first_round: permit.turn.round, move }
}

// Whether each row leaves the host that the ones before it lead to.
spec fn are_joined(from: HostId, rows: [MoveRow]) -> Bool {
  every at, row in rows { row.from == last_host(from, rows[..at]) }
}

spec fn last_host(from: HostId, rows: [MoveRow]) -> HostId { rows.last()?.to else from }
