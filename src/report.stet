// Adds up a run's events, and writes the report.
import unicode
import ./calendar { Slot, round_of, slots_per_round }
import ./deadlines { missed_deadlines }
import ./events { Event, Miss, MoveRow }
import ./history { Refusal }
import ./loads { count_loads }
import ./messages { Move }
import ./names { Names }
import ./policies { Policy }

data Tally { duties: Int = 0, reward: Int = 0 }

pub type Report {
  policy: Policy,
  validator_count: Size,
  names: Names,
  move_rows: List<MoveRow> = [],
  arrivals: Map<Move, Slot> = Map(),
  done: Tally = Tally {},
  missed: Map<Miss, Tally> = Map(),
  refused: Map<Refusal, Int> = Map(),
  crashes: Int = 0,
  restores: Int = 0,
  lost_messages: Int = 0,
}

pub fn Report.new(policy: Policy, validator_count: Size, names: Names) -> Report {
  Report { policy, validator_count, names }
}

fn Tally.add(edit self, reward: Int) {
  @duties += 1
  @reward += reward
}

pub fn Report.add(edit self, now: Slot, event: Event) {
  match event {
    :voted(_, _, reward) => @done.add(reward)
    :missed(_, cause, reward) => @missed.get_or_insert(cause, Tally {}).add(reward)
    :refused(_, _, reason) => @refused.increment(reason)
    :row_added(row) => @move_rows.push(row)
    :history_arrived(move) => _ = @arrivals.get_or_insert(move, now)
    :crashed(_) => @crashes += 1
    :restarted(_, backup) => if backup is not none { @restores += 1 }
    :message_lost(_) => @lost_messages += 1
    :maintenance_began(_) | :maintenance_called_off(_) => {}
  }
}

pub fn Report.text(self) -> Text {
  sections = [
    @moves_section(),
    @deadlines_section(),
    @missed_section(),
    @refused_section(),
    @faults_line(),
  ].join("\n")

  if @names is :numbers { sections } else { "{@fleet_section()}\n{sections}" }
}

// A slot as ROUND:SLOT.
pub fn time_text(slot: Slot) -> Text { "{round_of(slot)}:{slot % slots_per_round}" }

// A title, and below it an indented table, if that has any rows. Its first column is of words.
fn section(title: Str, header: List<Text>, rows: List<List<Text>>) -> Text {
  var text = "{title}\n"
  if rows.is_empty() { return text }

  alignments =
    List<unicode.Align>.filled_by(header.size, at => if at == 0 { :left } else { :right })
  for line in unicode.format_table([header] + rows, alignments).lines() { text.add("  {line}\n") }
  text
}

fn Report.rows_in_order(self) -> List<MoveRow> {
  @move_rows.sorted_by(row => (row.first_round, row.validator))
}

fn Report.fleet_section(self) -> Text {
  var places = @policy.starting_hosts(@validator_count)
  at_start = count_loads(places, @policy.host_count, host => host)
  for row in @rows_in_order() { places[row.validator] = row.to }
  at_end = count_loads(places, @policy.host_count, host => host)

  duties = @done.duties + @missed.values().sum(tally => tally.duties)
  section(
    "Fleet: {@policy.calendar.given.size} of {duties} duties given",
    ["host", "capacity", "at start", "at end"],
    List<List<Text>>.filled_by(@policy.host_count, host => [
      @names.host(host),
      @policy.capacities[host].map(capacity => "{capacity}") else "-",
      "{at_start[host]}",
      "{at_end[host]}",
    ]),
  )
}

fn Report.moves_section(self) -> Text {
  planned = @move_rows.count(row => row.move is not none)
  section(
    "Moves: {planned} planned, {@move_rows.size - planned} unplanned",
    ["validator", "from", "to", "first round", "gap", "gap's reward", "history arrived"],
    @rows_in_order().map(row => @cells_of(row)),
  )
}

fn Report.cells_of(self, row: MoveRow) -> List<Text> {
  cells: List<Text> = [
    @names.validator(row.validator),
    @names.host(row.from),
    @names.host(row.to),
    "{row.first_round}",
  ]

  move = row.move else return cells + ["unplanned", "-", "-"]
  gap = "{time_text(move.gap.start)}-{time_text(move.gap.end - 1)}"
  arrival = @arrivals.get(move).map(slot => time_text(slot)) else "never"
  cells + [gap, "{move.gap.missed_reward}", arrival]
}

fn Report.deadlines_section(self) -> Text {
  listed = missed_deadlines(@policy, @validator_count, @rows_in_order())
  section(
    "Missed deadlines: {listed.size}",
    ["host", "deadline", "validators left"],
    listed.map(missed => [
      @names.host(missed.host),
      time_text(missed.deadline),
      "{missed.validators_left}",
    ]),
  )
}

fn Report.missed_section(self) -> Text {
  causes = @missed.entry_list().sorted_by(entry => -entry.value.duties)
  duties = causes.sum(entry => entry.value.duties)
  reward = causes.sum(entry => entry.value.reward)
  section(
    "Missed duties: {duties} of {duties + @done.duties}, worth {reward} of {reward + @done.reward}",
    ["cause", "duties", "reward"],
    causes.map(entry => [entry.key.label(), "{entry.value.duties}", "{entry.value.reward}"]),
  )
}

fn Report.refused_section(self) -> Text {
  reasons = @refused.entry_list().sorted_by(entry => -entry.value)
  section(
    "Refused votes: {reasons.sum(entry => entry.value)}",
    ["reason", "votes"],
    reasons.map(entry => [entry.key.label, "{entry.value}"]),
  )
}

fn Report.faults_line(self) -> Text {
  crashes = @crashes.with_noun("crash", "crashes")
  restores = @restores.with_noun("old backup")
  "Faults: {crashes}, {restores} restored, {@lost_messages.with_noun("message")} lost\n"
}
