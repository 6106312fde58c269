// The report's missed deadlines.
import random
import server/scenarios
import /src/main { expect_report, rows_of, run_tool, with_tool }

test "each host that's switched off with validators on it is listed once, by deadline"
    with scenarios {
  arguments = "--calm --hosts 2 --validators 6 --rounds 28 --drain 1@11 --drain 0@4 --drain 0@4"
  stdout = """
    Moves: 0 planned, 3 unplanned
      validator  from  to  first round        gap  gap's reward  history arrived
      1             1   0           20  unplanned             -                -
      3             1   0           20  unplanned             -                -
      5             1   0           20  unplanned             -                -

    Missed deadlines: 2
      host  deadline  validators left
      0         12:0                3
      1         19:0                3

    Missed duties: 33 of 168, worth 402 of 2039
      cause              duties  reward
      host down              21     336
      uncertain history      12      66

    Refused votes: 12
      reason             votes
      uncertain history     12

    Faults: 0 crashes, 0 old backups restored, 0 messages lost

    Audit: no conflicts among 135 votes

    """

  expect_report(arguments, stdout)
}

test "a deadline is missed even with no downtime, and in the last round" with scenarios {
  arguments = "--calm --hosts 2 --validators 5 --rounds 12 --downtime 0 --drain 1@4 --drain 0@4"
  stdout = """
    Moves: 0 planned, 0 unplanned

    Missed deadlines: 2
      host  deadline  validators left
      0         12:0                3
      1         12:0                2

    Missed duties: 0 of 60, worth 0 of 1149

    Refused votes: 0

    Faults: 0 crashes, 0 old backups restored, 0 messages lost

    Audit: no conflicts among 60 votes

    """

  expect_report(arguments, stdout)
}

test "an unplanned move is in time if its first round is the deadline's, and no later"
    with scenarios {
  arguments = "--calm --validators 12 --rounds 12 --notice 2 --seed 3 --crash coordinator@5"
  stdout = """
    Moves: 1 planned, 2 unplanned
      validator  from  to  first round        gap  gap's reward  history arrived
      0             0   1            5    4:1-5:2             5              4:2
      4             0   2            6  unplanned             -                -
      8             0   3            8  unplanned             -                -

    Missed deadlines: 1
      host  deadline  validators left
      0          6:0                1

    Missed duties: 39 of 144, worth 195 of 1826
      cause               duties  reward
      uncertain history       25     116
      no permit               13      74
      stopped for a move       1       5

    Refused votes: 25
      reason             votes
      uncertain history     25

    Faults: 1 crash, 0 old backups restored, 0 messages lost

    Audit: no conflicts among 105 votes

    """

  expect_report(arguments, stdout)
}

test "a planned move is in time by its gap, though its first round is after the deadline"
    with scenarios {
  arguments = "--calm --validators 12 --rounds 12 --notice 3 --move-slots 4 --lanes 1"
    + " --seed 2 --crash coordinator@5"
  stdout = """
    Moves: 3 planned, 0 unplanned
      validator  from  to  first round      gap  gap's reward  history arrived
      0             0   1            6  5:4-5:7             0              5:5
      8             0   3            6  6:0-6:3             0              6:1
      4             0   2            8  6:4-6:7             0              6:5

    Missed deadlines: 0

    Missed duties: 39 of 144, worth 788 of 2499
      cause              duties  reward
      uncertain history      24     371
      no permit              15     417

    Refused votes: 24
      reason             votes
      uncertain history     24

    Faults: 1 crash, 0 old backups restored, 0 messages lost

    Audit: no conflicts among 105 votes

    """

  expect_report(arguments, stdout)
}

fn number_in(text: Str) -> Int { text.to_int() else panic("it's a number") }

// A time such as 5:3, as a number of slots.
fn slot_of(time: Str) -> Int {
  (round, some(slot)) = time.cut(':') else panic("a time has a colon")
  8 * number_in(round) + number_in(slot)
}

// Where the printed Moves table puts a validator in this slot.
fn plain_host_at(moves: [List<Text>], validator: Int, hosts: Int, slot: Int) -> Int {
  var host = validator % hosts
  for row in moves.filter(any_row => number_in(any_row[0]) == validator) {
    starts = if row[4] == "unplanned" { 8 * number_in(row[3]) } else { slot_of(row[4].cut('-').0) }
    if starts <= slot { host = number_in(row[2]) }
  }

  host
}

test "with any drains and faults, the missed deadlines are those that the moves leave" (seed: u64)
    with scenarios {
  set_time_limit(120s)

  var rng = random.new(seed)
  hosts = rng.between(2, 4)
  notice = rng.between(2, 6)
  drains = List.filled_by(rng.between(1, 6), _ => (rng.below(hosts), rng.below(21 - notice)))
  is_calm = rng.chance(0.3)
  arguments = "--seed {seed} --hosts {hosts} --validators 7 --rounds 20 --notice {notice}"
    + " --downtime {rng.below(4)} --move-slots {rng.between(1, 12)} --lanes {rng.between(1, 2)} "
    + drains.map(((host, round)) => "--drain {host}@{round}").join(" ")
    + if is_calm { " --calm" } else { " --crashes {rng.below(40)} --loss {rng.below(80)}" }

  with_tool(() => {
    result = run_tool(arguments)
    moves = rows_of(result.stdout, "Moves: ")
    var expected = List<List<Text>>()
    for round in 0..=20 {
      for host in 0..hosts {
        if not drains.has((host, round - notice)) { continue }

        places = List.filled_by(7, validator => plain_host_at(moves, validator, hosts, 8 * round))
        left = places.count(place => place == host)
        if left > 0 { expected.push(["{host}", "{round}:0", "{left}"]) }
      }
    }

    expect result.exit_code == 0
    expect result.stdout.contains("\n\nMissed deadlines: {expected.size}\n")
    expect rows_of(result.stdout, "Missed deadlines: ") == expected

    // With no crashes, a host that's down can only cost duties if it wasn't emptied.
    if is_calm and result.stdout.contains("host down") { expect not expected.is_empty() }
  })
}
