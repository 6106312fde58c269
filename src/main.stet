// handover [OPTIONS]
//
// Runs one simulation, and prints its report.
import cli
import io
import ./audit
import ./options { Options }
import ./report { Report }
import ./simulation
import ./timeline

fn main() -> u8 {
  chosen = cli.read<Options>("handover") catch e { return cli.report(e) }
  scenario = chosen.scenario()
  var summary = Report(scenario.policy, scenario.validator_count)
  cast = simulation.run(scenario, (now, event) => {
    if chosen.trace { Console.print(timeline.line(now, event)) }
    summary.add(now, event)
  })

  Console.print(summary.text())

  vote_count = cast.size
  if audit.find_conflict(cast) is some((a, b)) {
    return io.report(
      1,
      "handover: validator {a.validator} cast conflicting votes, for rounds {a.end} and {b.end}",
    )
  }

  Console.print("Audit: no conflicts among {vote_count.with_noun("vote")}")
  0
}
