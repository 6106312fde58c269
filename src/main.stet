// handover [OPTIONS]
//
// Runs one simulation, and prints its report.
import cli
import io
import system
import ./audit
import ./fleet { Fleet }
import ./names { Names }
import ./options { Options }
import ./report { Report }
import ./simulation
import ./timeline

fn read_fleet(file: cli.File?) -> Fleet? { Fleet.parse(io.read((try file).path())) }

fn main() -> u8 {
  chosen = cli.read<Options>("handover") catch e { return cli.report(e) }
  own = read_fleet(chosen.fleet) catch e { return io.report(2, "handover: --fleet: {e}") }
  scenario = chosen.scenario(own) catch mistake {
    return cli.report(cli.invalid("handover", mistake.message))
  }

  names = own?.names() else Names.numbers
  var summary = Report(scenario.policy, scenario.validator_count, names)
  cast = simulation.run(scenario, (now, event) => {
    if chosen.trace { Console.print(timeline.line(now, event, names)) }
    summary.add(now, event)
  })

  Console.print(summary.text())

  vote_count = cast.size
  if audit.find_conflict(cast) is some((a, b)) {
    validator = system.unquoted_line(names.validator(a.validator))
    return io.report(
      1,
      "handover: validator {validator} cast conflicting votes, for rounds {a.end} and {b.end}",
    )
  }

  Console.print("Audit: no conflicts among {vote_count.with_noun("vote")}")
  0
}
