// Helpers that run the real main on a simulated machine. The tests that use them are in runs/, a
// file for each subject.
import server/scenarios { CommandResult, run_command, write_file }

// Any call of `run_tool` has to be inside this.
pub fn with_tool(scene: fn()) { scenarios.run(main, autostart: false, scene) }

// `fleet` is the text of a file to pass to --fleet.
pub fn run_tool(arguments: Str, fleet: Str? = none) -> CommandResult {
  file = fleet else return run_command(arguments)
  write_file("fleet.txt", file)
  run_command("--fleet fleet.txt {arguments}")
}

pub fn expect_report(arguments: Str, stdout: Str, fleet: Str? = none) {
  with_tool(() => {
    expect run_tool(arguments, fleet) == CommandResult { stdout }
  })
}

pub fn expect_refusal(arguments: Str, message: Str, fleet: Str? = none) {
  with_tool(() => {
    result = run_tool(arguments, fleet)
    expect result.exit_code == 2 and result.stdout == "" and result.stderr.contains(message)
  })
}

// The words of each row in one of the report's tables.
pub fn rows_of(output: Str, title: Str) -> List<List<Text>> {
  part = output.split_text("\n\n").first_where(text => text.starts_with(title))
    else panic("the report has no such section")
  lines = part.lines()
  lines[min(2, lines.size)..].map(line => line.words().map(word => Text(word)))
}
