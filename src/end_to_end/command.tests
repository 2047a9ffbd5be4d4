// Runs the real main on a simulated machine, for the tests in this folder and in main.tests.
import server/scenarios { CommandResult, read_file, run_command }
import ../main

pub fn with_farms(text: Str, scene: fn()) {
  scenarios.run(main.main, autostart: false, files: [("farms.csv", text)], scene)
}

pub fn refused(message: Str) -> CommandResult {
  CommandResult { exit_code: 2, stderr: "farm-match: {message}\n" }
}

// `pairs` has the rows of the pairs file, without its header.
pub data Run { exit_code: Int, pairs: List<Text>, report: Text }

pub fn run_with_pairs(options: Str = "") -> Run {
  result = run_command("farms.csv --pairs pairs.csv {options}")
  saved = read_file("pairs.csv") else panic("no pairs were saved")
  Run {
    exit_code: result.exit_code,
    pairs: saved.lines()[1..].map(line => "{line}"),
    report: result.stdout,
  }
}

pub fn expect_pairs_and_report(
  farms: Str,
  options: Str,
  pairs: Str,
  stdout: Str,
  exit_code: Int = 0,
) {
  with_farms(farms, () => {
    expect run_command("farms.csv {options} --pairs pairs.csv")
      == CommandResult { exit_code, stdout }
    expect read_file("pairs.csv") == pairs
  })
}
