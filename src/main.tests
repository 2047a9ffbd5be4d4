// These tests run the real main on a simulated machine.
import server/scenarios { CommandResult, run_command }

const header = "farm,district,enrolled,earlier_yield,tree_age,acreage,later_harvest\n"

fn with_farms(text: Str, scene: fn()) {
  scenarios.run(main, autostart: false, files: [("farms.csv", text)], scene)
}

fn refused(message: Str) -> CommandResult {
  CommandResult { exit_code: 2, stderr: "farm-match: {message}\n" }
}

test "counts the farms" with scenarios {
  with_farms(header + "a,East,yes,1,2,3,4\n", () => {
    expect run_command("farms.csv") == CommandResult { stdout: "1 enrolled, 0 outside\n" }
  })
}

test "bad input is refused" with scenarios {
  with_farms("farm\n", () => {
    expect run_command("farms.csv") == refused("there is no district column")
    expect run_command("x") == refused("\"x\": no such file or folder")
    expect run_command("-", input: header + "a,East,yes,1\n")
      == refused("a row has a different number of cells than the header, on line 2")
  })
}
