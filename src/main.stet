import cli
import io
import system
import ./survey

// Pairs enrolled farms with similar farms outside the program.
data Options { file: cli.FileOrDash }

Options is cli.Cli { file as "FARMS" }

table Exit    | code: u8 {
  done        | 0
  bad_input   | 2
  output_lost | 3
}

type Failure { exit: Exit, message: Text }

fn read_survey(file: cli.FileOrDash) -> survey.Survey {
  bytes = io.reader_or_stdin(file.path()).read_all() catch e {
    fail Failure { exit: :bad_input, message: "{e}" }
  }

  text = bytes.utf8() else fail Failure { exit: :bad_input, message: "the file isn't UTF-8 text" }
  survey.parse(text) catch problem {
    fail Failure { exit: :bad_input, message: problem.message() }
  }
}

fn run(options: Options) -> Exit {
  farms = read_survey(options.file).farms
  io.write_stdout("{farms.enrolled.size} enrolled, {farms.outside.size} outside\n") catch e {
    fail Failure { exit: :output_lost, message: "the report is incomplete: {e}" }
  }

  :done
}

fn main() -> u8 {
  options = cli.read<Options>("farm-match") catch e { return cli.report(e) }
  exit = run(options) catch failure {
    return io.report(failure.exit.code, "farm-match: {system.unquoted_line(failure.message)}")
  }

  exit.code
}
