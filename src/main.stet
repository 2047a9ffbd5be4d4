import cli
import cores
import file_details
import io
import parallel
import system
import ./balance { Standard }
import ./pairing { Limits, ReuseLimit }
import ./pairs_file
import ./pieces
import ./report
import ./roll_call { RollCall }
import ./study
import ./survey
import ./trimming { Percent }

type NotNegative = F64 where it >= 0.0, "must be 0 or more"
type Factor = F64 where it >= 1.0, "must be 1 or more"

// Pairs enrolled farms with similar farms outside the program, and compares their later harvests if
// the two groups are alike. FARMS is a CSV file with the columns farm, district, enrolled,
// earlier_yield..., tree_age, acreage and later_harvest...
data Options {
  file: cli.File,
  pairs: cli.File?,                   // save each enrolled farm's comparison or reason here, as CSV
  harvests: Bool,                     // put each pair's later harvests in the pairs file too
  reuse: ReuseLimit = 1,              // the most pairs that one outside farm may be in
  max_distance: NotNegative = 2.0,    // the greatest Mahalanobis distance in a pair
  max_difference: NotNegative = 0.1,  // the greatest gap between means, in standard deviations
  max_variance_ratio: Factor = 2.0,   // the greatest ratio between variances, either way
  trim: Percent = 0,                  // the greatest percentage of the pairs to trim for balance
} where not harvests or pairs is not none, "--harvests needs --pairs"

Options is cli.Cli { file as "FARMS" }

table Exit    | code: u8 {
  done        | 0
  withheld    | 1
  bad_input   | 2
  output_lost | 3
}

type Failure { exit: Exit, message: Text }

// A piece's text and cells fit in a core's own cache.
const usual_piece_size = 256 << 10

// Huge pages save time on a file this large, and would only cost memory on a small one.
const least_size_for_huge_pages = 16 << 20

fn read_in_pieces(path: Path, piece_size: Size) -> survey.Survey {
  stat = io.stat(path) else fail pieces.NotInPieces {}
  if stat.kind != :file or stat.size <= piece_size { fail pieces.NotInPieces {} }

  if stat.size >= least_size_for_huge_pages { cores.use_huge_pages() }
  file = io.open(path)
  (layout, rows) = file.fail_if_changed(() => pieces.parse(file, piece_size))
  survey.Survey.of(layout, rows)
}

fn read_survey(path: Path, piece_size: Size) -> survey.Survey {
  // Reading it whole gets past whatever stopped the pieces, or else finds the first mistake.
  read_in_pieces(path, piece_size) catch _ { read_whole(path) }
}

fn read_whole(path: Path) -> survey.Survey {
  text = io.read_text(path) catch e { fail Failure { exit: :bad_input, message: "{e}" } }
  survey.parse(text) catch problem {
    fail Failure { exit: :bad_input, message: problem.message() }
  }
}

// Under these names, or a link to one, the pairs are printed ahead of the report.
const standard_output_names = ["/dev/stdout", "/dev/fd/1", "/proc/self/fd/1"]

fn would_overwrite_report(path: Path) -> Bool {
  if standard_output_names.has(path.display()) { return false }

  file = io.stat(path) else return false
  output = io.stat("/dev/stdout") else return false
  if file.kind != :file or not file.is_same_file(output) { return false }

  // It's the report's own file, unless it's known to be a link to the stream.
  target = file_details.link_target(path) catch _ { return true }
  not standard_output_names.has(target.utf8_lossy())
}

fn save_pairs(path: Path, input: Path, parts: [List<u8>]) {
  {
    if io.is_same_file(path, input) {
      fail Failure { exit: :bad_input, message: "--pairs would overwrite the farms" }
    }

    if would_overwrite_report(path) {
      fail Failure { exit: :bad_input, message: "--pairs would overwrite the report" }
    }

    io.save_or_print(path, add => for part in parts { add(part) })
  } catch io.Error(e) {
    fail Failure { exit: :output_lost, message: "the pairs weren't saved: {e}" }
  }
}

fn run(options: Options) -> Exit {
  // An exit code of 0 or 1 comes only after the report is printed, to a file that wasn't replaced.
  claim if succeeds { io.write_stdout returned _ }
  claim before io.save_or_print(_, _) { would_overwrite_report returned false }

  limits = Limits { reuse: options.reuse, max_distance: options.max_distance }
  standard = Standard {
    max_difference: options.max_difference,
    max_variance_ratio: options.max_variance_ratio,
  }

  given = read_survey(options.file.path(), usual_piece_size)
  found = study.run(given, limits, standard, options.trim)
  roll = RollCall.of(given.farms, found)
  harvests = if options.harvests { given.harvests[..] } else { [] }
  (text, pairs) = parallel.both_complete(
    () => report.text(given, found, roll, limits, standard),
    () => if options.pairs is none { [] } else { pairs_file.parts_of(roll, harvests) },
  )

  if options.pairs is some(file) { save_pairs(file.path(), options.file.path(), pairs) }
  io.write_stdout(text) catch e {
    fail Failure { exit: :output_lost, message: "the report is incomplete: {e}" }
  }

  has_all_estimates = found.comparison.findings.all(finding => finding is :estimated(_, _))
  if found.comparison.kept_pairs_meet(standard) and has_all_estimates { :done } else { :withheld }
}

pub fn main() -> u8 {
  options = cli.read<Options>("farm-match") catch e { return cli.report(e) }
  exit = run(options) catch failure {
    return io.report(failure.exit.code, "farm-match: {system.unquoted_line(failure.message)}")
  }

  exit.code
}
