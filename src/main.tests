// How the command reads its file. These tests are here since some of them call main.stet's readers.
// Those of the command's other subjects are in end_to_end/.
import random
import system { FakeDisk }
import server/scenarios { CommandResult, run_command, write_file }
import ./audit { any_rows }
import ./samples { any_spaces, header, usual_standard, varied_lines }
import ./end_to_end/command { expect_pairs_and_report, refused, with_farms }
import ./end_to_end/surveys { small_report, small_survey }

type PieceSize = Int where 1 <= it <= 1000

// Quotes hand a piece to the CSV library, and a line break that a piece ends at has the whole file
// read again. The other spellings move the cuts, and change how a column is stored.
table Spelling | cell: Str {
  short        | "7"
  blank        | ""
  unknown      | "NA"
  precise      | "0.1234567891"
  huge         | "1e100"
  padded       | "                                        7"
  quoted       | "\"7\""
  broken       | "\"7\n\n\n\n\n\n\n\n\n\n\n\n\n\n\n\n\n\n\n\n\""
}

// Runs the study on these lines, and returns all that it says before it comes to the harvests.
fn matching_of(lines: [Text], piece_size: Size) -> Text {
  io.save("farms.csv", header + lines.join(""))
  given = read_survey("farms.csv", piece_size)
  limits = Limits { reuse: 2, max_distance: 1.0 }
  found = study.run(given, limits, usual_standard)
  roll = RollCall.of(given.farms, found)
  text = report.text(given, found, roll, limits, usual_standard).cut_text("Difference in").0
  "{text}{pairs_file.parts_of(roll, []).flatten().utf8_lossy()}{found.comparison.outcomes}"
}

fn any_blank_row(edit rng: random.Rng) -> Text {
  cells = List.filled_by(1 + rng.below(9), _ => match rng.below(4) {
    0 => "\"{any_spaces(edit rng)}\""
    1 => any_spaces(edit rng).replace("\r", "").replace("\n", "")
    else => ""
  })

  cells.join(",") + ["\n", "\r\n"][rng.below(2)]
}

test "bad input is refused" with scenarios {
  with_farms("farm\n", () => {
    expect run_command("farms.csv") == refused("there is no district column")
    expect run_command("x") == refused("\"x\": no such file or folder")
    write_file("short.csv", header + "a,East,yes,1\n")
    expect run_command("short.csv")
      == refused("a row has a different number of cells than the header, on line 2")
    expect run_command("farms.csv --reuse 0") == refused("--reuse must be at least 1 (see --help)")
    expect run_command("farms.csv --max-variance-ratio 0.5")
      == refused("--max-variance-ratio: must be 1 or more (see --help)")
  })
}

test "an id that's repeated with spaces around it is refused" with scenarios {
  lines = "E1,Tafo,yes,250,12,3,310\nC1,Tafo,no,252,12,3,262\n E1 ,Suhum,no,297,20,5,301\n"
  with_farms(header + lines, () => {
    expect run_command("farms.csv") == refused("line 4: farm E1 is also on line 2")
  })
}

test "damaged input is refused or reported on" (position: u16, new_byte: u8?) with scenarios {
  var input = copy small_survey.bytes
  index = Int(position) % input.size
  if new_byte is some(byte) { input[index] = byte } else { input.truncate(index) }
  with_farms("", () => {
    write_file("farms.csv", input)
    result = run_command("farms.csv")
    if result.stdout.is_empty() {
      expect result.exit_code == 2 and result.stderr.starts_with("farm-match: ")
    } else {
      is_done =
        result.stdout.contains("pairs meet it") and not result.stdout.contains("No estimate")
      expect result.exit_code == if is_done { 0 } else { 1 }
      expect result.stderr.is_empty() and not result.stdout.contains("NaN")
    }
  })
}

test "a spreadsheet's export is read, with its own order, spellings and line ends" with scenarios {
  lines = """
    Acreage,Officer,Enrolled,Farm,earlier_yield_kg,earlier_yield_bags,Tree Age,District,later_harvest
    3,Ama,TRUE,E1,256,4,0,Tafo,310
    5,Ama,1,E2,320,5,0,Tafo,355
    4,Kofi,Yes,E3,192,3,0,Tafo,243
    2,Kofi,true,E4,288,4.5,0,Tafo,338
    3.1,Ama,FALSE,C1,256,4,0,Tafo,262
    5,Ama,0,C2,320,5,0,Tafo,321
    3.8,Kofi,No,C3,192,3,0,Tafo,204
    2.2,Kofi,false,C4,288,4.5,0,Tafo,290
    6,Kofi,no,C5,128,2,0,Tafo,140

    """

  stdout = """
    Farms
      4 enrolled, 5 outside the program
      Measured on: earlier_yield_kg, earlier_yield_bags, tree_age, acreage
      Constant or redundant: earlier_yield_bags, tree_age
      Ignored columns: officer

    Matching (reuse limit 1, distance at most 2)
      district  enrolled  matched  usable outside  used
      Tafo             4        4               5     4
      Matched 4 of 4 enrolled farms.
      Pairs are 0.099 apart on average, and 0.158 at most.
      With no districts or reuse limit, the average would be 0.099.

    Unmatched enrolled farms: 0

    Balance before matching
      mean of             enrolled  outside  difference  variance ratio
      earlier_yield_kg       264.0    236.8      +0.407           0.503  means differ
      earlier_yield_bags     4.125    3.700      +0.407           0.503  means differ
      tree_age                   0        0       0.000           1.000  alike
      acreage                3.500    4.020      -0.371           0.734  means differ

    Balance after matching
      mean of             enrolled  outside  difference  variance ratio
      earlier_yield_kg       264.0    264.0       0.000           1.000  alike
      earlier_yield_bags     4.125    4.125       0.000           1.000  alike
      tree_age                   0        0       0.000           1.000  alike
      acreage                3.500    3.525      -0.020           1.194  alike
      The standard: means within 0.1 standard deviations, variances within a factor of 2.
      The pairs meet it.

    Difference in later_harvest
      Over 4 pairs, enrolled farms averaged 311.50 and their comparisons 269.25.
      The pairs' remaining differences explain -0.02 of that gap.
      Estimated difference: +42.27 (standard error 3.50)
      95% confidence interval: +31.12 to +53.41

    An estimate is for the matched farms, and allows only for what was measured.

    """

  with_farms("\u{feff}" + lines.replace("\n", "\r\n"), () => {
    expect run_command("farms.csv") == CommandResult { stdout }
  })
}

test "an odd space in a heading doesn't lose its column" with scenarios {
  headings = "farm,district,enrolled,Earlier_ yield 2022,Earlier\u{a0}yield 2023,"
    + "\"Earlier\r\nyield  2024\",tree_age,acreage,Later\tharvest\u{2003} 2026\n"
  lines = """
    E1,Tafo,yes,250,255,300,12,3,345
    E2,Tafo,yes,300,290,352,20,5,398
    E3,Tafo,yes,200,214,261,25,4,304
    E4,Tafo,yes,280,271,319,16,2,361
    C1,Tafo,no,252,254,251,12,3,260
    C2,Tafo,no,297,292,305,20,5,303
    C3,Tafo,no,201,212,209,25,4,211
    C4,Tafo,no,278,272,273,16,2,270
    C5,Tafo,no,120,140,330,30,1,290
    C6,Tafo,no,330,250,390,8,7,350
    C7,Tafo,no,180,260,150,22,6,190

    """

  stdout = """
    Farms
      4 enrolled, 7 outside the program
      Measured on: earlier_yield_2022, earlier_yield_2023, earlier_yield_2024, tree_age, acreage

    Matching (reuse limit 1, distance at most 9)
      district  enrolled  matched  usable outside  used
      Tafo             4        4               7     4
      Matched 4 of 4 enrolled farms.
      Pairs are 1.387 apart on average, and 1.663 at most.
      With no districts or reuse limit, the average would be 1.387.

    Unmatched enrolled farms: 0

    Balance before matching
      mean of             enrolled  outside  difference  variance ratio
      earlier_yield_2022     257.5    236.9      +0.342           0.350  both differ
      earlier_yield_2023     257.5    240.0      +0.414           0.413  both differ
      earlier_yield_2024     308.0    272.6      +0.570           0.230  both differ
      tree_age               18.25    19.00      -0.113           0.536  means differ
      acreage                3.500    4.000      -0.281           0.357  both differ

    Balance after matching
      mean of             enrolled  outside  difference  variance ratio
      earlier_yield_2022     257.5    257.0      +0.012           1.091  alike
      earlier_yield_2023     257.5    257.5       0.000           0.901  alike
      earlier_yield_2024     308.0    259.5      +1.238           0.888  means differ
      tree_age               18.25    18.25       0.000           1.000  alike
      acreage                3.500    3.500       0.000           1.000  alike
      The standard: means within 0.1 standard deviations, variances within a factor of 2.
      The pairs don't meet it.

    Difference in later_harvest_2026
      No estimate: the groups remain too different.
      A larger --trim or --reuse, or a smaller --max-distance, may bring them closer.

    """

  with_farms(headings + lines, () => {
    expect run_command("farms.csv --max-distance 9") == CommandResult { exit_code: 1, stdout }
  })
}

test "headings that differ only in their spaces are refused" with scenarios {
  headings = "farm,district,enrolled,earlier_yield_2024,Earlier\u{a0}yield 2024,tree_age,acreage\n"
  with_farms(headings + "E1,Tafo,yes,250,255,12,3\nC1,Tafo,no,252,254,12,3\n", () => {
    expect run_command("farms.csv") == refused("two columns have the same name, on line 1")
  })
}

test "NA is a blank district, but Na is a district and NA is an id" with scenarios {
  farms = """
    farm,district,enrolled,earlier_yield,tree_age,acreage,later_harvest
    E1,Tafo,yes,250,12,3,310
    E2,Tafo,yes,300,20,5,335
    E3,Na,yes,200,25,4,243
    E4,NA,yes,280,16,2,365
    E5, NA ,yes,220,NA,6,270
    C1,Tafo,no,252,12,3,262
    C2,Tafo,no,297,20,5,301
    NA,Na,no,201,25,4,204
    C4,NA,no,279,16,2,290
    C5,,no,223,9,6,215
    C6,Tafo,no,150,28,6,160
    C7,Tafo,no,310,10,1,305

    """

  pairs = """
    farm,district,comparison,distance,unmatched_reason,nearest_anywhere,nearest_district,nearest_distance
    E3,Na,NA,0.0254,,NA,Na,0.0254
    E1,Tafo,C1,0.0508,,C1,Tafo,0.0508
    E2,Tafo,C2,0.0762,,C2,Tafo,0.0762
    E4,,,,district is blank,,,
    E5,,,,district is blank,,,

    """

  stdout = """
    Farms
      5 enrolled, 7 outside the program
      Measured on: earlier_yield, tree_age, acreage
      Set aside for a blank district: 2 outside farms

    Matching (reuse limit 1, distance at most 2)
      district  enrolled  matched  usable outside  used
                       2        0               0     0
      Na               1        1               1     1
      Tafo             2        2               4     2
      Matched 3 of 5 enrolled farms.
      Pairs are 0.051 apart on average, and 0.076 at most.
      With no districts or reuse limit, the average would be 0.051.

    Unmatched enrolled farms: 2
      E4    district is blank
      E5    district is blank

    Balance before matching
      mean of        enrolled  outside  difference  variance ratio
      earlier_yield     250.0    242.0      +0.135           0.559  means differ
      tree_age          19.00    19.00       0.000           0.694  alike
      acreage           4.000    3.800      +0.130           0.270  both differ

    Balance after matching
      mean of        enrolled  outside  difference  variance ratio
      earlier_yield     250.0    250.0       0.000           1.084  alike
      tree_age          19.00    19.00       0.000           1.000  alike
      acreage           4.000    4.000       0.000           1.000  alike
      The standard: means within 0.1 standard deviations, variances within a factor of 2.
      The pairs meet it.

    Difference in later_harvest
      Over 3 pairs, enrolled farms averaged 296.00 and their comparisons 255.67.
      The pairs' remaining differences explain 0.00 of that gap.
      Estimated difference: +40.33 (standard error 5.46)
      95% confidence interval: +16.86 to +63.81

    An estimate is for the matched farms, and allows only for what was measured.

    """

  expect_pairs_and_report(farms, "", pairs, stdout)
}

test "NA is the same as a blank district or number, whichever reader it's sent to" (
  seed: Int,
  count: u8,
  piece_size: PieceSize,
) with Fs, Disk, FileInfo, FileControl = FakeDisk.new() {
  var rng = random.new(seed)
  lines = any_rows(edit rng, count / 4, 4).map(row => "{row.known()},")
  spellings = ["NA", " NA", "NA\t", "\u{a0}NA\u{3000}", "\"NA\""]
  respelled = lines.map(line => {
    cells: List<Text> =
      line.split(',').map(cell => if cell.is_empty() { spellings[rng.below(5)] } else { cell })
    cells.join(",") + "\n"
  })

  expected = matching_of(lines.map(line => "{line}\n"), usual_piece_size)
  expect matching_of(respelled, each(piece_size, usual_piece_size)) == expected
}

test "a blank row is skipped, however many cells it has and wherever it is" with scenarios {
  lines = [
    ",,,,,,",
    " ",
    "farm,district,enrolled,earlier_yield,tree_age,acreage,later_harvest",
    "E1,Tafo,yes,250,12,3,310",
    "\t",
    "E2,Tafo,yes,300,20,5,335",
    ",,",
    "E3,Tafo,yes,200,25,4,243",
    "C1,Tafo,no,252,12,3,262",
    "\u{a0},\"\", ,,,,,,,,",
    "C2,Tafo,no,297,20,5,301",
    "C3,Tafo,no,201,25,4,204",
    "C4,Tafo,no,150,28,6,160",
    "C5,Tafo,no,310,10,1,305",
    " ",
  ]

  stdout = """
    Farms
      3 enrolled, 5 outside the program
      Measured on: earlier_yield, tree_age, acreage

    Matching (reuse limit 1, distance at most 2)
      district  enrolled  matched  usable outside  used
      Tafo             3        3               5     3
      Matched 3 of 3 enrolled farms.
      Pairs are 0.051 apart on average, and 0.076 at most.
      With no districts or reuse limit, the average would be 0.051.

    Unmatched enrolled farms: 0

    Balance before matching
      mean of        enrolled  outside  difference  variance ratio
      earlier_yield     250.0    242.0      +0.135           0.559  means differ
      tree_age          19.00    19.00       0.000           0.694  alike
      acreage           4.000    3.800      +0.130           0.270  both differ

    Balance after matching
      mean of        enrolled  outside  difference  variance ratio
      earlier_yield     250.0    250.0       0.000           1.084  alike
      tree_age          19.00    19.00       0.000           1.000  alike
      acreage           4.000    4.000       0.000           1.000  alike
      The standard: means within 0.1 standard deviations, variances within a factor of 2.
      The pairs meet it.

    Difference in later_harvest
      Over 3 pairs, enrolled farms averaged 296.00 and their comparisons 255.67.
      The pairs' remaining differences explain 0.00 of that gap.
      Estimated difference: +40.33 (standard error 5.46)
      95% confidence interval: +16.86 to +63.81

    An estimate is for the matched farms, and allows only for what was measured.

    """

  with_farms(lines.join("\n"), () => {
    expect run_command("farms.csv") == CommandResult { stdout }
  })
}

test "a line number counts the blank rows" with scenarios {
  with_farms(",,,,,,\n" + header + "E1,Tafo,yes,250,12,3,310\n \n,,\nC1,Tafo,no\n", () => {
    expect run_command("farms.csv")
      == refused("a row has a different number of cells than the header, on line 6")
  })
}

test "blank rows change nothing but the line numbers, whichever reader they're sent to" (
  seed: Int,
  count: u8,
  piece_size: PieceSize,
) with Fs, Disk, FileInfo, FileControl = FakeDisk.new() {
  var rng = random.new(seed)
  var lines = any_rows(edit rng, count / 8, 4).map(row => "{row.known()},1\n")
  lines.insert(0, header)
  expected = survey.parse(lines.join(""))
  for _ in 0..=rng.below(6) {
    lines.insert(rng.below(lines.size + 1), any_blank_row(edit rng))
  }

  text = each("", "\u{feff}") + lines.join("")
  io.save("farms.csv", text)
  expect read_survey("farms.csv", piece_size) == expected

  // A row with anything in it is still read.
  (line, complaint) = each(
    (",,x", "a row has a different number of cells than the header, on line #"),
    (",,,,,,,x", "a row has a different number of cells than the header, on line #"),
    (",NA,,,,,", "line #: farm should be an id"),
  )
  io.save("farms.csv", text + line)
  message = complaint.replace("#", "{text.count("\n") + 1}")
  expect read_survey("farms.csv", piece_size) fails Failure { exit: :bad_input, message: found }
    and found == message
}

test "a file of several pieces is refused, or read, just as a small one is" with scenarios {
  set_time_limit(120s)
  lines = small_survey.lines()
  notes = "x".repeat(usual_piece_size / 4)
  large = lines[0] + ",\n" + lines[1..].map(line => "{line},{notes}\n").join("")
  with_farms(large, () => {
    expect run_command("farms.csv") == CommandResult { stdout: small_report }
    write_file("farms.csv", large.replace(notes, "\"{notes}\n\""))
    expect run_command("farms.csv") == CommandResult { stdout: small_report }
    write_file("farms.csv", large.replace("s,West", "a,West"))
    expect run_command("farms.csv") == refused("line 11: farm a is also on line 2")
    write_file("farms.csv", large.replace("s,West,no", "s,West,maybe"))
    expect run_command("farms.csv") == refused("line 11: enrolled should be yes or no")
  })
}

test "a harvest cell can decide which reader is used"
    with Fs, Disk, FileInfo, FileControl = FakeDisk.new() {
  spelling = each(Spelling.all)
  io.save("farms.csv", "{header}a,East,yes,1,2,3,{spelling.cell}\n")
  if spelling is :broken {
    expect read_in_pieces("farms.csv", 1) fails pieces.NotInPieces {}
  } else {
    expect read_in_pieces("farms.csv", 1) succeeds
  }
}

test "harvests change no pair, whichever reader they send the file to" (
  seed: Int,
  count: u8,
  piece_size: PieceSize,
  spellings: [Spelling; 2],
) with Fs, Disk, FileInfo, FileControl = FakeDisk.new() {
  var rng = random.new(seed)
  known = if rng.chance(0.5) {
    any_rows(edit rng, count, 4).map(row => row.known())
  } else {
    varied_lines(edit rng, count).map(line => "{line.cut_last(',').0}")
  }

  expected = matching_of(known.map(line => "{line},1\n"), usual_piece_size)
  var lines = known.map(line => "{line},{spellings[Int(rng.chance(0.1))].cell}\n")
  rng.shuffle(edit lines)
  expect matching_of(lines, piece_size) == expected
}
