// Judges what the program wrote by the rows that it was given, as an officer with a calculator
// would. It uses none of the program's code.
import csv
import random
import sha256

// None stands for a blank.
pub data Row { id: Text, district: Text, is_enrolled: Bool, amounts: List<Int?> }

const measurements = ["earlier_yield", "tree_age", "acreage"]

// The measurements take up to `spread` values each, so a small one makes many farms the same. The
// ids are of several lengths, and their order as text isn't the order of the rows.
pub fn any_rows(edit rng: random.Rng, count: Size, spread: Int) -> List<Row> {
  enrolled_share = [0.2, 0.5, 0.8][rng.below(3)]
  districts = ["West", "West", "West", "West", "West", "East", "East", "east", ""]
  List.filled_by(count, number => {
    vigor = rng.below(spread)
    amounts = [300 + 50 * vigor, 9 + vigor + rng.below(spread), 1 + rng.below(spread)]
    Row {
      id: ["f", "F", "GH-ASH-0"][rng.below(3)] + "{number}",
      district: districts[rng.below(districts.size)],
      is_enrolled: rng.chance(enrolled_share),
      amounts: amounts.map(amount => if rng.chance(0.02) { none } else { some(amount) }),
    }
  })
}

// The row's line of CSV, up to its harvest.
pub fn Row.known(self) -> Text {
  cells = @amounts.map(amount => amount.map(number => "{number}") else "")
  "{@id},{@district},{if @is_enrolled { "yes" } else { "no" }},{cells.join(",")}"
}

fn Row.blank_column(self) -> Text? {
  if @district.is_empty() { return "district" }

  measurements[try @amounts.find_where(amount => amount is none)]
}

fn Row.amount(self, index: Int) -> Int { @amounts[index] else panic("it's complete") }

// The median of each measurement's amounts above 0, among the rows with no blank.
fn medians_of(rows: [Row]) -> List<Int?> {
  complete = rows.filter(row => row.blank_column() is none)
  List.filled_by(3, index => {
    amounts = complete.map(row => row.amount(index)).filter(amount => amount > 0).sorted()
    amounts.get(amounts.size / 2)
  })
}

// Says why the farm takes no part.
fn Row.fault(self, medians: [Int?]) -> Text? {
  if @blank_column() is some(column) { return "{column} is blank" }

  for index, name in measurements {
    if medians[index] is some(median) and @amount(index) > 10 * median {
      return "{name} is over ten times the median"
    }
  }

  none
}

fn usable_of(rows: [Row]) -> List<Row> {
  medians = medians_of(rows)
  rows.filter(row => row.fault(medians) is none)
}

// Puts zeros and codes for "unknown" in some cells, and in others an amount that's at ten times the
// median or just over.
pub fn add_codes(edit rng: random.Rng, edit rows: [Row]) {
  share = [0.02, 0.1, 0.4][rng.below(3)]
  for edit row in rows {
    for edit amount in row.amounts {
      if rng.chance(share) { amount = [0, 0, 99, 9999][rng.below(4)] }
    }
  }

  medians = medians_of(rows)
  for edit row in rows {
    for index, edit amount in row.amounts {
      median = medians[index] else continue
      if amount is some(known) and known > median and rng.chance(share) {
        amount = 10 * median + rng.below(2)
      }
    }
  }
}

fn Row.lot(self) -> [u8; 32] { sha256.sha256(@id) }

type Matrix = [[i128; 3]; 3]

fn cofactor(matrix: Matrix, i: Int, j: Int) -> i128 {
  (p, q, r, s) = ((i + 1) % 3, (i + 2) % 3, (j + 1) % 3, (j + 2) % 3)
  matrix[p][r] * matrix[q][s] - matrix[p][s] * matrix[q][r]
}

fn determinant(matrix: Matrix) -> i128 {
  var sum = i128(0)
  for j in 0..3 { sum += matrix[0][j] * cofactor(matrix, 0, j) }
  sum
}

// The inverse of the covariance matrix, as exact fractions with one denominator.
type Weights { numerators: Matrix, denominator: i128 }

// Leaves out any measurement that follows from the earlier ones.
fn Weights.of(rows: [Row]) -> Weights {
  var scatter: Matrix = [[1, 0, 0], [0, 1, 0], [0, 0, 1]], kept = List<Int>()
  sums = List.filled_by(3, i => rows.sum(row => row.amount(i)))
  for i in 0..3 {
    var wider = scatter
    for j in kept + [i] {
      wider[i][j] = rows.size * rows.sum(row => row.amount(i) * row.amount(j)) - sums[i] * sums[j]
      wider[j][i] = wider[i][j]
    }

    if determinant(wider) == 0 { continue }
    scatter = wider
    kept.push(i)
  }

  var numerators: Matrix = [[0; 3]; 3]
  for i in kept {
    for j in kept {
      numerators[i][j] = cofactor(scatter, i, j) * rows.size * (rows.size - 1)
    }
  }

  Weights { numerators, denominator: determinant(scatter) }
}

// The squared distance is exactly `numerator` over the weights' denominator.
type Pair { enrolled: Row, outside: Row, numerator: i128, distance: F64 }

fn Pair.of(enrolled: Row, outside: Row, weights: Weights) -> Pair {
  gaps = List.filled_by(3, i => enrolled.amount(i) - outside.amount(i))
  var numerator = i128(0)
  for i in 0..3 {
    for j in 0..3 { numerator += weights.numerators[i][j] * gaps[i] * gaps[j] }
  }

  Pair {
    enrolled,
    outside,
    numerator,
    distance: (F64(numerator) / F64(weights.denominator)).sqrt(),
  }
}

// Distances that differ by less than this share needn't be told apart.
const precision = 5e-7

// Pairs that are equally far apart on paper go by the draw. The outside farms are only in different
// districts when they compete to be the nearest anywhere.
fn Pair.is_surely_before(self, other: Pair) -> Bool {
  if @numerator == other.numerator {
    (@enrolled.lot(), @outside.district[..], @outside.lot())
      < (other.enrolled.lot(), other.outside.district[..], other.outside.lot())
  } else {
    @distance < other.distance * (1.0 - precision)
  }
}

// The distance from each usable enrolled farm to the nearest outside one in its district.
pub fn nearest_distances(rows: [Row]) -> List<F64> {
  usable = usable_of(rows)
  weights = Weights.of(usable)
  usable.filter(row => row.is_enrolled).filter_map(row => {
    nearby = usable.filter(other => not other.is_enrolled and other.district == row.district)
    nearby.map(other => Pair.of(row, other, weights).distance).min()
  })
}

// A group's amounts, added up in whole numbers.
pub data Totals { n: Int, sum: Int, scatter: Int }

pub fn Totals.of(amounts: [Int]) -> Totals {
  (n, sum) = (amounts.size, amounts.sum())
  Totals { n, sum, scatter: n * amounts.sum(amount => amount * amount) - sum * sum }
}

pub fn Totals.mean(self) -> F64 { F64(@sum) / F64(@n) }

pub fn Totals.variance(self) -> F64 { F64(@scatter) / F64(@n * (@n - 1)) }

fn totals_of(rows: [Row], index: Int) -> Totals {
  Totals.of(rows.filter_map(row => row.amounts[index]))
}

// A row of the pairs file.
type Line {
  farm: Text,
  district: Text,
  comparison: Text,
  distance: Text,
  reason: Text,
  nearest: Text,
  nearest_district: Text,
  nearest_distance: Text,
}

fn lines_of(pairs_file: Str) -> List<Line> {
  var reader = csv.named_reader(pairs_file, ','), lines = List<Line>()
  while reader.next() {
    [farm, district, comparison, distance, reason, nearest, nearest_district, nearest_distance] =
      List.filled_by<Text>(8, column => reader.row[column]) else panic("there are eight")
    lines.push(Line {
      farm,
      district,
      comparison,
      distance,
      reason,
      nearest,
      nearest_district,
      nearest_distance,
    })
  }

  lines
}

fn expect_printed(text: Str, places: Int, exact: F64) {
  expect text.to_float() is some(printed)
    and (printed - exact).abs() <= 0.5 / 10.0.powi(places) + precision * exact.abs()
}

// `made` holds the pairs that the program made.
type Audit { reuse: Int, max_distance: F64, made: List<Pair> }

// `nearby` pairs the line's farm with each outside farm in its district.
fn Audit.expect_outcome(self, line: Line, nearby: [Pair]) {
  own = @made.first_where(pair => pair.enrolled.id == line.farm)
  least = nearby.map(pair => pair.distance).min()
  if own is some(pair) {
    expect line.reason == "" and pair.outside.district == pair.enrolled.district
    expect pair.distance <= @max_distance * (1.0 + precision)
    expect @made.count(other => other.outside.id == pair.outside.id) <= @reuse
    expect_printed(line.distance, 4, pair.distance)
  } else if least is some(distance) {
    if line.reason.strip_prefix("the nearest in its district is too far (") is some(rest) {
      expect distance > @max_distance
      expect_printed(rest.trim_suffix(")"), 3, distance)
    } else {
      expect line.reason == "the close farms all reached the reuse limit"
      expect distance <= @max_distance * (1.0 + precision)
    }
  } else {
    expect line.reason == "its district has no usable outside farm"
  }

  // Each close farm that it would rather have had is full, of pairs that don't come later.
  for pair in nearby {
    if pair.distance > @max_distance { continue }
    if own is some(chosen) and not pair.is_surely_before(chosen) { continue }
    rivals = @made.filter(other => other.outside.id == pair.outside.id)
    expect rivals.size == @reuse and not rivals.any(rival => pair.is_surely_before(rival))
  }
}

fn expect_nearest(line: Line, anywhere: [Pair]) {
  if anywhere.is_empty() {
    expect line.nearest == ""
    return
  }

  named = anywhere.first_where(pair => pair.outside.id == line.nearest) else panic("no such farm")
  expect line.nearest_district == named.outside.district
  expect not anywhere.any(pair => pair.is_surely_before(named))
  expect_printed(line.nearest_distance, 4, named.distance)
}

fn expect_reported(report: Str, lines: [Line]) {
  unmatched = lines.filter(line => line.comparison == "")
  expect report.contains("Matched {lines.size - unmatched.size} of {lines.size} enrolled farm")
  (_, some(rest)) = report.cut_text("Unmatched enrolled farms: {unmatched.size}\n")
    else panic("the count of unmatched farms is wrong")
  listed = rest.cut_text("\nBalance before").0.lines().map(line => line.words().list().join(" "))
  expect listed == unmatched.map(line => {
    "{line.farm} {line.district} {line.reason}".words().list().join(" ")
  })
}

// The lines for blanks may come in any order, but the others follow them in the balance table's.
fn expect_counted(report: Str, rows: [Row]) {
  medians = medians_of(rows)
  faults = rows.filter(row => not row.is_enrolled).filter_map(row => row.fault(medians))
  var blanks = List<Text>(), large = List<Text>()
  for name in ["district"] + measurements[..] {
    add_count(edit blanks, "a blank {name}", faults.count(fault => fault == "{name} is blank"))
    count = faults.count(fault => fault == "{name} is over ten times the median")
    add_count(edit large, "{name} over ten times the median", count)
  }

  found: List<Text> =
    report.lines().filter(line => line.contains("Set aside")).map(line => "{line}")
  expect found.first_items(blanks.size).sorted() == blanks.sorted()
  expect found[blanks.size..] == large
  enrolled = rows.count(row => row.is_enrolled)
  expect report.contains("  {enrolled} enrolled, {rows.size - enrolled} outside the program\n")
}

fn add_count(edit lines: List<Text>, cause: Str, count: Int) {
  if count > 0 {
    lines.push("  Set aside for {cause}: {count.with_noun("outside farm", "outside farms")}")
  }
}

// Checks a balance table's figures, and returns whether the groups meet the usual standard. That's
// decided in whole numbers, which needs groups of one size.
fn expect_table(report: Str, title: Str, enrolled: [Row], outside: [Row]) -> Bool {
  lines = (report.cut_text("{title}\n").1 else panic("there's no such table")).lines()
  if min(enrolled.size, outside.size) < 2 {
    expect lines[0] == "  There are too few farms to judge."
    return false
  }

  var is_balanced = true
  for index, name in measurements {
    (a, b) = (totals_of(enrolled, index), totals_of(outside, index))
    cells = lines[1 + index].words().list()
    expect cells[0] == name

    // The larger mean gets four significant digits.
    places = 4 - "{max(a.sum / a.n, b.sum / b.n)}".size
    expect_printed(cells[1], places, a.mean())
    expect_printed(cells[2], places, b.mean())
    if b.scatter > 0 {
      spread = ((a.variance() + b.variance()) / 2.0).sqrt()
      expect_printed(cells[3], 3, (a.mean() - b.mean()) / spread)
      expect_printed(cells[4], 3, a.variance() / b.variance())
    }

    gap = a.sum - b.sum
    is_balanced = is_balanced
      and 200 * (a.n - 1) * gap * gap <= a.n * (a.scatter + b.scatter)
      and max(a.scatter, b.scatter) <= 2 * min(a.scatter, b.scatter)
  }

  is_balanced
}

// Every farm has to have a harvest.
fn expect_verdict(report: Str, made: [Pair]) {
  (enrolled, outside) = (made.map(pair => pair.enrolled), made.map(pair => pair.outside))
  is_balanced = expect_table(report, "Balance after matching", enrolled, outside)
  expect report.contains("The pairs meet it") == is_balanced
  has_two_comparisons = outside.any(row => row.id != outside[0].id)
  expect report.contains("Estimated difference") == (is_balanced and has_two_comparisons)
}

pub fn expect_sound(rows: [Row], reuse: Int, max_distance: F64, report: Str, pairs_file: Str) {
  lines = lines_of(pairs_file)
  enrolled = rows.filter(row => row.is_enrolled)
  medians = medians_of(rows)
  in_order =
    enrolled.sorted_by(row => (row.fault(medians) is not none, row.district[..], row.id[..]))
  expect lines.map(line => line.farm) == in_order.map(row => row.id)
  expect_reported(report, lines)
  expect_counted(report, rows)

  usable = usable_of(rows)
  (weights, outside) = (Weights.of(usable), usable.filter(row => not row.is_enrolled))
  by_id = Map.of(lines, line => (line.farm, line))
  made = enrolled.filter_map(row => {
    comparison = by_id[row.id].comparison
    if comparison == "" { return none }
    partner = outside.first_where(other => other.id == comparison) else panic("no such farm")
    Pair.of(row, partner, weights)
  })

  _ = expect_table(
    report,
    "Balance before matching",
    usable.filter(row => row.is_enrolled),
    outside,
  )
  expect_verdict(report, made)
  audit = Audit { reuse, max_distance, made }
  for row in enrolled {
    line = by_id[row.id]
    expect line.district == row.district
    if row.fault(medians) is some(fault) {
      expect line.reason == fault and line.comparison == "" and line.nearest == ""
    } else {
      anywhere = outside.map(other => Pair.of(row, other, weights))
      audit.expect_outcome(line, anywhere.filter(pair => pair.outside.district == row.district))
      expect_nearest(line, anywhere)
    }
  }
}
