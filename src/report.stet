// Puts a study into words and tables.
import math
import printf
import unicode
import ./balance { Balance, Contrast, Standard }
import ./effect { Effect }
import ./farms { Farms }
import ./pairing { Limits }
import ./roll_call { Entry, RollCall }
import ./screening { Fault }
import ./study { Comparison, Finding, Study }
import ./survey { Survey }
import ./trimming

fn safe(text: Str) -> Text { printf.replace_control_chars(text) }

fn counted(count: Int, noun: Str) -> Text {
  "{count.with_commas()} {noun}{if count == 1 { "" } else { "s" }}"
}

// The officers choose the units, so this gives four significant digits at any scale.
fn places_for(scale: F64) -> Int {
  if scale == 0.0 { 0 } else { (3.0 - scale.log10().floor()).to_int_clamped(0, 100) }
}

fn fixed(number: F64, places: Int) -> Text {
  text = number.to_fixed(places)
  if text.to_float() == 0.0 { text.trim_prefix("-") } else { text }
}

fn signed(number: F64, places: Int) -> Text {
  text = fixed(number, places)
  if number > 0.0 and text.to_float() != 0.0 { "+{text}" } else { text }
}

// A row with a longer cell is laid out by itself, or every other row would be padded to match.
const longest_aligned_cell = 120

fn is_aligned(row: [Text]) -> Bool { row.all(cell => cell.size <= longest_aligned_cell) }

fn add_table(edit out: Text, rows: [List<Text>], alignments: [unicode.Align]) {
  aligned = unicode.format_table(rows.filter(row => is_aligned(row)), alignments)
  lines = aligned.lines()
  var next = 0
  for row in rows {
    if is_aligned(row) {
      out.add("  {lines[next]}\n")
      next += 1
    } else {
      out.add("  {unicode.format_table([row], alignments)}")
    }
  }
}

fn add_names(edit out: Text, label: Str, names: [Text]) {
  if not names.is_empty() { out.add("  {label}: {safe(names.join(", "))}\n") }
}

// The blanks come as they were first met, going by district and then by id, and the large amounts
// follow in the balance table's order. Each order was set with its own rule, and NOTES.md has both.
fn add_set_aside(edit out: Text, farms: Farms) {
  blanks = farms.set_aside_outside.keys().filter(fault => fault is :blank(_))
  large_amounts = farms.measurement_names.map(column => Fault.too_large(column))
  for fault in blanks + large_amounts {
    if farms.set_aside_outside.get(fault) is some(count) {
      out.add("  Set aside for {safe(fault.as_phrase())}: {counted(count, "outside farm")}\n")
    }
  }
}

fn add_farms(edit out: Text, given: Survey, found: Study) {
  farms = given.farms
  enrolled = farms.enrolled.size() + farms.set_aside_enrolled.size
  outside = farms.outside.size() + farms.set_aside_outside.values().sum()
  out.add(
    "Farms\n  {enrolled.with_commas()} enrolled, {outside.with_commas()} outside the program\n"
  )
  add_names(edit out, "Measured on", farms.measurement_names)
  add_names(edit out, "Constant or redundant", found.redundant_measurements)
  add_names(edit out, "Ignored columns", given.ignored_columns)
  add_set_aside(edit out, farms)
}

type Tally { enrolled: Int = 0, matched: Int = 0, used: Int = 0 }

// `distances` and `unrestricted` have an item for each pair, and `unmatched` is a table's rows.
type Summary {
  districts: List<Tally>,
  distances: List<F64> = [],
  unrestricted: List<F64> = [],
  unmatched: List<List<Text>> = [],
}

spec fn unmatched_before(roll: RollCall, number: Int) -> Int {
  range_list(0, number).count(earlier => not roll.is_matched(earlier))
}

fn unmatched_row(entry: Entry, farms: Farms) -> List<Text> {
  reason = entry.reason() else panic("it's unmatched")
  [entry.id_text(), farms.district_names[entry.district], reason]
}

fn Summary.of(roll: RollCall) -> Summary {
  // Each enrolled farm is counted as matched, or else has its own row in the list.
  claim result.distances.size + result.unmatched.size == roll.size()
  claim result.unmatched.size == unmatched_before(roll, roll.size())
  claim every number in 0..roll.size() {
    if not roll.is_matched(number) {
      result.unmatched.get(unmatched_before(roll, number))
        == unmatched_row(roll.entry(number), roll.farms)
    }
  }

  var summary = Summary { districts: List.filled(roll.farms.district_names.size, Tally {}) }
  var is_used = List.filled(roll.farms.outside.size(), false)
  for number in 0..roll.size() {
    invariant summary.distances.size + summary.unmatched.size == number
    invariant summary.unmatched.size == unmatched_before(roll, number)
    invariant every earlier in 0..number {
      if not roll.is_matched(earlier) {
        summary.unmatched.get(unmatched_before(roll, earlier))
          == unmatched_row(roll.entry(earlier), roll.farms)
      }
    }

    entry = roll.entry(number)
    edit tally = summary.districts[entry.district]
    tally.enrolled += 1
    if entry.comparison() is some(partner) {
      tally.matched += 1
      tally.used += Int(not is_used[partner.outside])
      is_used[partner.outside] = true
      summary.distances.push(partner.distance)
      if entry.nearest_anywhere is some(nearest) { summary.unrestricted.push(nearest.distance) }
    } else {
      summary.unmatched.push(unmatched_row(entry, roll.farms))
    }
  }

  summary
}

fn add_districts(edit out: Text, farms: Farms, tallies: [Tally]) {
  var rows: List<List<Text>> = [["district", "enrolled", "matched", "usable outside", "used"]]
  for district, tally in tallies {
    (start, end) = farms.outside.bounds_of(district)
    if tally.enrolled == 0 and start == end { continue }

    counts = [tally.enrolled, tally.matched, end - start, tally.used]
    rows.push([farms.district_names[district]] + counts.map(count => count.with_commas()))
  }

  add_table(edit out, rows, [:left, :right, :right, :right, :right])
}

fn add_matching(edit out: Text, roll: RollCall, summary: Summary, limits: Limits) {
  out.add("\nMatching (reuse limit {limits.reuse}, distance at most {limits.max_distance})\n")
  add_districts(edit out, roll.farms, summary.districts)
  distances = summary.distances
  out.add("  Matched {distances.size.with_commas()} of {counted(roll.size(), "enrolled farm")}.\n")
  furthest = distances.max() else return

  count = F64(distances.size)
  average = math.sum(distances) / count
  out.add(
    "  Pairs are {average.to_fixed(3)} apart on average, and {furthest.to_fixed(3)} at most.\n"
  )
  out.add("  With no districts or reuse limit, the average would be ")
  out.add("{(math.sum(summary.unrestricted) / count).to_fixed(3)}.\n")
}

fn add_unmatched(edit out: Text, rows: [List<Text>]) {
  out.add("\nUnmatched enrolled farms: {rows.size.with_commas()}\n")
  add_table(edit out, rows, [])
}

fn verdict(contrast: Contrast, standard: Standard) -> Str {
  match (contrast.has_close_means(standard), contrast.has_close_variances(standard)) {
    (true, true) => "alike"
    (false, true) => "means differ"
    (true, false) => "spreads differ"
    (false, false) => "both differ"
  }
}

fn add_contrasts(edit out: Text, found: Balance, standard: Standard) {
  var rows: List<List<Text>> = [["mean of", "enrolled", "outside", "difference", "variance ratio"]]
  for contrast in found.contrasts {
    places = places_for(max(contrast.enrolled_mean, contrast.outside_mean))
    rows.push([
      contrast.name,
      fixed(contrast.enrolled_mean, places),
      fixed(contrast.outside_mean, places),
      signed(contrast.difference, 3),
      fixed(contrast.variance_ratio, 3),
      verdict(contrast, standard),
    ])
  }

  add_table(edit out, rows, [:left, :right, :right, :right, :right])
}

fn add_balance(edit out: Text, title: Str, found: Balance?, standard: Standard) {
  out.add("\n{title}\n")
  match found {
    some(known) => add_contrasts(edit out, known, standard)
    none => out.add("  There are too few farms to judge.\n")
  }
}

fn add_standard(edit out: Text, found: Comparison, standard: Standard) {
  out.add("  The standard: means within {standard.max_difference} standard deviations, ")
  out.add("variances within a factor of {standard.max_variance_ratio}.\n")
  is_met = balance.is_met(found.after, standard)
  out.add("  The pairs {if is_met { "meet" } else { "don't meet" }} it.\n")
}

fn trimmed_row(entry: Entry, farms: Farms) -> List<Text>? {
  claim (result is none) == (entry.trimmed is none)
  claim if result is some(row) { row[0] == entry.id_text() }

  reason = try entry.trimmed
  [entry.id_text(), farms.district_names[entry.district], reason.text(farms)]
}

fn trimmed_rows(roll: RollCall) -> List<List<Text>> {
  // Each trimmed farm has its own row, in the usual order.
  claim result
    == range_list(0, roll.size()).filter_map(number => trimmed_row(roll.entry(number), roll.farms))

  var rows = List<List<Text>>()
  for number in 0..roll.size() {
    if trimmed_row(roll.entry(number), roll.farms) is some(row) { rows.push(row) }
  }

  rows
}

// Shows whom the estimate speaks for, among the usable farms.
fn add_average_farms(edit out: Text, roll: RollCall) {
  var kept = List<u32>(), trimmed = List<u32>(), unmatched = List<u32>()
  for farm in 0..roll.farms.enrolled.size() {
    entry = roll.entry(farm)
    if entry.trimmed is not none {
      trimmed.push(u32(farm))
    } else if entry.comparison() is not none {
      kept.push(u32(farm))
    } else {
      unmatched.push(u32(farm))
    }
  }

  groups = [kept, trimmed, unmatched]
  var rows: List<List<Text>> = [["", "kept", "trimmed", "unmatched"]]
  rows.push(["farms"] + groups.map(group => group.size.with_commas()))
  for index, column in roll.farms.enrolled.measurements {
    means =
      groups.map(group => if group.is_empty() { none } else { some(column.select(group).mean()) })
    places = places_for(means.filter_map(mean => mean).max() else panic("some pairs are kept"))
    cells = means.map(mean => mean.map(known => fixed(known, places)) else "-")
    rows.push([roll.farms.measurement_names[index]] + cells)
  }

  out.add("\nThe average enrolled farm\n")
  add_table(edit out, rows, [:left, :right, :right, :right])
}

fn add_trimming(
  edit out: Text,
  found: Comparison,
  roll: RollCall,
  pairs: Size,
  standard: Standard,
) {
  percent = found.trimming.percent
  if percent == 0 { return }

  goal = fixed(trimming.goal_for(standard).max_difference, 9).without_trailing_zeros()
  out.add("\nTrimming (at most {percent}% of the pairs, goal for means {goal})\n")
  if balance.is_met(found.after, standard) { return out.add("  None is needed.\n") }
  if found.trimming.reasons.is_empty() {
    allowed = counted(trimming.allowance(percent, pairs), "pair")
    return out.add("  Trimming up to {allowed} doesn't reach the goal, so all are kept.\n")
  }

  rows = trimmed_rows(roll)
  out.add("  Trimmed {rows.size.with_commas()} of {counted(pairs, "pair")}.\n")
  add_table(edit out, rows, [])
  add_balance(edit out, "Balance after trimming", found.kept, standard)
  out.add("  The kept pairs meet the standard.\n")
  add_average_farms(edit out, roll)
}

fn add_effect(edit out: Text, found: Effect, pairs: Int) {
  // Past a billionth of the harvests, any digits could be rounding error.
  finest_scale = 1e-6 * max(found.enrolled_mean, found.outside_mean)
  places = places_for(max(max(found.difference.abs(), found.standard_error), finest_scale))
  out.add("  Over {counted(pairs, "pair")}, enrolled farms averaged ")
  out.add("{fixed(found.enrolled_mean, places)} and their comparisons ")
  out.add("{fixed(found.outside_mean, places)}.\n")
  out.add(
    "  The pairs' remaining differences explain {signed(found.explained, places)} of that gap.\n"
  )
  out.add("  Estimated difference: {signed(found.difference, places)} ")
  out.add("(standard error {fixed(found.standard_error, places)})\n")
  out.add(
    "  95% confidence interval: {signed(found.low, places)} to {signed(found.high, places)}\n"
  )
}

fn add_left_out(edit out: Text, pairs: Int) {
  if pairs > 0 {
    out.add("  Left out for a blank harvest: {counted(pairs, "pair")}.\n")
  }
}

fn add_finding(edit out: Text, finding: Finding, kept_pairs: Int, standard: Standard) {
  match finding {
    :estimated(pairs, found) => {
      add_left_out(edit out, kept_pairs - pairs)
      add_effect(edit out, found, pairs)
    }
    :only_one_comparison | :too_few_pairs =>
      out.add("  No estimate: it needs harvested pairs with two different outside farms.\n")
    :groups_too_different => {
      out.add("  No estimate: the groups remain too different.\n")
      out.add("  A larger --trim or --reuse, or a smaller --max-distance, may bring them closer.\n")
    }
    :harvested_too_different(pairs, remaining) => {
      add_left_out(edit out, kept_pairs - pairs)
      out.add("  No estimate: the pairs that remain are too different.\n")
      add_contrasts(edit out, remaining, standard)
    }
  }
}

fn add_findings(
  edit out: Text,
  given: Survey,
  found: Comparison,
  kept_pairs: Int,
  standard: Standard,
) {
  if given.harvests.is_empty() { out.add("\nThere is no later_harvest column to compare.\n") }
  for index, harvest in given.harvests {
    out.add("\nDifference in {safe(harvest.name)}\n")
    add_finding(edit out, found.findings[index], kept_pairs, standard)
  }

  if found.findings.any(finding => finding is :estimated(_, _)) {
    which = if found.trimming.reasons.is_empty() { "matched" } else { "kept" }
    out.add("\nAn estimate is for the {which} farms, and allows only for what was measured.\n")
  }
}

pub fn text(
  given: Survey,
  found: Study,
  roll: RollCall,
  limits: Limits,
  standard: Standard,
) -> Text {
  var out = ""
  add_farms(edit out, given, found)
  summary = Summary.of(roll)
  add_matching(edit out, roll, summary, limits)
  add_unmatched(edit out, summary.unmatched)
  add_balance(edit out, "Balance before matching", found.comparison.before, standard)
  add_balance(edit out, "Balance after matching", found.comparison.after, standard)
  add_standard(edit out, found.comparison, standard)
  pairs = summary.distances.size
  add_trimming(edit out, found.comparison, roll, pairs, standard)
  add_findings(
    edit out,
    given,
    found.comparison,
    pairs - found.comparison.trimming.reasons.size,
    standard,
  )
  out
}

expect [0.0, 0.01234, 5.0, 512.0, 12345.0].map(scale => places_for(scale)) == [0, 5, 3, 1, 0]

expect [0.25, 0.0, -0.001, -0.25].map(number => signed(number, 2))
  == ["+0.25", "0.00", "0.00", "-0.25"]
