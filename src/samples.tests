// Made-up data that several modules' tests use.
import random
import ./balance { Standard }
import ./columns { Column }
import ./farms { Farms, Group }
import ./ids { Ids }
import ./points { Hit, Points }
import ./pairing { Limits }
import ./rows { Rows }
import ./study { Study }
import ./survey { Survey }

// Coordinates are whole numbers below `spread`, so a small spread gives many ties.
pub fn grid_points(edit rng: random.Rng, count: Size, dimensions: Size, spread: Int) -> Points {
  Points {
    axes: List.filled_by(dimensions, _ => List.filled_by(count, _ => F64(rng.below(spread)))),
  }
}

// Each axis is even, lopsided, coarse, in two tight clumps, or so small that its squares underflow.
pub fn awkward_points(edit rng: random.Rng, count: Size, dimensions: Size) -> Points {
  axes = List.filled_by(dimensions, _ => {
    shape = rng.below(5)
    List.filled_by(count, _ => match shape {
      0 => rng.normal()
      1 => (3.0 * rng.normal()).exp()
      2 => 0.1 * F64(rng.below(4))
      3 => 50.0 * F64(rng.below(2)) + 1e-4 * rng.normal()
      else => 1e-22 * rng.normal()
    })
  })

  Points { axes }
}

pub fn between(points: Points, start: Size, end: Size) -> Points {
  Points { axes: points.axes.map(axis => copy axis[start..end]) }
}

// This rounds just as the program does.
pub fn squared_distance(first: [F64], second: [F64]) -> F32 {
  var sum = 0.0
  for axis, coordinate in first {
    gap = coordinate - second[axis]
    sum = gap.mul_add(gap, sum)
  }

  F32(sum)
}

pub fn plain_nearest(points: Points, query: [F64]) -> Hit? {
  var best: Hit? = none
  for index in 0..points.count() {
    distance = squared_distance(points.at(index), query)
    if best is some(hit) and hit.squared_distance <= distance { continue }
    best = Hit { index: u32(index), squared_distance: distance }
  }

  best
}

// Each farm is given as its district and its one measurement, in the order of the districts.
pub fn farms_with_acres(enrolled: [(Str, F64)], outside: [(Str, F64)]) -> Farms {
  var district_names = List<Text>()
  for (district, _) in enrolled + outside { district_names.push_unique(district) }
  district_names.sort()
  Farms {
    measurement_names: ["acreage"],
    district_names,
    enrolled: numbered_farms("e", enrolled, district_names),
    outside: numbered_farms("o", outside, district_names),
  }
}

fn numbered_farms(prefix: Str, rows: [(Str, F64)], district_names: [Text]) -> Group {
  Group {
    ids: numbered_ids(prefix, rows.size),
    starts: district_names.map(name => Size(rows.count(row => row.0 < name))) + [rows.size],
    measurements: [Column.of(rows.map(row => row.1))],
  }
}

pub fn ids_of(texts: [Text]) -> Ids {
  var ids = Ids.new()
  for text in texts { ids.push(text) }
  ids
}

pub fn numbered_ids(prefix: Str, count: Size) -> Ids {
  ids_of(List.filled_by(count, index => "{prefix}{index}"))
}

pub const usual_standard = Standard { max_difference: 0.1, max_variance_ratio: 2.0 }

// A study of farms that have no harvests.
pub fn study_of(farms: Farms, limits: Limits) -> Study {
  study.run(Survey { farms, harvests: [], ignored_columns: [] }, limits, usual_standard)
}

// None stands for a blank.
pub fn column_of(amounts: [F64?]) -> Column {
  Column.of(amounts.map(amount => amount else F64.nan()))
}

pub const header = "farm,district,enrolled,earlier_yield,tree_age,acreage,later_harvest\n"
pub const header_without_harvests = "farm,district,enrolled,earlier_yield,tree_age,acreage\n"

// `known` is a farm's line of CSV, up to its harvest.
pub data SampleFarm { known: Text, harvest: F64? }

// Better farms are likelier to enroll, and the lessons add 40 to a harvest. The measurements are
// coarse, so that there are ties.
pub fn sample_farms(edit rng: random.Rng, count: Size) -> List<SampleFarm> {
  List.filled_by(count, index => {
    grade = rng.below(8)
    is_enrolled = rng.chance(0.02 + 0.04 * F64(grade))
    district = ["East", "West"][rng.below(2)]
    earlier_yield = 300 + 50 * grade
    tree_age = 20 - grade + rng.below(2)
    SampleFarm {
      known: "f{index},{district},{is_enrolled},{earlier_yield},{tree_age},{1 + rng.below(3)}",
      harvest: F64(earlier_yield) + 20.0 * rng.normal() + if is_enrolled { 40.0 } else { 0.0 },
    }
  })
}

// Blanks some of the harvests, and makes the rest unrelated to their farms.
pub fn scramble_harvests(edit rng: random.Rng, edit sample: [SampleFarm]) {
  for edit farm in sample {
    farm.harvest = if rng.chance(0.3) { none } else { rng.float() }
  }
}

pub fn as_csv(sample: [SampleFarm]) -> Text {
  lines = sample.map(farm => "{farm.known},{farm.harvest.map(amount => "{amount}") else ""}\n")
  header + lines.join("")
}

fn one_of(edit rng: random.Rng, choices: [Str]) -> Text { choices[rng.below(choices.size)] }

// One or more of Unicode's spaces.
pub fn any_spaces(edit rng: random.Rng) -> Text {
  kinds = (
    " \t\n\u{b}\u{c}\r\u{85}\u{a0}\u{1680}\u{2000}\u{2001}\u{2002}\u{2003}\u{2004}\u{2005}"
      + "\u{2006}\u{2007}\u{2008}\u{2009}\u{200a}\u{2028}\u{2029}\u{202f}\u{205f}\u{3000}"
  ).char_list()
  List.filled_by(1 + rng.below(3), _ => "{kinds[rng.below(kinds.size)]}").join("")
}

fn any_amount(edit rng: random.Rng) -> Text {
  match rng.below(8) {
    0 => one_of(edit rng, [
      "", "NA", " 7 ", "+3", "1e3", "-0", ".5", "5.", "00.10", "123456789", "65535",
    ])
    1 => (F64(rng.below(10_000_000)) / 1000.0).to_fixed(rng.below(5))
    2 | 3 => (F64(rng.below(200)) / 10.0).to_fixed(1)
    else => "{rng.below(1000)}"
  }
}

// Lines to follow `header`, in all the spellings that are allowed without quotes.
pub fn varied_lines(edit rng: random.Rng, count: Size) -> List<Text> {
  List.filled_by(count, index => {
    id = one_of(edit rng, ["", "F", " F", "\u{a0}F", "GH-ASH-", "Ɛ"]) + "{index}"
    long = "a district whose name is too long "
    district = one_of(edit rng, [
      "East",
      "East ",
      "East\u{a0}",
      "West",
      "",
      " NA",
      "Na",
      "Ahafo Ano South-Éast",
      long[..32],
      long + "1",
      long + "2",
    ])
    enrolled = one_of(edit rng, ["yes", "no", "TRUE", "false", "1", "0", " No"])
    amounts = List.filled_by(4, _ => any_amount(edit rng)).join(",")
    "{id},{district},{enrolled},{amounts}{one_of(edit rng, ["\n", "\r\n"])}"
  })
}

// Shows all that was read, whichever way the columns are stored.
pub fn listed(rows: Rows) -> List<Text> {
  names = rows.district_names.keys()
  columns = (rows.measurements + rows.harvests).map(column => column.amounts())
  List.filled_by(rows.ids.size(), row => {
    amounts = columns.map(column => column[row])
    "{rows.ids.at(row)}|{names[rows.districts[row]]}|{rows.enrolled[row]}|{amounts}"
  })
}
