// Finds the pairs that are most to blame for a poor balance, one after another. Like the matching,
// it's given the farms, and never their later harvests.
import parallel
import ./balance { Standard }
import ./columns { Column }
import ./draw
import ./exact { Imbalance, Sums, Unit }
import ./farms { Farms, Pair }

// The first three are said of the enrolled farm.
pub type Mismatch = higher | lower | unusual | unusual_comparison

// `measurement` is a position in `Farms.measurement_names`.
pub data TrimReason { measurement: Size, mismatch: Mismatch }

pub fn TrimReason.text(self, farms: Farms) -> Text {
  name = farms.measurement_names[@measurement]
  match @mismatch {
    :higher => "higher {name} than its comparison"
    :lower => "lower {name} than its comparison"
    :unusual => "unusual {name}"
    :unusual_comparison => "unusual {name} in its comparison"
  }
}

// A farm that's called higher or lower than its comparison is so.
pub fn TrimReason.fits(self, farms: Farms, pair: Pair) -> Bool {
  own = farms.enrolled.measurements[@measurement].amount(pair.enrolled)
  compared = farms.outside.measurements[@measurement].amount(pair.outside)
  match @mismatch {
    :higher => own > compared
    :lower => own < compared
    :unusual | :unusual_comparison => true
  }
}

pub data Culprit { pair: Pair, reason: TrimReason }

// Pairs are numbered in the order of their enrolled farms' lots, so a tie goes to the highest
// number. A queue has the numbers in the reverse of the order that they'd be trimmed in.
type Queue { numbers: List<u32> }

fn Queue.of(size: Size, goes_later: fn(u32, u32) -> Bool) -> Queue {
  var numbers = List.filled_by(size, number => u32(number))
  numbers.sort_with(goes_later)
  Queue { numbers }
}

fn Queue.next(edit self, is_trimmed: [Bool]) -> Size {
  while is_trimmed[@numbers[@numbers.size - 1]] { _ = @numbers.pop() }
  @numbers[@numbers.size - 1]
}

// One group's amounts of a measurement, with an item for each pair. `sums` has only the kept ones.
type Side { amounts: List<F64>, sums: Sums, highest: Queue, lowest: Queue }

fn Side.of(take amounts: List<F64>, unit: Unit) -> Side {
  var sums = Sums.new()
  for amount in amounts { sums.add(unit.count(amount)) }
  highest = Queue.of(amounts.size, (a, b) => amounts[a] < amounts[b])
  lowest = Queue.of(amounts.size, (a, b) => amounts[a] > amounts[b])
  Side { amounts, sums, highest, lowest }
}

fn Side.furthest_from_mean(edit self, unit: Unit, is_trimmed: [Bool]) -> Size {
  (high, low) = (@highest.next(is_trimmed), @lowest.next(is_trimmed))
  above = @sums.deviation(unit.count(@amounts[high]))
  below = @sums.deviation(unit.count(@amounts[low]))
  match above.compare(below).sign() {
    1 => high
    -1 => low
    else => max(high, low)
  }
}

type Measurement {
  unit: Unit,
  enrolled: Side,
  outside: Side,
  highest_gap: Queue,
  lowest_gap: Queue,
}

fn Measurement.of(enrolled: Column, outside: Column, pairs: [Pair]) -> Measurement {
  own = pairs.map(pair => enrolled.amount(pair.enrolled))
  compared = pairs.map(pair => outside.amount(pair.outside))
  unit = Unit.of(own + compared)
  gaps = List.filled_by(pairs.size, number => {
    unit.count(own[number]).sub(unit.count(compared[number]))
  })

  Measurement {
    enrolled: Side.of(own, unit),
    outside: Side.of(compared, unit),
    highest_gap: Queue.of(pairs.size, (a, b) => gaps[a].compare(gaps[b]) < 0),
    lowest_gap: Queue.of(pairs.size, (a, b) => gaps[a].compare(gaps[b]) > 0),
    unit,
  }
}

fn Measurement.worst_pair(edit self, mismatch: Mismatch, is_trimmed: [Bool]) -> Size {
  match mismatch {
    :higher => @highest_gap.next(is_trimmed)
    :lower => @lowest_gap.next(is_trimmed)
    :unusual => @enrolled.furthest_from_mean(@unit, is_trimmed)
    :unusual_comparison => @outside.furthest_from_mean(@unit, is_trimmed)
  }
}

fn Measurement.remove(edit self, number: Size) {
  @enrolled.sums.remove(@unit.count(@enrolled.amounts[number]))
  @outside.sums.remove(@unit.count(@outside.amounts[number]))
}

// Says why the next pair has to go, or returns none if the goal is reached. Of tied measurements,
// it takes the first.
fn reason_to_trim(all: [Imbalance], goal: Standard) -> TrimReason? {
  var reason: TrimReason? = none, largest = goal.max_difference
  for measurement, imbalance in all {
    if imbalance.difference.abs() > largest {
      largest = imbalance.difference.abs()
      reason = TrimReason {
        measurement,
        mismatch: if imbalance.difference > 0.0 { :higher } else { :lower },
      }
    }
  }

  if reason is not none { return reason }

  var greatest = goal.max_variance_ratio
  for measurement, imbalance in all {
    if imbalance.ratio > greatest {
      greatest = imbalance.ratio
      mismatch: Mismatch = if imbalance.enrolled_varies_more {
        :unusual
      } else {
        :unusual_comparison
      }

      reason = TrimReason { measurement, mismatch }
    }
  }

  reason
}

// Returns the pairs that have to go, in their order, for the rest to reach the goal. It's none if
// that takes more than `most`, or leaves fewer than two.
pub fn culprits(farms: Farms, pairs: [Pair], goal: Standard, most: Size) -> List<Culprit>? {
  places = draw.places_across_districts(farms.enrolled)
  drawn = pairs.sorted_by(pair => places[pair.enrolled])
  var measurements = parallel.filled_by(farms.measurement_names.size, index => {
    Measurement.of(farms.enrolled.measurements[index], farms.outside.measurements[index], drawn)
  })

  var found = List<Culprit>(), is_trimmed = List.filled(drawn.size, false)
  while found.size <= most and drawn.size - found.size >= 2 {
    imbalances = measurements.map(each => Imbalance.of(each.enrolled.sums, each.outside.sums))
    reason = reason_to_trim(imbalances, goal) else return found

    number = measurements[reason.measurement].worst_pair(reason.mismatch, is_trimmed)
    is_trimmed[number] = true
    for edit measurement in measurements { measurement.remove(number) }
    found.push(Culprit { pair: drawn[number], reason })
  }

  none
}
