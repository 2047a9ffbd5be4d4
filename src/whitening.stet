// Turns measurements into uncorrelated coordinates with a variance of 1. The ordinary distance
// between two such points is the Mahalanobis distance between their farms, so the costly part of
// that formula is paid once for each farm, and not for each pair.
//
// A coordinate is a whole number of tiny ticks, and each step of a measurement adds the same number
// of them. So equal gaps between farms stay exactly equal, within the limits of `even_steps_of`.
import math
import parallel
import ./basis { Basis }
import ./columns { Column }
import ./counts { Counter }
import ./farms { Farms, Group }
import ./points { Points }

// Counting in ticks may put a distance out by this share of itself, and by this much more.
pub const most_relative_error = 1e-7
pub const most_absolute_error = 1e-10

// A step of a measurement moves a farm along an axis by `ticks` and `fraction` of a tick. The
// fraction is dropped for the first `even_steps` steps.
type Rate { ticks: Int, fraction: F64, even_steps: Int }

// `rates` has an item for each measurement up to the axis's own.
type Axis { rates: List<Rate>, origin: i128 = 0 }

inline fn Axis.ticks_to(self, counts: [Int]) -> i128 {
  var total = -@origin
  for nth, rate in @rates {
    total += i128(rate.ticks) * counts[nth]
    if counts[nth] > rate.even_steps {
      total += nearest_int(rate.fraction * F64(counts[nth] - rate.even_steps))
    }
  }

  total
}

inline fn nearest_int(number: F64) -> Int { number.round().to_int() else panic("it fits") }

// The least power of two that lets a float hold each coordinate exactly, and an Int each rate.
// `rates` has each measurement's move along each axis for one step, and `spans` its highest count.
fn tick_for(rates: [List<F64>], spans: [F64], farm_count: Size) -> F64 {
  steepest = rates.map(moves => moves.map(move => move.abs()).max() else 0.0)

  // No two of n farms are as far apart as the root of 2n.
  extent = min(math.dot(steepest, spans), (2.0 * F64(farm_count)).sqrt())
  bits = max((1.01 * extent).frexp().1 - 53, (steepest.max() else 0.0).frexp().1 - 62)
  F64(1).ldexp(bits)
}

// Returns the highest count up to which a rate's fraction can be dropped, if that puts a distance
// out by `error` for each step. It's the highest of all, unless the measurement has many digits or
// a wild value. The farms above it are placed to the nearest tick.
fn even_steps_of(counts: Column, span: F64, error: F64) -> Int {
  // Farms at a distance of 1 differ by a standard deviation at most.
  if error * counts.variance(counts.mean()).sqrt() <= most_relative_error {
    return nearest_int(span)
  }

  affordable = counts.amounts().filter(count => error * (count + 2.0) <= most_absolute_error)
  nearest_int(affordable.max() else 0.0)
}

// `redundant` names the measurements that are constant, or follow from the ones before them.
pub type Space {
  counters: List<Counter>,
  axes: List<Axis> = [],
  tick: F64 = 1.0,
  pub readonly redundant: List<Text>,
}

// A measurement of all the usable farms. `first` is the first one's count, and `span` the
// highest.
type Counted { counter: Counter, counts: Column, first: Int, span: F64 }

fn Counted.of(column: Column) -> Counted {
  var amounts = column.amounts()
  counter = Counter.of(amounts)
  first = amounts.first().map(amount => counter.count(amount)) else 0
  for edit amount in amounts { amount = F64(counter.count(amount)) }
  Counted { counter, counts: Column.of(amounts), first, span: amounts.max() else 0.0 }
}

// The variances and correlations are those of all the usable farms together.
pub fn Space.of(farms: Farms) -> Space {
  all = parallel.filled_by(farms.measurement_names.size, index => {
    Counted.of(farms.enrolled.measurements[index].followed_by(farms.outside.measurements[index]))
  })

  basis = Basis.of(all.map(counted => counted.counts))
  var redundant = List<Text>()
  for index, name in farms.measurement_names {
    if not basis.axes.has(index) { redundant.push(name) }
  }

  counters = all.map(counted => counted.counter)
  if basis.axes.is_empty() { return Space { counters, redundant } }

  rates = List.filled_by(all.size, column => basis.rates_of(column, all.size))
  tick = tick_for(rates, all.map(counted => counted.span), all[0].counts.size())

  // Each rate may be half a tick out, along each axis.
  error = 0.5 * tick * F64(basis.axes.size).pow(1.5)
  even_steps = parallel.map(all, counted => even_steps_of(counted.counts, counted.span, error))
  axes = List.filled_by(basis.axes.size, nth => {
    var axis = Axis {
      rates: List.filled_by(basis.axes[nth] + 1, column => {
        exact = rates[column][nth] / tick
        Rate {
          ticks: nearest_int(exact),
          fraction: exact - exact.round(),
          even_steps: even_steps[column],
        }
      }),
    }

    axis.origin = axis.ticks_to(all.map(counted => counted.first))
    axis
  })

  Space { counters, axes, tick, redundant }
}

// The points of these farms of the group. With no axes, they're all at one point.
pub fn Space.points_of(self, group: Group, farms: [u32]) -> Points {
  claim result.are_moderate() and result.count() == farms.size

  var axes = List.filled_by(max(@axes.size, 1), _ => List.filled(farms.size, 0.0))
  var counts = List.filled(@counters.size, 0)
  for point, farm in farms {
    for nth, counter in @counters {
      counts[nth] = counter.count(group.measurements[nth].amount(farm))
    }

    for nth, axis in @axes { axes[nth][point] = F64(Int(axis.ticks_to(counts))) * @tick }
  }

  found = Points { axes }
  if not found.check_moderate() { panic("a coordinate is far too large") }
  found
}
