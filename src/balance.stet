// Says how alike two groups of farms are.
import parallel
import ./columns { Column }
import ./farms { Farms, Pair }

// `max_variance_ratio` applies in both directions.
pub data Standard { max_difference: F64, max_variance_ratio: F64 }

// `difference` is the gap between the means, in standard deviations. Both it and `variance_ratio`
// are enrolled against outside.
pub data Contrast {
  name: Text,
  enrolled_mean: F64,
  outside_mean: F64,
  difference: F64,
  variance_ratio: F64,
}

pub data Balance { contrasts: List<Contrast> }

// Drops the places past the ninth, which are rounding error. Left in, they could push a figure
// that's exactly at a limit past it.
pub fn to_nine_places(figure: F64) -> F64 {
  claim if figure.abs() <= 1e40 { (result - figure).abs() <= 5.1e-10 + 1e-15 * figure.abs() }

  if figure.abs() < 1e6 { (figure * 1e9).round() / 1e9 } else { figure }
}

// The limit applies both ways, so it's the larger variance over the smaller that's rounded.
fn ratio_of(first: F64, second: F64) -> F64 {
  claim if 1e-18 <= first <= 1e18 and 1e-18 <= second <= 1e18 { is_about(result, first / second) }

  if first >= second {
    to_nine_places(first / second)
  } else {
    1.0 / to_nine_places(second / first)
  }
}

type Moments { mean: F64, variance: F64 }

fn Moments.of(column: Column) -> Moments {
  mean = column.mean()
  Moments { mean, variance: column.variance(mean) }
}

// The prover can only follow the rounding of numbers that are neither huge nor tiny.
spec fn Moments.is_ordinary(self) -> Bool { 0.0 <= @mean <= 1e12 and 1e-18 <= @variance <= 1e18 }

spec fn is_about(figure: F64, exact: F64) -> Bool {
  (figure - exact).abs() <= 1e-9 + 1e-9 * exact.abs()
}

// The standard deviation comes from just these two groups. If it came from all the farms, one wild
// value in a farm that was never matched could make any gap look small.
fn Contrast.of(name: Str, enrolled: Moments, outside: Moments) -> Contrast {
  claim result.name == name
  claim identical((result.enrolled_mean, result.outside_mean), (enrolled.mean, outside.mean))

  // The figures are the textbook's, to nine places.
  claim if enrolled.is_ordinary() and outside.is_ordinary() {
    is_about(
      result.difference,
      (enrolled.mean - outside.mean) / ((enrolled.variance + outside.variance) / 2.0).sqrt(),
    )
  }

  claim if enrolled.is_ordinary() and outside.is_ordinary() {
    is_about(result.variance_ratio, enrolled.variance / outside.variance)
  }

  spread = ((enrolled.variance + outside.variance) / 2.0).sqrt()

  // Groups with no spread are alike if they're equal, and otherwise infinitely far apart.
  gap = enrolled.mean - outside.mean
  Contrast {
    name,
    enrolled_mean: enrolled.mean,
    outside_mean: outside.mean,
    difference: if gap == 0.0 { 0.0 } else { to_nine_places(gap / spread) },
    variance_ratio: if spread == 0.0 { 1.0 } else { ratio_of(enrolled.variance, outside.variance) },
  }
}

fn contrast(name: Str, enrolled: Column, outside: Column) -> Contrast {
  Contrast.of(name, Moments.of(enrolled), Moments.of(outside))
}

// Gives `contrast_in` each measurement's name and its two whole columns, on all cores. Returns none
// if the smaller group is too small to have a variance.
inline fn compare_by(
  farms: Farms,
  smaller_size: Size,
  contrast_in: pure fn(Str, Column, Column) -> Contrast,
) -> Balance? {
  if smaller_size < 2 { return none }

  contrasts = parallel.filled_by(
    farms.measurement_names.size,
    index => contrast_in(
      farms.measurement_names[index],
      farms.enrolled.measurements[index],
      farms.outside.measurements[index],
    ),
  )

  Balance { contrasts }
}

// Compares the farms at these positions. One that's listed twice counts twice.
pub fn compare(farms: Farms, enrolled: [u32], outside: [u32]) -> Balance? {
  claim (result is none) == (enrolled.size < 2 or outside.size < 2)

  // No measurement is left out, and each is judged by its own values for just these farms.
  claim if result is some(found) { found.contrasts.size == farms.measurement_names.size }
  claim if result is some(found) {
    every index, name in farms.measurement_names {
      identical(
        found.contrasts[index],
        contrast(
          name,
          farms.enrolled.measurements[index].select(enrolled),
          farms.outside.measurements[index].select(outside),
        ),
      )
    }
  }

  compare_by(farms, min(enrolled.size, outside.size), (name, of_enrolled, of_outside) => {
    contrast(name, of_enrolled.select(enrolled), of_outside.select(outside))
  })
}

pub fn balance_of(farms: Farms, pairs: [Pair]) -> Balance? {
  compare(farms, pairs.map(pair => pair.enrolled), pairs.map(pair => pair.outside))
}

pub fn compare_all(farms: Farms) -> Balance? {
  compare_by(farms, min(farms.enrolled.size(), farms.outside.size()), contrast)
}

pub fn Contrast.has_close_means(self, standard: Standard) -> Bool {
  @difference.abs() <= standard.max_difference
}

pub fn Contrast.has_close_variances(self, standard: Standard) -> Bool {
  1.0 / standard.max_variance_ratio <= @variance_ratio <= standard.max_variance_ratio
}

pub fn Contrast.meets(self, standard: Standard) -> Bool {
  @has_close_means(standard) and @has_close_variances(standard)
}

pub fn Balance.meets(self, standard: Standard) -> Bool {
  @contrasts.all(each => each.meets(standard))
}

// Groups that are too small to judge don't meet any standard.
pub fn is_met(found: Balance?, standard: Standard) -> Bool {
  found is some(checked) and checked.meets(standard)
}
