// Finds the nearest of the points that are left, by measuring the distance to every one, 64 at a
// time.
import ./points { Hit, Points, no_hit }

// This is four AVX-512 vectors or eight AVX2 ones, so a sum is never kept waiting for its last
// step.
const lanes = 64

// One coordinate of each of the points in a block.
type Row = [F32; lanes]

// A set of points, in blocks of `dimensions` rows. Removed points, and the spare lanes of the last
// block, are infinitely far away, so the search needs no mask and no scalar tail.
pub type Cloud { dimensions: Size, rows: List<Row> } where dimensions > 0

pub fn Cloud.of(points: Points) -> Cloud {
  dimensions = points.axes.size
  var rows = List.filled(points.count().ceil_div(lanes) * dimensions, [F32.infinity(); lanes])
  for index in 0..points.count() {
    for axis, coordinate in points.at(index) {
      rows[index / lanes * dimensions + axis][index % lanes] = coordinate
    }
  }

  Cloud { dimensions, rows }
}

// The other points keep their indexes.
pub fn Cloud.remove(edit self, index: Size) {
  @rows[index / lanes * @dimensions][index % lanes] = F32.infinity()
}

// Returns the first of the nearest points in `rows` if it's nearer than `so_far`, or else `so_far`.
// Swapping a query with a point gives exactly the same distance, which the pairing relies on.
simd fn scan(rows: [Row], first_index: Size, query: [F32], so_far: Hit) -> Hit {
  require query.size > 0

  var best = so_far, index = first_index, at: Size = 0
  while at + query.size <= rows.size {
    block = rows[at..at + query.size]
    var sums = [F32(0); lanes]
    for axis, coordinate in query {
      for lane in 0..lanes {
        gap = block[axis][lane] - coordinate
        sums[lane] = gap.mul_add(gap, sums[lane])
      }
    }

    // Few blocks hold a new best, so one vector test spares the rest a search of their lanes.
    var any_nearer: u32 = 0
    for lane in 0..lanes {
      any_nearer |= if sums[lane] < best.squared_distance { 1 } else { 0 }
    }

    if any_nearer != 0 {
      for lane in 0..lanes {
        if sums[lane] < best.squared_distance {
          best = Hit { index: u32(index + lane), squared_distance: sums[lane] }
        }
      }
    }

    at += query.size
    index += lanes
  }

  best
}

// A tie goes to the lowest index. Returns none if no points are left.
pub fn Cloud.nearest(self, query: [F32]) -> Hit? {
  require query.size == @dimensions

  found = scan(@rows, 0, query, no_hit)
  if found.squared_distance.is_finite() { found } else { none }
}
