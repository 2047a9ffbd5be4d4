// Rounds points to the cells of a grid, and stores them in the order of their cells.
import parallel
import ./buckets { Buckets }
import ./points { Points, point_in, squared_along }

// The points are measured this many at a time.
pub const run_size = 64

// A run starts at a multiple of this many points, whose coordinates fill 128 bytes of an axis.
pub const run_alignment = 16

// A point's place on the last two axes, its tail, is stored as one byte.
pub const tail_levels = 16

// The other axes are its head. They get enough levels that about this many points share one.
const usual_points_per_head = 300
const most_head_levels = 256

const samples_per_level = 16

// How much smaller a share the outer levels get, from 0 to 1. With equal shares they'd be too wide.
const thinning = 0.6

// Level `n` of an axis holds the coordinates from `edges[n]` to `edges[n + 1]`.
pub data Ruler { edges: List<F64> }

pub fn Ruler.levels(self) -> Size { @edges.size - 1 }

// Puts the edges at quantiles of a sample, so that a wild value can't stretch the levels.
fn Ruler.of(coordinates: [F64], levels: Size) -> Ruler {
  count = levels * samples_per_level
  var sample = List.filled_by(count, index => coordinates[index * coordinates.size / count])
  sample.sort()
  var edges = List.filled_by(levels, level => {
    even = F64(level) / F64(levels)
    share = even + thinning * (even * even * (3.0 - 2.0 * even) - even)
    sample[(share * F64(count)).to_int() else panic("a share is below 1")]
  })

  edges[0] = -F64.infinity()
  edges.push(F64.infinity())
  Ruler { edges }
}

// Adds each coordinate's level to its cell's number, as one more digit. Nothing wraps, since there
// are no more than 256 cells, or else fewer cells than points, which a u32 counts.
simd fn Ruler.add_levels(self, coordinates: [F64], edit cells: [u32]) {
  require coordinates.size == cells.size

  levels = u32(@levels())
  for edit cell in cells { cell *%= levels }
  for edge in @edges[1..@levels()] {
    for point, edit cell in cells {
      cell +%= if coordinates[point] >= edge { 1 } else { 0 }
    }
  }
}

// Shares out the levels among the head's axes, so that they make at most `heads` cells.
fn head_levels(axes: Size, heads: Int) -> List<Size> {
  var levels = List.filled<Size>(axes, 1), cells = 1
  for _ in 1..most_head_levels {
    for edit count in levels {
      more = cells / count * (count + 1)
      if more > heads { return levels }
      (count, cells) = (count + 1, more)
    }
  }

  levels
}

// The points from `start` to `end` have the same head.
pub data Head { start: u32, end: u32 }

// `sorted`, `indexes` and `tails` go on for `run_size` past the last point, with copies of it, so
// that a whole run can be read from anywhere.
pub type Grid {
  pub readonly rulers: List<Ruler>,
  pub readonly head_axes: Size,
  pub readonly sorted: List<List<F64>>,
  pub readonly indexes: List<u32>,  // where each point was before it was sorted
  pub readonly tails: List<u8>,
  pub readonly heads: List<Head>,
  pub readonly head_levels: List<u8>,  // `head_axes` levels for each head
  tail_count: u32,
  starts: List<u32>,  // where each row of `tail_levels` cells starts
}

fn cells_of(rulers: [Ruler], points: Points) -> List<u32> {
  claim result.size == points.count()

  var cells = List.filled(points.count(), u32(0))
  cells.parallel_chunks(2048, (first, edit part) => {
    for axis, ruler in rulers {
      ruler.add_levels(points.axes[axis][first..first + part.size], edit part)
    }
  })

  cells
}

// A row is the cells that differ only in the tail's second axis.
fn row_bits(tail_count: u32) -> Int {
  if tail_count > tail_levels { 4 } else { 0 }
}

// Returns the points in the order of their rows of cells, and where each row starts.
fn sort_by_row(cells: [u32], row_count: Size, shift: Int) -> Buckets {
  require cells.size > 0
  claim is_padded_order(result.order, cells.size)

  var rows = buckets.sort(cells.size, row_count, point => cells[point] >> shift)
  rows.order.reserve_exact(run_size)
  rows.order.grow_by(run_size, rows.order[cells.size - 1])
  rows
}

spec fn is_padded_order(order: [u32], count: Int) -> Bool {
  order.size == count + run_size
    and (every point in order { point < count })
    and every point in 0..count {
      any at in 0..count { order[at] == point }
    }
}

fn in_order(coordinates: [F64], order: [u32]) -> List<F64> {
  claim identical(result, order.map(point => coordinates[point]))

  parallel.map(order, point => coordinates[point])
}

// Frees each axis as soon as it's sorted.
fn sort_axes(take points: Points, order: [u32]) -> List<List<F64>> {
  claim are_in_order(result, (old points).axes, order)

  var sorted = List<List<F64>>()
  for axis in take points.axes { sorted.push(in_order(axis, order)) }

  sorted
}

spec fn are_in_order(sorted: [List<F64>], axes: [List<F64>], order: [u32]) -> Bool {
  sorted.size == axes.size and every axis, coordinates in sorted {
    coordinates.size == order.size and every at, point in order {
      point < axes[axis].size and identical(coordinates[at], axes[axis][point])
    }
  }
}

// Returns the heads that have any points, and the levels of each. `levels` has each axis's count.
fn heads_of(starts: [u32], levels: [Size], head_count: Size) -> (List<Head>, List<u8>) {
  rows_per_head = (starts.size - 1) / head_count
  var heads = List<Head>(), all_levels = List<u8>()
  for number in 0..head_count {
    head = Head { start: starts[number * rows_per_head], end: starts[(number + 1) * rows_per_head] }
    if head.start == head.end { continue }
    heads.push(head)
    var digit = head_count
    for count in levels {
      digit /= count
      all_levels.push(u8(number / digit % count))
    }
  }

  (heads, all_levels)
}

fn Grid.unchecked(take points: Points, points_per_head: Size) -> Grid {
  claim are_in_order(result.sorted, (old points).axes, result.indexes)
  claim is_padded_order(result.indexes, (old points).count())
  claim result.rulers.size == result.sorted.size
  claim 1 <= result.head_axes <= result.sorted.size <= result.head_axes + 2

  tail_axes = min(2, points.axes.size - 1)
  head_axes = points.axes.size - tail_axes
  tail_count = u32(Int(tail_levels).pow(tail_axes))
  levels = head_levels(head_axes, points.count() / points_per_head)
    + List.filled<Size>(tail_axes, tail_levels)
  rulers = List.filled_by(points.axes.size, axis => Ruler.of(points.axes[axis], levels[axis]))
  cells = cells_of(rulers, points)

  var head_count = 1
  for count in levels[..head_axes] { head_count *= count }
  shift = row_bits(tail_count)
  var rows = sort_by_row(cells, head_count * (Int(tail_count) >> shift), shift)
  (heads, all_levels) = heads_of(rows.starts, levels[..head_axes], head_count)
  tails = parallel.map(rows.order, point => u8(cells[point] & (tail_count - 1)))
  sorted = sort_axes(points, rows.order)
  Grid {
    rulers,
    head_axes,
    sorted,
    indexes: take rows.order,
    tails,
    heads,
    head_levels: all_levels,
    tail_count,
    starts: take rows.starts,
  }
}

pub spec fn Ruler.holds(self, level: Int, coordinate: F64) -> Bool {
  0 <= level < @edges.size - 1 and @edges[level] <= coordinate <= @edges[level + 1]
}

pub spec fn Grid.index_at(self, at: Int) -> Int { @indexes.get(at) else 0 }

pub spec fn Grid.squared_to(self, at: Int, query: [F64]) -> F32 {
  squared_along(point_in(@sorted, at), query, @sorted.size)
}

pub spec fn Grid.count(self) -> Int { @indexes.size - run_size }

// The level that's on record for the point at `at`, which has this head.
pub spec fn Grid.level_of(self, head: Int, at: Int, axis: Int) -> Int {
  if axis < @head_axes { return @head_levels.get(head * @head_axes + axis) else 0 }

  tail = Int(@tails.get(at) else 0)
  if axis == @sorted.size - 1 { tail % tail_levels } else { tail / tail_levels }
}

// The head's points are within their levels of this axis.
pub spec fn Grid.is_within_levels(self, head: Int, axis: Int) -> Bool {
  0 <= head < @heads.size
    and 0 <= axis < min(@rulers.size, @sorted.size)
    and every at in Int(@heads[head].start)..Int(@heads[head].end) {
      @sorted[axis].get(at) is some(coordinate)
        and @rulers[axis].holds(@level_of(head, at, axis), coordinate)
    }
}

// Every point has a head, and is inside the cell that its head and its tail say.
pub spec fn Grid.has_true_cells(self) -> Bool {
  @rulers.size == @sorted.size
    and 1 <= @head_axes <= @sorted.size <= @head_axes + 2
    and (every axis in @head_axes..@rulers.size { @rulers[axis].edges.size == tail_levels + 1 })
    and (every head in @heads { head.end <= @count() })
    and (every at in 0..@count() {
      any head in @heads { head.start <= at < head.end }
    })
    and every head in 0..@heads.size {
      every axis in 0..@sorted.size { @is_within_levels(head, axis) }
    }
}

simd fn are_between(coordinates: [F64], low: F64, high: F64) -> Bool {
  claim if result {
    every coordinate in coordinates { low <= coordinate <= high }
  }

  var strays: u32 = 0
  for coordinate in coordinates {
    strays |= if (low <= coordinate) & (coordinate <= high) { 0 } else { 1 }
  }

  strays == 0
}

fn Grid.checks_out(self, head: Size, axis: Size) -> Bool {
  claim if result { @is_within_levels(head, axis) }

  (start, end, edges) = (@heads[head].start, @heads[head].end, @rulers[axis].edges)
  coordinates = @sorted[axis][start..end]
  if axis < @head_axes {
    level = Int(@head_levels[head * @head_axes + axis])
    return are_between(coordinates, edges[level], edges[level + 1])
  }

  is_last = axis == @sorted.size - 1
  for at, tail in @tails[start..end] {
    level = Int(if is_last { tail % tail_levels } else { tail / tail_levels })
    if not edges[level] <= coordinates[at] <= edges[level + 1] { return false }
  }

  true
}

// The cells are numbered by quick arithmetic, so they're checked before a search relies on them.
fn Grid.check_cells(self) -> Bool {
  proved require @rulers.size == @sorted.size and 1 <= @head_axes <= @sorted.size <= @head_axes + 2
  claim if result { @has_true_cells() }

  var covered = 0
  for head in @heads {
    invariant every at in 0..covered {
      any other in @heads { other.start <= at < other.end }
    }

    if head.start > covered or head.end > @indexes.size - run_size { return false }
    covered = head.end
  }

  covered == @indexes.size - run_size
    and @rulers[@head_axes..].all(ruler => ruler.levels() == tail_levels)
    and parallel.filled_by(@heads.size, head => @head_checks_out(head)).all(is_true => is_true)
}

fn Grid.head_checks_out(self, head: Size) -> Bool {
  claim if result {
    every axis in 0..@sorted.size { @is_within_levels(head, axis) }
  }

  for axis in 0..@sorted.size {
    if not @checks_out(head, axis) { return false }
  }

  true
}

// It has each of these points, and no others.
pub spec fn Grid.is_of(self, points: Points) -> Bool {
  are_in_order(@sorted, points.axes, @indexes) and is_padded_order(@indexes, points.count())
}

pub fn Grid.of(take points: Points, points_per_head: Size = usual_points_per_head) -> Grid {
  require points.count() > 0
  claim result.is_of(old points) and result.has_true_cells()

  grid = Grid.unchecked(points, points_per_head)
  if not grid.check_cells() { panic("a point is outside its cell") }
  grid
}

pub inline fn Grid.prefetch(self, run_start: Size) {
  for coordinates in @sorted {
    for part in 0..run_size / run_alignment {
      coordinates.prefetch(run_start + part * run_alignment)
    }
  }
}

// Returns the cell that each of these other points falls in.
pub fn Grid.cells_of(self, others: Points) -> List<u32> { cells_of(@rulers, others) }

pub fn Grid.tail_of(self, cell: u32) -> u8 { u8(cell & (@tail_count - 1)) }

// Returns the position in `heads` of the cell's head, or of one near it.
pub fn Grid.head_around(self, cell: u32) -> Size {
  start = @starts[@row_of(cell)]
  min(@heads.partition_point(head => head.end <= start), @heads.size - 1)
}

pub fn Grid.row_count(self) -> Size { @starts.size - 1 }

pub fn Grid.row_of(self, cell: u32) -> Size { cell >> row_bits(@tail_count) }

// Returns the start of a run that has points in or around the cell.
pub fn Grid.run_around(self, cell: u32) -> Size {
  row = @row_of(cell)
  middle = (Int(@starts[row]) + @starts[row + 1]) / 2
  start = max(0, min(middle - (run_size - run_alignment) / 2, @indexes.size - 2 * run_size))
  start - start % run_alignment
}
