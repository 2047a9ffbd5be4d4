// Rounds points to the cells of a grid, and stores them in the order of their cells.
import ./buckets
import ./points { Points }

// The points are measured this many at a time.
pub const run_size = 64
pub const per_cache_line = 16

// A point's place on the last two axes, its tail, is stored as one byte.
const tail_levels = 16

// The other axes are its head. They get enough levels that about this many points share one.
const usual_points_per_head = 300
const most_head_levels = 256

const samples_per_level = 16

// How much smaller a share the outer levels get, from 0 to 1. With equal shares they'd be too wide.
const thinning = 0.6

// Level `n` of an axis holds the coordinates from `edges[n]` to `edges[n + 1]`.
pub data Ruler { edges: List<F32> }

pub fn Ruler.levels(self) -> Size { @edges.size - 1 }

// Puts the edges at quantiles of a sample, so that a wild value can't stretch the levels.
fn Ruler.of(coordinates: [F32], levels: Size) -> Ruler {
  count = levels * samples_per_level
  var sample = List.filled_by(count, index => coordinates[index * coordinates.size / count])
  sample.sort()
  var edges = List.filled_by(levels, level => {
    even = F64(level) / F64(levels)
    share = even + thinning * (even * even * (3.0 - 2.0 * even) - even)
    sample[(share * F64(count)).to_int() else panic("a share is below 1")]
  })

  edges[0] = -F32.infinity()
  edges.push(F32.infinity())
  Ruler { edges }
}

// Adds each coordinate's level to its cell's number, as one more digit. Nothing wraps, since there
// are no more than 256 cells, or else fewer cells than points, which a u32 counts.
simd fn Ruler.add_levels(self, coordinates: [F32], edit cells: [u32]) {
  require coordinates.size == cells.size

  levels = u32(@levels())
  for edit cell in cells { cell *%= levels }
  for edge in @edges[1..@levels()] {
    for point, edit cell in cells {
      cell +%= if coordinates[point] >= edge { 1 } else { 0 }
    }
  }
}

// Shares out the levels among the head's axes, so that they make at most `heads` cells.
fn head_levels(axes: Size, heads: Int) -> List<Size> {
  var levels = List.filled<Size>(axes, 1), cells = 1
  for _ in 1..most_head_levels {
    for edit count in levels {
      more = cells / count * (count + 1)
      if more > heads { return levels }
      (count, cells) = (count + 1, more)
    }
  }

  levels
}

// The points from `start` to `end` have the same head.
pub data Head { start: u32, end: u32 }

// `sorted`, `indexes` and `tails` go on for `run_size` past the last point, with points that are
// infinitely far away, so that a whole run can be read from anywhere.
pub type Grid {
  pub readonly rulers: List<Ruler>,
  pub readonly head_axes: Size,
  pub readonly sorted: List<List<F32>>,
  pub readonly indexes: List<u32>,  // where each point was before it was sorted
  pub readonly tails: List<u8>,
  pub readonly heads: List<Head>,
  pub readonly head_levels: List<u8>,  // `head_axes` levels for each head
  tail_count: u32,
  starts: List<u32>,  // where each row of `tail_levels` cells starts
}

fn cells_of(rulers: [Ruler], points: Points) -> List<u32> {
  var cells = List.filled(points.count(), u32(0))
  cells.parallel_chunks(2048, (first, edit part) => {
    for axis, ruler in rulers {
      ruler.add_levels(points.axes[axis][first..first + part.size], edit part)
    }
  })

  cells
}

// A row is the cells that differ only in the tail's second axis.
fn row_bits(tail_count: u32) -> Int {
  if tail_count > tail_levels { 4 } else { 0 }
}

fn in_order<T: Plain>(order: [u32], padding: T, item: pure fn(u32) -> T) -> List<T> {
  var items = List.filled(order.size + run_size, padding)
  items[..order.size].parallel_chunks(16384, (first, edit part) => {
    for offset, edit found in part { found = item(order[first + offset]) }
  })

  items
}

pub fn Grid.of(take points: Points, points_per_head: Size = usual_points_per_head) -> Grid {
  require points.count() > 0

  tail_axes = min(2, points.axes.size - 1)
  head_axes = points.axes.size - tail_axes
  tail_count = u32(Int(tail_levels).pow(tail_axes))
  levels = head_levels(head_axes, points.count() / points_per_head)
    + List.filled<Size>(tail_axes, tail_levels)
  rulers = List.filled_by(levels.size, axis => Ruler.of(points.axes[axis], levels[axis]))
  cells = cells_of(rulers, points)

  var head_count = 1
  for count in levels[..head_axes] { head_count *= count }
  shift = row_bits(tail_count)
  rows_per_head = Int(tail_count) >> shift
  rows = buckets.sort(cells.size, head_count * rows_per_head, point => cells[point] >> shift)

  var heads = List<Head>(), all_levels = List<u8>()
  for number in 0..head_count {
    head = Head {
      start: rows.starts[number * rows_per_head],
      end: rows.starts[(number + 1) * rows_per_head],
    }

    if head.start == head.end { continue }
    heads.push(head)
    var digit = head_count
    for count in levels[..head_axes] {
      digit /= count
      all_levels.push(u8(number / digit % count))
    }
  }

  tails = in_order(rows.order, u8(0), point => u8(cells[point] & (tail_count - 1)))
  var sorted = take points.axes
  for edit axis in sorted {
    axis = in_order(rows.order, F32.infinity(), point => axis[point])
  }

  var indexes = take rows.order
  indexes.reserve_exact(run_size)
  indexes.grow_by(run_size, u32.max_value())
  Grid {
    rulers,
    head_axes,
    sorted,
    indexes,
    tails,
    heads,
    head_levels: all_levels,
    tail_count,
    starts: take rows.starts,
  }
}

pub inline fn Grid.prefetch(self, run_start: Size) {
  for coordinates in @sorted {
    for line in 0..run_size / per_cache_line {
      coordinates.prefetch(run_start + line * per_cache_line)
    }
  }
}

// Returns the cell that each of these other points falls in.
pub fn Grid.cells_of(self, others: Points) -> List<u32> { cells_of(@rulers, others) }

pub fn Grid.tail_of(self, cell: u32) -> u8 { u8(cell & (@tail_count - 1)) }

// Returns the position in `heads` of the cell's head, or of one near it.
pub fn Grid.head_around(self, cell: u32) -> Size {
  start = @starts[@row_of(cell)]
  min(@heads.partition_point(head => head.end <= start), @heads.size - 1)
}

pub fn Grid.row_count(self) -> Size { @starts.size - 1 }

pub fn Grid.row_of(self, cell: u32) -> Size { cell >> row_bits(@tail_count) }

// Returns the start of a run that has points in or around the cell.
pub fn Grid.run_around(self, cell: u32) -> Size {
  row = @row_of(cell)
  middle = (Int(@starts[row]) + @starts[row + 1]) / 2
  start = max(0, min(middle - (run_size - per_cache_line) / 2, @indexes.size - 2 * run_size))
  start - start % per_cache_line
}
