// Turns columns into uncorrelated axes with a variance of 1, by modified Gram-Schmidt. It keeps
// the steps and not the axes, and repeats the steps on a small block of rows whenever it needs
// them.
import math
import parallel
import ./columns { Column }

// If less than this share of a column's variance is its own, what's left is rounding error.
const least_own_variance = 1e-12

// With more columns than this, repeating the steps would cost more than keeping the blocks does.
const most_columns_to_repeat = 10

// `math.dot` adds item `i` to running sum `i % 32`. Each of four parts keeps eight of those sums,
// so the cores can share the work and still round just as it does.
const stride = 32
const lanes = 8

pub const block_size = 256
const strides_per_block = block_size / lanes

type Change = subtract(F64) | divide(F64) | take_out(axis: Size, slope: F64)
type Step { column: Size, change: Change }

// `axes` lists the columns that neither are constant nor follow from the ones before them.
pub type Basis { steps: List<Step>, pub readonly axes: List<Size> }

// Some rows of each column, after the first `steps_done` steps.
pub type Block { pub readonly columns: List<[F64; block_size]>, steps_done: Size = 0 }

pub fn Block.new(width: Size) -> Block { Block { columns: List.filled(width, [0.0; block_size]) } }

// Leaves out the steps of any columns that the block doesn't have.
simd fn Block.catch_up(edit self, steps: [Step]) {
  for step in steps[@steps_done..] {
    if step.column >= @columns.size { continue }
    match step.change {
      :subtract(center) => for edit value in @columns[step.column] { value -= center }
      :divide(spread) => for edit value in @columns[step.column] { value /= spread }
      :take_out(axis, slope) => @columns.edit_two(step.column, axis, (edit values, edit along) => {
        for row in 0..block_size { values[row] -= slope * along[row] }
      })
    }
  }

  @steps_done = steps.size
}

// Takes `count` rows from `start` on. The rest of the block means nothing.
fn Block.load(edit self, columns: [Column], start: Size, count: Size) {
  for index, edit values in @columns { columns[index].copy_to(edit values[..count], start) }
  @steps_done = 0
}

// Takes eight rows from each of `count` strides.
fn Block.load_lanes(edit self, columns: [Column], start: Size, count: Size) {
  for index, edit values in @columns {
    columns[index].copy_runs_to<lanes>(edit values[..count * lanes], start, stride)
  }

  @steps_done = 0
}

simd fn add_products(edit sums: [F64; lanes], first: [F64], second: [F64]) {
  require first.size == second.size

  var totals = sums
  for at in 0..first.size / lanes {
    for lane in 0..lanes {
      totals[lane] += first[at * lanes + lane] * second[at * lanes + lane]
    }
  }

  sums = totals
}

// Two columns whose covariance is wanted. The first is the later one.
type Product = (Size, Size)

type Part { first_lane: Size, kept: List<Block> = [], sums: List<[F64; lanes]> = [] }

fn Part.add_up(edit self, columns: [Column], steps: [Step], products: [Product], width: Size) {
  @sums = products.map(_ => [0.0; lanes])
  strides = columns[0].size() / stride
  keeps = columns.size > most_columns_to_repeat
  if not keeps { @kept = [Block.new(width)] }
  for number in 0..strides.ceil_div(strides_per_block) {
    first = number * strides_per_block
    count = min(strides - first, strides_per_block)
    is_new = keeps and number == @kept.size
    if is_new { @kept.push(Block.new(columns.size)) }
    edit block = @kept[if keeps { number } else { 0 }]
    if is_new or not keeps {
      block.load_lanes(columns, first * stride + @first_lane, count)
    }

    block.catch_up(steps)
    for index, (a, b) in products {
      add_products(
        edit @sums[index],
        block.columns[a][..count * lanes],
        block.columns[b][..count * lanes],
      )
    }
  }
}

// `rest` has the rows after the last whole stride.
type Fitting { columns: [Column], steps: List<Step>, parts: List<Part>, rest: Block }

fn Fitting.new(columns: [Column], take steps: List<Step>) -> Fitting {
  count = columns[0].size()
  var rest = Block.new(columns.size)
  rest.load(columns, count - count % stride, count % stride)
  parts = List.filled_by(if count < stride { 0 } else { stride / lanes }, part => Part {
    first_lane: part * lanes,
  })

  Fitting { columns, steps, parts, rest }
}

// The covariances after the steps so far, which have to have made the means 0.
fn Fitting.covariances(edit self, products: [Product]) -> List<F64> {
  width = 1 + (products.map(product => product.0).max() else return [])
  (columns, steps) = (@columns, @steps[..])
  @parts.parallel_each((_, edit part) => part.add_up(columns, steps, products, width))
  @rest.catch_up(@steps)
  count = @columns[0].size()
  List.filled_by(products.size, index => {
    (a, b) = products[index]
    var terms = List<F64>()
    for part in @parts { terms.extend(part.sums[index]) }
    for row in 0..count % stride { terms.push(@rest.columns[a][row] * @rest.columns[b][row]) }
    math.sum(terms) / F64(count - 1)
  })
}

pub fn Basis.of(columns: [Column]) -> Basis {
  if columns.is_empty() or columns[0].size() < 2 { return Basis { steps: [], axes: [] } }

  centers = parallel.filled_by(columns.size, column => Step {
    column,
    change: :subtract(columns[column].mean()),
  })

  var fitting = Fitting.new(columns, centers), axes = List<Size>()
  whole = fitting.covariances(List.filled_by<Product>(columns.size, column => (column, column)))
  for axis, whole_variance in whole {
    own_variance = if axes.is_empty() {
      whole_variance
    } else {
      fitting.covariances([(axis, axis)])[0]
    }

    if own_variance <= least_own_variance * whole_variance { continue }

    axes.push(axis)
    fitting.steps.push(Step { column: axis, change: :divide(own_variance.sqrt()) })
    later = List.filled_by<Product>(columns.size - axis - 1, nth => (axis + 1 + nth, axis))
    for nth, slope in fitting.covariances(later) {
      fitting.steps.push(Step { column: later[nth].0, change: :take_out(axis, slope) })
    }
  }

  Basis { steps: take fitting.steps, axes }
}

// Returns the slope of one more column along each axis. The others are those that it was fitted to.
pub fn Basis.slopes_of_last(self, columns: [Column]) -> List<F64> {
  last = columns.size - 1
  var fitting =
    Fitting.new(columns, @steps + [Step { column: last, change: :subtract(columns[last].mean()) }])
  fitting.covariances(@axes.map(axis => (last, axis)))
}

// Returns how far a row moves along each axis, if one of its `width` columns grows by 1.
pub fn Basis.rates_of(self, column: Size, width: Size) -> List<F64> {
  var moves = List.filled(width, 0.0)
  moves[column] = 1.0
  for step in @steps {
    match step.change {
      :subtract(_) => {}
      :divide(spread) => moves[step.column] /= spread
      :take_out(axis, slope) => moves[step.column] -= slope * moves[axis]
    }
  }

  @axes.map(axis => moves[axis])
}

// Fills the block with up to `block_size` rows of any such columns, converted to the axes.
pub fn Basis.convert(self, edit block: Block, columns: [Column], start: Size, count: Size) {
  block.load(columns, start, count)
  block.catch_up(@steps)
}

// Returns the mean of such columns along each axis.
pub fn Basis.center_of(self, columns: [Column]) -> List<F64> {
  var block = Block.new(columns.size)
  @convert(edit block, columns.map(column => Column.of([column.mean()])), 0, 1)
  @axes.map(axis => block.columns[axis][0])
}

// For each of `count` rows, adds up its place on each axis times that axis's factor.
pub fn Basis.combine(self, columns: [Column], factors: [F64], count: Size) -> List<F64> {
  var all = List.filled(count, 0.0)
  all.parallel_chunks(32 * block_size, (first, edit part) => {
    var block = Block.new(columns.size)
    for start in 0..part.size by block_size {
      edit sums = part[start..].first_items(block_size)
      @convert(edit block, columns, first + start, sums.size)
      for nth, axis in @axes {
        (factor, places) = (factors[nth], block.columns[axis][..sums.size])
        for row, edit sum in sums { sum += factor * places[row] }
      }
    }
  })

  all
}
