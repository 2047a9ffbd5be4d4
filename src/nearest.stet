// Finds each query's nearest point by measuring its distance to every point, with SIMD.
//
// Every distance is first worked out in one byte, from the point's cell in a grid. That is rounded
// down, so it never hides a near point. The few that come out no further than the query's nearest
// so far are measured again in full, and only those measurements decide the answer.
import masks
import parallel
import ./buckets
import ./grid { Grid, Ruler, per_cache_line, run_size }
import ./points { Hit, Points, no_hit }
import ./steps { Steps, Sum, least_scaled, most_steps, start_for, steps_to_level, too_far }

// A batch of queries fills `depth` vectors. That and their running results fit in the registers.
const lanes = 64
const depth = 6
const batch_size = lanes * depth

// This many queries with similar heads are sorted by their tails, and then cut into batches.
const slab_size = 8 * batch_size

// With fewer queries or points than this, it's quicker to measure them all in full.
const least_for_a_grid = 32

type Row = [Steps; lanes]

// An item for each query of a batch.
type Rows = [Row; depth]

// The queries of one lane share a scale, unless that would make one's steps this much coarser.
const most_coarsening: F32 = 4.0

// Query `lane + lanes * row` is in that lane and row. Those of one lane have similar tails.
type Batch {
  axes: List<[F32; batch_size]>,
  scales: [F32; batch_size] = [0.0; batch_size],
  best: [Hit; batch_size] = [no_hit; batch_size],
  starts: [[Sum; lanes]; depth] = [[too_far; lanes]; depth],
}

// Where a batch keeps the query that comes `nth` in the order of their tails.
inline fn slot_of(nth: Size) -> Size { nth % depth * lanes + nth / depth }

// Measures one query against a run of points in full.
inline fn Batch.measure(edit self, query: Size, points: Grid, start: Size) {
  var sums = [F32(0); run_size]
  for axis, coordinates in points.sorted {
    (run, coordinate) = (coordinates[start..start + run_size], @axes[axis][query])
    for point in 0..run_size {
      gap = run[point] - coordinate
      sums[point] = gap.mul_add(gap, sums[point])
    }
  }

  best = @best[query]
  var nearer = u32(0)
  for point in 0..run_size {
    nearer |= if sums[point] <= best.squared_distance { 1 } else { 0 }
  }

  if nearer == 0 { return }

  // Distances aren't negative, so they're in the order of their bits.
  indexes = points.indexes[start..start + run_size]
  var least = u32.max_value(), first = u32.max_value()
  var bits = [u32(0); run_size]
  for point in 0..run_size { bits[point] = sums[point].bits() }
  for point in 0..run_size { least = min(least, bits[point]) }
  for point in 0..run_size {
    first = min(first, if bits[point] == least { indexes[point] } else { u32.max_value() })
  }

  found = Hit { index: first, squared_distance: F32.from_bits(least) }
  @best[query] = if found.is_before(best) { found } else { best }
}

// Lets fewer points through, now that the query may have a nearer one.
inline fn Batch.restart(edit self, query: Size) {
  @starts[query / lanes][query % lanes] = start_for(@best[query].squared_distance, @scales[query])
}

// Each query's first guess is the nearest of the points around its own cell.
simd fn Batch.new(queries: Points, chosen: [Query], points: Grid) -> Batch {
  var batch = Batch { axes: List.filled(queries.axes.size, [F32(0); batch_size]) }
  for axis, edit coordinates in batch.axes {
    for nth in 0..batch_size {
      coordinates[slot_of(nth)] = queries.axes[axis][chosen[min(nth, chosen.size - 1)].index]
    }
  }

  var furthest = [least_scaled; lanes]
  for nth, query in chosen {
    batch.measure(slot_of(nth), points, points.run_around(query.cell))
    furthest[nth / depth] = max(furthest[nth / depth], batch.best[slot_of(nth)].squared_distance)
  }

  for nth in 0..batch_size {
    own = max(batch.best[slot_of(nth)].squared_distance, least_scaled)
    batch.scales[slot_of(nth)] = most_steps / min(furthest[nth / depth], most_coarsening * own)
    if nth < chosen.size { batch.restart(slot_of(nth)) }
  }

  batch
}

// Returns the steps from each query to each level of an axis, rounded down.
simd fn steps_to_levels(
  ruler: Ruler,
  coordinates: [F32; batch_size],
  scales: [F32; batch_size],
) -> List<Rows> {
  var table = List.filled(ruler.levels(), [[Steps(0); lanes]; depth])
  for level, edit rows in table {
    (low, high) = (ruler.edges[level], ruler.edges[level + 1])
    for row in 0..depth {
      for lane in 0..lanes {
        query = row * lanes + lane
        rows[row][lane] = steps_to_level(low, high, coordinates[query], scales[query])
      }
    }
  }

  table
}

// Returns the steps to each tail from each lane, which are the fewest from any of its queries.
simd fn steps_to_tails(axes: [List<Rows>]) -> [Row; 256] {
  var table = [[Steps(0); lanes]; 256], count = 1
  for axis in axes {
    for level, rows in reverse axis {
      var least = rows[0]
      for row in 1..depth {
        for lane in 0..lanes { least[lane] = min(least[lane], rows[row][lane]) }
      }

      for earlier in 0..count {
        var sums = table[earlier]
        for lane in 0..lanes { sums[lane] = min(sums[lane] + least[lane], 127) }
        table[level * count + earlier] = sums
      }
    }

    count *= axis.size
  }

  table
}

// Measures the batch against every point. Points with one head share that part of their sums.
// It starts at `home`, since an early near point spares many others from being measured in full.
simd fn Batch.scan(
  edit self,
  points: Grid,
  to_heads: [List<Rows>],
  to_tails: [Row; 256],
  home: Size,
) {
  var looks = Looks { all: [Look {}; looks_at_once + batch_size + 4] }
  for turn in 0..points.heads.size {
    number = if turn <= home { home - turn } else { turn }
    head = points.heads[number]
    var shared = copy @starts
    for axis, table in to_heads {
      more = table[points.head_levels[number * to_heads.size + axis]]
      for row in 0..depth {
        for lane in 0..lanes {
          shared[row][lane] = min(shared[row][lane] + more[row][lane], too_far)
        }
      }
    }

    var start: Size = head.start - head.start % per_cache_line
    while start < head.end {
      tails = points.tails[start..start + run_size]
      count = min(head.end - start, run_size)

      // The points go four at a time. Any from other heads can only cause a needless look.
      var all = [[u8(255); lanes]; depth], at: Size = max(head.start - start, 0) & ~3
      while at < count {
        for pair in 0..2 {
          first = to_tails[tails[at + 2 * pair]]
          second = to_tails[tails[at + 2 * pair + 1]]
          for row in 0..depth {
            for lane in 0..lanes {
              all[row][lane] &= (shared[row][lane] + first[lane])
                & (shared[row][lane] + second[lane])
            }
          }
        }

        at += 4
      }

      var near = [u64(0); depth], any: u64 = 0
      for row in 0..depth {
        near[row] = masks.bitmask_x64(lane => all[row][lane] < too_far)
        any |= near[row]
      }

      if any != 0 {
        if looks.count >= looks_at_once { @take_looks(edit looks, points) }
        looks.add(near, start)
        points.prefetch(start)
      }

      start += run_size
    }
  }

  @take_looks(edit looks, points)
}

// A query, and the start of a run that has to be measured against it in full.
type Look { query: u32 = 0, start: u32 = 0 }

// Looks wait in line while their points are loaded. There's room for one run's more than this.
const looks_at_once = 64

type Looks { all: [Look; looks_at_once + batch_size + 4], count: Size = 0 }

// Writing four at a time, whether or not there are that many, saves a branch for each.
inline fn Looks.add(edit self, near: [u64; depth], start: Size) {
  var count = @count
  for row, lanes_near in near {
    var left = lanes_near, at = count
    count += left.count_ones()
    for _ in 0..lanes / 4 {
      for nth in 0..4 {
        @all[at + nth] = Look {
          query: u32(row * lanes + masks.first_set_bit(left)),
          start: u32(start),
        }

        left = masks.clear_first_set_bit(left)
      }

      if left == 0 { break }
      at += 4
    }
  }

  @count = count
}

simd fn Batch.take_looks(edit self, edit looks: Looks, points: Grid) {
  for look in looks.all[..looks.count] {
    @measure(look.query, points, look.start)
    @restart(look.query)
  }

  looks.count = 0
}

type Query { index: u32, cell: u32, nearest: Hit = no_hit }

fn search_batch(queries: Points, edit chosen: [Query], points: Grid) {
  var batch = Batch.new(queries, chosen, points)
  tables = List.filled_by(points.rulers.size, axis => {
    steps_to_levels(points.rulers[axis], batch.axes[axis], batch.scales)
  })

  batch.scan(
    points,
    tables[..points.head_axes],
    steps_to_tails(tables[points.head_axes..].reversed()),
    points.head_around(chosen.map(query => query.cell).max() else 0),
  )
  for nth, edit query in chosen { query.nearest = batch.best[slot_of(nth)] }
}

// Goes back and forth along the rows of tails, so that each is beside the last.
fn winding(tail: u8) -> u8 {
  if tail & 16 == 0 { tail } else { tail ^ 15 }
}

fn search_grid(queries: Points, points: Grid) -> List<Hit?> {
  cells = points.cells_of(queries)
  by_head = buckets.sort(cells.size, points.row_count(), query => points.row_of(cells[query]))
  var sorted = by_head.order.map(index => Query { index, cell: cells[index] })
  sorted.parallel_chunks(slab_size, (_, edit slab) => {
    by_tail = buckets.sort(slab.size, 256, nth => winding(points.tail_of(slab[nth].cell)))
    slab.copy_from(by_tail.order.map(nth => slab[nth]))
  })

  sorted.parallel_chunks(batch_size, (_, edit chosen) => search_batch(queries, edit chosen, points))
  var hits = List.filled<Hit?>(queries.count(), none)
  for query in sorted { hits[query.index] = query.nearest }
  hits
}

simd fn search_in_full(query: [F32], candidates: Points) -> Hit? {
  var sums = List.filled(candidates.count(), F32(0))
  for axis, coordinates in candidates.axes {
    (run, coordinate) = (coordinates[..sums.size], query[axis])
    for point, edit sum in sums {
      gap = run[point] - coordinate
      sum = gap.mul_add(gap, sum)
    }
  }

  index = try sums.find_min_by(sum => sum.bits())
  Hit { index: u32(index), squared_distance: sums[index] }
}

// A tie goes to the lowest index. It uses all the cores.
pub fn to_each(queries: Points, take candidates: Points) -> List<Hit?> {
  require queries.axes.size == candidates.axes.size

  if min(queries.count(), candidates.count()) < least_for_a_grid {
    return parallel.filled_by(
      queries.count(),
      query => search_in_full(queries.at(query), candidates),
    )
  }

  search_grid(queries, Grid.of(candidates))
}
