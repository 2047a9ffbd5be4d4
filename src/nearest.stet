// Finds each query's nearest point by measuring its distance to every point, with SIMD.
//
// Every distance is first worked out in one byte, from the point's cell in a grid. That is rounded
// down, so it never hides a near point. The few that come out no further than the query's nearest
// so far are measured again in full, and only those measurements decide the answer.
part proofs/nearest

import masks
import parallel
import ./buckets
import ./grid { Grid, Ruler, run_alignment, run_size, tail_levels }
import ./points {
  Hit, Points, bits_are_in_order, distance_is_moderate, gap_along, is_moderate, most_axes, no_hit,
  point_in, to_f32s, sum_along,
}
import ./steps {
  Steps, Sum, fits, least_scaled, most_steps, start_for, steps_across, steps_along, steps_to_level,
  too_far,
}

// A batch of queries fills `depth` vectors. That and their running results fit in the registers.
const lanes = 64
const depth = 6
const batch_size = lanes * depth

// This many queries with similar heads are sorted by their tails, and then cut into batches.
const slab_size = 8 * batch_size

// With fewer queries or points than this, it's quicker to measure them all in full.
const least_for_a_grid = 32

type Row = [Steps; lanes]

// An item for each query of a batch.
type Rows = [Row; depth]
type Sums = [[Sum; lanes]; depth]

// The queries of one lane share a scale, unless that would make one's steps this much coarser.
const most_coarsening: F32 = 4.0

// Query `lane + lanes * row` is in that lane and row. Those of one lane have similar tails.
type Batch {
  axes: List<[F64; batch_size]>,
  scales: [F32; batch_size] = [0.0; batch_size],
  best: [Hit; batch_size] = [no_hit; batch_size],
  starts: Sums = [[too_far; lanes]; depth],
}

// Where a batch keeps the query that comes `nth` in the order of their tails.
inline fn slot_of(nth: Size) -> Size { nth % depth * lanes + nth / depth }

inline fn distances_to_run(
  points: Grid,
  start: Size,
  axes: [[F64; batch_size]],
  query: Size,
) -> [F32; run_size] {
  claim every point, sum in result {
    identical(sum, points.squared_to(start + point, query_in(axes, query)))
  }

  var sums = [F64(0); run_size]
  for axis, coordinates in points.sorted {
    invariant every point, sum in sums {
      identical(sum, sum_along(point_in(points.sorted, start + point), query_in(axes, query), axis))
    }

    (run, coordinate) = (coordinates[start..start + run_size], axes[axis][query])
    for point in 0..run_size {
      gap = run[point] - coordinate
      sums[point] = gap.mul_add(gap, sums[point])
    }
  }

  to_f32s(sums)
}

inline fn first_nearest(sums: [F32; run_size], indexes: [u32]) -> Hit {
  proved require indexes.size == run_size and every sum in sums { sum >= 0.0 }
  claim any point in 0..run_size {
    result.index == indexes[point] and result.squared_distance == sums[point]
  }

  claim every point in 0..run_size { result.is_no_worse(indexes[point], sums[point]) }

  // Distances aren't negative, so they're in the order of their bits.
  var least = u32.max_value(), first = u32.max_value()
  var bits = [u32(0); run_size]
  for point in 0..run_size { bits[point] = sums[point].abs().bits() }
  spec var nearest: Int = 0
  for point in 0..run_size {
    // No point so far is nearer than `least`.
    invariant every earlier in 0..point { least <= bits[earlier] }

    spec nearest = if bits[point] <= least { point } else { nearest }
    least = min(least, bits[point])
  }

  for point in 0..run_size {
    invariant 0 <= nearest < run_size and bits[nearest] == least
    invariant first == indexes[nearest] or (first == u32.max_value() and nearest >= point)

    spec nearest = if bits[point] == least and indexes[point] <= first { point } else { nearest }
    first = min(first, if bits[point] == least { indexes[point] } else { u32.max_value() })
  }

  Hit { index: first, squared_distance: F32.from_bits(least) }
}

// Measures one query against a run of points in full.
inline fn Batch.measure(edit self, query: Size, points: Grid, start: Size) {
  proved require can_measure(points, @axes)
  claim every other in 0..batch_size {
    other == query or identical(@best[other], (old @best)[other])
  }

  claim if (old @best)[query].squared_distance >= 0.0 {
    is_improved(@best[query], (old @best)[query], points, query_in(@axes, query))
      and covers(@best[query], points, query_in(@axes, query), start, start + run_size)
  }

  sums = distances_to_run(points, start, @axes, query)
  best = @best[query]
  prove every point in 0..run_size { 0.0 <= sums[point] <= 1e26 } by {
    pair_is_moderate(points, @axes, start + point, query)
  }

  var nearer = u32(0)
  for point in 0..run_size {
    invariant nearer != 0
      or every earlier in 0..point { not sums[earlier] <= best.squared_distance }

    nearer |= if sums[point] <= best.squared_distance { 1 } else { 0 }
  }

  if nearer == 0 { return }

  found = first_nearest(sums, points.indexes[start..start + run_size])
  @best[query] = if found.is_before(best) { found } else { best }
}

// Lets fewer points through, now that the query may have a nearer one.
inline fn Batch.restart(edit self, query: Size) {
  @starts[query / lanes][query % lanes] = start_for(@best[query].squared_distance, @scales[query])
}

// A short batch repeats its last query.
inline fn axes_of(queries: Points, chosen: [Query]) -> List<[F64; batch_size]> {
  proved require queries.are_moderate()
  claim result.size == queries.axes.size
  claim every coordinates in result {
    every coordinate in coordinates { coordinate.abs() <= 1e9 }
  }

  claim every axis, coordinates in result {
    every nth in 0..min(chosen.size, batch_size) {
      identical(coordinates[slot_of(nth)], queries.axes[axis].get(chosen[nth].index) else 0.0)
    }
  }

  queries.axes.map(all => slots_of(all, chosen))
}

inline fn slots_of(all: [F64], chosen: [Query]) -> [F64; batch_size] {
  claim every coordinate in result {
    any other in all { identical(other, coordinate) }
  }

  claim every nth in 0..min(chosen.size, batch_size) {
    identical(result[slot_of(nth)], all.get(chosen[nth].index) else 0.0)
  }

  var coordinates = [F64(0); batch_size]
  for slot, edit coordinate in coordinates {
    coordinate = all[chosen[min(slot % lanes * depth + slot / lanes, chosen.size - 1)].index]
  }

  coordinates
}

// `furthest` is the furthest first guess in the query's lane.
inline fn scale_for(guess: F32, furthest: F32) -> F32 {
  claim if 0.0 <= guess <= furthest <= 1e26 and least_scaled <= furthest { fits(guess, result) }

  own = max(guess, least_scaled)
  most_steps / min(furthest, most_coarsening * own)
}

// Each query's first guess is the nearest of the points around its own cell. Returns the furthest
// guess in each lane.
inline fn Batch.guess(edit self, chosen: [Query], points: Grid) -> [F32; lanes] {
  proved require can_measure(points, @axes) and chosen.size <= batch_size
  proved require every hit in @best { identical(hit, no_hit) }
  claim every nth in 0..chosen.size { @has_guess(points, slot_of(nth), result[nth / depth]) }
  claim every furthest in result { least_scaled <= furthest <= 1e26 }

  var furthest = [least_scaled; lanes]
  for nth, query in chosen {
    invariant every done in 0..nth { @has_guess(points, slot_of(done), furthest[done / depth]) }
    invariant every left in nth..batch_size { identical(@best[slot_of(left)], no_hit) }
    invariant every distance in furthest { least_scaled <= distance <= 1e26 }

    start = points.run_around(query.cell)
    @measure(slot_of(nth), points, start)
    proof pair_is_moderate(points, @axes, start, slot_of(nth))
    furthest[nth / depth] = max(furthest[nth / depth], @best[slot_of(nth)].squared_distance)
  }

  furthest
}

simd fn Batch.new(queries: Points, chosen: [Query], points: Grid) -> Batch {
  proved require can_search(queries, points) and chosen.size <= batch_size
  claim can_measure(points, result.axes)
  claim every nth, query in chosen {
    result.is_ready(points, slot_of(nth))
      and identical(query_in(result.axes, slot_of(nth)), point_in(queries.axes, query.index))
  }

  var batch = Batch { axes: axes_of(queries, chosen) }
  furthest = batch.guess(chosen, points)
  for nth in 0..batch_size {
    invariant every done in 0..min(nth, chosen.size) { batch.is_ready(points, slot_of(done)) }

    batch.scales[slot_of(nth)] =
      scale_for(batch.best[slot_of(nth)].squared_distance, furthest[nth / depth])
    if nth < chosen.size { batch.restart(slot_of(nth)) }
  }

  batch
}

// Returns the steps from each query to each level of an axis, rounded down.
simd fn steps_to_levels(
  ruler: Ruler,
  coordinates: [F64; batch_size],
  scales: [F32; batch_size],
) -> List<Rows> {
  claim is_table_of(result, ruler, coordinates, scales)

  var table = List.filled(ruler.levels(), [[Steps(0); lanes]; depth])
  for level, edit rows in table {
    (low, high) = (ruler.edges[level], ruler.edges[level + 1])
    for row in 0..depth {
      for lane in 0..lanes {
        query = row * lanes + lane
        rows[row][lane] = steps_to_level(low, high, coordinates[query], scales[query])
      }
    }
  }

  table
}

inline fn least_in_each_lane(rows: Rows) -> Row {
  claim every row in 0..depth {
    every lane in 0..lanes { result[lane] <= rows[row][lane] }
  }

  var least = rows[0]
  for row in 1..depth {
    for lane in 0..lanes { least[lane] = min(least[lane], rows[row][lane]) }
  }

  least
}

// Returns the fewest steps from each lane to each level of one of the tail's axes, or 0 if there's
// no such axis.
inline fn least_steps(axes: [List<Rows>], axis: Int) -> [Row; tail_levels] {
  claim every level, least in result {
    every row in 0..depth {
      every lane in 0..lanes { least[lane] <= steps_in(axes, axis, level, row, lane) }
    }
  }

  var table = [[Steps(0); lanes]; tail_levels]
  levels = axes.get(axis) else return table
  for level in 0..tail_levels { table[level] = least_in_each_lane(levels[level]) }

  table
}

// Returns the steps to each tail from each lane, which are the fewest from any of its queries.
// `axes` are the tail's, of which there are at most two.
simd fn steps_to_tails(axes: [List<Rows>]) -> [Row; 256] {
  proved require axes.size <= 2
  claim is_table_of_tails(result, axes)

  (high, low) = (least_steps(axes, axes.size - 2), least_steps(axes, axes.size - 1))
  var table = [[Steps(0); lanes]; 256]
  for tail in 0..256 {
    table[tail] = sum_of(high[tail / tail_levels], low[tail % tail_levels])
  }

  table
}

inline fn sum_of(first: Row, second: Row) -> Row {
  claim every lane in 0..lanes { result[lane] <= first[lane] + second[lane] }

  var sums = first
  for lane in 0..lanes { sums[lane] = min(first[lane] + second[lane], 127) }
  sums
}

// Adds the steps to a head's levels to each query's start.
inline fn sums_for_head(starts: Sums, to_heads: [List<Rows>], points: Grid, head: Size) -> Sums {
  proved require to_heads.size == points.head_axes
  claim every row in 0..depth {
    every lane in 0..lanes {
      result[row][lane]
        <= starts[row][lane] + head_steps(to_heads, points, head, row, lane, to_heads.size)
    }
  }

  var shared = starts
  for axis, table in to_heads {
    invariant every row in 0..depth {
      every lane in 0..lanes {
        shared[row][lane] <= starts[row][lane] + head_steps(to_heads, points, head, row, lane, axis)
      }
    }

    more = table[points.head_levels[head * points.head_axes + axis]]

    add_steps(edit shared, more)
  }

  shared
}

inline fn add_steps(edit sums: Sums, more: Rows) {
  claim every row in 0..depth {
    every lane in 0..lanes { sums[row][lane] <= (old sums)[row][lane] + more[row][lane] }
  }

  for row in 0..depth {
    for lane in 0..lanes {
      sums[row][lane] = min(sums[row][lane] + more[row][lane], too_far)
    }
  }
}

// Clears the top bit for each query that either of two points may be near.
inline fn mark_near(edit all: [[u8; lanes]; depth], shared: Sums, first: Row, second: Row) {
  claim every row in 0..depth {
    every lane in 0..lanes {
      (all[row][lane] < too_far)
        == ((old all)[row][lane] < too_far
          or shared[row][lane] + min(first[lane], second[lane]) < too_far)
    }
  }

  for row in 0..depth {
    for lane in 0..lanes {
      all[row][lane] &= (shared[row][lane] + first[lane]) & (shared[row][lane] + second[lane])
    }
  }
}

// Returns a bit for each query that may be near one of the run's points from `from` to `to`.
inline fn near_in_run(
  shared: Sums,
  to_tails: [Row; 256],
  tails: [u8],
  from: Size,
  to: Int,
) -> [u64; depth] {
  claim every row in 0..depth {
    every lane in 0..lanes {
      has_bit(result[row], lane) or are_too_far(shared, to_tails, tails, from, to, row, lane)
    }
  }

  // The points go four at a time. Any from other heads can only cause a needless look.
  var all = [[u8(255); lanes]; depth], at: Size = from & ~3
  while at < to {
    invariant every row in 0..depth {
      every lane in 0..lanes {
        all[row][lane] < too_far or are_too_far(shared, to_tails, tails, from, at, row, lane)
      }
    }

    mark_near(edit all, shared, to_tails[tails[at]], to_tails[tails[at + 1]])
    mark_near(edit all, shared, to_tails[tails[at + 2]], to_tails[tails[at + 3]])
    at += 4
  }

  var near = [u64(0); depth]
  for row in 0..depth {
    near[row] = masks.bitmask_x64(lane => all[row][lane] < too_far)
  }

  near
}

// Sees to it that the queries in `near` are measured against the run in full, sooner or later.
inline fn Batch.look_later(
  edit self,
  edit looks: Looks,
  near: [u64; depth],
  points: Grid,
  start: Size,
) {
  proved require can_measure(points, @axes)
  claim keeps_promises(self, looks, old self, old looks, points)
  claim every row in 0..depth {
    every lane in 0..lanes {
      if has_bit(near[row], lane) { looks.has(row * lanes + lane, start) }
    }
  }

  var any_near: u64 = 0
  for row in 0..depth { any_near |= near[row] }

  if any_near == 0 { return }

  if looks.count >= looks_at_once { @take_looks(edit looks, points) }
  spec waiting = looks
  looks.add(near, start)
  proof more_looks_keep_promises(self, looks, waiting, old self, old looks, points)
  points.prefetch(start)
}

// Points with one head share that part of their sums.
inline fn Batch.scan_head(
  edit self,
  edit looks: Looks,
  points: Grid,
  to_heads: [List<Rows>],
  to_tails: [Row; 256],
  number: Size,
) {
  proved require can_measure(points, @axes) and to_heads.size == points.head_axes
  proved require are_tables_of(to_heads, to_tails, points, @axes, @scales)
  claim keeps_promises(self, looks, old self, old looks, points)
  claim number < points.heads.size
    and promises(
      self,
      looks,
      old self,
      points,
      points.heads[number].start,
      points.heads[number].end,
    )

  head = points.heads[number]
  shared = sums_for_head(@starts, to_heads, points, number)
  var start: Size = head.start - head.start % run_alignment
  while start < head.end {
    // Each point so far is beaten by a query's best, or has a look waiting in line.
    invariant promises(self, looks, old self, points, head.start, min(start, head.end))

    (from, to) = (max(head.start - start, 0), min(head.end - start, run_size))
    near = near_in_run(shared, to_tails, points.tails[start..start + run_size], from, to)
    proof far_points_are_covered(
      old self,
      points,
      to_heads,
      to_tails,
      number,
      shared,
      start,
      from,
      to,
      near,
    )
    spec (before, waiting) = (self, looks)
    @look_later(edit looks, near, points, start)
    proof keeping_is_transitive(self, looks, before, waiting, old self, old looks, points)
    proof promises_are_kept(
      self,
      looks,
      before,
      waiting,
      old self,
      old looks,
      points,
      head.start,
      min(start, head.end),
    )
    proof run_is_promised(self, looks, old self, old looks, points, start, from, to, near)
    start += run_size
  }
}

// Measures the batch against every point. It starts at `home`, since an early near point spares
// many others from being measured in full.
simd fn Batch.scan(
  edit self,
  points: Grid,
  to_heads: [List<Rows>],
  to_tails: [Row; 256],
  home: Size,
) {
  proved require can_measure(points, @axes)
    and points.has_true_cells()
    and to_heads.size == points.head_axes
  proved require are_tables_of(to_heads, to_tails, points, @axes, @scales)
  claim every slot in 0..batch_size {
    if (old self).is_ready(points, slot) {
      is_found(@best[slot], points, query_in(@axes, slot))
        and covers(@best[slot], points, query_in(@axes, slot), 0, points.count())
    }
  }

  var looks = Looks { all: [Look {}; looks_at_once + batch_size + 4] }
  spec no_looks = looks
  for turn in 0..points.heads.size {
    invariant turn == 0 or home < points.heads.size
    invariant every done, head in points.heads {
      if (if done <= home { home - done } else { done }) < turn {
        promises(self, looks, old self, points, head.start, head.end)
      }
    }

    number = if turn <= home { home - turn } else { turn }
    spec (before, waiting) = (self, looks)
    @scan_head(edit looks, points, to_heads, to_tails, number)
    prove every head in points.heads {
      if promises(before, waiting, old self, points, head.start, head.end) {
        promises(self, looks, old self, points, head.start, head.end)
      }
    } by {
      promises_are_kept(
        self,
        looks,
        before,
        waiting,
        old self,
        no_looks,
        points,
        head.start,
        head.end,
      )
    }

    prove promises(
      self,
      looks,
      old self,
      points,
      points.heads[number].start,
      points.heads[number].end,
    )
  }

  spec (before, waiting) = (self, looks)
  prove promises(self, looks, old self, points, 0, points.count())
  @take_looks(edit looks, points)
  proof promises_are_kept(
    self,
    looks,
    before,
    waiting,
    old self,
    no_looks,
    points,
    0,
    points.count(),
  )
}

// A query, and the start of a run that has to be measured against it in full.
type Look { query: u32 = 0, start: u32 = 0 }

// Looks wait in line while their points are loaded. There's room for one run's more than this.
const looks_at_once = 64

type Looks { all: [Look; looks_at_once + batch_size + 4], count: Size = 0 }

// Writing four at a time, whether or not there are that many, saves a branch for each.
inline fn Looks.add_row(edit self, lanes_near: u64, row: Int, start: Size) {
  claim @count >= old @count
    and every at in 0..min(old @count, @all.size) { @all[at] == (old @all)[at] }
  claim every lane in 0..lanes {
    if has_bit(lanes_near, lane) { @has(row * lanes + lane, start) }
  }

  var left = lanes_near, at = @count
  @count += left.count_ones()
  for round in 0..lanes / 4 {
    invariant at == old @count + 4 * round
      and every earlier in 0..min(old @count, @all.size) { @all[earlier] == (old @all)[earlier] }
    invariant left.count_ones() == max(@count - at, 0)
    invariant every lane in 0..lanes {
      if has_bit(lanes_near, lane) and not has_bit(left, lane) {
        is_listed(@all, min(at, @count), row * lanes + lane, start)
      }
    }

    for nth in 0..4 {
      invariant left.count_ones() == max(@count - at - nth, 0)
      invariant every lane in 0..lanes {
        if has_bit(lanes_near, lane) and not has_bit(left, lane) {
          is_listed(@all, min(at + nth, @count), row * lanes + lane, start)
        }
      }

      proof clearing_drops_one(left)
      @all[at + nth] = Look {
        query: u32(row * lanes + masks.first_set_bit(left)),
        start: u32(start),
      }

      left = masks.clear_first_set_bit(left)
    }

    proof clearing_drops_one(left)
    if left == 0 { break }
    at += 4
  }
}

inline fn Looks.add(edit self, near: [u64; depth], start: Size) {
  claim @includes(old self)
  claim every row in 0..depth {
    every lane in 0..lanes {
      if has_bit(near[row], lane) { @has(row * lanes + lane, start) }
    }
  }

  for row, lanes_near in near { @add_row(lanes_near, row, start) }
}

inline fn Batch.take_look(edit self, look: Look, points: Grid) {
  proved require can_measure(points, @axes)
  claim is_advance(self, old self, points)
  claim if (old self).is_ready(points, look.query) { @has_taken(look, points) }

  @measure(look.query, points, look.start)
  @restart(look.query)
  prove if (old self).is_ready(points, look.query) {
    fits(@best[look.query].squared_distance, @scales[look.query])
  }
}

simd fn Batch.take_looks(edit self, edit looks: Looks, points: Grid) {
  proved require can_measure(points, @axes)
  claim looks.count == 0 and keeps_promises(self, looks, old self, old looks, points)

  for nth, look in looks.all[..looks.count] {
    invariant is_advance(self, old self, points)
    invariant every done in 0..nth {
      if (old self).is_ready(points, looks.all[done].query) { @has_taken(looks.all[done], points) }
    }

    @take_look(look, points)
  }

  looks.count = 0
}

type Query { index: u32, cell: u32, nearest: Hit = no_hit }

fn search_batch(queries: Points, edit chosen: [Query], points: Grid) {
  proved require can_search(queries, points) and chosen.size <= batch_size
  claim every nth, query in chosen {
    query.index == (old chosen)[nth].index and is_answered(query, queries, points)
  }

  var batch = Batch.new(queries, chosen, points)
  tables = List.filled_by(points.rulers.size, axis => {
    steps_to_levels(points.rulers[axis], batch.axes[axis], batch.scales)
  })

  to_tails = steps_to_tails(tables[points.head_axes..])
  proof tables_round_down(tables, to_tails, points, batch.axes, batch.scales)
  home = points.head_around(chosen.map(query => query.cell).max() else 0)
  batch.scan(points, tables[..points.head_axes], to_tails, home)
  for nth, edit query in chosen { query.nearest = batch.best[slot_of(nth)] }
}

// Goes back and forth along the rows of tails, so that each is beside the last.
fn winding(tail: u8) -> u8 {
  if tail & 16 == 0 { tail } else { tail ^ 15 }
}

fn sort_by_tail(edit slab: [Query], points: Grid) {
  claim every query in old slab {
    any other in slab { other.index == query.index }
  }

  by_tail = buckets.sort(slab.size, 256, nth => winding(points.tail_of(slab[nth].cell)))
  slab.copy_from(by_tail.order.map(nth => slab[nth]))
}

// Puts similar queries next to each other.
fn in_batches(queries: Points, points: Grid) -> List<Query> {
  claim every index in 0..queries.count() {
    any query in result { query.index == index }
  }

  cells = points.cells_of(queries)
  by_head = buckets.sort(cells.size, points.row_count(), query => points.row_of(cells[query]))
  var sorted = by_head.order.map(index => Query { index, cell: cells[index] })
  spec unsorted = sorted
  sorted.parallel_chunks(slab_size, (first, edit slab) => {
    invariant every nth in first..sorted.size { sorted[nth].index == unsorted[nth].index }
    invariant every nth in 0..min(first, sorted.size) {
      any at in 0..min(first, sorted.size) { sorted[at].index == unsorted[nth].index }
    }

    spec before = slab
    sort_by_tail(edit slab, points)
    prove every nth in first..first + slab.size {
      before[nth - first].index == unsorted[nth].index
        and any at in first..first + slab.size { slab[at - first].index == unsorted[nth].index }
    }
  })

  sorted
}

fn search_grid(queries: Points, points: Grid) -> List<Hit?> {
  proved require can_search(queries, points)
  claim result.size == queries.count()
  claim every index, found in result {
    found is some(hit) and is_best(hit, points, point_in(queries.axes, index))
  }

  var sorted = in_batches(queries, points)
  spec unanswered = sorted
  sorted.parallel_chunks(batch_size, (first, edit chosen) => {
    invariant every nth, query in sorted {
      query.index == unanswered[nth].index and (nth >= first or is_answered(query, queries, points))
    }

    search_batch(queries, edit chosen, points)
  })

  var hits = List.filled<Hit?>(queries.count(), none)
  for nth, query in sorted {
    invariant every done in 0..nth {
      hits.get(sorted[done].index) is some(some(hit))
        and is_best(hit, points, point_in(queries.axes, sorted[done].index))
    }

    hits[query.index] = query.nearest
  }

  hits
}

simd fn search_in_full(query: [F64], candidates: Points) -> Hit? {
  proved require is_moderate(query) and candidates.are_moderate()
  claim candidates.is_nearest(result, query)

  var sums = List.filled(candidates.count(), F64(0))
  for axis, coordinates in candidates.axes {
    invariant every point, sum in sums {
      identical(sum, sum_along(point_in(candidates.axes, point), query, axis))
    }

    (run, coordinate) = (coordinates[..sums.size], query[axis])
    for point, edit sum in sums {
      gap = run[point] - coordinate
      sum = gap.mul_add(gap, sum)
    }
  }

  squares = sums.map(sum => F32(sum))
  prove every point, squared in squares { squared >= 0.0 } by {
    distance_is_moderate(point_in(candidates.axes, point), query, candidates.axes.size)
  }

  index = try squares.find_min_by(squared => squared.abs().bits())
  prove every point, squared in squares {
    squares[index] < squared or (squares[index] == squared and index <= point)
  }

  Hit { index: u32(index), squared_distance: squares[index] }
}

// A tie goes to the lowest index. It uses all the cores.
pub fn to_each(queries: Points, take candidates: Points) -> List<Hit?> {
  require queries.axes.size == candidates.axes.size
  proved require queries.are_moderate() and candidates.are_moderate()

  // The answers are those of measuring every pair in full.
  claim result.size == queries.count()
  claim every index, found in result {
    (old candidates).is_nearest(found, point_in(queries.axes, index))
  }

  if min(queries.count(), candidates.count()) < least_for_a_grid {
    return parallel.filled_by(
      queries.count(),
      query => search_in_full(queries.at(query), candidates),
    )
  }

  points = Grid.of(candidates)
  hits = search_grid(queries, points)
  prove every index, found in hits {
    (old candidates).is_nearest(found, point_in(queries.axes, index))
  } by {
    if found is some(hit) {
      best_is_nearest(hit, points, old candidates, point_in(queries.axes, index))
    }
  }

  hits
}
