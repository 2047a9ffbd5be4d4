// Why the search misses no point. For each query and each point, the query's best so far is no
// worse than the point, or else a look at the point is waiting in line.
part of nearest

spec fn query_in(axes: [[F64; batch_size]], slot: Int) -> [F64] {
  axes.map(coordinates => coordinates.get(slot) else 0.0)
}

spec fn is_moderate_grid(points: Grid) -> Bool {
  points.sorted.size <= most_axes and every coordinates in points.sorted {
    coordinates.size == points.indexes.size
      and every coordinate in coordinates { coordinate.abs() <= 1e9 }
  }
}

spec fn can_search(queries: Points, points: Grid) -> Bool {
  queries.are_moderate()
    and queries.axes.size == points.sorted.size
    and is_moderate_grid(points)
    and points.has_true_cells()
}

spec fn can_measure(points: Grid, axes: [[F64; batch_size]]) -> Bool {
  is_moderate_grid(points) and axes.size == points.sorted.size and every coordinates in axes {
    every coordinate in coordinates { coordinate.abs() <= 1e9 }
  }
}

proof fn pair_is_moderate(points: Grid, axes: [[F64; batch_size]], at: Int, slot: Int) {
  require can_measure(points, axes)
  claim is_moderate(point_in(points.sorted, at)) and is_moderate(query_in(axes, slot))
  claim 0.0 <= points.squared_to(at, query_in(axes, slot)) <= 1e26

  distance_is_moderate(point_in(points.sorted, at), query_in(axes, slot), points.sorted.size)
}

// The hit is one of the grid's points, with its true distance.
spec fn is_found(hit: Hit, points: Grid, query: [F64]) -> Bool {
  hit.squared_distance >= 0.0 and any at in 0..points.indexes.size {
    hit.index == points.indexes[at] and hit.squared_distance == points.squared_to(at, query)
  }
}

spec fn beats(hit: Hit, points: Grid, query: [F64], at: Int) -> Bool {
  hit.is_no_worse(points.index_at(at), points.squared_to(at, query))
}

spec fn covers(hit: Hit, points: Grid, query: [F64], start: Int, end: Int) -> Bool {
  every at in start..end { beats(hit, points, query, at) }
}

spec fn is_improved(hit: Hit, earlier: Hit, points: Grid, query: [F64]) -> Bool {
  hit.is_no_worse(earlier.index, earlier.squared_distance)
    and (identical(hit, earlier) or is_found(hit, points, query))
}

spec fn is_best(hit: Hit, points: Grid, query: [F64]) -> Bool {
  is_found(hit, points, query) and covers(hit, points, query, 0, points.count())
}

spec fn is_answered(query: Query, queries: Points, points: Grid) -> Bool {
  is_best(query.nearest, points, point_in(queries.axes, query.index))
}

proof fn best_is_nearest(hit: Hit, points: Grid, candidates: Points, query: [F64]) {
  require points.is_of(candidates), is_best(hit, points, query)
  claim candidates.is_nearest(hit, query)

  prove every at, index in points.indexes {
    identical(points.squared_to(at, query), candidates.squared_to(index, query))
  }

  prove every at in 0..points.count() { beats(hit, points, query, at) }
}

spec fn Batch.has_guess(self, points: Grid, slot: Int, furthest: F32) -> Bool {
  0 <= slot < batch_size
    and is_found(@best[slot], points, query_in(@axes, slot))
    and @best[slot].squared_distance <= furthest
}

// The slot has a real query, with a best so far, and a scale and a start that suit it.
spec fn Batch.is_ready(self, points: Grid, slot: Int) -> Bool {
  0 <= slot < batch_size
    and is_found(@best[slot], points, query_in(@axes, slot))
    and fits(@best[slot].squared_distance, @scales[slot])
    and @starts[slot / lanes][slot % lanes]
      == start_for(@best[slot].squared_distance, @scales[slot])
}

spec fn steps_in(tables: [List<Rows>], axis: Int, level: Int, row: Int, lane: Int) -> Int {
  claim result >= 0

  if 0 <= axis < tables.size
      and 0 <= level < tables[axis].size
      and 0 <= row < depth
      and 0 <= lane < lanes {
    Int(tables[axis][level][row][lane])
  } else {
    0
  }
}

spec fn is_table_of(
  table: [Rows],
  ruler: Ruler,
  coordinates: [F64; batch_size],
  scales: [F32; batch_size],
) -> Bool {
  table.size == ruler.edges.size - 1 and every level, rows in table {
    every row in 0..depth {
      every lane in 0..lanes {
        rows[row][lane] == steps_to_level(
          ruler.edges[level],
          ruler.edges[level + 1],
          coordinates[row * lanes + lane],
          scales[row * lanes + lane],
        )
      }
    }
  }
}

spec fn is_table_of_tails(table: [Row; 256], axes: [List<Rows>]) -> Bool {
  every tail in 0..256 {
    every row in 0..depth {
      every lane in 0..lanes {
        table[tail][lane]
          <= steps_in(axes, axes.size - 1, tail % tail_levels, row, lane)
            + if axes.size > 1 { steps_in(axes, 0, tail / tail_levels, row, lane) } else { 0 }
      }
    }
  }
}

spec fn head_steps(
  to_heads: [List<Rows>],
  points: Grid,
  head: Int,
  row: Int,
  lane: Int,
  axes: Int,
) -> Int {
  decreases max(axes, 0)

  if axes <= 0 { return 0 }
  head_steps(to_heads, points, head, row, lane, axes - 1)
    + steps_in(to_heads, axes - 1, points.level_of(head, 0, axes - 1), row, lane)
}

// The tables give this pair no more steps than its own gaps come to.
spec fn rounds_down(
  to_heads: [List<Rows>],
  to_tails: [Row; 256],
  points: Grid,
  query: [F64],
  scale: F32,
  head: Int,
  at: Int,
  slot: Int,
) -> Bool {
  0 <= slot < batch_size
    and head_steps(to_heads, points, head, slot / lanes, slot % lanes, to_heads.size)
        + to_tails[points.tails.get(at) else 0][slot % lanes]
      <= steps_along(point_in(points.sorted, at), query, scale, points.sorted.size)
}

spec fn are_tables_of(
  to_heads: [List<Rows>],
  to_tails: [Row; 256],
  points: Grid,
  axes: [[F64; batch_size]],
  scales: [F32; batch_size],
) -> Bool {
  opaque

  every number, head in points.heads {
    every at in Int(head.start)..Int(head.end) {
      every slot in 0..batch_size {
        if 0.0 <= scales[slot] <= 2e30 {
          rounds_down(
            to_heads,
            to_tails,
            points,
            query_in(axes, slot),
            scales[slot],
            number,
            at,
            slot,
          )
        }
      }
    }
  }
}

proof fn tables_round_down(
  tables: [List<Rows>],
  to_tails: [Row; 256],
  points: Grid,
  axes: [[F64; batch_size]],
  scales: [F32; batch_size],
) {
  require points.has_true_cells(), can_measure(points, axes), tables.size == axes.size
  require every axis, table in tables {
    is_table_of(table, points.rulers[axis], axes[axis], scales)
  }

  require is_table_of_tails(to_tails, tables[points.head_axes..])

  spec to_heads = tables[..points.head_axes]
  claim are_tables_of(to_heads, to_tails, points, axes, scales)

  prove every number, head in points.heads {
    every at in Int(head.start)..Int(head.end) {
      every slot in 0..batch_size {
        if 0.0 <= scales[slot] <= 2e30 {
          rounds_down(
            to_heads,
            to_tails,
            points,
            query_in(axes, slot),
            scales[slot],
            number,
            at,
            slot,
          )
        }
      }
    }
  } by {
    prove every axis in 0..axes.size {
      axis_rounds_down(tables, points, query_in(axes, slot), scales[slot], number, at, slot, axis)
    } by {
      level_rounds_down(tables, points, axes, scales, number, at, slot, axis)
    }

    pair_rounds_down(tables, to_tails, points, query_in(axes, slot), scales[slot], number, at, slot)
  }
}

spec fn axis_rounds_down(
  tables: [List<Rows>],
  points: Grid,
  query: [F64],
  scale: F32,
  head: Int,
  at: Int,
  slot: Int,
  axis: Int,
) -> Bool {
  steps_in(tables, axis, points.level_of(head, at, axis), slot / lanes, slot % lanes)
    <= steps_across(gap_along(point_in(points.sorted, at), query, axis), scale)
}

proof fn level_rounds_down(
  tables: [List<Rows>],
  points: Grid,
  axes: [[F64; batch_size]],
  scales: [F32; batch_size],
  head: Int,
  at: Int,
  slot: Int,
  axis: Int,
) {
  require can_measure(points, axes), tables.size == axes.size, points.is_within_levels(head, axis)
  require points.heads[head].start <= at < points.heads[head].end,
    0 <= slot < batch_size,
    0.0 <= scales[slot] <= 2e30
  require is_table_of(tables[axis], points.rulers[axis], axes[axis], scales)
  claim axis_rounds_down(tables, points, query_in(axes, slot), scales[slot], head, at, slot, axis)

  spec (level, edges) = (points.level_of(head, at, axis), points.rulers[axis].edges)
  steps.level_is_no_further(
    edges[level],
    edges[level + 1],
    points.sorted[axis][at],
    axes[axis][slot],
    scales[slot],
  )
}

proof fn head_rounds_down(
  tables: [List<Rows>],
  points: Grid,
  query: [F64],
  scale: F32,
  head: Int,
  at: Int,
  slot: Int,
  axes: Int,
) {
  require 0 <= axes <= points.head_axes <= tables.size
  require every axis in 0..axes {
    axis_rounds_down(tables, points, query, scale, head, at, slot, axis)
  }

  decreases axes
  claim head_steps(tables[..points.head_axes], points, head, slot / lanes, slot % lanes, axes)
    <= steps_along(point_in(points.sorted, at), query, scale, axes)

  if axes > 0 {
    head_rounds_down(tables, points, query, scale, head, at, slot, axes - 1)
  }
}

proof fn pair_rounds_down(
  tables: [List<Rows>],
  to_tails: [Row; 256],
  points: Grid,
  query: [F64],
  scale: F32,
  head: Int,
  at: Int,
  slot: Int,
) {
  require tables.size == points.sorted.size,
    points.head_axes <= tables.size <= points.head_axes + 2,
    0 <= slot < batch_size
  require every axis in 0..tables.size {
    axis_rounds_down(tables, points, query, scale, head, at, slot, axis)
  }

  require is_table_of_tails(to_tails, tables[points.head_axes..])
  claim rounds_down(tables[..points.head_axes], to_tails, points, query, scale, head, at, slot)

  head_rounds_down(tables, points, query, scale, head, at, slot, points.head_axes)
}

spec fn are_too_far(
  shared: Sums,
  to_tails: [Row; 256],
  tails: [u8],
  from: Int,
  to: Int,
  row: Int,
  lane: Int,
) -> Bool {
  0 <= row < depth and 0 <= lane < lanes and every at in from..to {
    shared[row][lane] + to_tails[tails.get(at) else 0][lane] >= too_far
  }
}

// Each query that isn't in `near` already has a better point than any in this part of the run.
spec fn covers_the_rest(
  batch: Batch,
  points: Grid,
  start: Int,
  end: Int,
  near: [u64; depth],
) -> Bool {
  every slot in 0..batch_size {
    if batch.is_ready(points, slot) and not has_bit(near[slot / lanes], slot % lanes) {
      covers(batch.best[slot], points, query_in(batch.axes, slot), start, end)
    }
  }
}

proof fn far_points_are_covered(
  batch: Batch,
  points: Grid,
  to_heads: [List<Rows>],
  to_tails: [Row; 256],
  number: Int,
  shared: Sums,
  start: Int,
  from: Int,
  to: Int,
  near: [u64; depth],
) {
  require can_measure(points, batch.axes),
    are_tables_of(to_heads, to_tails, points, batch.axes, batch.scales)
  require 0 <= number < points.heads.size,
    0 <= start,
    start + run_size <= points.tails.size,
    0 <= from,
    to <= run_size
  require points.heads[number].start <= start + from, start + to <= points.heads[number].end
  require every row in 0..depth {
    every lane in 0..lanes {
      shared[row][lane]
        <= batch.starts[row][lane] + head_steps(to_heads, points, number, row, lane, to_heads.size)
    }
  }

  require every row in 0..depth {
    every lane in 0..lanes {
      has_bit(near[row], lane)
        or are_too_far(shared, to_tails, points.tails[start..start + run_size], from, to, row, lane)
    }
  }

  claim covers_the_rest(batch, points, start + from, start + to, near)

  prove every slot in 0..batch_size {
    every at in start + from..start + to {
      if batch.is_ready(points, slot) and not has_bit(near[slot / lanes], slot % lanes) {
        beats(batch.best[slot], points, query_in(batch.axes, slot), at)
      }
    }
  } by {
    spec (query, row, lane) = (query_in(batch.axes, slot), slot / lanes, slot % lanes)
    prove are_too_far(shared, to_tails, points.tails[start..start + run_size], from, to, row, lane)
    prove points.tails[start..start + run_size].get(at - start) == points.tails.get(at)
    pair_is_moderate(points, batch.axes, at, slot)
    steps.rounding_hides_no_point(
      point_in(points.sorted, at),
      query,
      points.sorted.size,
      batch.best[slot].squared_distance,
      batch.scales[slot],
    )
  }
}

spec fn is_listed(all: [Look], count: Int, slot: Int, start: Int) -> Bool {
  any nth in 0..min(count, all.size) { all[nth].query == slot and all[nth].start == start }
}

spec fn Looks.has(self, slot: Int, start: Int) -> Bool { is_listed(@all, @count, slot, start) }

spec fn Looks.includes(self, earlier: Looks) -> Bool {
  @count >= earlier.count
    and every nth in 0..min(earlier.count, @all.size) { @all[nth] == earlier.all[nth] }
}

spec fn Looks.will_reach(self, slot: Int, at: Int) -> Bool {
  any nth in 0..min(@count, @all.size) {
    @all[nth].query == slot and @all[nth].start <= at < @all[nth].start + run_size
  }
}

proof fn clearing_drops_one(mask: u64) {
  claim masks.clear_first_set_bit(mask).count_ones() == max(mask.count_ones() - 1, 0)
  claim (mask == 0) == (mask.count_ones() == 0)
}

spec fn Batch.has_taken(self, look: Look, points: Grid) -> Bool {
  look.query < batch_size
    and covers(
      @best[look.query],
      points,
      query_in(@axes, look.query),
      look.start,
      look.start + run_size,
    )
}

// The queries are the same, and none has a worse best.
spec fn is_advance(now: Batch, earlier: Batch, points: Grid) -> Bool {
  identical(now.axes, earlier.axes)
    and identical(now.scales, earlier.scales)
    and every slot in 0..batch_size {
      if earlier.is_ready(points, slot) {
        now.is_ready(points, slot)
          and now.best[slot].is_no_worse(
            earlier.best[slot].index,
            earlier.best[slot].squared_distance,
          )
      }
    }
}

spec fn is_promised(batch: Batch, looks: Looks, points: Grid, slot: Int, at: Int) -> Bool {
  0 <= slot < batch_size
    and (beats(batch.best[slot], points, query_in(batch.axes, slot), at)
      or looks.will_reach(slot, at))
}

// `first` says which slots have real queries.
spec fn promises(
  batch: Batch,
  looks: Looks,
  first: Batch,
  points: Grid,
  start: Int,
  end: Int,
) -> Bool {
  every slot in 0..batch_size {
    every at in start..end {
      if first.is_ready(points, slot) { is_promised(batch, looks, points, slot, at) }
    }
  }
}

// Each look that was waiting has been taken, or is still waiting.
spec fn keeps_promises(
  now: Batch,
  looks: Looks,
  earlier: Batch,
  waiting: Looks,
  points: Grid,
) -> Bool {
  is_advance(now, earlier, points) and every slot in 0..batch_size {
    every at in 0..1 << 33 {
      if earlier.is_ready(points, slot) and waiting.will_reach(slot, at) {
        is_promised(now, looks, points, slot, at)
      }
    }
  }
}

proof fn keeping_is_transitive(
  now: Batch,
  looks: Looks,
  before: Batch,
  waiting: Looks,
  first: Batch,
  at_first: Looks,
  points: Grid,
) {
  require keeps_promises(now, looks, before, waiting, points),
    keeps_promises(before, waiting, first, at_first, points)
  claim keeps_promises(now, looks, first, at_first, points)
}

proof fn promises_are_kept(
  now: Batch,
  looks: Looks,
  before: Batch,
  waiting: Looks,
  first: Batch,
  at_first: Looks,
  points: Grid,
  start: Int,
  end: Int,
) {
  require keeps_promises(now, looks, before, waiting, points),
    keeps_promises(before, waiting, first, at_first, points)
  require promises(before, waiting, first, points, start, end)
  claim promises(now, looks, first, points, start, end)
}

proof fn more_looks_keep_promises(
  now: Batch,
  looks: Looks,
  waiting: Looks,
  first: Batch,
  at_first: Looks,
  points: Grid,
) {
  require keeps_promises(now, waiting, first, at_first, points), looks.includes(waiting)
  claim keeps_promises(now, looks, first, at_first, points)
}

proof fn run_is_promised(
  now: Batch,
  looks: Looks,
  first: Batch,
  at_first: Looks,
  points: Grid,
  start: Int,
  from: Int,
  to: Int,
  near: [u64; depth],
) {
  require keeps_promises(now, looks, first, at_first, points), 0 <= from, to <= run_size
  require covers_the_rest(first, points, start + from, start + to, near)
  require every row in 0..depth {
    every lane in 0..lanes {
      if has_bit(near[row], lane) { looks.has(row * lanes + lane, start) }
    }
  }

  claim promises(now, looks, first, points, start + from, start + to)
}
