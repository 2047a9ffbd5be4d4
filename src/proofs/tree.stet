// Why the tree skips no point that it should find. Each slot of a node has an index and a box that
// are bounds on those of every point below it.
part of tree

spec fn Slots.sums_up<n, m>(self, slot: Int, child: Slots<m>) -> Bool {
  0 <= slot < n and every index in child.indexes { @indexes[slot] <= index }
}

spec fn has_points_of(keys: [u64], earlier: [u64]) -> Bool {
  every key in earlier {
    any other in keys { u32.wrap(other) == u32.wrap(key) }
  }
}

proof fn part_keeps_points(keys: [u64], earlier: [u64], start: Int, end: Int) {
  require 0 <= start <= end <= keys.size == earlier.size
  require keys[..start] == earlier[..start] and keys[end..] == earlier[end..]
  require has_points_of(keys[start..end], earlier[start..end])
  claim has_points_of(keys, earlier)
}

proof fn position_splits(count: Int, dimensions: Int, number: Int, axis: Int) {
  require 0 <= number < count, 0 <= axis < dimensions

  spec at = number * dimensions + axis
  claim 0 <= at < count * dimensions and at / dimensions == number and at % dimensions == axis
}

spec fn encloses<n>(low: F64, high: F64, lows: [F64; n], highs: [F64; n]) -> Bool {
  not low.is_nan()
    and not high.is_nan()
    and every slot in 0..n { not lows[slot] < low and not highs[slot] > high }
}

spec fn index_in(leaves: [Slots<leaf_size>], place: Int) -> Int {
  if 0 <= place < leaves.size * leaf_size {
    leaves[place / leaf_size].indexes[place % leaf_size]
  } else {
    vacant
  }
}

spec fn has_each_point(leaves: [Slots<leaf_size>], count: Int) -> Bool {
  every index in 0..count {
    any place in 0..leaves.size * leaf_size { index_in(leaves, place) == index }
  }
}

spec fn are_places_in(places: [u32], leaves: [Slots<leaf_size>]) -> Bool {
  every place in 0..leaves.size * leaf_size {
    index = index_in(leaves, place)
    index == vacant or (index < places.size and places[index] == place)
  }
}

spec fn row_in(
  rows: [[F64; leaf_size]],
  dimensions: Int,
  leaf: Int,
  axis: Int,
) -> [F64; leaf_size] {
  rows.get(leaf * dimensions + axis) else [F64(0); leaf_size]
}

spec fn is_row_of(row: [F64; leaf_size], coordinates: [F64], leaf: Slots<leaf_size>) -> Bool {
  every slot, index in leaf.indexes {
    if index == vacant {
      any coordinate in coordinates { identical(row[slot], coordinate) }
    } else {
      index < coordinates.size and identical(row[slot], coordinates[index])
    }
  }
}

spec fn are_rows_of(rows: [[F64; leaf_size]], points: Points, leaves: [Slots<leaf_size>]) -> Bool {
  every number in 0..leaves.size {
    every axis in 0..points.axes.size {
      is_row_of(row_in(rows, points.axes.size, number, axis), points.axes[axis], leaves[number])
    }
  }
}

spec fn Level.ranks<n>(self, children: [Slots<n>]) -> Bool {
  @nodes.size * fan_out >= children.size and every child in 0..children.size {
    @nodes[child / fan_out].sums_up(child % fan_out, children[child])
  }
}

spec fn extents_in(extents: [Extents], dimensions: Int, node: Int, axis: Int) -> Extents {
  extents.get(node * dimensions + axis) else Extents { low: [0.0; fan_out], high: [0.0; fan_out] }
}

spec fn Level.extents_at(self, dimensions: Int, node: Int, axis: Int) -> Extents {
  extents_in(@extents, dimensions, node, axis)
}

spec fn Level.box_of(self, dimensions: Int, child: Int, axis: Int) -> (F64, F64) {
  extents = @extents_at(dimensions, child / fan_out, axis)
  (extents.low[max(child, 0) % fan_out], extents.high[max(child, 0) % fan_out])
}

spec fn Level.boxes<n>(
  self,
  dimensions: Int,
  child: Int,
  axis: Int,
  lows: [F64; n],
  highs: [F64; n],
) -> Bool {
  encloses(@box_of(dimensions, child, axis).0, @box_of(dimensions, child, axis).1, lows, highs)
}

spec fn Level.boxes_leaves(self, leaves: Int, rows: [[F64; leaf_size]], dimensions: Int) -> Bool {
  every child in 0..leaves {
    every axis in 0..dimensions {
      @boxes(
        dimensions,
        child,
        axis,
        row_in(rows, dimensions, child, axis),
        row_in(rows, dimensions, child, axis),
      )
    }
  }
}

spec fn Level.boxes_level(self, below: Level, dimensions: Int) -> Bool {
  every child in 0..below.nodes.size {
    every axis in 0..dimensions {
      @boxes(
        dimensions,
        child,
        axis,
        below.extents_at(dimensions, child, axis).low,
        below.extents_at(dimensions, child, axis).high,
      )
    }
  }
}

spec fn are_ranked(levels: [Level], leaves: [Slots<leaf_size>]) -> Bool {
  levels.size > 0
    and levels[0].ranks(leaves)
    and every height in 1..levels.size { levels[height].ranks(levels[height - 1].nodes) }
}

spec fn are_boxed(levels: [Level], leaves: Int, rows: [[F64; leaf_size]], dimensions: Int) -> Bool {
  levels.size > 0
    and levels[0].boxes_leaves(leaves, rows, dimensions)
    and every height in 1..levels.size {
      levels[height].boxes_level(levels[height - 1], dimensions)
    }
}

pub spec fn Tree.is_nested(self) -> Bool {
  are_ranked(@levels, @leaves)
    and are_boxed(@levels, @leaves.size, @coordinates, @dimensions)
    and @levels[@levels.size - 1].nodes.size <= 1
}

spec fn Tree.point_at(self, place: Int) -> [F64] {
  range_list(0, @dimensions).map(
    axis => row_in(@coordinates, @dimensions, place / leaf_size, axis)[max(place, 0) % leaf_size]
  )
}

spec fn Tree.squared_to(self, place: Int, query: [F64]) -> F32 {
  squared_along(@point_at(place), query, @dimensions)
}

pub spec fn Tree.can_search(self, query: [F64]) -> Bool {
  opaque

  query.size == @dimensions
    and is_moderate(query)
    and @is_nested()
    and every place in 0..@leaves.size * leaf_size { is_moderate(@point_at(place)) }
}

spec fn Tree.is_beaten(self, place: Int, best: Hit, query: [F64]) -> Bool {
  (index, distance) = (index_in(@leaves, place), @squared_to(place, query))
  index == vacant or distance.is_nan() or best.is_no_worse(index, distance)
}

spec fn Tree.is_found(self, found: Hit, query: [F64]) -> Bool {
  found.index != vacant and any place in 0..@leaves.size * leaf_size {
    found.index == index_in(@leaves, place) and found.squared_distance == @squared_to(place, query)
  }
}

spec fn Tree.is_improved(self, best: Hit, earlier: Hit, query: [F64]) -> Bool {
  best.is_no_worse(earlier.index, earlier.squared_distance)
    and (identical(best, earlier) or @is_found(best, query))
}

proof fn found_is_moderate(tree: Tree, best: Hit, earlier: Hit, query: [F64]) {
  require tree.can_search(query),
    earlier.squared_distance >= 0.0,
    tree.is_improved(best, earlier, query)
  claim best.squared_distance >= 0.0

  prove every place in 0..tree.leaves.size * leaf_size { tree.squared_to(place, query) >= 0.0 } by {
    distance_is_moderate(tree.point_at(place), query, tree.dimensions)
  }
}

// The place's leaf at height 0, and above that its node in the level below `height`.
spec fn ancestor(place: Int, height: Int) -> Int {
  decreases max(height, 0)

  if height <= 0 { place / leaf_size } else { ancestor(place, height - 1) / fan_out }
}

spec fn Tree.are_beaten(self, height: Int, number: Int, best: Hit, query: [F64]) -> Bool {
  every place in 0..@leaves.size * leaf_size {
    if ancestor(place, height) == number { @is_beaten(place, best, query) }
  }
}

spec fn Level.gap_to(self, child: Int, query: [F64], axis: Int) -> F64 {
  gap_to_box(
    @box_of(query.size, child, axis).0,
    @box_of(query.size, child, axis).1,
    query.get(axis) else 0.0,
  )
}

spec fn Level.sum_to_box(self, child: Int, query: [F64], axes: Int) -> F64 {
  decreases max(axes, 0)

  if axes <= 0 { return 0.0 }
  gap = @gap_to(child, query, axes - 1)
  gap.mul_add(gap, @sum_to_box(child, query, axes - 1))
}

spec fn Level.squared_to_box(self, child: Int, query: [F64]) -> F32 {
  F32(@sum_to_box(child, query, query.size))
}

proof fn ancestor_exists(tree: Tree, place: Int, height: Int) {
  require are_ranked(tree.levels, tree.leaves),
    0 <= place < tree.leaves.size * leaf_size,
    0 <= height <= tree.levels.size
  decreases height
  claim 0
    <= ancestor(place, height)
    < if height == 0 { tree.leaves.size } else { tree.levels[height - 1].nodes.size }

  if height > 0 { ancestor_exists(tree, place, height - 1) }
}

spec fn Tree.bounds_rank(self, height: Int, child: Int, index: Int) -> Bool {
  0 <= height < @levels.size
    and 0 <= child < @levels[height].nodes.size * fan_out
    and @levels[height].nodes[child / fan_out].indexes[child % fan_out] <= index
}

proof fn ranks_are_bounded(tree: Tree, place: Int, height: Int) {
  require are_ranked(tree.levels, tree.leaves),
    0 <= place < tree.leaves.size * leaf_size,
    0 <= height < tree.levels.size
  decreases height
  claim tree.bounds_rank(height, ancestor(place, height), index_in(tree.leaves, place))

  if height == 0 {} else { ranks_are_bounded(tree, place, height - 1) }
}

proof fn point_is_in_boxes(tree: Tree, place: Int, height: Int, axis: Int) {
  require tree.is_nested(),
    0 <= place < tree.leaves.size * leaf_size,
    0 <= height < tree.levels.size
  require 0 <= axis < tree.dimensions, is_moderate(tree.point_at(place))
  decreases height

  spec box = tree.levels[height].box_of(tree.dimensions, ancestor(place, height), axis)
  claim box.0 <= tree.point_at(place)[axis] <= box.1

  ancestor_exists(tree, place, height)
  spec (child, dimensions) = (ancestor(place, height), tree.dimensions)
  if height == 0 {} else {
    point_is_in_boxes(tree, place, height - 1, axis)
    spec below = tree.levels[height - 1].extents_at(dimensions, child, axis)
    prove tree.levels[height].boxes(dimensions, child, axis, below.low, below.high)
  }
}

proof fn box_is_no_further(level: Level, child: Int, point: [F64], query: [F64], axes: Int) {
  require is_moderate(point), is_moderate(query), 0 <= axes <= point.size == query.size
  require every axis in 0..axes {
    level.box_of(query.size, child, axis).0
      <= point[axis]
      <= level.box_of(query.size, child, axis).1
  }

  decreases axes
  claim 0.0 <= level.sum_to_box(child, query, axes) <= sum_along(point, query, axes)

  if axes > 0 {
    box_is_no_further(level, child, point, query, axes - 1)
    distance_is_moderate(point, query, axes - 1)
    spec box = level.box_of(query.size, child, axes - 1)
    one_more_axis(
      box.0,
      box.1,
      point[axes - 1],
      query[axes - 1],
      level.sum_to_box(child, query, axes - 1),
      sum_along(point, query, axes - 1),
    )
  }
}

proof fn one_more_axis(
  low: F64,
  high: F64,
  inside: F64,
  coordinate: F64,
  to_box: F64,
  to_point: F64,
) {
  require low <= inside <= high,
    inside.abs() <= 1e9,
    coordinate.abs() <= 1e9,
    0.0 <= to_box <= to_point <= 1e26

  spec (narrow, wide) = (gap_to_box(low, high, coordinate), inside - coordinate)
  claim 0.0 <= narrow.mul_add(narrow, to_box) <= wide.mul_add(wide, to_point)

  prove 0.0 <= narrow <= wide <= 2.1e9 or -2.1e9 <= wide <= narrow <= 0.0
  narrower_is_nearer(narrow, wide, to_box, to_point)
}

proof fn narrower_is_nearer(narrow: F64, wide: F64, to_box: F64, to_point: F64) {
  require 0.0 <= narrow <= wide <= 2.1e9 or -2.1e9 <= wide <= narrow <= 0.0,
    0.0 <= to_box <= to_point <= 1e26
  claim 0.0 <= narrow.mul_add(narrow, to_box) <= wide.mul_add(wide, to_point)
}

// A box has nothing to offer if it isn't before the best so far, or if it has no point left.
proof fn box_may_be_skipped(
  tree: Tree,
  height: Int,
  number: Int,
  slot: Int,
  best: Hit,
  query: [F64],
) {
  require tree.can_search(query), best.squared_distance >= 0.0
  require 0 <= height < tree.levels.size,
    0 <= number < tree.levels[height].nodes.size,
    0 <= slot < fan_out

  spec (level, child) = (tree.levels[height], number * fan_out + slot)
  spec (node, distance) = (level.nodes[number], level.squared_to_box(child, query))
  claim if not distance >= 0.0
      or node.indexes[slot] == vacant
      or best.is_no_worse(node.indexes[slot], distance) {
    tree.are_beaten(height, child, best, query)
  }

  prove every place in 0..tree.leaves.size * leaf_size {
    if ancestor(place, height) == child {
      0.0 <= distance <= tree.squared_to(place, query)
        and tree.bounds_rank(height, child, index_in(tree.leaves, place))
    }
  } by {
    prove every axis in 0..query.size {
      level.box_of(query.size, child, axis).0
        <= tree.point_at(place)[axis]
        <= level.box_of(query.size, child, axis).1
    } by {
      point_is_in_boxes(tree, place, height, axis)
    }

    box_is_no_further(level, child, tree.point_at(place), query, query.size)
    ranks_are_bounded(tree, place, height)
  }
}

spec fn Tree.waits_or_is_beaten(
  self,
  height: Int,
  number: Int,
  slot: Int,
  turn: u32,
  best: Hit,
  query: [F64],
) -> Bool {
  child = number * fan_out + slot
  0 <= height < @levels.size
    and 0 <= slot < fan_out
    and (turn == turn_of(@levels[height].squared_to_box(child, query), slot)
      or (turn == no_turn and @are_beaten(height, child, best, query)))
}

proof fn later_turn_is_further(distance: F32, slot: Int, best: F32) {
  require 0 <= slot < fan_out, best >= 0.0
  claim turn_of(distance, slot) % fan_out == slot
  claim no_turn > best.abs().bits() | (fan_out - 1)
  claim if distance >= 0.0 and turn_of(distance, slot) > best.abs().bits() | (fan_out - 1) {
    distance > best
  }
}

proof fn the_rest_are_further(
  tree: Tree,
  height: Int,
  number: Int,
  turns: [u32; fan_out],
  next: u32,
  best: Hit,
  query: [F64],
) {
  require tree.can_search(query), best.squared_distance >= 0.0
  require 0 <= height < tree.levels.size, 0 <= number < tree.levels[height].nodes.size
  require every slot in 0..fan_out {
    next <= turns[slot] and tree.waits_or_is_beaten(height, number, slot, turns[slot], best, query)
  }

  require next > best.squared_distance.abs().bits() | (fan_out - 1)
  claim tree.are_beaten(height + 1, number, best, query)

  prove every slot in 0..fan_out {
    tree.are_beaten(height, number * fan_out + slot, best, query)
  } by {
    box_may_be_skipped(tree, height, number, slot, best, query)
    later_turn_is_further(
      tree.levels[height].squared_to_box(number * fan_out + slot, query),
      slot,
      best.squared_distance,
    )
  }

  prove every place in 0..tree.leaves.size * leaf_size {
    if ancestor(place, height + 1) == number { tree.is_beaten(place, best, query) }
  } by {
    ancestor_exists(tree, place, height)
  }
}

proof fn turn_is_over(
  tree: Tree,
  height: Int,
  number: Int,
  turns: [u32; fan_out],
  waiting: [u32; fan_out],
  next: u32,
  best: Hit,
  earlier: Hit,
  query: [F64],
) {
  require 0 <= height < tree.levels.size, best.is_no_worse(earlier.index, earlier.squared_distance)
  require every slot in 0..fan_out {
    tree.waits_or_is_beaten(height, number, slot, waiting[slot], earlier, query)
  }

  require every slot in 0..fan_out {
    turns[slot] == if waiting[slot] == next { no_turn } else { waiting[slot] }
  }

  require tree.are_beaten(height, number * fan_out + next % fan_out, best, query)
  claim every slot in 0..fan_out {
    tree.waits_or_is_beaten(height, number, slot, turns[slot], best, query)
  } by {
    later_turn_is_further(
      tree.levels[height].squared_to_box(number * fan_out + slot, query),
      slot,
      0.0,
    )
  }
}

pub spec fn Tree.is_answer(self, answer: Hit?, query: [F64], squared_reach: F32) -> Bool {
  (if answer is some(found) {
    @is_found(found, query) and 0.0 <= found.squared_distance <= squared_reach
  })
    and every place in 0..@leaves.size * leaf_size {
      index_in(@leaves, place) == vacant
        or not @squared_to(place, query) <= squared_reach
        or (answer is some(found)
          and found.is_no_worse(index_in(@leaves, place), @squared_to(place, query)))
    }
}

spec fn has_same_boxes(levels: [Level], earlier: [Level]) -> Bool {
  levels.size == earlier.size and every height, level in levels {
    level.nodes.size == earlier[height].nodes.size
      and identical(level.extents, earlier[height].extents)
  }
}

// No index that's left in this child of the level at `height` is lower.
spec fn is_lowest_of(
  lowest: Int,
  levels: [Level],
  leaves: [Slots<leaf_size>],
  height: Int,
  child: Int,
) -> Bool {
  if height == 0 {
    leaves.get(child) is some(leaf) and every index in leaf.indexes { lowest <= index }
  } else {
    levels.get(height - 1) is some(below)
      and below.nodes.get(child) is some(node)
      and every index in node.indexes { lowest <= index }
  }
}

pub spec fn Tree.is_without(self, earlier: Tree, index: Int) -> Bool {
  @dimensions == earlier.dimensions
    and @places == earlier.places
    and identical(@coordinates, earlier.coordinates)
    and @leaves.size == earlier.leaves.size
    and 0 <= index < @places.size
    and every number, leaf in @leaves {
      every slot, left in leaf.indexes {
        left
          == if number * leaf_size + slot == @places[index] {
            vacant
          } else {
            earlier.leaves[number].indexes[slot]
          }
      }
    }
}

// What the tree's claims come to, in terms of the points that it stands for.

pub proof fn answer_is_the_nearest(
  tree: Tree,
  points: Points,
  answer: Hit?,
  query: [F64],
  squared_reach: F32,
) {
  require tree.is_of(points), tree.is_answer(answer, query, squared_reach)
  claim if answer is some(found) {
    tree.holds(found.index)
      and found.index < points.count()
      and 0.0 <= found.squared_distance <= squared_reach
      and found.squared_distance == points.squared_to(found.index, query)
  }

  claim every index in 0..points.count() {
    distance = points.squared_to(index, query)
    if distance <= squared_reach and tree.holds(index) {
      answer is some(found) and found.is_no_worse(index, distance)
    }
  }

  prove every place in 0..tree.leaves.size * leaf_size {
    if index_in(tree.leaves, place) != vacant {
      identical(
        tree.squared_to(place, query),
        points.squared_to(index_in(tree.leaves, place), query),
      )
    }
  }
}
