// Finds the nearest of the points that are still free, as others are paired and removed. Those are
// wanted one at a time, so this keeps the points in nested boxes, and only looks in the boxes that
// could hold one.
part proofs/tree

import masks
import sorted/numbers
import ./points {
  Hit, Points, bits_are_in_order, distance_is_moderate, gap_along, is_moderate, most_axes, no_hit,
  point_in, to_f32s, squared_along, sum_along,
}

const leaf_size = 32
const fan_out = 16

// The index of a slot that has no point, or none left below it.
const vacant = no_hit.index

// A leaf's slots are points. A node's are its children, each with the lowest index that it has
// left.
type Slots<n> { indexes: [u32; n] }

fn Slots.empty<n>() -> Slots<n> { Slots { indexes: [vacant; n] } }

inline fn Slots.lowest<n>(self) -> u32 {
  claim every index in @indexes { result <= index }

  var lowest = vacant
  for index in @indexes { lowest = min(lowest, index) }
  lowest
}

// The children's boxes along one axis.
type Extents { low: [F64; fan_out], high: [F64; fan_out] }

// Node `n` has the children from `n * fan_out` on, and an item of `extents` for each axis.
type Level { nodes: List<Slots<fan_out>>, extents: List<Extents> }

// `places` has each point's slot among all the leaves, and `coordinates` has an item for each axis
// of each leaf. The last level has just the root.
pub type Tree {
  dimensions: Size,
  places: List<u32>,
  leaves: List<Slots<leaf_size>>,
  coordinates: List<[F64; leaf_size]>,
  levels: List<Level>,
}

// Judges by a few of the points.
fn widest_axis(points: Points, keys: [u64]) -> Size {
  step = keys.size.ceil_div(16)
  var widest: Size = 0, most = F64(0)
  for axis, coordinates in points.axes {
    var sum = F64(0), squares = F64(0), count = F64(0)
    first = coordinates[u32.wrap(keys[0])]
    for at in 0..keys.size by step {
      gap = coordinates[u32.wrap(keys[at])] - first
      (sum, squares, count) = (sum + gap, squares + gap * gap, count + 1.0)
    }

    scatter = squares - sum * sum / count
    if scatter > most { (widest, most) = (axis, scatter) }
  }

  widest
}

fn sort_along(coordinates: [F64], edit keys: [u64]) {
  claim has_points_of(keys, old keys)

  // A key has room for 32 bits, which tell close points apart if they're measured from one of them.
  origin = coordinates[u32.wrap(keys[0])]
  for at, edit key in keys {
    invariant every done in 0..keys.size { u32.wrap(keys[done]) == u32.wrap((old keys)[done]) }

    bits = F32(coordinates[u32.wrap(key)] - origin).bits()
    in_order = bits ^ (u32.wrap(i32.wrap(bits) >> 31) | 0x8000_0000)
    key = u64(in_order) << 32 | key & 0xffff_ffff
  }

  spec unsorted = keys
  numbers.sort_u64s(edit keys)
  prove every at in 0..keys.size {
    keys.has(unsorted[at]) and u32.wrap(unsorted[at]) == u32.wrap((old keys)[at])
  }
}

// The low half of a key is a point's index. This sorts them along their widest axis, cuts them into
// four parts of `part_size`, and goes on in each part until those are leaves.
fn arrange(points: Points, edit keys: [u64], part_size: Size) {
  claim has_points_of(keys, old keys)

  if part_size < leaf_size { return }

  if keys.size > part_size {
    sort_along(points.axes[widest_axis(points, keys)], edit keys)
  }

  for start in 0..keys.size by part_size {
    spec before = keys
    end = min(start + part_size, keys.size)
    arrange(points, edit keys[start..end], part_size / 4)
    proof part_keeps_points(keys, before, start, end)
  }
}

inline fn bounds_of<n>(lows: [F64; n], highs: [F64; n]) -> (F64, F64) {
  claim encloses(result.0, result.1, lows, highs)

  var low = F64.infinity(), high = -F64.infinity()
  for slot in 0..n {
    low = if lows[slot] < low { lows[slot] } else { low }
    high = if highs[slot] > high { highs[slot] } else { high }
  }

  (low, high)
}

inline fn node_above<n>(children: [Slots<n>], number: Size) -> Slots<fan_out> {
  claim every slot in 0..min(fan_out, children.size - number * fan_out) {
    result.sums_up(slot, children[number * fan_out + slot])
  }

  var node = Slots.empty<fan_out>()
  for slot in 0..min(fan_out, children.size - number * fan_out) {
    node.indexes[slot] = children[number * fan_out + slot].lowest()
  }

  node
}

// Returns the boxes of a node's children along one axis.
inline fn extents_of(children: Size, node: Size, bounds: pure fn(Int) -> (F64, F64)) -> Extents {
  var extents = Extents { low: [F64.infinity(); fan_out], high: [-F64.infinity(); fan_out] }
  for slot in 0..min(fan_out, children - node * fan_out) {
    (extents.low[slot], extents.high[slot]) = bounds(node * fan_out + slot)
  }

  extents
}

fn leaf_of(keys: [u64], number: Size) -> Slots<leaf_size> {
  claim every slot in 0..min(leaf_size, keys.size - number * leaf_size) {
    result.indexes[slot] == u32.wrap(keys[number * leaf_size + slot])
  }

  var leaf = Slots.empty<leaf_size>()
  for slot in 0..min(leaf_size, keys.size - number * leaf_size) {
    leaf.indexes[slot] = u32.wrap(keys[number * leaf_size + slot])
  }

  leaf
}

// Spare slots repeat a point, so that they don't stretch the leaf's box.
inline fn row_of(coordinates: [F64], leaf: Slots<leaf_size>) -> [F64; leaf_size] {
  claim is_row_of(result, coordinates, leaf)

  var row = [F64(0); leaf_size]
  for slot, index in leaf.indexes {
    row[slot] = coordinates[if index == vacant { leaf.indexes[0] } else { index }]
  }

  row
}

fn coordinates_of(points: Points, leaves: [Slots<leaf_size>]) -> List<[F64; leaf_size]> {
  claim are_rows_of(result, points, leaves)

  dimensions = points.axes.size
  rows = List.filled_by(
    leaves.size * dimensions,
    at => row_of(points.axes[at % dimensions], leaves[at / dimensions]),
  )

  rows
}

simd fn Level.above_leaves(
  leaves: [Slots<leaf_size>],
  rows: [[F64; leaf_size]],
  dimensions: Size,
) -> Level {
  claim result.ranks(leaves) and result.boxes_leaves(leaves.size, rows, dimensions)

  count = leaves.size.ceil_div(fan_out)
  nodes = List.filled_by(count, node => node_above(leaves, node))
  extents = List.filled_by(
    count * dimensions,
    at => leaf_extents(rows, leaves.size, dimensions, at / dimensions, at % dimensions),
  )
  level = Level { nodes, extents }

  level
}

inline fn leaf_extents(
  rows: [[F64; leaf_size]],
  leaves: Size,
  dimensions: Size,
  node: Size,
  axis: Size,
) -> Extents {
  claim every slot in 0..min(fan_out, leaves - node * fan_out) {
    row = row_in(rows, dimensions, node * fan_out + slot, axis)
    encloses(result.low[slot], result.high[slot], row, row)
  }

  extents_of(
    leaves,
    node,
    leaf => bounds_of(rows[leaf * dimensions + axis], rows[leaf * dimensions + axis]),
  )
}

inline fn Level.extents_above(self, dimensions: Size, node: Size, axis: Size) -> Extents {
  claim every slot in 0..min(fan_out, @nodes.size - node * fan_out) {
    below = @extents_at(dimensions, node * fan_out + slot, axis)
    encloses(result.low[slot], result.high[slot], below.low, below.high)
  }

  extents_of(@nodes.size, node, child => {
    below = @extents[child * dimensions + axis]
    bounds_of(below.low, below.high)
  })
}

fn Level.next(self, dimensions: Size) -> Level {
  claim result.ranks(@nodes) and result.boxes_level(self, dimensions)

  count = @nodes.size.ceil_div(fan_out)
  nodes = List.filled_by(count, node => node_above(@nodes, node))
  extents = List.filled_by(
    count * dimensions,
    at => @extents_above(dimensions, at / dimensions, at % dimensions),
  )
  level = Level { nodes, extents }

  prove every child in 0..@nodes.size {
    every axis in 0..dimensions {
      level.boxes(
        dimensions,
        child,
        axis,
        @extents_at(dimensions, child, axis).low,
        @extents_at(dimensions, child, axis).high,
      )
    }
  } by {
    position_splits(count, dimensions, child / fan_out, axis)
  }

  level
}

fn leaves_of(points: Points) -> List<Slots<leaf_size>> {
  require points.count() <= vacant
  claim has_each_point(result, points.count())

  var keys = List.filled_by(points.count(), index => u64(index)), part_size: Size = leaf_size
  while 4 * part_size < keys.size { part_size *= 4 }
  arrange(points, edit keys, part_size)
  leaves = List.filled_by(keys.size.ceil_div(leaf_size), number => leaf_of(keys, number))
  leaves
}

fn places_in(leaves: [Slots<leaf_size>], count: Size) -> List<u32> {
  require leaves.size * leaf_size <= vacant
  claim result.size == count and are_places_in(result, leaves)

  var places = List.filled(count, vacant)
  for place in 0..leaves.size * leaf_size {
    index = leaves[place / leaf_size].indexes[place % leaf_size]
    if index == vacant { continue }
    if places[index] != vacant { panic("a point is in two places") }
    places[index] = u32(place)
  }

  places
}

pub fn Tree.of(points: Points) -> Tree {
  require points.count() > 0
  proved require points.are_moderate()
  claim result.is_of(points) and every index in 0..points.count() { result.holds(index) }

  dimensions = points.axes.size
  leaves = leaves_of(points)
  coordinates = coordinates_of(points, leaves)
  var levels: List<Level> = [Level.above_leaves(leaves, coordinates, dimensions)]
  while levels[levels.size - 1].nodes.size > 1 {
    levels.push(levels[levels.size - 1].next(dimensions))
  }

  Tree { dimensions, places: places_in(leaves, points.count()), leaves, coordinates, levels }
}

// Any point that the tree still has is one of these.
pub spec fn Tree.is_of(self, points: Points) -> Bool {
  points.are_moderate()
    and @dimensions == points.axes.size
    and @places.size == points.count() <= vacant
    and are_places_in(@places, @leaves)
    and are_rows_of(@coordinates, points, @leaves)
    and @is_nested()
}

// What `has` returns, for use in claims.
pub spec fn Tree.holds(self, index: Int) -> Bool {
  @places.get(index) is some(place) and index_in(@leaves, place) == index
}

pub fn Tree.has(self, index: u32) -> Bool {
  claim result == @holds(index)

  place = @places[index]
  @leaves[place / leaf_size].indexes[place % leaf_size] == index
}

inline fn Tree.distances_to_leaf(self, number: Size, query: [F64]) -> [F32; leaf_size] {
  proved require query.size == @dimensions
  claim every slot, sum in result {
    identical(sum, @squared_to(number * leaf_size + slot, query))
  }

  rows = @coordinates[number * query.size..][..query.size]
  var sums = [F64(0); leaf_size]
  for axis, coordinate in query {
    invariant every slot, sum in sums {
      identical(sum, sum_along(@point_at(number * leaf_size + slot), query, axis))
    }

    for slot in 0..leaf_size {
      gap = rows[axis][slot] - coordinate
      sums[slot] = gap.mul_add(gap, sums[slot])
    }
  }

  to_f32s(sums)
}

inline fn Tree.search_leaf(self, number: Size, query: [F64], edit best: Hit) {
  proved require query.size == @dimensions and best.squared_distance >= 0.0
  claim @is_improved(best, old best, query)
  claim every place in number * leaf_size..(number + 1) * leaf_size {
    @is_beaten(place, best, query)
  }

  sums = @distances_to_leaf(number, query)
  leaf = @leaves[number]
  var likely = u64(masks.bitmask_x32(slot => {
    (sums[slot] <= best.squared_distance) & (leaf.indexes[slot] != vacant)
  }))

  while likely != 0 {
    invariant @is_improved(best, old best, query)
    invariant every other in 0..leaf_size {
      if has_bit(likely, other) { leaf.indexes[other] != vacant }
    }

    invariant every other in 0..leaf_size {
      has_bit(likely, other)
        or leaf.indexes[other] == vacant
        or sums[other].is_nan()
        or best.is_no_worse(leaf.indexes[other], sums[other])
    }

    slot = masks.first_set_bit(likely)
    hit = Hit { index: leaf.indexes[slot], squared_distance: sums[slot] }
    if hit.is_before(best) { best = hit }
    likely = masks.clear_first_set_bit(likely)
  }
}

inline fn gap_to_box(low: F64, high: F64, coordinate: F64) -> F64 {
  raised = if coordinate < low { low } else { coordinate }
  (if raised > high { high } else { raised }) - coordinate
}

// No point in a box can measure less than the box does, since the sums are rounded alike.
inline fn Level.distances_to_boxes(self, node: Size, query: [F64]) -> [F32; fan_out] {
  claim every slot, sum in result {
    identical(sum, @squared_to_box(node * fan_out + slot, query))
  }

  boxes = @extents[node * query.size..][..query.size]
  var sums = [F64(0); fan_out]
  for axis, coordinate in query {
    invariant every slot, sum in sums {
      identical(sum, @sum_to_box(node * fan_out + slot, query, axis))
    }

    for slot in 0..fan_out {
      gap = gap_to_box(boxes[axis].low[slot], boxes[axis].high[slot], coordinate)
      sums[slot] = gap.mul_add(gap, sums[slot])
    }
  }

  to_f32s(sums)
}

// A child's turn is its distance, with its slot in the last bits, so the nearest goes first.
inline fn turn_of(squared_distance: F32, slot: Int) -> u32 {
  squared_distance.abs().bits() & ~u32(fan_out - 1) | u32.wrap(slot)
}

const no_turn = u32.max_value()

inline fn first_turns(sums: [F32; fan_out], node: Slots<fan_out>) -> [u32; fan_out] {
  claim every slot, turn in result {
    turn == if node.indexes[slot] != vacant { turn_of(sums[slot], slot) } else { no_turn }
  }

  var turns = [u32(0); fan_out]
  for slot in 0..fan_out {
    turns[slot] = if node.indexes[slot] != vacant { turn_of(sums[slot], slot) } else { no_turn }
  }

  turns
}

inline fn take_turn(edit turns: [u32; fan_out]) -> u32 {
  claim every slot, turn in old turns {
    result <= turn and turns[slot] == if turn == result { no_turn } else { turn }
  }

  var next = no_turn
  for slot in 0..fan_out { next = min(next, turns[slot]) }
  for slot in 0..fan_out {
    turns[slot] = if turns[slot] == next { no_turn } else { turns[slot] }
  }

  next
}

simd fn Tree.search_node(self, height: Size, number: Size, query: [F64], edit best: Hit) {
  proved require @can_search(query) and best.squared_distance >= 0.0
  claim @is_improved(best, old best, query) and best.squared_distance >= 0.0
  claim @are_beaten(height + 1, number, best, query)

  level = @levels[height]
  node = level.nodes[number]
  sums = level.distances_to_boxes(number, query)
  var turns = first_turns(sums, node)
  prove every slot in 0..fan_out {
    @waits_or_is_beaten(height, number, slot, turns[slot], best, query)
  } by {
    box_may_be_skipped(self, height, number, slot, best, query)
  }

  loop {
    // Each child still has its turn to come, or has no point that's better than the best so far.
    invariant every slot in 0..fan_out {
      @waits_or_is_beaten(height, number, slot, turns[slot], best, query)
    }

    spec (waiting, earlier) = (turns, best)
    next = take_turn(edit turns)
    if next > best.squared_distance.abs().bits() | (fan_out - 1) {
      proof the_rest_are_further(self, height, number, waiting, next, best, query)
      return
    }

    slot = Int(next % fan_out)
    proof box_may_be_skipped(self, height, number, slot, best, query)
    at_best = Hit { index: node.indexes[slot], squared_distance: sums[slot] }
    if at_best.is_before(best) {
      if height == 0 {
        @search_leaf(number * fan_out + slot, query, edit best)
      } else {
        @search_node(height - 1, number * fan_out + slot, query, edit best)
      }
    }

    proof found_is_moderate(self, best, old best, query)
    proof turn_is_over(self, height, number, turns, waiting, next, best, earlier, query)
  }
}

// Returns the first of the nearest points that are left, if it's within reach.
pub fn Tree.nearest(self, query: [F64], squared_reach: F32) -> Hit? {
  require query.size == @dimensions
  proved require @can_search(query) and squared_reach >= 0.0
  claim @is_answer(result, query, squared_reach)

  var best = Hit { index: vacant, squared_distance: squared_reach }
  @search_node(@levels.size - 1, 0, query, edit best)
  prove every place in 0..@leaves.size * leaf_size { @is_beaten(place, best, query) } by {
    ancestor_exists(self, place, @levels.size)
  }

  if best.index == vacant { none } else { best }
}

pub simd fn Tree.remove(edit self, index: u32) {
  proved require @is_nested()
  claim @is_nested() and @is_without(old self, index)

  place = Int(@places[index])
  var child = place / leaf_size
  @leaves[child].indexes[place % leaf_size] = vacant
  var lowest = @leaves[child].lowest()
  for height in 0..@levels.size {
    invariant has_same_boxes(@levels, old @levels) and are_ranked(@levels, @leaves)
    invariant is_lowest_of(lowest, @levels, @leaves, height, child)

    if @levels[height].nodes[child / fan_out].indexes[child % fan_out] >= lowest { break }
    @levels[height].nodes[child / fan_out].indexes[child % fan_out] = lowest
    (child, lowest) = (child / fan_out, @levels[height].nodes[child / fan_out].lowest())
  }
}
