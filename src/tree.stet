// Finds second choices, for farms whose first has gone to closer rivals. Those are wanted one at a
// time, so this keeps the points in nested boxes, and only looks in the boxes that could hold one.
import masks
import sorted/numbers
import ./points { Hit, Points, no_hit }

const leaf_size = 32
const fan_out = 16

// A point only accepts an asker who comes before its bar, which is the worst of the askers that it
// holds. While it has room, that's `no_hit`.
type Bars<n> { squared_distances: [F32; n], askers: [u32; n] }

inline fn Bars.at<n>(self, slot: Int) -> Hit {
  Hit { index: @askers[slot], squared_distance: @squared_distances[slot] }
}

inline fn Bars.set<n>(edit self, slot: Int, bar: Hit) {
  (@askers[slot], @squared_distances[slot]) = (bar.index, bar.squared_distance)
}

inline fn Bars.easiest<n>(self) -> Hit {
  var furthest: u32 = 0, last: u32 = 0
  for slot in 0..n { furthest = max(furthest, @squared_distances[slot].bits()) }
  squared_distance = F32.from_bits(furthest)
  for slot in 0..n {
    last = max(last, if @squared_distances[slot] == squared_distance { @askers[slot] } else { 0 })
  }

  Hit { index: last, squared_distance }
}

// A leaf's slots are points. A node's are its children, with their lowest index and easiest bar.
type Slots<n> { indexes: [u32; n], bars: Bars<n> }

// Nobody comes before these bars.
fn Slots.empty<n>() -> Slots<n> {
  Slots {
    indexes: [u32.max_value(); n],
    bars: Bars { squared_distances: [0.0; n], askers: [0; n] },
  }
}

// The children's boxes along one axis.
type Extents { low: [F32; fan_out], high: [F32; fan_out] }

// Node `n` has the children from `n * fan_out` on, and an item of `extents` for each axis.
type Level { nodes: List<Slots<fan_out>>, extents: List<Extents> }

// `coordinates` has an item for each axis of each leaf. The last level has just the root.
pub type Tree {
  dimensions: Size,
  leaves: List<Slots<leaf_size>>,
  coordinates: List<[F32; leaf_size]>,
  levels: List<Level>,
}

// Judges by a few of the points.
fn widest_axis(points: Points, keys: [u64]) -> Size {
  step = keys.size.ceil_div(16)
  var widest: Size = 0, most = F32(0)
  for axis, coordinates in points.axes {
    var sum = F32(0), squares = F32(0), count = F32(0)
    first = coordinates[u32.wrap(keys[0])]
    for at in 0..keys.size by step {
      gap = coordinates[u32.wrap(keys[at])] - first
      (sum, squares, count) = (sum + gap, squares + gap * gap, count + 1.0)
    }

    scatter = squares - sum * sum / count
    if scatter > most { (widest, most) = (axis, scatter) }
  }

  widest
}

// The low half of a key is a point's index. This sorts them along their widest axis, cuts them into
// four parts of `part_size`, and goes on in each part until those are leaves.
fn arrange(points: Points, edit keys: [u64], part_size: Size) {
  if part_size < leaf_size { return }

  if keys.size > part_size {
    coordinates = points.axes[widest_axis(points, keys)]
    for edit key in keys {
      bits = coordinates[u32.wrap(key)].bits()
      in_order = bits ^ (u32.wrap(i32.wrap(bits) >> 31) | 0x8000_0000)
      key = u64(in_order) << 32 | key & 0xffff_ffff
    }

    numbers.sort_u64s(edit keys)
  }

  for start in 0..keys.size by part_size {
    arrange(points, edit keys[start..min(start + part_size, keys.size)], part_size / 4)
  }
}

inline fn bounds_of<n>(lows: [F32; n], highs: [F32; n]) -> (F32, F32) {
  var low = lows[0], high = highs[0]
  for slot in 1..n {
    low = if lows[slot] < low { lows[slot] } else { low }
    high = if highs[slot] > high { highs[slot] } else { high }
  }

  (low, high)
}

inline fn Level.above<n>(
  children: [Slots<n>],
  dimensions: Size,
  bounds: fn(Int) -> (F32, F32),
) -> Level {
  count = children.size.ceil_div(fan_out)
  nothing = Extents { low: [F32.infinity(); fan_out], high: [-F32.infinity(); fan_out] }
  var nodes = List.filled(count, Slots.empty<fan_out>())
  var extents = List.filled(count * dimensions, nothing)
  for number, child in children {
    (node, slot) = (number / fan_out, number % fan_out)
    var lowest = u32.max_value()
    for index in child.indexes { lowest = min(lowest, index) }
    nodes[node].indexes[slot] = lowest
    nodes[node].bars.set(slot, child.bars.easiest())
    for axis in 0..dimensions {
      edit box = extents[node * dimensions + axis]
      (box.low[slot], box.high[slot]) = bounds(number * dimensions + axis)
    }
  }

  Level { nodes, extents }
}

fn leaves_of(keys: [u64], bars: [Hit]) -> List<Slots<leaf_size>> {
  var leaves = List.filled(keys.size.ceil_div(leaf_size), Slots.empty<leaf_size>())
  for number, edit leaf in leaves {
    for slot, key in keys[number * leaf_size..].first_items(leaf_size) {
      leaf.indexes[slot] = u32.wrap(key)
      leaf.bars.set(slot, bars[u32.wrap(key)])
    }
  }

  leaves
}

// Spare slots repeat a point, so that they don't stretch the leaf's box.
fn coordinates_of(points: Points, leaves: [Slots<leaf_size>]) -> List<[F32; leaf_size]> {
  var rows = List.filled(leaves.size * points.axes.size, [F32(0); leaf_size])
  for axis, coordinates in points.axes {
    for number, leaf in leaves {
      edit row = rows[number * points.axes.size + axis]
      for slot, index in leaf.indexes {
        row[slot] = coordinates[if index == no_hit.index { leaf.indexes[0] } else { index }]
      }
    }
  }

  rows
}

simd fn Level.above_leaves(
  leaves: [Slots<leaf_size>],
  rows: [[F32; leaf_size]],
  dimensions: Size,
) -> Level {
  Level.above(leaves, dimensions, at => bounds_of(rows[at], rows[at]))
}

fn Level.next(self, dimensions: Size) -> Level {
  Level.above(@nodes, dimensions, at => bounds_of(@extents[at].low, @extents[at].high))
}

pub fn Tree.of(points: Points, bars: [Hit]) -> Tree {
  require points.count() > 0, bars.size == points.count()

  var keys = List.filled_by(points.count(), index => u64(index)), part_size: Size = leaf_size
  while 4 * part_size < keys.size { part_size *= 4 }
  arrange(points, edit keys, part_size)

  dimensions = points.axes.size
  leaves = leaves_of(keys, bars)
  coordinates = coordinates_of(points, leaves)
  var levels: List<Level> = [Level.above_leaves(leaves, coordinates, dimensions)]
  while levels.last() is some(top) and top.nodes.size > 1 { levels.push(top.next(dimensions)) }
  Tree { dimensions, leaves, coordinates, levels }
}

// `place` is where the point is in the tree.
pub data Found { hit: Hit, place: Size }

inline fn Tree.search_leaf(self, number: Size, query: [F32], asker: u32, edit best: Found) {
  rows = @coordinates[number * query.size..][..query.size]
  var sums = [F32(0); leaf_size]
  for axis, coordinate in query {
    for slot in 0..leaf_size {
      gap = rows[axis][slot] - coordinate
      sums[slot] = gap.mul_add(gap, sums[slot])
    }
  }

  leaf = @leaves[number]
  var likely = u64(masks.bitmask_x32(slot => {
    (sums[slot] <= best.hit.squared_distance) & (sums[slot] <= leaf.bars.squared_distances[slot])
  }))

  while likely != 0 {
    slot = masks.first_set_bit(likely)
    hit = Hit { index: leaf.indexes[slot], squared_distance: sums[slot] }
    if hit.is_before(best.hit) & Hit { ..hit, index: asker }.is_before(leaf.bars.at(slot)) {
      best = Found { hit, place: number * leaf_size + slot }
    }

    likely = masks.clear_first_set_bit(likely)
  }
}

// No point in a box can measure less than the box does, since the sums are rounded alike.
inline fn Level.distances_to_boxes(self, node: Size, query: [F32]) -> [F32; fan_out] {
  boxes = @extents[node * query.size..][..query.size]
  var sums = [F32(0); fan_out]
  for axis, coordinate in query {
    for slot in 0..fan_out {
      (below, above) = (boxes[axis].low[slot] - coordinate, coordinate - boxes[axis].high[slot])
      outside = if below > above { below } else { above }
      gap = if outside > 0.0 { outside } else { 0.0 }
      sums[slot] = gap.mul_add(gap, sums[slot])
    }
  }

  sums
}

simd fn Tree.search_node(
  self,
  height: Size,
  number: Size,
  query: [F32],
  asker: u32,
  edit best: Found,
) {
  level = @levels[height]
  node = level.nodes[number]
  sums = level.distances_to_boxes(number, query)

  // A child's turn is its distance, with its slot in the last bits, so the nearest goes first.
  var turns = [u32(0); fan_out]
  for slot in 0..fan_out {
    turn = sums[slot].bits() & ~u32(fan_out - 1) | u32(slot)
    turns[slot] = if sums[slot] <= node.bars.squared_distances[slot] {
      turn
    } else {
      u32.max_value()
    }
  }

  for _ in 0..fan_out {
    var next = u32.max_value()
    for slot in 0..fan_out { next = min(next, turns[slot]) }
    if next > best.hit.squared_distance.bits() | (fan_out - 1) { return }
    for slot in 0..fan_out {
      turns[slot] = if turns[slot] == next { u32.max_value() } else { turns[slot] }
    }

    slot = Int(next % fan_out)
    at_best = Hit { index: node.indexes[slot], squared_distance: sums[slot] }
    if at_best.is_before(best.hit) & Hit { ..at_best, index: asker }.is_before(node.bars.at(slot)) {
      if height == 0 {
        @search_leaf(number * fan_out + slot, query, asker, edit best)
      } else {
        @search_node(height - 1, number * fan_out + slot, query, asker, edit best)
      }
    }
  }
}

// Returns the first of the nearest points that would accept the asker, if it's within reach.
pub fn Tree.nearest_accepting(self, query: [F32], asker: u32, squared_reach: F32) -> Found? {
  require query.size == @dimensions

  var best = Found { hit: Hit { ..no_hit, squared_distance: squared_reach }, place: 0 }
  @search_node(@levels.size - 1, 0, query, asker, edit best)
  if best.hit.index == no_hit.index { none } else { best }
}

pub simd fn Tree.set_bar(edit self, place: Size, bar: Hit) {
  var child = place / leaf_size
  @leaves[child].bars.set(place % leaf_size, bar)
  var easiest = @leaves[child].bars.easiest()
  for edit level in @levels {
    edit bars = level.nodes[child / fan_out].bars
    if bars.at(child % fan_out) == easiest { return }
    bars.set(child % fan_out, easiest)
    (child, easiest) = (child / fan_out, bars.easiest())
  }
}
