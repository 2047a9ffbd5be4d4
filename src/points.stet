// Points, and the distances between them.
part proofs/points

import parallel

// Each axis has one coordinate of every point.
pub data Points { axes: List<List<F64>> } where axes.size > 0

pub fn Points.count(self) -> Size { @axes[0].size }

pub fn Points.at(self, index: Size) -> List<F64> {
  claim identical(result, point_in(@axes, index))

  @axes.map(axis => axis[index])
}

pub inline fn Points.copy_to(self, edit position: [F64], index: Size) {
  require position.size == @axes.size
  claim identical(position, point_in(@axes, index))

  for axis, edit coordinate in position { coordinate = @axes[axis][index] }
}

pub fn Points.select(self, indexes: [u32]) -> Points {
  proved require @are_moderate()
  claim result.are_moderate() and result.axes.size == @axes.size and result.count() == indexes.size
  claim every nth, index in indexes {
    identical(point_in(result.axes, nth), point_in(@axes, index))
  }

  Points { axes: @axes.map(axis => parallel.map(indexes, index => axis[index])) }
}

// A point that a search has found.
pub data Hit { index: u32, squared_distance: F32 }

// Every point comes before this.
pub const no_hit = Hit { index: u32.max_value(), squared_distance: F32.infinity() }

pub fn Hit.distance(self) -> F64 { F64(@squared_distance).sqrt() }

// A tie goes to the lowest index.
pub inline fn Hit.is_before(self, other: Hit) -> Bool {
  (@squared_distance < other.squared_distance)
    | ((@squared_distance == other.squared_distance) & (@index < other.index))
}

// What the searches claim.

pub const most_axes = 1_000_000
pub const largest_coordinate: F64 = 1e9

// Within these limits, no squared distance overflows.
pub spec fn is_moderate(point: [F64]) -> Bool {
  point.size <= most_axes and every coordinate in point { coordinate.abs() <= largest_coordinate }
}

pub spec fn Points.are_moderate(self) -> Bool {
  @axes.size <= most_axes and every axis in @axes {
    axis.size == @count() and every coordinate in axis { coordinate.abs() <= largest_coordinate }
  }
}

pub simd fn Points.check_moderate(self) -> Bool {
  claim if result { @are_moderate() }

  for axis in @axes {
    var strays: u32 = 0
    for at, coordinate in axis {
      invariant strays != 0 or every earlier in 0..at { axis[earlier].abs() <= largest_coordinate }

      strays |= if coordinate.abs() <= largest_coordinate { 0 } else { 1 }
    }

    if strays != 0 or axis.size != @count() { return false }
  }

  @axes.size <= most_axes
}

pub spec fn point_in(axes: [List<F64>], index: Int) -> [F64] {
  axes.map(axis => axis.get(index) else 0.0)
}

pub spec fn gap_along(point: [F64], query: [F64], axis: Int) -> F64 {
  (point.get(axis) else 0.0) - (query.get(axis) else 0.0)
}

// The sum of the squared gaps along the first few axes.
pub spec fn sum_along(point: [F64], query: [F64], axes: Int) -> F64 {
  decreases max(axes, 0)

  if axes <= 0 { return 0.0 }
  gap = gap_along(point, query, axes - 1)
  gap.mul_add(gap, sum_along(point, query, axes - 1))
}

// A squared distance is added up in 64 bits, and compared in 32. That drops the digits that the
// adding can disturb, so that unlike gaps tie if they come to the same distance.
pub spec fn squared_along(point: [F64], query: [F64], axes: Int) -> F32 {
  F32(sum_along(point, query, axes))
}

pub spec fn Points.squared_to(self, index: Int, query: [F64]) -> F32 {
  squared_along(point_in(@axes, index), query, @axes.size)
}

pub inline fn to_f32s<n>(sums: [F64; n]) -> [F32; n] {
  claim every at in 0..n { identical(result[at], F32(sums[at])) }

  var squares = [F32(0); n]
  for at in 0..n { squares[at] = F32(sums[at]) }
  squares
}

pub spec fn Hit.is_no_worse(self, index: Int, squared_distance: F32) -> Bool {
  @squared_distance < squared_distance
    or (@squared_distance == squared_distance and @index <= index)
}

// It's the first of the nearest points, with its distance. There's none only if there are no
// points.
pub spec fn Points.is_nearest(self, found: Hit?, query: [F64]) -> Bool {
  hit = found else return @count() == 0
  hit.index < @count()
    and hit.squared_distance == @squared_to(hit.index, query)
    and every index in 0..@count() { hit.is_no_worse(index, @squared_to(index, query)) }
}
