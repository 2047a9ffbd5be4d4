// Points, and the distances between them.

// Each axis has one coordinate of every point.
pub data Points { axes: List<List<F32>> } where axes.size > 0

pub fn Points.count(self) -> Size { @axes[0].size }

pub fn Points.at(self, index: Size) -> List<F32> { @axes.map(axis => axis[index]) }

// A point that a search has found.
pub data Hit { index: u32, squared_distance: F32 }

// Every point comes before this.
pub const no_hit = Hit { index: u32.max_value(), squared_distance: F32.infinity() }

pub fn Hit.distance(self) -> F64 { F64(@squared_distance).sqrt() }

// A tie goes to the lowest index.
pub inline fn Hit.is_before(self, other: Hit) -> Bool {
  (@squared_distance < other.squared_distance)
    | ((@squared_distance == other.squared_distance) & (@index < other.index))
}
