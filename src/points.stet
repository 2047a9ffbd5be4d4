// Points with the same number of coordinates, stored one after another.
pub data Points { dimensions: Size, coordinates: List<F32> } where dimensions > 0

pub fn Points.count(self) -> Size { @coordinates.size / @dimensions }

pub fn Points.at(self, index: Size) -> [F32] {
  @coordinates[index * @dimensions..(index + 1) * @dimensions]
}

pub fn Points.between(self, start: Size, end: Size) -> Points {
  Points { ..self, coordinates: copy @coordinates[start * @dimensions..end * @dimensions] }
}
