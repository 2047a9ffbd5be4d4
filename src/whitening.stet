// Turns measurements into uncorrelated coordinates with a variance of 1. The ordinary distance
// between two such points is the Mahalanobis distance between their farms, so the costly part of
// that formula is paid once for each farm, and not for each pair.
import parallel
import ./basis { Basis, Block, block_size }
import ./farms { Farms, Group }
import ./points { Points }

// `redundant` names the measurements that are constant, or follow from the ones before them.
pub data Space { basis: Basis, redundant: List<Text> }

// The variances and correlations are those of all the complete farms together.
pub fn Space.of(farms: Farms) -> Space {
  columns = parallel.filled_by(farms.measurement_names.size, index => {
    farms.enrolled.measurements[index].followed_by(farms.outside.measurements[index])
  })

  basis = Basis.of(columns)
  var redundant = List<Text>()
  for index, name in farms.measurement_names {
    if not basis.axes.has(index) { redundant.push(name) }
  }

  Space { basis, redundant }
}

// The points of these farms of the group. With no axes, they're all at one point.
pub fn Space.points_of(self, group: Group, farms: [u32]) -> Points {
  claim result.are_moderate() and result.count() == farms.size

  columns = group.measurements.map(column => column.select(farms))
  var axes = List.filled_by(max(@basis.axes.size, 1), _ => List.filled(farms.size, 0.0))
  var block = Block.new(columns.size)
  for first in 0..farms.size by block_size {
    count = min(farms.size - first, block_size)
    @basis.convert(edit block, columns, first, count)
    for axis, column in @basis.axes {
      values = block.columns[column][..count]
      for row, edit coordinate in axes[axis][first..][..count] { coordinate = values[row] }
    }
  }

  // Among n farms, none is more than the root of n standard deviations from the mean.
  found = Points { axes }
  if not found.check_moderate() { panic("a coordinate is far too large") }
  found
}
