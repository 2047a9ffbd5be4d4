// What was known about the farms before the lessons. The matching sees these types and nothing
// else, so no later harvest may be added to them.
import ./columns { Column }
import ./ids { Ids }
import ./screening { Fault }

// A position in `Farms.district_names`.
pub type District = Size

// The usable farms that are enrolled, or those that aren't. District `d` has the farms from
// `starts[d]` to `starts[d + 1]`, and there's a column for each of `Farms.measurement_names`.
pub data Group { ids: Ids, starts: List<Size>, measurements: List<Column> }

pub fn Group.size(self) -> Size { @ids.size() }

pub fn Group.bounds_of(self, district: District) -> (Size, Size) {
  (@starts[district], @starts[district + 1])
}

pub spec fn Group.is_in(self, farm: Int, district: Int) -> Bool {
  0 <= district < @starts.size - 1 and @starts[district] <= farm < @starts[district + 1]
}

// Each farm is in exactly one of this many districts.
pub spec fn Group.is_cut_into(self, districts: Int) -> Bool {
  districts >= 0
    and @starts.size == districts + 1
    and @starts[0] == 0
    and @starts[districts] == @size()
    and every later, start in @starts {
      every earlier in 0..later { @starts[earlier] <= start }
    }
}

pub fn Group.district_of(self, farm: Size) -> District {
  claim if @is_cut_into(@starts.size - 1) and farm < @size() { @is_in(farm, result) }

  @starts[1..].partition_point(end => end <= farm)
}

// A farm that takes no part. The others are usable.
pub data SetAside { id: Text, district: District, fault: Fault }

// The districts are sorted by name, and the farms by district and then by id, which is the order
// that they're listed in. Ties in the matching go by draw.stet instead.
pub data Farms {
  measurement_names: List<Text>,
  district_names: List<Text>,
  enrolled: Group,
  outside: Group,
  set_aside_enrolled: List<SetAside> = [],
  set_aside_outside: Map<Fault, Int> = Map(),  // how many are set aside for each fault
}

// Positions in `Farms.enrolled` and `Farms.outside`.
pub data Pair { enrolled: u32, outside: u32 }
