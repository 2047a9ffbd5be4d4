// Accounts for each enrolled farm, whether or not it was complete enough to be measured.
import ./farms { Farms, Incomplete }
import ./matching { Matching }
import ./pairing { Outcome, Reason }
import ./points { Hit }

pub data Neighbor { id: Text, district: Text, distance: F64 }

pub type Status = matched(Neighbor) | unmatched(Reason) | incomplete(blank_column: Text)

pub data Entry { id: Text, district: Text, status: Status, nearest_anywhere: Neighbor? }

fn neighbor(farms: Farms, outside: Size, distance: F64) -> Neighbor {
  farm = farms.outside[outside]
  Neighbor { id: farm.id, district: farm.district, distance }
}

fn measured_entry(farms: Farms, enrolled: Size, outcome: Outcome, nearest: Hit?) -> Entry {
  farm = farms.enrolled[enrolled]
  Entry {
    id: farm.id,
    district: farm.district,
    status: match outcome {
      :matched(outside, distance) => :matched(neighbor(farms, outside, distance))
      :unmatched(reason) => :unmatched(reason)
    },
    nearest_anywhere: nearest.map(hit => neighbor(farms, hit.index, hit.distance())),
  }
}

fn incomplete_entry(farm: Incomplete) -> Entry {
  Entry {
    id: farm.id,
    district: farm.district,
    status: :incomplete(farm.blank_column),
    nearest_anywhere: none,
  }
}

pub fn entries(farms: Farms, found: Matching) -> List<Entry> {
  // Each enrolled farm has exactly one entry, and the incomplete ones come last.
  claim result.size == farms.enrolled.size + farms.incomplete_enrolled.size
  claim every index, farm in farms.enrolled { result[index].id == farm.id }
  claim every index, farm in farms.incomplete_enrolled {
    result[farms.enrolled.size + index].id == farm.id
  }

  var all = List<Entry>()
  for index in 0..farms.enrolled.size {
    all.push(measured_entry(farms, index, found.outcomes[index], found.nearest_anywhere[index]))
  }

  all + farms.incomplete_enrolled.map(farm => incomplete_entry(farm))
}

pub fn Entry.comparison(self) -> Neighbor? {
  if @status is :matched(partner) { partner } else { none }
}

// Says why the farm has no comparison.
pub fn Entry.reason(self) -> Text? {
  claim (result is none) == (@status is :matched(_))

  match @status {
    :matched(_) => none
    :incomplete(column) => "{column} is blank"
    :unmatched(:no_outside_farms) => "its district has no usable outside farm"
    :unmatched(:none_close_enough(distance)) =>
      "the nearest in its district is too far ({distance.to_fixed(3)})"
    :unmatched(:close_ones_used_up) => "the close farms all reached the reuse limit"
  }
}
