// Accounts for each enrolled farm, whether or not it was complete enough to be measured.
import ./farms { District, Farms }
import ./pairing { Outcome, Reason }
import ./points { Hit }
import ./study { Study }

// `outside` is a position in `Farms.outside`.
pub data Neighbor { outside: Size, distance: F64 }

pub type Status = matched(Neighbor) | unmatched(Reason) | incomplete(blank_column: Str)

pub data Entry { id: [u8], district: District, status: Status, nearest_anywhere: Neighbor? }

// The entries are made as they're asked for, and the incomplete farms come last.
pub data RollCall { farms: read Farms, outcomes: [Outcome], nearest_anywhere: [Hit?] }

pub fn RollCall.of(farms: Farms, found: Study) -> RollCall {
  RollCall { farms, outcomes: found.comparison.outcomes, nearest_anywhere: found.nearest_anywhere }
}

pub fn RollCall.size(self) -> Size {
  // There's an entry for each enrolled farm.
  claim result == @farms.enrolled.size() + @farms.incomplete_enrolled.size

  @farms.enrolled.size() + @farms.incomplete_enrolled.size
}

pub fn RollCall.entry(self, number: Size) -> Entry {
  claim if number < @farms.enrolled.size() {
    result.id == @farms.enrolled.ids.bytes_at(number)
  } else {
    result.id == @farms.incomplete_enrolled[number - @farms.enrolled.size()].id.bytes
  }

  if number >= @farms.enrolled.size() {
    farm = @farms.incomplete_enrolled[number - @farms.enrolled.size()]
    return Entry {
      id: farm.id.bytes,
      district: farm.district,
      status: :incomplete(farm.blank_column),
      nearest_anywhere: none,
    }
  }

  Entry {
    id: @farms.enrolled.ids.bytes_at(number),
    district: @farms.enrolled.district_of(number),
    status: match @outcomes[number] {
      :matched(outside, distance) => :matched(Neighbor { outside, distance })
      :unmatched(reason) => :unmatched(reason)
    },
    nearest_anywhere: @nearest_anywhere[number].map(hit => {
      Neighbor { outside: hit.index, distance: hit.distance() }
    }),
  }
}

// Starts to load the ids of the outside farms that an entry names, which are all over memory.
pub inline fn RollCall.prefetch(self, number: Size) {
  ids = @farms.outside.ids
  if @outcomes.get(number) is some(:matched(outside, _)) { ids.prefetch(outside) }
  if number < @farms.enrolled.size() and @nearest_anywhere[number] is some(hit) {
    ids.prefetch(hit.index)
  }
}

pub fn Entry.id_text(self) -> Str { @id.utf8() else panic("an id is text") }

pub fn Entry.comparison(self) -> Neighbor? {
  if @status is :matched(partner) { partner } else { none }
}

// Says why the farm has no comparison.
pub fn Entry.reason(self) -> Text? {
  claim (result is none) == (@status is :matched(_))

  match @status {
    :matched(_) => none
    :incomplete(column) => "{column} is blank"
    :unmatched(:no_outside_farms) => "its district has no usable outside farm"
    :unmatched(:none_close_enough(distance)) =>
      "the nearest in its district is too far ({distance.to_fixed(3)})"
    :unmatched(:close_ones_used_up) => "the close farms all reached the reuse limit"
  }
}
