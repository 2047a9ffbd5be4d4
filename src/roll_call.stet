// Accounts for each enrolled farm, whether it was measured or set aside.
import ./blame
import ./farms { District, Farms }
import ./pairing { Outcome, UnmatchedReason }
import ./points { Hit }
import ./screening { Fault }
import ./study { Finding, Study }
import ./survey { Harvest }
import ./trimming { Trimming }

// `outside` is a position in `Farms.outside`.
pub data Neighbor { outside: Size, distance: F64 }

pub type Status = matched(Neighbor) | unmatched(UnmatchedReason) | set_aside(read Fault)

// A farm whose pair was trimmed still counts as matched.
pub data Entry {
  id: [u8],
  district: District,
  status: Status,
  nearest_anywhere: Neighbor?,
  trimmed: blame.TrimReason?,
}

// The entries are made as they're asked for, and the farms that are set aside come last.
pub data RollCall {
  farms: read Farms,
  outcomes: [Outcome],
  nearest_anywhere: [Hit?],
  trimming: read Trimming,
  findings: [Finding],
}

pub fn RollCall.of(farms: Farms, found: Study) -> RollCall {
  RollCall {
    farms,
    outcomes: found.comparison.outcomes,
    nearest_anywhere: found.nearest_anywhere,
    trimming: found.comparison.trimming,
    findings: found.comparison.findings,
  }
}

pub fn RollCall.size(self) -> Size {
  // There's an entry for each enrolled farm.
  claim result == @farms.enrolled.size() + @farms.set_aside_enrolled.size

  @farms.enrolled.size() + @farms.set_aside_enrolled.size
}

pub spec fn RollCall.is_matched(self, number: Int) -> Bool {
  number < @farms.enrolled.size() and @outcomes.get(number) is some(:matched(_, _))
}

spec fn tells(status: Status, outcome: Outcome) -> Bool {
  match outcome {
    :matched(outside, distance) => status is :matched(partner)
      and partner.outside == outside
      and identical(partner.distance, distance)
    :unmatched(reason) => status is :unmatched(given) and identical(given, reason)
  }
}

pub fn RollCall.entry(self, number: Size) -> Entry {
  claim (result.status is :matched(_)) == @is_matched(number)

  // A farm's entry has its own id, district, outcome, nearest farm and reason for trimming.
  claim if number < @farms.enrolled.size() {
    result.id == @farms.enrolled.ids.id(number)
      and result.district == @farms.enrolled.district_of(number)
      and tells(result.status, @outcomes[number])
      and result.nearest_anywhere?.outside == @nearest_anywhere[number].map(hit => Int(hit.index))
      and result.trimmed == @trimming.reasons.get(u32(number))
  } else {
    farm = @farms.set_aside_enrolled[number - @farms.enrolled.size()]
    result.id == farm.id.bytes
      and result.district == farm.district
      and result.status is :set_aside(fault)
      and fault == farm.fault
      and result.trimmed is none
  }

  if number >= @farms.enrolled.size() {
    farm = @farms.set_aside_enrolled[number - @farms.enrolled.size()]
    return Entry {
      id: farm.id.bytes,
      district: farm.district,
      status: :set_aside(farm.fault),
      nearest_anywhere: none,
      trimmed: none,
    }
  }

  Entry {
    id: @farms.enrolled.ids.bytes_at(number),
    district: @farms.enrolled.district_of(number),
    status: match @outcomes[number] {
      :matched(outside, distance) => :matched(Neighbor { outside, distance })
      :unmatched(reason) => :unmatched(reason)
    },
    nearest_anywhere: @nearest_anywhere[number].map(hit => {
      Neighbor { outside: hit.index, distance: hit.distance() }
    }),
    trimmed: @trimming.reasons.get(u32(number)),
  }
}

// The harvests of an entry's farm and of its comparison, in the survey's `nth` season. Their
// differences average to an effect, so only the pairs that passed the balance check have any.
pub fn RollCall.harvests_of(self, number: Size, harvests: [Harvest], nth: Size) -> (F64, F64)? {
  require nth < harvests.size and harvests.size == @findings.size

  // They're the harvests of the farms that the entry names, and nothing else keeps them back.
  claim match @entry(number).status {
    :matched(partner) => {
      own = harvests[nth].enrolled.value(number)
      other = harvests[nth].outside.value(partner.outside)
      has_passed = @entry(number).trimmed is none and @findings[nth].may_show_harvests()
      match result {
        some(both) => has_passed and identical(own, some(both.0)) and identical(other, some(both.1))
        none => not has_passed or own is none or other is none
      }
    }
    else => result is none
  }

  entry = @entry(number)
  partner = try entry.comparison()
  if entry.trimmed is not none or not @findings[nth].may_show_harvests() { return none }

  (enrolled, outside) = (harvests[nth].enrolled, harvests[nth].outside)
  if enrolled.is_blank(number) or outside.is_blank(partner.outside) { return none }

  (enrolled.amount(number), outside.amount(partner.outside))
}

// Starts to load the ids of the outside farms that an entry names, which are all over memory.
pub inline fn RollCall.prefetch(self, number: Size) {
  ids = @farms.outside.ids
  if @outcomes.get(number) is some(:matched(outside, _)) { ids.prefetch(outside) }
  if number < @farms.enrolled.size() and @nearest_anywhere[number] is some(hit) {
    ids.prefetch(hit.index)
  }
}

pub fn Entry.id_text(self) -> Str { @id.utf8() else panic("an id is text") }

pub fn Entry.comparison(self) -> Neighbor? {
  if @status is :matched(partner) { partner } else { none }
}

// Says why the farm has no comparison.
pub fn Entry.reason(self) -> Text? {
  claim (result is none) == (@status is :matched(_))

  match @status {
    :matched(_) => none
    :set_aside(fault) => fault.as_sentence()
    :unmatched(:no_outside_farms) => "its district has no usable outside farm"
    :unmatched(:none_close_enough(distance)) =>
      "the nearest in its district is too far ({distance.to_fixed(3)})"
    :unmatched(:close_ones_used_up) => "the close farms all reached the reuse limit"
  }
}
