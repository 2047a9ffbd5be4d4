// The draw that settles ties. It goes by the farms' ids alone, but not by their order, which may
// follow their villages or their harvests.
import parallel
import sha256
import sorted/numbers
import ./farms { Farms, Group }
import ./ids { Ids }

fn lot_of(ids: Ids, farm: Size) -> [u8; 32] { sha256.sha256(ids.bytes_at(farm)) }

// The start of a lot, which nearly always tells it from another.
fn lead_of(lot: [u8; 32]) -> u32 { lot.load_be32(0) }

// `farms` lists a group's positions a district at a time, with each district's lowest lot first.
// `places` says where each farm comes in that list.
pub data Order { farms: List<u32>, places: List<u32> }

// It has each farm once, among those of its own district, and never ahead of a lower lot.
pub spec fn Order.is_of(self, group: Group) -> Bool {
  @farms.size == group.size()
    and @places.size == group.size()
    and (every farm, place in @places { place < @farms.size and @farms[place] == farm })
    and (every place, farm in @farms { farm < @places.size and @places[farm] == place })
    and every district in 0..group.starts.size - 1 {
      @is_drawn(group.ids, group.starts[district], group.starts[district + 1])
    }
}

spec fn Order.is_drawn(self, ids: Ids, start: Int, end: Int) -> Bool {
  every place in start..end {
    0 <= place < @farms.size
      and start <= @farms[place] < end
      and if place > max(start, 0) {
        sha256.sha256(ids.id(@farms[place - 1])) <= sha256.sha256(ids.id(@farms[place]))
      }
  }
}

spec fn are_leads_of(leads: [u32], ids: Ids) -> Bool {
  leads.size == ids.size()
    and every farm, lead in leads { lead == lead_of(sha256.sha256(ids.id(farm))) }
}

proof fn lower_lead_is_lower(first: [u8; 32], second: [u8; 32]) {
  claim if lead_of(first) < lead_of(second) { first < second }
}

inline fn is_before(ids: Ids, leads: [u32], first: u32, second: u32) -> Bool {
  claim if are_leads_of(leads, ids) and not result {
    sha256.sha256(ids.id(second)) <= sha256.sha256(ids.id(first))
  } by {
    lower_lead_is_lower(sha256.sha256(ids.id(second)), sha256.sha256(ids.id(first)))
  }

  if leads[first] != leads[second] { return leads[first] < leads[second] }

  lot_of(ids, first) < lot_of(ids, second)
}

fn Order.unchecked(group: Group, leads: [u32]) -> Order {
  var keys = parallel.filled_by(leads.size, farm => u64(leads[farm]) << 32 | u64(farm))
  parallel.parts(edit keys, group.starts.map(start => Int(start)), (_, edit part) => {
    // The quick sort leaves the other only the few farms that share a lead to put right.
    numbers.sort_u64s(edit part)
    part.sort_with((a, b) => is_before(group.ids, leads, u32.wrap(a), u32.wrap(b)))
  })

  farms = parallel.map(keys, key => u32.wrap(key))
  var places = List.filled(farms.size, u32(0))
  for place, farm in farms { places[farm] = u32(place) }
  Order { farms, places }
}

fn Order.check_district(self, ids: Ids, leads: [u32], start: Size, end: Size) -> Bool {
  proved require are_leads_of(leads, ids)
  claim if result { @is_drawn(ids, start, end) }

  for place in start..end {
    farm = @farms[place]
    if not start <= farm < end { return false }
    if place > start and is_before(ids, leads, farm, @farms[place - 1]) { return false }
  }

  true
}

fn Order.check(self, group: Group, leads: [u32]) -> Bool {
  proved require are_leads_of(leads, group.ids)
  claim if result { @is_of(group) }

  if @farms.size != group.size() or @places.size != group.size() { return false }
  for at in 0..group.size() {
    if @farms[@places[at]] != at or @places[@farms[at]] != at { return false }
  }

  for district in 0..group.starts.size - 1 {
    (start, end) = group.bounds_of(district)
    if not @check_district(group.ids, leads, start, end) { return false }
  }

  true
}

fn Order.of(group: Group) -> Order {
  claim result.is_of(group)

  leads = parallel.filled_by(group.size(), farm => lead_of(lot_of(group.ids, farm)))
  order = Order.unchecked(group, leads)
  if not order.check(group, leads) { panic("the draw is out of order") }
  order
}

pub data Draw { enrolled: Order, outside: Order }

pub spec fn Draw.is_of(self, farms: Farms) -> Bool {
  @enrolled.is_of(farms.enrolled) and @outside.is_of(farms.outside)
}

pub fn Draw.of(farms: Farms) -> Draw {
  claim result.is_of(farms)

  Draw { enrolled: Order.of(farms.enrolled), outside: Order.of(farms.outside) }
}

// Where each of a group's farms comes in the draw, with no regard to districts.
pub fn places_across_districts(group: Group) -> List<u32> {
  claim result.size == group.size()

  Order.of(Group { ids: group.ids, starts: [0, group.size()], measurements: [] }).places
}
