// Makes most of a large district's pairs in rounds, with the search that uses SIMD and all cores.
// The trees answer one farm at a time, and with many axes they can rule out few of their boxes.
part of pairing

// For this few waiting farms, the trees are quicker than setting up another round.
const usual_most_for_the_trees = 400

// Finds each query's nearest free point, however far it is.
fn Pool.nearest_to_each(self, queries: Points) -> List<Hit?> {
  require queries.axes.size == @points.axes.size
  proved require @is_of(@points) and queries.are_moderate()
  claim result.size == queries.count()
  claim every query, found in result { @has_none_before(found, point_in(queries.axes, query)) }

  if queries.count() == 0 { return [] }

  left = @indexes_left()
  hits = nearest.to_each(queries, @points.select(left))
  hits.map(found => found.map(hit => Hit { ..hit, index: left[hit.index] }))
}

fn Pool.indexes_left(self) -> List<u32> {
  proved require @is_of(@points)
  claim @are_left(result)

  var left = List<u32>()
  for index in 0..@points.count() {
    if @free.has(u32(index)) { left.push(u32(index)) }
  }

  left
}

// Gives a new favorite to each of these farms whose last one is used up.
fn Pairing.renew_favorites(edit self, field: Field, farms: [u32]) {
  proved require field.is_sound() and @is_sound(field)
  claim @is_sound(field)

  let_down =
    farms.filter(farm => @favorites[farm] is some(hit) and not @outside.free.has(hit.index))
  renewed = @outside.nearest_to_each(field.enrolled.select(let_down))
  for nth, farm in let_down { @favorites[farm] = renewed[nth] }
}

// Finds the nearest waiting farm to each of these outside points.
fn Pairing.suitors_of(self, field: Field, wanted: [u32]) -> List<Hit?> {
  proved require field.is_sound() and @is_sound(field)
  claim result.size == wanted.size
  claim every nth, found in result {
    if found is some(suitor) { field.has_no_rival(@choices, suitor.index, wanted[nth]) }
  }

  images = mirror_of(field.outside.select(wanted))
  suitors = @enrolled.nearest_to_each(images)
  prove every nth, found in suitors {
    if found is some(suitor) { field.has_no_rival(@choices, suitor.index, wanted[nth]) }
  } by {
    distances_are_mutual(field, wanted[nth], point_in(images.axes, nth))
  }

  suitors
}

// Pairs each of these farms' favorites with its nearest waiting farm, if the liking is mutual.
fn Pairing.pair_mutual(edit self, field: Field, farms: [u32]) {
  proved require field.is_sound() and @is_sound(field)
  claim @is_sound(field)

  var wanted = farms.filter_map(farm => @favorite_in_reach(field, farm)?.index)
  wanted.sort()
  wanted.dedup()
  suitors = @suitors_of(field, wanted)
  for nth, found in suitors {
    suitor = found else panic("some farm wants it")
    favorite = @favorite_in_reach(field, suitor.index) else continue
    if favorite.index == wanted[nth] and @outside.free.has(favorite.index) {
      @pair(field, suitor.index, favorite)
    }
  }
}

// Stops when few farms are left, or when they crowd together so that a round settles few of them.
fn Pairing.pair_in_rounds(edit self, field: Field, most_for_the_trees: Size) {
  proved require field.is_sound() and @is_sound(field)
  claim @is_sound(field)

  // As measured, the trees settle one farm in about the time that a round spends on this many.
  tree_cost = field.outside.axes.size.pow(2) / 2
  var waiting = List.filled_by(@choices.size, farm => u32(farm))
  waiting.retain(farm => @favorite_in_reach(field, farm) is not none)
  while waiting.size > most_for_the_trees {
    before = waiting.size
    @renew_favorites(field, waiting)
    @pair_mutual(field, waiting)
    waiting.retain(farm => @favorite_in_reach(field, farm) is not none)
    if (before - waiting.size) * tree_cost < before { break }
  }
}
