// Pairs the points of one district, closest pair first.
part fairness, rounds, proofs/pairing

import ./nearest
import ./points { Hit, Points, distance_is_moderate, is_moderate, no_hit, point_in, sum_along }
import ./tree { Tree }
import ./whitening { most_absolute_error, most_relative_error }

pub type ReuseLimit = Int where it >= 1

// `reuse` is the most enrolled farms that one outside farm may be paired with.
pub data Limits { reuse: ReuseLimit, max_distance: F64 }

// How far past the limit a pair can measure if it's at the limit on paper: this share of the limit,
// and this much more.
const relative_leeway = 2.0 * most_relative_error
const absolute_leeway = most_absolute_error

// The limit with its leeway. Farms that are 0 apart on paper are at the very same point.
fn Limits.reach(self) -> F64 {
  if @max_distance == 0.0 { return 0.0 }

  @max_distance * (1.0 + relative_leeway) + absolute_leeway
}

// It's rounded just as a pair's squared distance is.
pub fn Limits.squared_reach(self) -> F32 {
  claim result >= 0.0

  // Rounding never puts a pair that's within the limit out of reach.
  claim every sum: F64 {
    if 0.0 <= sum <= 1e26 and sum.sqrt() <= @max_distance { F32(sum) <= result }
  }

  squared = F32(@reach() * @reach())
  if squared >= 0.0 { squared } else { panic("a distance isn't negative") }
}

// Whether a measured distance is within the limit, to six significant digits or nine places. It has
// twice the leeway of `reach`, since `squared_reach` may round that up.
pub fn Limits.allows(self, distance: F64) -> Bool {
  distance <= @max_distance * (1.0 + 2.0 * relative_leeway) + 2.0 * absolute_leeway
}

pub type UnmatchedReason =
  | no_outside_farms
  | none_close_enough(nearest_distance: F64)
  | close_ones_used_up

pub type Outcome = matched(outside: Size, distance: F64) | unmatched(UnmatchedReason)

const nobody = u32.max_value()

// What never changes while a district is paired. `nearest_outside` has each enrolled point's
// nearest outside one, whether or not that's still free.
//
// A search from the outside is made in a mirror, with every coordinate negated. It then does just
// the subtractions that a search from the enrolled side does, so the two provably round alike.
type Field {
  enrolled: read Points,
  mirrored_enrolled: read Points,
  outside: read Points,
  nearest_outside: [Hit?],
  reuse: ReuseLimit,
  squared_reach: F32,
}

fn mirror_of(all: Points) -> Points {
  proved require all.are_moderate()
  claim are_mirrored(result, all)

  Points { axes: all.axes.map(axis => axis.map(coordinate => -coordinate)) }
}

inline fn mirror(edit position: [F64]) {
  claim is_mirrored(position, old position)

  for edit coordinate in position { coordinate = -coordinate }
}

// One side's points, and those of them that are still free.
type Pool { points: read Points, free: Tree }

fn Pool.of(all: Points) -> Pool {
  proved require all.are_moderate()
  claim result.is_of(all) and every index in 0..all.count() { result.has(index) }

  Pool { points: all, free: Tree.of(all) }
}

fn Pool.nearest(self, query: [F64], squared_reach: F32) -> Hit? {
  require query.size == @points.axes.size
  proved require @is_of(@points) and is_moderate(query) and squared_reach >= 0.0
  claim @is_nearest(result, query, squared_reach)

  answer = @free.nearest(query, squared_reach)
  proof tree.answer_is_the_nearest(@free, @points, answer, query, squared_reach)
  answer
}

fn Pool.remove(edit self, removed: u32) {
  proved require @is_of(@points) and @has(removed)
  claim @is_of(old @points)
  claim every index in 0..@points.count() {
    @has(index) == ((old self).has(index) and index != removed)
  }

  @free.remove(removed)
}

// `choices` has each enrolled point's outside point, or `no_hit` while it has none. An outside
// point is free until its `uses` reach the limit. `favorites` has each enrolled point's nearest
// free one, as of its last search. `position` is scratch space.
type Pairing {
  choices: List<Hit>,
  favorites: List<Hit?>,
  uses: List<u32>,
  enrolled: Pool,
  outside: Pool,
  position: List<F64>,
}

fn Pairing.new(field: Field) -> Pairing {
  proved require field.is_sound()
  claim result.is_sound(field)

  Pairing {
    choices: List.filled(field.enrolled.count(), no_hit),
    favorites: field.nearest_outside,
    uses: List.filled(field.outside.count(), u32(0)),
    enrolled: Pool.of(field.mirrored_enrolled),
    outside: Pool.of(field.outside),
    position: List.filled(field.outside.axes.size, F64(0)),
  }
}

// The favorite of a farm that has no pair yet, if it's in reach. It may have been used up.
fn Pairing.favorite_in_reach(self, field: Field, farm: u32) -> Hit? {
  if @choices[farm].index != nobody { return none }

  favorite = try @favorites[farm]
  if favorite.squared_distance <= field.squared_reach { favorite } else { none }
}

// The two have to be each other's nearest, of those that are still free.
fn Pairing.pair(edit self, field: Field, farm: u32, choice: Hit) {
  proved require field.is_sound() and @is_sound(field)
  proved require farm < @choices.size and @choices[farm].index == nobody
  proved require @outside.is_nearest(
    choice,
    point_in(field.enrolled.axes, farm),
    field.squared_reach,
  )
  proved require field.has_no_rival(@choices, farm, choice.index)
  claim @is_sound(field) and identical(@choices, (old @choices).with_item_at(farm, choice))
  claim every other in 0..@choices.size {
    if other == farm or field.is_settled(old @choices, other) { field.is_settled(@choices, other) }
  }

  proof mutual_pair_is_fair(field, @choices, farm, choice)
  @choices[farm] = choice
  @enrolled.remove(farm)
  @uses[choice.index] += 1
  if @uses[choice.index] == field.reuse { @outside.remove(choice.index) }
}

// Pairs the farm with the nearest outside point that's free, if one is in reach. But if a waiting
// farm is nearer to that point, it returns that rival, and pairs nobody.
fn Pairing.try_to_pair(edit self, field: Field, farm: u32) -> u32? {
  proved require field.is_sound() and @is_sound(field)
  claim @is_sound(field)
  claim every other in 0..@choices.size {
    if field.is_settled(old @choices, other) or (other == farm and result is none) {
      field.is_settled(@choices, other)
    }
  }

  favorite = try @favorite_in_reach(field, farm)
  choice = if @outside.free.has(favorite.index) {
    favorite
  } else {
    field.enrolled.copy_to(edit @position, farm)
    try @outside.nearest(@position, field.squared_reach)
  }

  field.outside.copy_to(edit @position, choice.index)
  mirror(edit @position)
  proof distances_are_mutual(field, choice.index, @position)
  rival =
    @enrolled.nearest(@position, choice.squared_distance) else panic("the farm itself is that near")
  if rival.index != farm { return rival.index }

  @pair(field, farm, choice)
  none
}

// Each farm on the chain waits for the rival after it. A farm only goes on once, so however the
// farms crowd together, there are at most three tries for each.
fn choices_in(field: Field, most_for_the_trees: Size) -> List<Hit> {
  proved require field.is_sound()
  claim field.are_real(result) and field.are_stable(result)

  if field.enrolled.count() == 0 or field.outside.count() == 0 {
    return List.filled(field.enrolled.count(), no_hit)
  }

  var pairing = Pairing.new(field), chain = List<u32>()
  pairing.pair_in_rounds(field, most_for_the_trees)
  for first in 0..field.enrolled.count() {
    invariant pairing.is_sound(field) and chain.size == 0

    chain.push(u32(first))
    while chain.last() is some(farm) {
      invariant every done in 0..first { field.is_settled(pairing.choices, done) }
      invariant if chain.size == 0 {
        field.is_settled(pairing.choices, first)
      } else {
        chain[0] == first
      }

      if pairing.try_to_pair(field, farm) is some(rival) { chain.push(rival) } else { chain.pop() }
    }
  }

  take pairing.choices
}

fn outcome_of(choice: Hit, nearest_outside: Hit?, squared_reach: F32) -> Outcome {
  if choice.index != nobody { return :matched(choice.index, choice.distance()) }

  match nearest_outside {
    none => :unmatched(:no_outside_farms)
    some(hit) if hit.squared_distance <= squared_reach => :unmatched(:close_ones_used_up)
    some(hit) => :unmatched(:none_close_enough(hit.distance()))
  }
}

// Gives the outcomes that would come of sorting all the pairs by distance, then by enrolled index
// and then by outside index, and taking each in turn if both its points are still free.
//
// That list would be far too large. But two free points that are each other's nearest are sure to
// be taken from it, so this pairs those. It finds them in rounds while there are many, and then by
// following a chain of nearest neighbors.
//
// Only tests pass `most_for_the_trees`, to bring the rounds into small districts. It changes no
// outcome.
pub fn closest_first(
  enrolled: Points,
  outside: Points,
  limits: Limits,
  most_for_the_trees: Size = usual_most_for_the_trees,
) -> List<Outcome> {
  proved require enrolled.are_moderate() and outside.are_moderate()
  claim is_closest_first(result, enrolled, outside, limits.reuse, limits.squared_reach())

  if outside.count() > nobody { panic("there are too many farms to count") }
  nearest_outside = nearest.to_each(enrolled, outside)
  mirrored_enrolled = mirror_of(enrolled)
  field = Field {
    enrolled,
    mirrored_enrolled,
    outside,
    nearest_outside,
    reuse: limits.reuse,
    squared_reach: limits.squared_reach(),
  }

  choices = choices_in(field, most_for_the_trees)
  outcomes = List.filled_by(
    enrolled.count(),
    farm => outcome_of(choices[farm], nearest_outside[farm], field.squared_reach),
  )
  proof stable_is_closest_first(field, choices, outcomes)
  outcomes
}
