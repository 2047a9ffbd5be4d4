// Pairs the points of one district, closest pair first.
import ./nearest
import ./points { Hit, Points, no_hit }
import ./tree { Tree }

pub type ReuseLimit = Int where it >= 1

// `reuse` is the most enrolled farms that one outside farm may be paired with.
pub data Limits { reuse: ReuseLimit, max_distance: F64 }

pub type Reason = no_outside_farms | none_close_enough(nearest_distance: F64) | close_ones_used_up

pub type Outcome = matched(outside: Size, distance: F64) | unmatched(Reason)

const nobody = u32.max_value()

// An enrolled point's request for the outside point in `choice`. Those that one outside point holds
// form a skew heap, with the worst on top, so a large reuse limit doesn't make it slow to find.
type Request { choice: Hit = no_hit, left: u32 = nobody, right: u32 = nobody }

type Holding { count: u32 = 0, worst: u32 = nobody }

type Pairing { reuse: ReuseLimit, requests: List<Request>, holdings: List<Holding> }

// How an outside point ranks the enrolled point that asks for it.
fn Pairing.rank_of(self, asker: u32) -> Hit { Hit { ..@requests[asker].choice, index: asker } }

// The rank that an asker has to beat to be held.
fn Pairing.bar_of(self, outside: Size) -> Hit {
  holding = @holdings[outside]
  if holding.count < @reuse { no_hit } else { @rank_of(holding.worst) }
}

// Joins two heaps, and returns the top of the result.
fn Pairing.merge(edit self, first: u32, second: u32) -> u32 {
  var top = nobody, parent = nobody, worse = first, better = second
  while worse != nobody or better != nobody {
    if worse == nobody or (better != nobody and @rank_of(worse).is_before(@rank_of(better))) {
      (worse, better) = (better, worse)
    }

    if parent == nobody { top = worse } else { @requests[parent].left = worse }
    if better == nobody { break }
    edit request = @requests[worse]
    (parent, worse, request.right) = (worse, request.right, request.left)
  }

  top
}

// Returns whoever the outside point then has no room for, who may be the asker.
fn Pairing.ask(edit self, asker: u32, choice: Hit) -> u32? {
  @requests[asker] = Request { choice }
  holding = @holdings[choice.index]
  worst = @merge(holding.worst, asker)
  if holding.count < @reuse {
    @holdings[choice.index] = Holding { count: holding.count + 1, worst }
    return none
  }

  @holdings[choice.index].worst = @merge(@requests[worst].left, @requests[worst].right)
  @requests[worst].choice = no_hit
  worst
}

// Each point that was turned away asks the nearest one that would hold it, and so does anyone whom
// that displaces.
fn Pairing.ask_again(
  edit self,
  turned_away: [u32],
  enrolled: Points,
  outside: Points,
  max_distance: F64,
) {
  var open = Tree.of(outside, List.filled_by(outside.count(), index => @bar_of(index)))
  var position = List.filled(enrolled.axes.size, F32(0))

  // This errs on the far side, and the distance that's found is then tested exactly.
  squared_reach = F32(max_distance * max_distance * 1.000001)
  for first in turned_away {
    var next: u32? = first
    while next is some(asker) {
      for axis, edit coordinate in position { coordinate = enrolled.axes[axis][asker] }
      found = open.nearest_accepting(position, asker, squared_reach) else break
      if found.hit.distance() > max_distance { break }
      next = @ask(asker, found.hit)
      open.set_bar(found.place, @bar_of(found.hit.index))
    }
  }
}

// Gives the outcomes that would come of sorting all the pairs by distance, then by enrolled index
// and then by outside index, and taking each in turn if both its points are still free.
//
// That list would be far too large, so each enrolled point asks for its nearest outside point,
// which holds its best askers and turns the rest away (Gale and Shapley's deferred acceptance).
// Both sides rank a pair alike, so there's only one stable result, and it's the one that sorting
// would give.
pub fn closest_first(enrolled: Points, outside: Points, limits: Limits) -> List<Outcome> {
  proved require enrolled.are_moderate() and outside.are_moderate()

  favorites = nearest.to_each(enrolled, outside)
  var pairing = Pairing {
    reuse: limits.reuse,
    requests: List.filled(enrolled.count(), Request {}),
    holdings: List.filled(outside.count(), Holding {}),
  }

  var turned_away = List<u32>()
  for asker, favorite in favorites {
    some(hit) = favorite else continue
    if hit.distance() > limits.max_distance { continue }
    if pairing.ask(u32(asker), hit) is some(loser) { turned_away.push(loser) }
  }

  if not turned_away.is_empty() {
    // Those with near favorites tend to have near second choices, and so are displaced less often.
    turned_away.sort_by_int(asker => favorites[asker]?.squared_distance.bits() else 0)
    pairing.ask_again(turned_away, enrolled, outside, limits.max_distance)
  }

  List.filled_by(enrolled.count(), asker => {
    choice = pairing.requests[asker].choice
    match favorites[asker] {
      none => Outcome.unmatched(:no_outside_farms)
      some(hit) if hit.distance() > limits.max_distance =>
        :unmatched(:none_close_enough(hit.distance()))
      some(_) if choice == no_hit => :unmatched(:close_ones_used_up)
      some(_) => :matched(choice.index, choice.distance())
    }
  })
}
