// Pairs the points of one district, closest pair first.
import ./cloud { Cloud }
import ./nearest
import ./points { Hit, Points }

pub type ReuseLimit = Int where it >= 1

// `reuse` is the most enrolled farms that one outside farm may be paired with.
pub data Limits { reuse: ReuseLimit, max_distance: F64 }

pub type Reason = no_outside_farms | none_close_enough(nearest_distance: F64) | close_ones_used_up

pub type Outcome = matched(outside: Size, distance: F64) | unmatched(Reason)

// The clouds hold the enrolled points that have no outcome yet, and the outside points that are
// below the reuse limit.
type Pairing {
  limits: Limits,
  waiting: Cloud,
  available: Cloud,
  uses: List<Size>,
  favorites: List<Hit?>,
  outcomes: List<Outcome?>,
}

// Settles at once the points that have nobody in reach.
fn Pairing.new(enrolled: Points, outside: Points, limits: Limits) -> Pairing {
  available = Cloud.of(outside)
  favorites = nearest.to_each(enrolled, outside)
  var waiting = Cloud.of(enrolled), outcomes = List.filled<Outcome?>(enrolled.count(), none)
  for index, favorite in favorites {
    reason: Reason = match favorite {
      none => :no_outside_farms
      some(hit) if hit.distance() > limits.max_distance => :none_close_enough(hit.distance())
      some(_) => continue
    }

    outcomes[index] = Outcome.unmatched(reason)
    waiting.remove(index)
  }

  Pairing { limits, waiting, available, uses: List.filled(outside.count(), 0), favorites, outcomes }
}

// Returns the nearest available point that's in reach. It only has to search again if the last
// answer has been used up since.
fn Pairing.favorite_of(edit self, enrolled: Size, position: [F32]) -> Hit? {
  if @favorites[enrolled] is some(known) and @uses[known.index] == @limits.reuse {
    @favorites[enrolled] = @available.nearest(position)
  }

  favorite = try @favorites[enrolled]
  if favorite.distance() <= @limits.max_distance { favorite } else { none }
}

fn Pairing.settle(edit self, enrolled: Size, outcome: Outcome) {
  @outcomes[enrolled] = outcome
  @waiting.remove(enrolled)
  if outcome is :matched(outside, _) {
    @uses[outside] += 1
    if @uses[outside] == @limits.reuse { @available.remove(outside) }
  }
}

// Gives the outcomes that would come of sorting all the pairs by distance, then by enrolled index
// and then by outside index, and taking each in turn if both its points are still free.
//
// That list would be far too large, so this follows a nearest-neighbor chain. Two points that are
// each other's nearest would be paired before either was taken by another, so they can be paired
// now. Otherwise the outside point has a nearer suitor, who is dealt with first. Each link is
// shorter than the last, so an enrolled point joins the chain just once, however many ties there
// are.
pub fn closest_first(enrolled: Points, outside: Points, limits: Limits) -> List<Outcome> {
  var pairing = Pairing.new(enrolled, outside, limits), chain = List<Size>()
  for start in 0..enrolled.count() {
    if pairing.outcomes[start] is none { chain.push(start) }
    while chain.pop() is some(current) {
      favorite = pairing.favorite_of(current, enrolled.at(current)) else {
        pairing.settle(current, :unmatched(:close_ones_used_up))
        continue
      }

      suitor = pairing.waiting.nearest(outside.at(favorite.index))
        else panic("the current point is still waiting")
      if suitor.index == current {
        pairing.settle(current, :matched(favorite.index, favorite.distance()))
      } else {
        chain.extend([current, suitor.index])
      }
    }
  }

  pairing.outcomes.map(outcome => outcome else panic("a point leaves the chain with an outcome"))
}
