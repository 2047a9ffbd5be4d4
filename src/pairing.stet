// Pairs the points of one district, closest pair first.
part fairness, proofs/pairing

import ./nearest
import ./points { Hit, Points, distance_is_moderate, is_moderate, no_hit, point_in }
import ./tree { Tree, accepts }

pub type ReuseLimit = Int where it >= 1

// `reuse` is the most enrolled farms that one outside farm may be paired with.
pub data Limits { reuse: ReuseLimit, max_distance: F64 }

// The greatest squared distance whose root is within `max_distance`.
pub fn Limits.squared_reach(self) -> F32 {
  claim result >= 0.0

  nearest = F32(@max_distance * @max_distance)
  reach = if F64(nearest).sqrt() > @max_distance { nearest.nextafter(0.0) } else { nearest }

  if reach >= 0.0 { reach } else { panic("a distance isn't negative") }
}

pub type Reason = no_outside_farms | none_close_enough(nearest_distance: F64) | close_ones_used_up

pub type Outcome = matched(outside: Size, distance: F64) | unmatched(Reason)

const nobody = u32.max_value()

// An enrolled point's request for the outside point in `choice`. Those that one outside point holds
// form a skew heap, with the worst on top, so a large reuse limit doesn't make it slow to find.
type Request { choice: Hit = no_hit, left: u32 = nobody, right: u32 = nobody }

type Holding { count: u32 = 0, worst: u32 = nobody }

type Pairing { reuse: ReuseLimit, requests: List<Request>, holdings: List<Holding> }

// How an outside point ranks the enrolled point that asks for it.
fn Pairing.rank_of(self, asker: u32) -> Hit { Hit { ..@requests[asker].choice, index: asker } }

// The rank that an asker has to beat to be held.
fn Pairing.bar_of(self, outside: Size) -> Hit {
  holding = @holdings[outside]
  if holding.count < @reuse { no_hit } else { @rank_of(holding.worst) }
}

// Joins two heaps, and returns the top of the result.
fn Pairing.merge(edit self, first: u32, second: u32) -> u32 {
  claim has_same_choices(@requests, old @requests)

  var top = nobody, parent = nobody, worse = first, better = second
  while worse != nobody or better != nobody {
    if worse == nobody or (better != nobody and @rank_of(worse).is_before(@rank_of(better))) {
      (worse, better) = (better, worse)
    }

    if parent == nobody { top = worse } else { @requests[parent].left = worse }
    if better == nobody { break }
    edit request = @requests[worse]
    (parent, worse, request.right) = (worse, request.right, request.left)
  }

  top
}

// Returns whoever the outside point then has no room for, who may be the asker.
fn Pairing.ask(edit self, asker: u32, choice: Hit) -> u32? {
  claim @requests.size == old @requests.size
  claim every other, request in @requests {
    identical(
      request.choice,
      if result is some(loser) and loser == other {
        no_hit
      } else if other == asker {
        choice
      } else {
        (old @requests)[other].choice
      },
    )
  }

  @requests[asker] = Request { choice }
  holding = @holdings[choice.index]
  worst = @merge(holding.worst, asker)
  if holding.count < @reuse {
    @holdings[choice.index] = Holding { count: holding.count + 1, worst }
    return none
  }

  @holdings[choice.index].worst = @merge(@requests[worst].left, @requests[worst].right)
  @requests[worst].choice = no_hit
  worst
}

// Returns those who are turned away.
fn Pairing.ask_favorites(edit self, favorites: [Hit?], squared_reach: F32) -> List<u32> {
  proved require @requests.size == favorites.size
    and every request in @requests { identical(request.choice, no_hit) }
  claim have_asked(@requests, favorites, favorites.size, squared_reach, result)

  var turned_away = List<u32>()
  for asker, favorite in favorites {
    some(hit) = favorite else continue
    if not hit.squared_distance <= squared_reach { continue }
    if @ask(u32(asker), hit) is some(loser) { turned_away.push(loser) }
  }

  turned_away
}

// The points of a district.
type Field { enrolled: read Points, outside: read Points, squared_reach: F32 }

// The search for second choices. `bars` has the rank that each outside point's askers have to beat,
// and `position` is scratch space.
type Search { field: Field, bars: List<Hit>, open: Tree, position: List<F32> }

fn Search.new(field: Field, take bars: List<Hit>) -> Search {
  proved require field.is_moderate()
  claim result.is_sound() and identical(result.field, field)

  if not bars.all(bar => bar.squared_distance >= 0.0) { panic("a distance isn't negative") }
  open = Tree.of(field.outside, bars)
  Search { field, bars, open, position: List.filled(field.enrolled.axes.size, F32(0)) }
}

inline fn is_no_easier(bar: Hit, earlier: Hit) -> Bool {
  bar.squared_distance >= 0.0 and (bar == earlier or bar.is_before(earlier))
}

// Has the asker ask the nearest point that would hold it, and returns whoever that displaces.
fn Pairing.ask_next(edit self, edit search: Search, asker: u32) -> u32? {
  proved require search.is_sound() and search.field.are_real(@requests)
  claim search.is_sound()
    and search.field.are_real(@requests)
    and identical(search.field, (old search).field)
  claim every other in 0..@requests.size {
    if (other == asker or (old search).is_content(old @requests, other))
        and not (result is some(loser) and loser == other) {
      search.is_content(@requests, other)
    }
  }

  spec before = search
  search.field.enrolled.copy_to(edit search.position, asker)
  proof tree.is_searchable(search.open, search.field.outside, search.bars, search.position)
  answer = search.open.nearest_accepting(search.position, asker, search.field.squared_reach)
  proof tree.answer_is_the_nearest(
    search.open, search.field.outside, search.bars, answer, search.position, asker,
    search.field.squared_reach,
  )
  found = try answer
  loser = @ask(asker, found.hit)

  // The heaps aren't proved, so this checks what the proof needs of them.
  bar = @bar_of(found.hit.index)
  if not is_no_easier(bar, search.bars[found.hit.index]) { panic("a bar got easier") }
  search.bars[found.hit.index] = bar
  search.open.set_bar(found.place, bar)
  proof tree.harder_bar_is_kept(
    search.open, before.open, search.field.outside, before.bars, found.place, bar,
  )
  prove every other in 0..@requests.size {
    if search.field.has_nothing_better(before.bars, other, @requests[other].choice) {
      search.is_content(@requests, other)
    }
  }

  loser
}

// Says whether each outside point that has a bar is full, of askers who are no worse than that.
fn Pairing.bears_out(self, bars: [Hit]) -> Bool {
  claim if result { are_borne_out(bars, @requests, @reuse) }

  var uses = List.filled(bars.size, 0)
  for asker, request in @requests {
    invariant every outside in 0..bars.size {
      outside == nobody or uses[outside] == times_chosen(@requests[..asker], outside)
    }

    invariant every earlier in 0..asker { is_within_bar(bars, earlier, @requests[earlier].choice) }

    if request.choice.index == nobody { continue }
    (rank, bar) = (Hit { ..request.choice, index: u32(asker) }, bars[request.choice.index])
    if not (rank == bar or rank.is_before(bar)) { return false }
    uses[request.choice.index] += 1
  }

  for outside, bar in bars {
    if bar != no_hit and uses[outside] != @reuse { return false }
  }

  bars.size <= nobody
}

// Each point that was turned away asks the nearest one that would hold it, and so does anyone whom
// that displaces.
fn Pairing.ask_again(edit self, turned_away: [u32], field: Field) {
  proved require field.is_moderate() and field.are_real(@requests)
  proved require every asker in 0..@requests.size {
    field.has_its_favorite(asker, @requests[asker].choice)
      or any other in turned_away { other == asker }
  }

  claim field.are_real(@requests) and field.are_stable(@requests, @reuse)

  var search = Search.new(field, List.filled_by(field.outside.count(), index => @bar_of(index)))
  for done, first in turned_away {
    invariant every other in 0..@requests.size {
      search.is_content(@requests, other)
        or any left in done..turned_away.size { turned_away[left] == other }
    }

    var next: u32? = first
    while next is some(asker) {
      invariant every other in 0..@requests.size {
        search.is_content(@requests, other)
          or (next is some(waiting) and waiting == other)
          or any left in done + 1..turned_away.size { turned_away[left] == other }
      }

      next = @ask_next(edit search, asker)
    }
  }

  if not @bears_out(search.bars) { panic("a farm was turned away from one that had room") }
  proof contentment_is_stable(field, search.bars, @requests, @reuse)
}

fn outcome_of(choice: Hit, favorite: Hit?, squared_reach: F32) -> Outcome {
  if choice.index != nobody { return :matched(choice.index, choice.distance()) }

  match favorite {
    none => :unmatched(:no_outside_farms)
    some(hit) if hit.squared_distance <= squared_reach => :unmatched(:close_ones_used_up)
    some(hit) => :unmatched(:none_close_enough(hit.distance()))
  }
}

// Gives the outcomes that would come of sorting all the pairs by distance, then by enrolled index
// and then by outside index, and taking each in turn if both its points are still free.
//
// That list would be far too large, so each enrolled point asks for its nearest outside point,
// which holds its best askers and turns the rest away (Gale and Shapley's deferred acceptance).
// Both sides rank a pair alike, so there's only one stable result, and it's the one that sorting
// would give.
pub fn closest_first(enrolled: Points, outside: Points, limits: Limits) -> List<Outcome> {
  proved require enrolled.are_moderate() and outside.are_moderate()
  claim is_closest_first(result, enrolled, outside, limits.reuse, limits.squared_reach())

  if outside.count() > nobody { panic("there are too many farms to count") }
  favorites = nearest.to_each(enrolled, outside)
  field = Field { enrolled, outside, squared_reach: limits.squared_reach() }
  var pairing = Pairing {
    reuse: limits.reuse,
    requests: List.filled(enrolled.count(), Request {}),
    holdings: List.filled(outside.count(), Holding {}),
  }

  var turned_away = pairing.ask_favorites(favorites, field.squared_reach)
  proof first_round_is_sound(field, pairing.requests, favorites, turned_away, pairing.reuse)
  if not turned_away.is_empty() {
    // Those with near favorites tend to have near second choices, and so are displaced less often.
    turned_away.sort_by_int(asker => favorites[asker]?.squared_distance.bits() else 0)
    pairing.ask_again(turned_away, field)
  }

  outcomes = List.filled_by(
    enrolled.count(),
    asker => outcome_of(pairing.requests[asker].choice, favorites[asker], field.squared_reach),
  )
  proof stable_is_closest_first(field, pairing.requests, favorites, outcomes, limits.reuse)
  outcomes
}
