// Why deferred acceptance passes over no farm. Bars only get harder, so a point that has refused an
// asker would still refuse it at the end.
part of pairing

spec fn has_same_choices(requests: [Request], earlier: [Request]) -> Bool {
  requests.size == earlier.size
    and every asker, request in requests { identical(request.choice, earlier[asker].choice) }
}

// The first `done` askers each hold a close favorite, or were turned away from it.
spec fn have_asked(
  requests: [Request],
  favorites: [Hit?],
  done: Int,
  squared_reach: F32,
  turned_away: [u32],
) -> Bool {
  requests.size == favorites.size and every asker, request in requests {
    if asker < done and favorites[asker] is some(hit) and hit.squared_distance <= squared_reach {
      identical(request.choice, hit)
        or (identical(request.choice, no_hit) and any other in turned_away { other == asker })
    } else {
      identical(request.choice, no_hit)
    }
  }
}

spec fn Field.is_moderate(self) -> Bool {
  @enrolled.are_moderate()
    and @outside.are_moderate()
    and @enrolled.axes.size == @outside.axes.size
    and @squared_reach >= 0.0
    and @outside.count() <= nobody
}

spec fn Field.squared(self, asker: Int, other: Int) -> F32 {
  squared_between(@enrolled, asker, @outside, other)
}

proof fn pair_is_moderate(field: Field, asker: Int, other: Int) {
  require field.is_moderate()
  claim 0.0 <= field.squared(asker, other) <= 1e26

  distance_is_moderate(
    point_in(field.outside.axes, other),
    point_in(field.enrolled.axes, asker),
    field.outside.axes.size,
  )
}

spec fn Field.is_real(self, asker: Int, choice: Hit) -> Bool {
  identical(choice, no_hit)
    or (choice.index < @outside.count()
      and choice.squared_distance == @squared(asker, choice.index)
      and choice.squared_distance <= @squared_reach)
}

spec fn Field.are_real(self, requests: [Request]) -> Bool {
  requests.size == @enrolled.count()
    and every asker, request in requests { @is_real(asker, request.choice) }
}

spec fn Field.is_tempted(self, asker: Int, choice: Hit, other: Int) -> Bool {
  @squared(asker, other) <= @squared_reach
    and not (choice.index != nobody and choice.is_no_worse(other, @squared(asker, other)))
}

spec fn Field.has_its_favorite(self, asker: Int, choice: Hit) -> Bool {
  every other in 0..@outside.count() { not @is_tempted(asker, choice, other) }
}

spec fn Field.has_nothing_better(self, bars: [Hit], asker: Int, choice: Hit) -> Bool {
  every other in 0..min(bars.size, @outside.count()) {
    if @is_tempted(asker, choice, other) { not accepts(bars[other], asker, @squared(asker, other)) }
  }
}

spec fn Search.is_sound(self) -> Bool {
  @field.is_moderate() and @open.is_of(@field.outside, @bars)
}

spec fn Search.is_content(self, requests: [Request], asker: Int) -> Bool {
  0 <= asker < requests.size and @field.has_nothing_better(@bars, asker, requests[asker].choice)
}

spec fn times_chosen(requests: [Request], outside: Int) -> Int {
  requests.count(request => request.choice.index == outside)
}

spec fn is_within_bar(bars: [Hit], asker: Int, choice: Hit) -> Bool {
  choice.index == nobody
    or (bars.get(choice.index) is some(bar)
      and is_no_further(choice.squared_distance, asker, bar.squared_distance, bar.index))
}

spec fn are_borne_out(bars: [Hit], requests: [Request], reuse: Int) -> Bool {
  (every asker, request in requests { is_within_bar(bars, asker, request.choice) })
    and every outside, bar in bars { bar == no_hit or times_chosen(requests, outside) == reuse }
}

spec fn Field.is_full_of_nearer(
  self,
  requests: [Request],
  reuse: Int,
  asker: Int,
  other: Int,
) -> Bool {
  times_chosen(requests, other) == reuse and every rival, request in requests {
    if request.choice.index == other {
      is_no_further(request.choice.squared_distance, rival, @squared(asker, other), asker)
    }
  }
}

spec fn Field.are_stable(self, requests: [Request], reuse: Int) -> Bool {
  every asker, request in requests {
    every other in 0..@outside.count() {
      if @is_tempted(asker, request.choice, other) {
        @is_full_of_nearer(requests, reuse, asker, other)
      }
    }
  }
}

proof fn contentment_is_stable(field: Field, bars: [Hit], requests: [Request], reuse: Int) {
  require field.is_moderate(),
    bars.size == field.outside.count(),
    are_borne_out(bars, requests, reuse)
  require every asker, request in requests { field.has_nothing_better(bars, asker, request.choice) }
  claim field.are_stable(requests, reuse)

  prove every asker, request in requests {
    every other in 0..field.outside.count() {
      if field.is_tempted(asker, request.choice, other) {
        field.is_full_of_nearer(requests, reuse, asker, other)
      }
    }
  } by {
    pair_is_moderate(field, asker, other)
  }
}

spec fn Field.are_favorites(self, favorites: [Hit?]) -> Bool {
  favorites.size == @enrolled.count() and every asker, favorite in favorites {
    @outside.is_nearest(favorite, point_in(@enrolled.axes, asker))
  }
}

proof fn first_round_is_sound(
  field: Field,
  requests: [Request],
  favorites: [Hit?],
  turned_away: [u32],
  reuse: Int,
) {
  require field.is_moderate(), field.are_favorites(favorites)
  require have_asked(requests, favorites, favorites.size, field.squared_reach, turned_away)
  claim field.are_real(requests)
  claim every asker in 0..requests.size {
    field.has_its_favorite(asker, requests[asker].choice)
      or any other in turned_away { other == asker }
  }

  claim if turned_away.size == 0 { field.are_stable(requests, reuse) }
}

proof fn stable_is_closest_first(
  field: Field,
  requests: [Request],
  favorites: [Hit?],
  outcomes: [Outcome],
  reuse: Int,
) {
  require field.is_moderate(),
    field.are_favorites(favorites),
    field.are_real(requests),
    field.are_stable(requests, reuse)
  require outcomes.size == requests.size
  require every asker, outcome in outcomes {
    identical(outcome, outcome_of(requests[asker].choice, favorites[asker], field.squared_reach))
  }

  claim is_closest_first(outcomes, field.enrolled, field.outside, reuse, field.squared_reach)

  prove every farm, outcome in outcomes {
    is_true(outcome, farm, field.enrolled, field.outside, field.squared_reach)
  } by {
    outcome_is_true(field, farm, requests[farm].choice, favorites[farm])
  }

  prove every farm in 0..outcomes.size {
    every other in 0..field.outside.count() {
      if field.squared(farm, other) <= field.squared_reach {
        is_not_passed_over(outcomes, farm, other, field.enrolled, field.outside, reuse)
      }
    }
  } by {
    uses_are_choices(outcomes, requests, other)
    prove field.is_real(farm, requests[farm].choice)
    if field.is_tempted(farm, requests[farm].choice, other) {
      prove field.is_full_of_nearer(requests, reuse, farm, other)
      prove every rival, outcome in outcomes {
        if outcome is :matched(used, _) and used == other {
          is_no_further(field.squared(rival, other), rival, field.squared(farm, other), farm)
        }
      }
    }
  }
}

proof fn outcome_is_true(field: Field, farm: Int, choice: Hit, favorite: Hit?) {
  require field.is_moderate(),
    field.is_real(farm, choice),
    field.outside.is_nearest(favorite, point_in(field.enrolled.axes, farm))
  claim is_true(
    outcome_of(choice, favorite, field.squared_reach),
    farm,
    field.enrolled,
    field.outside,
    field.squared_reach,
  )

  if choice.index != nobody {
    prove is_root(choice.distance(), field.squared(farm, choice.index))
  }

  if favorite is some(hit) {
    prove is_root(hit.distance(), field.squared(farm, hit.index))
  }
}

spec fn is_outcome_of(outcome: Outcome, choice: Hit) -> Bool {
  if outcome is :matched(used, _) {
    used == choice.index and used != nobody
  } else {
    choice.index == nobody
  }
}

proof fn uses_are_choices(outcomes: [Outcome], requests: [Request], other: Int) {
  require outcomes.size == requests.size, other != nobody
  require every farm in 0..outcomes.size { is_outcome_of(outcomes[farm], requests[farm].choice) }
  claim times_used(outcomes, other) == times_chosen(requests, other)

  if outcomes.size > 0 {
    uses_are_choices(outcomes[..outcomes.size - 1], requests[..outcomes.size - 1], other)
  }
}
