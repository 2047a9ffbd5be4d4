// Why pairing mutual nearest points passes over no farm. An outside point only ever takes the
// nearest farm that's waiting, so once it's full, it's full of farms that are nearer than any that
// still wait.
part of pairing

spec fn is_mirrored(image: [F64], original: [F64]) -> Bool {
  image.size == original.size
    and every at, coordinate in image { identical(coordinate, -original[at]) }
}

spec fn are_mirrored(images: Points, all: Points) -> Bool {
  images.are_moderate()
    and images.axes.size == all.axes.size
    and images.count() == all.count()
    and every axis, coordinates in images.axes { is_mirrored(coordinates, all.axes[axis]) }
}

spec fn Field.is_sound(self) -> Bool {
  @enrolled.are_moderate()
    and are_mirrored(@mirrored_enrolled, @enrolled)
    and @outside.are_moderate()
    and @enrolled.axes.size == @outside.axes.size
    and @squared_reach >= 0.0
    and @outside.count() <= nobody
    and @nearest_outside.size == @enrolled.count()
    and every farm, found in @nearest_outside {
      @outside.is_nearest(found, point_in(@enrolled.axes, farm))
    }
}

spec fn Field.squared(self, farm: Int, other: Int) -> F32 {
  squared_between(@enrolled, farm, @outside, other)
}

proof fn gap_is_mutual(first: F64, second: F64, sum: F64, same_sum: F64) {
  require first.abs() <= 1e9, second.abs() <= 1e9, 0.0 <= sum <= 1e26, same_sum == sum

  spec (gap, image) = (first - second, -second - -first)
  claim gap.mul_add(gap, sum) == image.mul_add(image, same_sum)

  prove gap == image
}

proof fn distance_is_mutual(
  first: [F64],
  second: [F64],
  first_image: [F64],
  second_image: [F64],
  axes: Int,
) {
  require is_moderate(first), is_moderate(second), 0 <= axes <= first.size == second.size
  require is_mirrored(first_image, first), is_mirrored(second_image, second)
  decreases axes
  claim sum_along(first, second, axes) == sum_along(second_image, first_image, axes)

  if axes > 0 {
    last = axes - 1
    distance_is_mutual(first, second, first_image, second_image, last)
    distance_is_moderate(first, second, last)
    gap_is_mutual(
      first[last],
      second[last],
      sum_along(first, second, last),
      sum_along(second_image, first_image, last),
    )
  }
}

proof fn distances_are_mutual(field: Field, other: Int, image: [F64]) {
  spec (point, axes) = (point_in(field.outside.axes, other), field.outside.axes.size)

  require field.is_sound(), is_mirrored(image, point)

  claim is_moderate(image)
  claim every farm in 0..field.enrolled.count() {
    0.0 <= field.squared(farm, other) == field.mirrored_enrolled.squared_to(farm, image)
  } by {
    distance_is_moderate(point, point_in(field.enrolled.axes, farm), axes)
    distance_is_mutual(
      point,
      point_in(field.enrolled.axes, farm),
      image,
      point_in(field.mirrored_enrolled.axes, farm),
      axes,
    )
  }
}

spec fn Field.is_real(self, farm: Int, choice: Hit) -> Bool {
  identical(choice, no_hit)
    or (choice.index < @outside.count()
      and choice.squared_distance == @squared(farm, choice.index)
      and choice.squared_distance <= @squared_reach)
}

spec fn Field.are_real(self, choices: [Hit]) -> Bool {
  choices.size == @enrolled.count() and every farm, choice in choices { @is_real(farm, choice) }
}

spec fn Field.is_tempted(self, farm: Int, choice: Hit, other: Int) -> Bool {
  @squared(farm, other) <= @squared_reach
    and not (choice.index != nobody and choice.is_no_worse(other, @squared(farm, other)))
}

spec fn times_chosen(choices: [Hit], outside: Int) -> Int {
  choices.count(choice => choice.index == outside)
}

spec fn Field.is_full_of_nearer(self, choices: [Hit], farm: Int, other: Int) -> Bool {
  times_chosen(choices, other) == @reuse and every rival, choice in choices {
    if choice.index == other {
      is_no_further(choice.squared_distance, rival, @squared(farm, other), farm)
    }
  }
}

spec fn Field.are_stable(self, choices: [Hit]) -> Bool {
  every farm, choice in choices {
    every other in 0..@outside.count() {
      if @is_tempted(farm, choice, other) { @is_full_of_nearer(choices, farm, other) }
    }
  }
}

// No farm that's paired was passed over, and none was taken ahead of a nearer one that's waiting.
spec fn Field.are_fair(self, choices: [Hit]) -> Bool {
  @are_real(choices) and every farm, choice in choices {
    if choice.index == nobody {
      every rival, taken in choices {
        taken.index == nobody
          or is_no_further(taken.squared_distance, rival, @squared(farm, taken.index), farm)
      }
    } else {
      every other in 0..@outside.count() {
        if @is_tempted(farm, choice, other) { @is_full_of_nearer(choices, farm, other) }
      }
    }
  }
}

// The farm is paired, or every point in its reach is full.
spec fn Field.is_settled(self, choices: [Hit], farm: Int) -> Bool {
  0 <= farm < choices.size
    and (choices[farm].index != nobody or every other in 0..@outside.count() {
      if @squared(farm, other) <= @squared_reach { times_chosen(choices, other) == @reuse }
    })
}

spec fn Pool.is_of(self, all: Points) -> Bool { identical(@points, all) and @free.is_of(all) }

spec fn Pool.has(self, index: Int) -> Bool { @free.holds(index) }

spec fn Pool.is_nearest(self, answer: Hit?, query: [F64], squared_reach: F32) -> Bool {
  (if answer is some(found) {
    found.index < @points.count()
      and @has(found.index)
      and found.squared_distance == @points.squared_to(found.index, query) <= squared_reach
  })
    and every index in 0..@points.count() {
      if @has(index) and @points.squared_to(index, query) <= squared_reach {
        answer is some(found) and found.is_no_worse(index, @points.squared_to(index, query))
      }
    }
}

// The answer needn't be free any more, but no point that is comes before it.
spec fn Pool.has_none_before(self, answer: Hit?, query: [F64]) -> Bool {
  (if answer is some(found) {
    found.index < @points.count()
      and found.squared_distance == @points.squared_to(found.index, query)
  })
    and every index in 0..@points.count() {
      if @has(index) {
        answer is some(found) and found.is_no_worse(index, @points.squared_to(index, query))
      }
    }
}

// They're all the free points, in order.
spec fn Pool.are_left(self, indexes: [u32]) -> Bool {
  (every later, index in indexes {
    index < @points.count() and every earlier in 0..later { indexes[earlier] < index }
  })
    and every index in 0..@points.count() {
      if @has(index) {
        any left in indexes { left == index }
      }
    }
}

// No farm that's waiting is nearer to the outside point than this one.
spec fn Field.has_no_rival(self, choices: [Hit], farm: Int, other: Int) -> Bool {
  every rival, taken in choices {
    taken.index != nobody
      or is_no_further(@squared(farm, other), farm, @squared(rival, other), rival)
  }
}

spec fn Pairing.is_sound(self, field: Field) -> Bool {
  field.are_fair(@choices)
    and @enrolled.is_of(field.mirrored_enrolled)
    and @outside.is_of(field.outside)
    and @uses.size == field.outside.count()
    and @favorites.size == field.enrolled.count()
    and (every farm, favorite in @favorites {
      @outside.has_none_before(favorite, point_in(field.enrolled.axes, farm))
    })
    and (every farm, choice in @choices { @enrolled.has(farm) == (choice.index == nobody) })
    and every other, used in @uses {
      used == times_chosen(@choices, other) <= field.reuse
        and @outside.has(other) == (used < field.reuse)
    }
}

proof fn mutual_pair_is_fair(field: Field, choices: [Hit], farm: Int, choice: Hit) {
  require field.outside.count() <= nobody, field.are_fair(choices)
  require 0 <= farm < choices.size, choices[farm].index == nobody
  require choice.index != nobody,
    field.is_real(farm, choice),
    times_chosen(choices, choice.index) < field.reuse
  require every other in 0..field.outside.count() {
    if field.is_tempted(farm, choice, other) { times_chosen(choices, other) == field.reuse }
  }

  require every rival, taken in choices {
    taken.index != nobody
      or is_no_further(choice.squared_distance, farm, field.squared(rival, choice.index), rival)
  }

  spec after = choices.with_item_at(farm, choice)
  claim every other in 0..field.outside.count() {
    times_chosen(after, other) == times_chosen(choices, other) + Int(other == choice.index)
  }

  claim field.are_fair(after)
  claim every other in 0..choices.size {
    if other == farm or field.is_settled(choices, other) { field.is_settled(after, other) }
  }
}

proof fn stable_is_closest_first(field: Field, choices: [Hit], outcomes: [Outcome]) {
  spec (nearest_outside, reuse) = (field.nearest_outside, field.reuse)

  require field.is_sound(), field.are_real(choices), field.are_stable(choices)
  require outcomes.size == choices.size
  require every farm, outcome in outcomes {
    identical(outcome, outcome_of(choices[farm], nearest_outside[farm], field.squared_reach))
  }

  claim is_closest_first(outcomes, field.enrolled, field.outside, reuse, field.squared_reach)

  prove every farm, outcome in outcomes {
    is_true(outcome, farm, field.enrolled, field.outside, field.squared_reach)
  } by {
    outcome_is_true(field, farm, choices[farm], nearest_outside[farm])
  }

  prove every farm in 0..outcomes.size {
    every other in 0..field.outside.count() {
      if field.squared(farm, other) <= field.squared_reach {
        is_not_passed_over(outcomes, farm, other, field.enrolled, field.outside, reuse)
      }
    }
  } by {
    uses_are_choices(outcomes, choices, other)
    prove field.is_real(farm, choices[farm])
    if field.is_tempted(farm, choices[farm], other) {
      prove field.is_full_of_nearer(choices, farm, other)
      prove every rival, outcome in outcomes {
        if outcome is :matched(used, _) and used == other {
          is_no_further(field.squared(rival, other), rival, field.squared(farm, other), farm)
        }
      }
    }
  }
}

proof fn outcome_is_true(field: Field, farm: Int, choice: Hit, nearest_outside: Hit?) {
  require field.is_sound(),
    field.is_real(farm, choice),
    field.outside.is_nearest(nearest_outside, point_in(field.enrolled.axes, farm))
  claim is_true(
    outcome_of(choice, nearest_outside, field.squared_reach),
    farm,
    field.enrolled,
    field.outside,
    field.squared_reach,
  )
}

spec fn is_outcome_of(outcome: Outcome, choice: Hit) -> Bool {
  if outcome is :matched(used, _) {
    used == choice.index and used != nobody
  } else {
    choice.index == nobody
  }
}

proof fn uses_are_choices(outcomes: [Outcome], choices: [Hit], other: Int) {
  require outcomes.size == choices.size, other != nobody
  require every farm in 0..outcomes.size { is_outcome_of(outcomes[farm], choices[farm]) }
  claim times_used(outcomes, other) == times_chosen(choices, other)

  if outcomes.size > 0 {
    uses_are_choices(outcomes[..outcomes.size - 1], choices[..outcomes.size - 1], other)
  }
}
