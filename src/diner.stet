// One person at a dinner's table, and what she has said that she'll eat.
import text_search
import ../share/money { Money }
import ./ingredients { Phrase, phrases }
import ./match_spec
import ./menu { Dish, Ingredient, Ingredients }

pub type Appetite = Int where 1 <= it <= 10, "Choose from 1 to 10 portions."
pub type Answer = accepted | refused

// The most that she'll pay, with tax, tip and delivery included.
pub type Limit = Money where 1 <= it <= 100_000, "Enter a limit from $1 to $100,000."

pub data Diner {
  key id: Text,
  appetite: Appetite,
  avoids: Ingredients = [],
  answers: Map<Text, Answer> = Map(),  // By dish id.
  is_done: Bool = false,               // She has said that the host needn't wait for her.
  limit: Limit? = none,
}

// How far this share is over her limit, or none if it isn't.
pub fn Diner.excess(self, share: Money) -> Money? {
  claim result == if @limit is some(most) and share > most { some(share - most) } else { none }

  most = try @limit
  if share > most { share - most } else { none }
}

pub fn Diner.accepts(self, dish: Dish) -> Bool {
  // The planner and the rules both call this, so only this claim would notice silence counting as
  // yes.
  claim result == (@answers.get(dish.id) is some(:accepted))

  @answers.get(dish.id) == :accepted
}

pub fn Diner.must_avoid(self, dish: Dish) -> Bool {
  claim if match_spec.names_any(dish.ingredients, @avoids) { result }

  ingredients.any_clash(phrases(dish.ingredients), phrases(@avoids))
}

// Takes back her answer to each dish that's now ruled out, and her acceptance of each that has a
// lookalike of a name that's new.
pub fn Diner.set_avoids(edit self, avoids: Ingredients, dishes: [Dish]) {
  claim identical(self, Diner { ..old self, avoids, answers: @answers })
  claim @accepts_no_new_lookalike(old self, dishes)
  claim every id: Text {
    @answers.get(id) is none or @answers.get(id) == (old @answers).get(id)
  }

  avoided = phrases(avoids)
  added = ingredients.new_names(avoided, phrases(@avoids))
  @avoids = avoids
  for at, dish in dishes {
    invariant @accepts_no_new_lookalike(old self, dishes[..at])

    listed = phrases(dish.ingredients)
    is_in_doubt = @accepts(dish) and not ingredients.lookalikes(listed, added).is_empty()
    if is_in_doubt or ingredients.any_clash(listed, avoided) { _ = @answers.swap_remove(dish.id) }
  }
}

pub spec fn Diner.accepts_no_new_lookalike(self, was: Diner, dishes: [Dish]) -> Bool {
  every dish in dishes {
    not @accepts(dish) or every name in @avoids {
      was.avoids.has(name)
        or ingredients.is_known(name, was.avoids)
        or every listed in dish.ingredients { not ingredients.looks_like(listed, name) }
    }
  }
}

// Gives the diners as the planner should see them. An answer may have been saved when the matching
// of names found less, so an order doesn't rely on its having been taken back.
pub fn kept_safe(diners: [Diner], dishes: [Dish]) -> List<Diner> {
  claim result.size == diners.size
  claim every seat, diner in diners { is_kept_safe(result[seat], diner, dishes) }
  claim every seat, diner in diners {
    every dish in dishes {
      if match_spec.names_any(dish.ingredients, diner.avoids) returns true {
        not result[seat].accepts(dish)
      }
    }
  }

  labels = dishes.map(dish => phrases(dish.ingredients))
  diners.map(diner => without_clashes(diner, dishes, labels))
}

// `safe` accepts the dishes that `diner` does, apart from those that she has to avoid.
pub spec fn is_kept_safe(safe: Diner, diner: Diner, dishes: [Dish]) -> Bool {
  safe.appetite == diner.appetite
    and safe.limit == diner.limit
    and every dish in dishes { safe.accepts(dish) == can_eat(diner, dish, dishes) }
}

// Answers go by id, and a proof doesn't know that each dish has its own.
pub spec fn can_eat(diner: Diner, dish: Dish, dishes: [Dish]) -> Bool {
  diner.accepts(dish) and every same in dishes { same.id != dish.id or not diner.must_avoid(same) }
}

fn without_clashes(diner: Diner, dishes: [Dish], labels: [List<Phrase>]) -> Diner {
  proved require labels.size == dishes.size and every at, dish in dishes {
    identical(labels[at], phrases(dish.ingredients))
      and ingredients.are_phrases(labels[at], of: dish.ingredients)
  }

  claim is_kept_safe(result, diner, dishes)
  claim every dish in dishes {
    if match_spec.names_any(dish.ingredients, diner.avoids) returns true {
      not result.accepts(dish)
    }
  }

  avoided = phrases(diner.avoids)
  var safe = copy diner
  for at, dish in dishes {
    invariant safe.appetite == diner.appetite and safe.limit == diner.limit
    invariant every other in dishes {
      safe.accepts(other)
        == (diner.accepts(other) and every i in 0..at {
          dishes[i].id != other.id or not ingredients.any_clash(labels[i], avoided)
        })
    }

    invariant every i in 0..at {
      if match_spec.names_any(dishes[i].ingredients, diner.avoids) returns true {
        not safe.accepts(dishes[i])
      }
    }

    proof ingredients.finds_what_is_named(dish.ingredients, diner.avoids, labels[at], avoided)
    if safe.accepts(dish) and ingredients.any_clash(labels[at], avoided) {
      safe.answers[dish.id] = :refused
    }
  }

  safe
}

// ## Same as last time

// Brings over her answers from another dinner, where she was `then` and the menu was `old_dishes`,
// and returns how many came. `avoids` is her list with that dinner's added.
pub fn Diner.bring_over(
  edit self,
  avoids: Ingredients,
  dishes: [Dish],
  then: Diner,
  old_dishes: [Dish],
) -> Size {
  claim identical(self, Diner { ..old self, avoids, answers: @answers })
  claim @swaps_no_answer(old self, then)
  claim @has_old_answers(old self, dishes, then, old_dishes)
  claim @accepts_nothing_unseen(old self, dishes, then, old_dishes)

  // This comes first, so that an answer that a new name takes back isn't swapped for an old one.
  coming = then.still_answered(dishes, avoids, old_dishes).filter(dish => not @answers.has(dish.id))
  if avoids != @avoids { @set_avoids(avoids, dishes) }

  spec kept = @answers
  for at, dish in coming {
    invariant identical(self, Diner { ..old self, avoids, answers: @answers })
    invariant every id: Text {
      @answers.get(id)
        == if any done in coming[..at] { done.id == id } {
          then.answers.get(id)
        } else {
          kept.get(id)
        }
    }

    @answers[dish.id] = then.answers.get(dish.id) else never
  }

  coming.size
}

// Gives those of today's `dishes` for which her answer still stands, now that she avoids `avoids`.
// She accepted a dish as it was in `old_dishes`, and was only warned about what she then avoided.
fn Diner.still_answered(
  self,
  dishes: [Dish],
  avoids: Ingredients,
  old_dishes: [Dish],
) -> List<Dish> {
  claim every dish in result { dishes.has(dish) and @answers.has(dish.id) }
  claim every dish in dishes { result.has(dish) == @answer_stands(dish, avoids, old_dishes) }

  avoided = phrases(avoids)
  unwarned = ingredients.new_names(avoided, phrases(@avoids))
  dishes.filter(dish => {
    if not @accepts(dish) { return @answers.has(dish.id) }
    if not old_dishes.has(dish) { return false }
    listed = phrases(dish.ingredients)
    not ingredients.any_clash(listed, avoided)
      and ingredients.lookalikes(listed, unwarned).is_empty()
  })
}

// A refusal always stands. An acceptance does if the dish hasn't changed, isn't ruled out, and has
// no lookalike of a name that's new since then.
spec fn Diner.answer_stands(self, dish: Dish, avoids: Ingredients, old_dishes: [Dish]) -> Bool {
  opaque

  given = @answers.get(dish.id) else return false
  given is :refused
    or (old_dishes.has(dish)
      and not Diner { ..self, avoids }.must_avoid(dish)
      and every name in avoids {
        ingredients.is_known(name, @avoids)
          or every listed in dish.ingredients { not ingredients.looks_like(listed, name) }
      })
}

// What "Same as last time" has to make of her seat, which was `was`.
pub spec fn Diner.repeats(
  self,
  was: Diner,
  dishes: [Dish],
  then: Diner,
  old_dishes: [Dish],
) -> Bool {
  opaque

  identical(self, Diner { ..was, avoids: @avoids, answers: @answers })
    and (every name in was.avoids { @avoids.has(name) })
    and (every name in @avoids { was.avoids.has(name) or then.avoids.has(name) })
    and (every name in then.avoids {
      any saved in @avoids { saved == name or text_search.equals_no_case(saved, name) }
    })
    and @swaps_no_answer(was, then)
    and @has_old_answers(was, dishes, then, old_dishes)
    and @accepts_nothing_unseen(was, dishes, then, old_dishes)
}

// Each answer is the one that she had here or, only if she had none, the one that she gave then.
spec fn Diner.swaps_no_answer(self, was: Diner, then: Diner) -> Bool {
  opaque

  every id: Text {
    if @answers.get(id) is some(given) { given == (was.answers.get(id) else then.answers.get(id)) }
  }
}

// Each dish that she hadn't answered has her old answer, if that still stands.
spec fn Diner.has_old_answers(
  self,
  was: Diner,
  dishes: [Dish],
  then: Diner,
  old_dishes: [Dish],
) -> Bool {
  opaque

  every dish in dishes {
    if not was.answers.has(dish.id) and then.answer_stands(dish, @avoids, old_dishes) {
      @answers.get(dish.id) == then.answers.get(dish.id)
    }
  }
}

// An acceptance from here has no new warning, and one from then still stands.
spec fn Diner.accepts_nothing_unseen(
  self,
  was: Diner,
  dishes: [Dish],
  then: Diner,
  old_dishes: [Dish],
) -> Bool {
  opaque

  every dish in dishes {
    if @accepts(dish) and was.accepts(dish) {
      @accepts_no_new_lookalike(was, [dish])
    } else if @accepts(dish) {
      // Answers go by id, and a proof doesn't know that each dish has its own.
      any same in dishes {
        same.id == dish.id and then.answer_stands(same, @avoids, old_dishes)
      }
    }
  }
}
