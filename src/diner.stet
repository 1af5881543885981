// One person at a dinner's table, and what she has said that she'll eat.
import ../share/ingredient_limits { Ingredients }
import ../share/money { Money }
import ./ingredients { Phrase, phrases }
import ./match_spec
import ./menu { Dish }

pub type Appetite = Int where 1 <= it <= 10, "Choose from 1 to 10 portions."
pub type Answer = accepted | refused

// The most that she'll pay, with tax, tip and delivery included.
pub type Limit = Money where 1 <= it <= 100_000, "Enter a limit from $1 to $100,000."

pub data Diner {
  key id: Text,
  appetite: Appetite,
  avoids: Ingredients = [],
  answers: Map<Text, Answer> = Map(),  // By dish id.
  is_done: Bool = false,               // She has said that the host needn't wait for her.
  limit: Limit? = none,
}

// How far this share is over her limit, or none if it isn't.
pub fn Diner.excess(self, share: Money) -> Money? {
  claim result == if @limit is some(most) and share > most { some(share - most) } else { none }

  most = try @limit
  if share > most { share - most } else { none }
}

pub fn Diner.accepts(self, dish: Dish) -> Bool {
  // The planner and the rules both call this, so only this claim would notice silence counting as
  // yes.
  claim result == (@answers.get(dish.id) is some(:accepted))

  @answers.get(dish.id) == :accepted
}

pub fn Diner.must_avoid(self, dish: Dish) -> Bool {
  claim if match_spec.names_any(dish.ingredients, @avoids) { result }

  ingredients.any_clash(phrases(dish.ingredients), phrases(@avoids))
}

// Takes back her answer to each dish that's now ruled out, and her acceptance of each that has a
// lookalike of a name that's new.
pub fn Diner.set_avoids(edit self, avoids: Ingredients, dishes: [Dish]) {
  claim identical(self, Diner { ..old self, avoids, answers: @answers })
  claim @accepts_no_new_lookalike(old self, dishes)
  claim every id: Text {
    @answers.get(id) is none or @answers.get(id) == (old @answers).get(id)
  }

  avoided = phrases(avoids)
  added = ingredients.new_names(avoided, phrases(@avoids))
  @avoids = avoids
  for at, dish in dishes {
    invariant @accepts_no_new_lookalike(old self, dishes[..at])

    listed = phrases(dish.ingredients)
    is_in_doubt = @accepts(dish) and not ingredients.lookalikes(listed, added).is_empty()
    if is_in_doubt or ingredients.any_clash(listed, avoided) { _ = @answers.swap_remove(dish.id) }
  }
}

pub spec fn Diner.accepts_no_new_lookalike(self, was: Diner, dishes: [Dish]) -> Bool {
  every dish in dishes {
    not @accepts(dish) or every name in @avoids {
      was.avoids.has(name)
        or ingredients.is_known(name, was.avoids)
        or every listed in dish.ingredients { not ingredients.looks_like(listed, name) }
    }
  }
}

// Gives the diners as the planner should see them. An answer may have been saved when the matching
// of names found less, so an order doesn't rely on its having been taken back.
pub fn kept_safe(diners: [Diner], dishes: [Dish]) -> List<Diner> {
  claim result.size == diners.size
  claim every seat, diner in diners { is_kept_safe(result[seat], diner, dishes) }
  claim every seat, diner in diners {
    every dish in dishes {
      if match_spec.names_any(dish.ingredients, diner.avoids) returns true {
        not result[seat].accepts(dish)
      }
    }
  }

  labels = dishes.map(dish => phrases(dish.ingredients))
  diners.map(diner => without_clashes(diner, dishes, labels))
}

// `safe` accepts the dishes that `diner` does, apart from those that she has to avoid.
pub spec fn is_kept_safe(safe: Diner, diner: Diner, dishes: [Dish]) -> Bool {
  safe.appetite == diner.appetite
    and safe.limit == diner.limit
    and every dish in dishes { safe.accepts(dish) == can_eat(diner, dish, dishes) }
}

// Answers go by id, and a proof doesn't know that each dish has its own.
pub spec fn can_eat(diner: Diner, dish: Dish, dishes: [Dish]) -> Bool {
  diner.accepts(dish) and every same in dishes { same.id != dish.id or not diner.must_avoid(same) }
}

fn without_clashes(diner: Diner, dishes: [Dish], labels: [List<Phrase>]) -> Diner {
  proved require labels.size == dishes.size and every at, dish in dishes {
    identical(labels[at], phrases(dish.ingredients))
      and ingredients.are_phrases(labels[at], of: dish.ingredients)
  }

  claim is_kept_safe(result, diner, dishes)
  claim every dish in dishes {
    if match_spec.names_any(dish.ingredients, diner.avoids) returns true {
      not result.accepts(dish)
    }
  }

  avoided = phrases(diner.avoids)
  var safe = copy diner
  for at, dish in dishes {
    invariant safe.appetite == diner.appetite and safe.limit == diner.limit
    invariant every other in dishes {
      safe.accepts(other)
        == (diner.accepts(other) and every i in 0..at {
          dishes[i].id != other.id or not ingredients.any_clash(labels[i], avoided)
        })
    }

    invariant every i in 0..at {
      if match_spec.names_any(dishes[i].ingredients, diner.avoids) returns true {
        not safe.accepts(dishes[i])
      }
    }

    proof ingredients.finds_what_is_named(dish.ingredients, diner.avoids, labels[at], avoided)
    if safe.accepts(dish) and ingredients.any_clash(labels[at], avoided) {
      safe.answers[dish.id] = :refused
    }
  }

  safe
}
