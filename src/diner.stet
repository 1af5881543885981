// One person at a dinner's table, and what she has said that she'll eat.
import ./ingredients
import ./menu { Dish, Ingredient, Ingredients }

pub type Appetite = Int where 1 <= it <= 10, "Choose from 1 to 10 portions."
pub type Answer = accepted | refused

pub data Diner {
  key id: Text,
  appetite: Appetite,
  avoids: Ingredients = [],
  answers: Map<Text, Answer> = Map(),  // By dish id.
  is_done: Bool = false,               // She has said that the host needn't wait for her.
}

pub fn Diner.accepts(self, dish: Dish) -> Bool {
  // The planner and the rules both call this, so only this claim would notice silence counting as
  // yes.
  claim result == (@answers.get(dish.id) is some(:accepted))

  @answers.get(dish.id) == :accepted
}

pub fn Diner.avoided_in(self, dish: Dish) -> List<Ingredient> {
  ingredients.clashes(dish.ingredients, @avoids)
}

// Takes back her answer to each dish that's now ruled out, so that no order can serve it to her.
pub fn Diner.set_avoids(edit self, avoids: Ingredients, dishes: [Dish]) {
  @avoids = avoids
  for dish in dishes {
    if not @avoided_in(dish).is_empty() { _ = @answers.swap_remove(dish.id) }
  }
}
