// A final order doesn't follow its menu, so this finds whom a correction has put at risk.
import text_search
import ./diner { Diner }
import ./ingredients
import ./menu { Dish, Ingredient }

// This is all that a diner is told of the later menu, so `dish` is the name that the order has.
pub data Warning { seat: Size, dish: Text, avoided: List<Ingredient>, lookalikes: List<Ingredient> }

// `ordered` is a dish that she's served, as she accepted it, and `listed` is what it lists now.
pub fn for_serving(seat: Size, diner: Diner, ordered: Dish, listed: [Ingredient]) -> Warning? {
  avoided = ingredients.clashes(listed, diner.avoids)
  added = listed.filter(name => {
    not avoided.has(name)
      and not ordered.ingredients.any(known => text_search.equals_no_case(known, name))
  })

  lookalikes = ingredients.lookalikes(added, diner.avoids)
  if avoided.is_empty() and lookalikes.is_empty() { return none }
  Warning { seat, dish: ordered.name, avoided, lookalikes }
}
