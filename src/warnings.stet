// A final order doesn't follow its menu, so this finds whom a correction has put at risk.
import ../share/ingredient_limits { Ingredient }
import ./diner { Diner }
import ./ingredients { phrases }
import ./match_spec
import ./menu { Dish, Restaurant }
import ./order { Line }

// This is all that a diner is told of the later menu, so `dish` is the name that the order has.
pub data Warning { seat: Size, dish: Text, avoided: List<Ingredient>, lookalikes: List<Ingredient> }

// `latest` is the restaurant as it last stood. What it doesn't say is as it was in the order.
pub fn for_seat(seat: Size, diner: Diner, lines: [Line], latest: Restaurant?) -> List<Warning> {
  claim every warning in result { warning.seat == seat }

  // Whatever she avoids in a dish that she's served is in a warning about that dish.
  claim every line in lines {
    every name in latest?.ingredients_of(line.dish.id) else line.dish.ingredients {
      if line.portions_for(seat) > 0
          and any other in diner.avoids { match_spec.names(name, other) } {
        any warning in result { warning.dish == line.dish.name and warning.avoided.has(name) }
      }
    }
  }

  lines.filter_map(line => {
    if line.portions_for(seat) <= 0 { return none }
    listed = latest?.ingredients_of(line.dish.id) else line.dish.ingredients
    for_serving(seat, diner, line.dish, listed)
  })
}

// `ordered` is a dish that she's served, as she accepted it, and `listed` is what it lists now.
fn for_serving(seat: Size, diner: Diner, ordered: Dish, listed: [Ingredient]) -> Warning? {
  (now, hers) = (phrases(listed), phrases(diner.avoids))
  avoided = ingredients.clashes(now, hers)
  added = ingredients.new_names(now, phrases(ordered.ingredients))
  lookalikes = ingredients.lookalikes(added, hers).filter(name => not avoided.has(name))
  if avoided.is_empty() and lookalikes.is_empty() { return none }
  Warning { seat, dish: ordered.name, avoided, lookalikes }
}
