// A restaurant and its dishes, as a host enters them. A form shows the message that follows each
// `where`.
import ../share/ingredient_limits { Ingredients }
import ../share/money { Money }

pub const max_dishes = 100
pub const no_such_dish = "That dish is no longer on the menu."

pub type Name = Text
  where not it.is_blank() and it.char_count() <= 60, "Enter a name of up to 60 characters."

pub type Phone = Text where it.char_count() <= 30, "Enter a number of up to 30 characters."
pub type Price = Money where 0.01 <= it <= 1000, "Enter a price from $0.01 to $1,000."
pub type Portions = Int where 1 <= it <= 50, "Enter from 1 to 50 portions."

// The part of a dish that its form edits.
pub data DishDetails { name: Name, price: Price, portions: Portions, ingredients: Ingredients = [] }

pub data Dish {
  key id: Text,
  name: Name,
  price: Price,
  portions: Portions,
  ingredients: Ingredients,
}

pub fn Dish.new(id: Str, details: DishDetails) -> Dish {
  DishDetails { name, price, portions, ingredients } = details
  Dish { id, name, price, portions, ingredients }
}

// The price of one portion, in 2,500ths of a cent. Two prices that are each divided among up to 50
// portions can't differ by less than that, so these compare just as the unrounded ones do.
pub fn rate(price: Price, portions: Portions) -> Int { price.units * 2500 / portions }

pub proof fn rates_are_exact(
  price: Price,
  portions: Portions,
  other: Price,
  other_portions: Portions,
) {
  claim (rate(price, portions) < rate(other, other_portions))
    == (price.units * other_portions < other.units * portions)

  (one, two) = (rate(price, portions), rate(other, other_portions))
  both = portions * other_portions
  prove 1 <= both <= 2500

  // Each rate is rounded down by less than 1.
  prove one * portions <= price.units * 2500 < (one + 1) * portions
  prove two * other_portions <= other.units * 2500 < (two + 1) * other_portions

  // Over a common denominator that's less than `both`, and unequal prices are 2,500 or more apart.
  prove one * both <= price.units * other_portions * 2500 < (one + 1) * both
  prove two * both <= other.units * portions * 2500 < (two + 1) * both
}

pub data Contact { name: Name, phone: Phone }

pub data Restaurant {
  contact: Contact,
  dishes: List<Dish> = [],
  removed: List<Dish> = [],  // Off the menu, but corrected since a final order was made with them.
}

// What a dish last listed, or none if the restaurant no longer says.
pub fn Restaurant.ingredients_of(self, dish_id: Str) -> Ingredients? {
  found = @dishes.first_where(dish => dish.id == dish_id)
    else try @removed.first_where(dish => dish.id == dish_id)
  found.ingredients
}
