// How long an ingredient's name can be, and how many a list can have. The server and the page both
// go by these, for what's in a dish and for what a diner avoids.

pub const max_ingredients = 30

pub type Ingredient = Text
  where not it.is_blank() and it.char_count() <= 40, "Keep each ingredient to 40 characters."

pub type Ingredients = List<Ingredient>
  where it.size <= max_ingredients, "List up to 30 ingredients."

// A `where` can't name a constant as its message, so a test keeps these the same as those above.
const too_long = "Keep each ingredient to 40 characters."
pub const too_many = "List up to {max_ingredients} ingredients."

// Returns those of the names that can be saved.
pub fn fitting(names: [Text]) -> Ingredients {
  short = names.filter_map(name => Ingredient.of(name))
  short[..min(short.size, max_ingredients)]
}

// Says why `name` can't be saved in a list of `count` names, or gives none if it can.
pub fn limit_broken_by(name: Str, count: Int) -> Text? {
  if Ingredient.of(name) is none {
    "“{name}” can't be saved. {too_long}"
  } else if count > max_ingredients {
    "“{name}” can't be saved. {too_many}"
  } else {
    none
  }
}

pub fn first_problem(names: [Text]) -> Text? {
  saved = fitting(names)
  limit_broken_by(try names.first_where(name => not saved.any(other => other == name)), names.size)
}
