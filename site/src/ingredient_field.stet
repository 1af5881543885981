// A field for a list of ingredients. It suggests those that the menu already has, so that each is
// spelled one way.
import text_search
import widgets/combobox { MultiSelect, Option }
import ../../src/menu { Ingredient, Ingredients }

// A name that can't be saved may be an allergen. So this passes it on with the rest, and says
// what's wrong for as long as it's in `chosen`.
pub view IngredientField(label: Str, chosen: [Text], known: [Ingredient], on.change: List<Text>) {
  var typed = ""
  live suggested = suggestions(@typed.trim(), chosen, known)

  <div class="stack tight">
    <label for="ingredients">{label}</label>
    <MultiSelect
      id="ingredients"
      placeholder={if chosen.is_empty() { "Type, with commas between" } else { "Add another" }}
      allows_custom={true}
      chosen={chosen.map(option_for)}
      options={@suggested.map(option_for)}
      on.search={@typed = value}
      on.change={on.change(value.map(option => option.value))}
    />
    if problem_with(chosen) is some(problem) { <p class="alert warning" role="alert">{problem}</p> }
  </div>
}

// Enter picks the first option, so that has to be what was typed, or else there are none. Otherwise
// "peanut" would be saved as "peanut sauce", which rules out less.
fn suggestions(typed: Text, chosen: [Text], known: [Ingredient]) -> List<Text> {
  if typed.is_blank() or chosen.has(typed) { return [] }

  longer = known.filter(name => name != typed and text_search.contains(name, typed))
  [typed] + Set.of(longer).into_list().sorted().map(name => Text(name))
}

fn option_for(name: Text) -> Option { Option { value: name, label: name } }

// Returns those of the names that can be saved.
pub fn fitting(names: [Text]) -> Ingredients {
  short = names.filter_map(name => Ingredient.of(name))
  short[..min(short.size, 30)]
}

pub fn misfits(names: [Text]) -> List<Text> {
  saved = fitting(names)
  names.filter(name => not saved.any(other => other == name))
}

fn problem_with(names: [Text]) -> Text? {
  name = try misfits(names).first()
  if Ingredient.of(name) is none {
    "“{name}” can't be saved. Keep each ingredient to 40 characters."
  } else {
    "“{name}” can't be saved. List up to 30 ingredients."
  }
}
