// A field for a list of ingredients. It suggests those that the menu already has, so that each is
// spelled one way.
import calls
import text_search
import widgets/combobox { MultiSelect, Option }
import ../../src/menu { Ingredient, Ingredients }

pub view IngredientField(
  label: Str,
  chosen: [Ingredient],
  known: [Ingredient],
  on.change: Ingredients,
) {
  var typed = ""
  live suggested = suggestions(@typed.trim(), chosen, known)

  <div class="stack tight">
    <label for="ingredients">{label}</label>
    <MultiSelect
      id="ingredients"
      placeholder={if chosen.is_empty() { "Type, with commas between" } else { "Add another" }}
      allows_custom={true}
      chosen={chosen.map(option_for)}
      options={@suggested.map(option_for)}
      on.search={@typed = value}
      on.change={on.change(ingredients_in(value))}
    />
  </div>
}

// Enter picks the first option, so that has to be what was typed, or else there are none. Otherwise
// "peanut" would be saved as "peanut sauce", which rules out less.
fn suggestions(typed: Text, chosen: [Ingredient], known: [Ingredient]) -> List<Text> {
  if typed.is_blank() or chosen.any(name => name == typed) { return [] }

  longer = known.filter(name => name != typed and text_search.contains(name, typed))
  [typed] + Set.of(longer).into_list().sorted().map(name => Text(name))
}

fn option_for(name: Text) -> Option { Option { value: name, label: name } }

fn ingredients_in(options: [Option]) -> Ingredients {
  names = options.map(option => {
    Ingredient.of(option.value) else fail calls.invalid("Keep each ingredient to 40 characters.")
  })

  Ingredients.of(names) else fail calls.invalid("List up to 30 ingredients.")
}
