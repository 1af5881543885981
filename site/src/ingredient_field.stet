// A field for a list of ingredients. It suggests those that the menu already has, so that each is
// spelled one way.
import browser
import text_search
import unicode
import widgets/combobox { MultiSelect, Option }
import ../../share/ingredient_limits { Ingredient }

// A name that can't be saved may be an allergen. So this passes it on with the rest, and `children`
// has to say what's wrong. `on.type` is given the names that are in the field and not yet ended.
pub view IngredientField(
  label: Str,
  chosen: [Text],
  known: [Ingredient],
  children: view(),
  on.type: List<Text>,
  on.change: List<Text>,
) {
  var typed = ""
  live suggested = suggestions(@typed.trim(), chosen, known)

  <div class="stack tight" on.mount={element.on_input(input => swap_commas(input), capture: true)}>
    <label for="ingredients">{label}</label>
    <MultiSelect
      id="ingredients"
      placeholder={if chosen.is_empty() { "Type, with commas between" } else { "Add another" }}
      allows_custom={true}
      chosen={chosen.map(option_for)}
      options={@suggested.map(option_for)}
      on.search={
        @typed = value
        on.type(names_in(value))
      }
      on.change={on.change(separated(value.map(option => option.value), chosen))}
    />
    children()
  </div>
}

// MultiSelect only knows the plain comma, so this puts one in place of any other before it looks.
// It leaves text that an input method is still composing, which a change would interrupt.
fn swap_commas(event: Event) {
  (some(input), some(field)) =
    (event.as<InputEvent>(), event.target?.as<HTMLInputElement>()) else return
  parts = between_commas(field.value)
  if parts.size == 1 or input.is_composing { return }

  // A list that's pasted is taken whole.
  field.value = parts.join(",") + if input.input_type == "insertFromPaste" { "," } else { "" }
}

// Splits what `swap_commas` has left, or never saw, as in a paste that also has a plain comma. A
// name that was already chosen stays as it is.
fn separated(names: [Text], chosen: [Text]) -> List<Text> {
  parts = names.flat_map(name => if chosen.has(name) { [name] } else { names_in(name) })
  Set.of(parts).into_list()
}

fn names_in(text: Str) -> List<Text> {
  between_commas(text).map(part => Text(unicode.trim(part))).filter(name => name != "")
}

// These are the Chinese, Japanese and Arabic commas. Like a plain one, they don't count in quotes.
fn between_commas(text: Str) -> List<Text> {
  var parts = List<Text>(), part = "", is_quoted = false
  for character in text.chars {
    if character == '"' { is_quoted = not is_quoted }
    if character is '，' | '、' | '،' and not is_quoted {
      parts.push(replace(edit part, ""))
    } else {
      part.push_char(character)
    }
  }

  parts + [part]
}

// Enter picks the first option, so that has to be what was typed, or else there are none. Otherwise
// "peanut" would be saved as "peanut sauce", which rules out less.
fn suggestions(typed: Text, chosen: [Text], known: [Ingredient]) -> List<Text> {
  if typed.is_blank() or chosen.has(typed) { return [] }

  longer = known.filter(name => name != typed and text_search.contains(name, typed))
  [typed] + Set.of(longer).into_list().sorted().map(name => Text(name))
}

fn option_for(name: Text) -> Option { Option { value: name, label: name } }
