// A name gets the same answers however its letters are encoded.
import test_tabs { css }
import unicode
import server/scenarios { wait }
import ../share/ingredient_limits { Ingredient }
import ./choices
import ./diner { Diner }
import ./ingredients { phrases }
import ./main { play }
import ./menu { Dish }
import ./order { Line }
import ./party { Party, accept, avoid, edit_dish, order_of }
import ./warnings

with scenarios

const peanuts: Ingredient = "\u{30d4}ーナッツ"
const peanuts_in_parts: Ingredient = "\u{30d2}\u{309a}ーナッツ"

const pairs: List<(Ingredient, Ingredient)> = [
  (peanuts, peanuts_in_parts),
  ("\u{b545}\u{cf69}", "\u{1104}\u{1161}\u{11bc}\u{110f}\u{1169}\u{11bc}"),
  ("प्या\u{95b}", "प्या\u{91c}\u{93c}"),
  ("エビ", "ｴﾋﾞ"),
  ("peanuts", "𝐩𝐞𝐚𝐧𝐮𝐭𝐬"),
  ("\u{1f336}", "\u{1f336}\u{fe0f}"),
]

test "what she avoids rules out a dish that lists it in another encoding" with test_tabs {
  set_time_limit(5m)
  play(() => {
    (one, other) = each(pairs)
    (avoided, listed) = each((one, other), (other, one))
    Party { id, ann, bo, .. } = party.plain()
    edit_dish(ann, "Satay", it => { it.ingredients = [listed] })
    accept(bo, id, ["Satay"])
    tab = bo.open_tab("/dinners/{id}")
    tab.paste("Ingredients you avoid", avoided)
    tab.press("enter")
    expect tab.texts(css(".ruled-out p")) == ["Satay has {listed}"]
    expect tab.is_visible("Avoids {avoided}") and tab.count(css("[role=tabpanel] .warning")) == 0
    expect order_of(bo, id) == " for 0.00"
  })
}

test "a correction in another encoding warns her and the host" with test_tabs {
  play(() => {
    Party { id, ann, bo, .. } = party.plain()
    avoid(bo, id, [peanuts])
    accept(bo, id, ["Rice"])
    party.finalize(ann, id)
    (host, friend) = (ann.open_tab("/dinners/{id}"), bo.open_tab("/dinners/{id}"))
    edit_dish(ann, "Rice", it => { it.ingredients = ["rice", peanuts_in_parts] })
    wait(1s)
    expect host.texts(css(".unsafe b")) == ["bo is served Rice, but avoids its {peanuts_in_parts}."]
    expect friend.texts(css(".unsafe b"))
      == ["You're served Rice, but you avoid its {peanuts_in_parts}."]
    expect order_of(bo, id) == "1 Rice for 8.00"
  })
}

// ## Any encoding

test "every character in Unicode finds each of its other forms, and is found by it" {
  set_time_limit(5m)
  var missed = ""
  for code in 0..0x30000 {
    character = Char.of(code) else continue
    name = Ingredient.of("{character}") else continue
    for form in [unicode.nfd(name), unicode.nfkd(name), unicode.nfkc(name), "{name}\u{fe0f}"] {
      other = Ingredient.of(form) else continue
      if other == name { continue }
      (these, those) = (phrases([name]), phrases([other]))
      if ingredients.clashes(these, those).is_empty()
          or ingredients.clashes(those, these).is_empty() {
        missed.push_char(character)
      }
    }
  }

  expect missed == ""
}

// Each row is one name. Some rule out others, some look like others, and some only nearly do.
const spellings: List<List<Ingredient>> = [
  ["milk", "ｍｉｌｋ", "𝐦𝐢𝐥𝐤", "ⓜⓘⓛⓚ"],
  ["buttermilk", "𝖻𝗎𝗍𝗍𝖾𝗋milk", "ⓑⓤⓣⓣⓔⓡⓜⓘⓛⓚ"],
  ["fish milk", "\u{fb01}sh\u{3000}milk"],
  ["カキ", "ｶｷ", "㋕㋖"],
  ["カ\u{30ae}", "カキ\u{3099}", "ｶｷﾞ"],
  ["\u{cf69}", "\u{110f}\u{1169}\u{11bc}"],
  ["\u{cf54}", "\u{110f}\u{1169}"],
  ["\u{b545}\u{cf69}", "\u{1104}\u{1161}\u{11bc}\u{110f}\u{1169}\u{11bc}"],
  ["花生", "花\u{2f63}"],
  ["花椒"],
  ["\u{1f336}", "\u{1f336}\u{fe0f}"],
  ["\u{1f336} oil", "\u{1f336}\u{fe0f} oil"],
]

fn pie_with(listed: Ingredient) -> Dish {
  Dish { id: "pie", name: "Pie", price: 9, portions: 1, ingredients: [listed] }
}

// All that depends on a name. She accepted a pie with `listed` while she avoided `avoided`. Each
// `_again` is the same name, as it's typed at another time.
fn outcomes(
  listed: Ingredient,
  listed_again: Ingredient,
  avoided: Ingredient,
  avoided_again: Ingredient,
) -> List<Bool> {
  pie = pie_with(listed)
  var bo = Diner { id: "bo", appetite: 1, avoids: [avoided] }
  bo.answers[pie.id] = :accepted

  var retyping = copy bo
  retyping.set_avoids([avoided, avoided_again], [pie])
  returning = Diner { id: "bo", appetite: 1, avoids: [avoided_again] }
  (next_week, _) = choices.bring_over(choices.OldSeat { diner: bo, menu: [pie] }, returning, [pie])

  contact = menu.Contact { name: "Corner", phone: "" }
  corrected = menu.Restaurant { contact, dishes: [pie_with(listed_again)] }
  told = warnings.for_seat(0, bo, [Line { dish: pie, quantity: 1, portions: [1] }], corrected)
  [
    bo.must_avoid(pie),
    ingredients.lookalikes(phrases([listed]), phrases([avoided])).is_empty(),
    diner.kept_safe([bo], [pie])[0].accepts(pie),
    retyping.accepts(pie),
    next_week.accepts(pie),
    told.any(warning => not warning.avoided.is_empty()),
    told.any(warning => not warning.lookalikes.is_empty()),
  ]
}

test "how two names are written changes no answer about them" {
  (dish_row, her_row) = (each(spellings), each(spellings))
  usual = outcomes(dish_row[0], dish_row[0], her_row[0], her_row[0])
  for listed in dish_row {
    for avoided in her_row {
      expect outcomes(listed, dish_row[0], avoided, her_row[0]) == usual
      expect outcomes(dish_row[0], listed, her_row[0], avoided) == usual
    }
  }
}
