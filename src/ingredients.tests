fn finds(avoided: Ingredient, listed: Ingredient) -> Bool {
  clashes([listed], [avoided]) == [listed]
}

test "case, accents, punctuation and plurals make no difference" {
  expect finds("peanuts", "Peanut sauce") and finds("PEANUT", "honey-roasted peanuts")
  expect finds("jalapeno", "Jalapeños") and finds(" soy  sauce ", "dark soy sauce")
  expect finds("tomato", "tomatoes") and finds("anchovies", "anchovy paste")
  expect finds("wheat", "noodles (wheat)") and finds("milk", "goat’s milk")
}

test "a space or a dash that was pasted from a web page still ends a word" {
  expect finds("peanuts", "peanut\u{a0}sauce") and finds("peanuts", "chili–peanut oil")
}

test "only whole words count" {
  expect not finds("egg", "eggplant") and not finds("pea", "peanuts")
  expect not finds("fish sauce", "soy sauce") and not finds("?", "rice")
}

test "an ingredient always finds itself" (name: Ingredient) { expect finds(name, name) }

expect clashes(["rice", "egg", "shrimp"], ["shrimp", "eggs"]) == ["egg", "shrimp"]
expect clashes(["rice"], []).is_empty()
