import ../share/ingredient_limits { Ingredient }

fn finds(avoided: Ingredient, listed: Ingredient) -> Bool {
  clashes(phrases([listed]), phrases([avoided])) == [listed]
}

test "case, accents, punctuation and plurals make no difference" {
  expect finds("peanuts", "Peanut sauce") and finds("PEANUT", "honey-roasted peanuts")
  expect finds("jalapeno", "Jalapeños") and finds(" soy  sauce ", "dark soy sauce")
  expect finds("tomato", "tomatoes") and finds("anchovies", "anchovy paste")
  expect finds("wheat", "noodles (wheat)") and finds("milk", "goat’s milk")
}

test "a space or a dash that was pasted from a web page still ends a word" {
  expect finds("peanuts", "peanut\u{a0}sauce") and finds("peanuts", "chili–peanut oil")
}

test "so does a bullet, an ellipsis, a trademark, an emoji or what can't be seen" {
  expect finds("egg", "rice•egg") and finds("egg", "egg…") and finds("egg…", "egg")
  expect finds("peanut", "peanut®") and finds("peanut", "Peanut™ sauce")
  expect finds("chili", "🌶\u{fe0f}chili") and finds("egg", "rice\u{200b}egg")
  expect finds("花生", "大米、花生")
}

test "a sign that stands for letters or a number still ends a word" {
  expect finds("tofu", "tofuⓋ") and finds("milk", "milk¹") and finds("soy sauce", "soy™ sauce")
  expect finds("Peanut™", "peanuts")
    and finds("ⓟⓔⓐⓝⓤⓣ", "Peanut™")
    and finds("egg", "rice\u{fe0f}egg")
  expect lookalikes(phrases(["buttermilk"]), phrases(["milk¹"])) == ["buttermilk"]
  added = new_names(phrases(["milk¹", "MILK1", "ｍilk1"]), phrases(["milk1"]))
  expect added.map(phrase => phrase.name) == ["milk¹"]
}

test "a name that can't be seen rules out nothing else" {
  expect not finds("\u{fe0f}", "rice") and not finds("\u{3000}\u{fe0f}", "soy sauce")
}

test "every space, punctuation mark and symbol in Unicode ends a word" {
  var missed = ""
  for group in ["Z", "P", "S"] {
    for range in (unicode.category_ranges(group) else never).chunks(2) {
      for code in range[0]..=range[1] {
        mark = Char.of(code) else never
        if not finds("egg", "rice{mark}egg{mark}") { missed.push_char(mark) }
      }
    }
  }

  expect missed == ""
}

test "a plural and its singular find each other" {
  (one, many) = each(
    ("octopus", "octopuses"),
    ("sea bass", "sea basses"),
    ("cheese", "cheeses"),
    ("mousse", "mousses"),
    ("radish", "radishes"),
    ("chili", "chilies"),
    ("turkey", "turkeys"),
    ("cookie", "cookies"),
    ("olive", "olives"),
    ("bay leaf", "bay leaves"),
  )

  expect finds(one, many) and finds(many, one)
  expect match_spec.names(one, many) and match_spec.names(many, one)
}

test "ruling out knows a plural in -ves, and a lookalike doesn't" {
  expect finds("loaves", "rye loaf") and finds("loaf", "rye loaves")
  listed = phrases(["meatloaf", "strawberry"])
  expect lookalikes(listed, phrases(["loaves", "berries"])) == ["strawberry"]
}

test "a final e makes no difference, and an emoji finds itself among words" {
  expect finds("gelatin", "gelatine") and finds("🥜", "🥜 sauce") and not finds("🥜", "🥚")
}

test "in a language without spaces, a name is found inside a longer one" {
  expect finds("花生", "花生酱") and finds("そば", "国産そば粉") and finds("กุ้ง", "ต้มยำกุ้งสด")
  expect finds("MSG", "含MSG") and not finds("花生", "花椒")
}

test "an oyster isn't a key, however either is encoded" {
  oyster = each<Ingredient>("カキ", "ｶｷ")
  key = each<Ingredient>("カ\u{30ae}", "カキ\u{3099}", "ｶｷﾞ")
  expect not finds(oyster, key) and lookalikes(phrases([key]), phrases([oyster])).is_empty()
}

test "only whole words count" {
  expect not finds("bass", "soup base") and not finds("bee", "beef") and not finds("E22", "E220")
  expect not finds("сыр", "сырой") and not finds("soy sauce", "soy and fish sauce")
  expect not finds("egg", "eggplant") and not finds("pea", "peanuts")
  expect not finds("fish sauce", "soy sauce") and not finds("?", "rice")
}

test "among words that look alike, just a singular and its plural match" {
  alike = """
    roe roes rose roses anise any base bases bass basses pea peas pear pears peach peaches bee bees
    beef beet beets cheese cheeses chess ice ices rice mouse mousse mousses oat oats goat leaf leaves
    """
  for one in unicode.words(alike) {
    for other in unicode.words(alike) { expect finds(one, other) == match_spec.names(other, one) }
  }

  expect not finds("roe", "rose water")
}

test "an ingredient always finds itself" (name: Ingredient) { expect finds(name, name) }

expect clashes(phrases(["rice", "egg", "shrimp"]), phrases(["shrimp", "eggs"])) == ["egg", "shrimp"]
expect clashes(phrases(["rice"]), phrases([])).is_empty()

expect lookalikes(phrases(["rice", "eggplant", "🥜", "shrimp"]), phrases(["eggs", "rye", "?"]))
  == ["eggplant"]
