// The proofs start from what the server is sent. These check that it's sent what was typed.
import test_tabs { BrowserTab, css }
import server/scenarios { TestClient, wait }
import ./account { joined }
import ./main { play }
import ./menu { Ingredients }
import ./party { Party, avoid, edit_dish, menu_of, open_dinner, plate_of, spices }
import ./restaurants

with scenarios

// Fills in all of a new dish but its ingredients.
fn begin_dish(host: TestClient, restaurant_id: Str) -> BrowserTab {
  tab = host.open_tab("/restaurants/{restaurant_id}")
  tab.type("Dish", "Noodles")
  tab.type("Price ($)", "9")
  tab.type("Portions in it", "2")
  tab
}

fn saved_ingredients(host: TestClient, restaurant_id: Str) -> Ingredients? {
  entries = host.send(Server.restaurants.one(restaurant_id)).entries
  entries.first_where(entry => entry.details.name == "Noodles")?.details.ingredients
}

// Each name is the start, the middle, the end or the whole of one that the menu suggests.
test "both fields save just what was typed, however it's ended" with test_tabs {
  set_time_limit(5m)
  play(() => {
    ann = joined("ann")
    id = open_dinner(ann)
    lotus = menu_of(ann).id
    (ending, key) = each(("", "enter"), ("", "tab"), (",", "tab"), (" ", "enter"))
    (plate, form) = (ann.open_tab("/dinners/{id}"), begin_dish(ann, lotus))
    for (tab, label) in [(plate, "Ingredients you avoid"), (form, "What's in it")] {
      for name in ["peanut", "nut", "ice", "egg", "egg"] {
        tab.type(label, "{name}{ending}")
        tab.press(key)
      }

      tab.type(label, "lime,")
      tab.press("enter")  // The field is empty, so this only sends the form.
    }

    expect plate_of(ann, id).avoids == ["peanut", "nut", "ice", "egg", "lime"]
    expect saved_ingredients(ann, lotus) == plate_of(ann, id).avoids
  })
}

test "a suggestion can be picked with the arrows" with test_tabs {
  play(() => {
    ann = joined("ann")
    id = open_dinner(ann)
    tab = ann.open_tab("/dinners/{id}")
    tab.type("Ingredients you avoid", "chi")
    tab.press("down")
    tab.press("enter")
    expect plate_of(ann, id).avoids == ["chicken"]
  })
}

// Each list has one name that can't be saved, which is `misfit`.
data Overlong { names: List<Text>, misfit: Text, message: Text }

fn overlong_lists() -> List<Overlong> {
  (long, message) = ("x".repeat(41), "Keep each ingredient to 40 characters.")
  many = spices(30).map(name => Text(name)) + ["mace"]
  [
    Overlong { names: [long, "egg", "lime"], misfit: long, message },
    Overlong { names: ["egg", long, "lime"], misfit: long, message },
    Overlong { names: ["egg", "lime", long], misfit: long, message },
    Overlong { names: many, misfit: "mace", message: "List up to 30 ingredients." },
  ]
}

fn enter(tab: BrowserTab, label: Str, names: [Text], is_pasted: Bool) {
  if is_pasted { tab.paste(label, names.join(", ")) } else { tab.type(label, names.join(", ")) }
  tab.press("tab")
}

test "a dish is saved with all that was entered, or waits to be corrected" with test_tabs {
  set_time_limit(5m)
  play(() => {
    ann = joined("ann")
    lotus = party.add_lotus(ann)
    tab = begin_dish(ann, lotus)
    Overlong { names, misfit, message } = overlong_lists()[each(0..4)]
    enter(tab, "What's in it", names, is_pasted: each(false, true))
    tab.click("Add dish")
    expect saved_ingredients(ann, lotus) is none and tab.screen().contains(message)

    tab.click("Remove: {misfit}")
    tab.click("Add dish")
    expect saved_ingredients(ann, lotus)?.join(",") == names.filter(it => it != misfit).join(",")
  })
}

test "all that a diner enters is saved, or stays on her screen with the reason" with test_tabs {
  set_time_limit(5m)
  play(() => {
    ann = joined("ann")
    id = open_dinner(ann)
    tab = ann.open_tab("/dinners/{id}")
    Overlong { names, misfit, message } = overlong_lists()[each(0..4)]
    enter(tab, "Ingredients you avoid", names, is_pasted: each(false, true))
    expect plate_of(ann, id).avoids.join(",") == names.filter(it => it != misfit).join(",")
    expect tab.screen().contains(message)

    tab.click("Remove: {misfit}")
    expect not tab.screen().contains(message)
  })
}

type Food = egg | lime
type Change = add(Food) | remove(Food) | pause
type Changes = List<Change> where it.size <= 6

test "however slow the network, she avoids what she last said" (changes: Changes) with test_tabs {
  set_time_limit(5m)
  play(() => {
    ann = joined("ann")
    id = open_dinner(ann)
    avoid(ann, id, ["egg"])
    var expected: List<Text> = ["egg"]
    tab = ann.open_tab("/dinners/{id}")
    tab.set_network(:late_request(1.5s))
    for change in changes {
      match change {
        :add(food) => {
          tab.type("Ingredients you avoid", "{food.name},")
          if not expected.has(food.name) { expected.push(food.name) }
        }
        :remove(food) => {
          if expected.has(food.name) { tab.press_in("Remove: {food.name}", "enter") }
          expected.retain(name => name != food.name)
        }
        :pause => wait(2s)
      }
    }

    tab.set_network(:ok)
    wait(30s)
    expect plate_of(ann, id).avoids.join(",") == expected.join(",")
  })
}

// ## Other keyboards' commas

test "a Chinese, Japanese or Arabic comma separates names" with test_tabs {
  play(() => {
    Party { id, ann, bo, .. } = party.plain()
    corner = menu_of(ann).id
    form = begin_dish(ann, corner)
    form.type("What's in it", "花生酱、小麦")
    form.click("Add dish")
    expect saved_ingredients(ann, corner) == ["花生酱", "小麦"]

    tab = bo.open_tab("/dinners/{id}")
    tab.type("Ingredients you avoid", "花生，虾")
    tab.press("enter")
    expect plate_of(bo, id).avoids == ["花生", "虾"]
    expect tab.texts(css(".ruled-out p")) == ["Noodles has 花生酱"]

    tab.paste("Ingredients you avoid", "بيض، حليب")
    tab.press("enter")
    expect plate_of(bo, id).avoids == ["花生", "虾", "بيض", "حليب"]
  })
}

test "a name that was saved with such a comma stays as it is" with test_tabs {
  play(() => {
    Party { id, ann, bo, .. } = party.plain()
    edit_dish(ann, "Satay", it => { it.ingredients = ["花生，虾"] })
    avoid(bo, id, ["花生，虾"])
    tab = bo.open_tab("/dinners/{id}")
    tab.click("花生，虾")
    tab.press("enter")
    tab.type("Ingredients you avoid", "egg,")
    expect plate_of(bo, id).avoids == ["花生，虾", "egg"]

    form = ann.open_tab("/restaurants/{menu_of(ann).id}")
    form.click("Edit Satay")
    form.type("What's in it", "egg,")
    form.click("Save")
    expect party.dish_named(bo, id, "Satay").ingredients == ["花生，虾", "egg"]
  })
}

// What the field shows as it's entered, and once it's left. `comma` is written as a plain one.
fn entered(tab: BrowserTab, label: Str, text: Str, comma: Str, is_pasted: Bool) -> List<Text> {
  typed = text.replace(",", comma)
  if is_pasted { tab.paste(label, typed) } else { tab.type(label, typed) }
  var shown = tab.texts(css(".chip")) + [tab.value(label)]
  tab.press("tab")
  chips = tab.texts(css(".chip"))
  shown += chips
  for chip in chips {
    tab.press_in("Remove: {chip.strip_suffix(" ×") else never}", "enter")
  }

  shown.map(part => part.replace(comma, ","))
}

const lists = [
  "egg,lime",
  " egg , lime, ",
  ",egg,,egg,",
  "egg;lime,salt",
  `"egg, raw",lime`,
  `9" pie,lime`,
  "a name that is too long to be saved at all,lime",
  "a name that only just fits by itself,and another",
]

test "each comma does just what a plain one does, in both fields" with test_tabs {
  set_time_limit(5m)
  play(() => {
    Party { id, ann, bo, .. } = party.plain()
    (tab, label) = each(
      (bo.open_tab("/dinners/{id}"), "Ingredients you avoid"),
      (begin_dish(ann, menu_of(ann).id), "What's in it"),
    )

    is_pasted = each(false, true)
    for text in lists {
      usual = entered(tab, label, text, ",", is_pasted)
      for comma in ["，", "、", "،"] { expect entered(tab, label, text, comma, is_pasted) == usual }
    }
  })
}
