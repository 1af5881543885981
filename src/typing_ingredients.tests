// Typing what a diner avoids, and what's in a dish, which use the same field. The proofs start from
// what the server is sent, so these check that it's sent each name, or else that whoever typed it
// is told.
import test_tabs { BrowserTab, css, role }
import server/scenarios { TestClient, becomes_true, wait }
import ../share/ingredient_limits { Ingredients }
import ./account { joined }
import ./dinners
import ./main { play }
import ./party { Party, accept, avoid, edit_dish, menu_of, open_dinner, order_of, plate_of, spices }
import ./restaurants

with scenarios

const field = "Ingredients you avoid"
const done = "I'm done choosing"
const too_long = "peanuts and anything cooked in peanut oil"
const length_reason = "“{too_long}” can't be saved. Keep each ingredient to 40 characters."
const count_reason = "“peanuts” can't be saved. List up to 30 ingredients."

// This is what the host sees.
fn avoids_and_done(host: TestClient, id: Str) -> (Text, Bool) {
  seat = host.send(Server.dinners.one(id)).seats[0]
  (seat.avoids.join(","), seat.is_done)
}

fn is_quoted(tab: BrowserTab, name: Str) -> Bool {
  tab.count(css("main [role=alert]"), showing: "“{name}”") > 0
}

// ## Ending a name

// Fills in all of a new dish but its ingredients.
fn begin_dish(host: TestClient, restaurant_id: Str) -> BrowserTab {
  tab = host.open_tab("/restaurants/{restaurant_id}")
  tab.type("Dish", "Noodles")
  tab.type("Price ($)", "9")
  tab.type("Portions in it", "2")
  tab
}

fn saved_ingredients(host: TestClient, restaurant_id: Str) -> Ingredients? {
  entries = host.send(Server.restaurants.one(restaurant_id)).entries
  entries.first_where(entry => entry.details.name == "Noodles")?.details.ingredients
}

// Each name is the start, the middle, the end or the whole of one that the menu suggests.
test "both fields save just what was typed, however it's ended" with test_tabs {
  set_time_limit(5m)
  play(() => {
    ann = joined("ann")
    id = open_dinner(ann)
    lotus = menu_of(ann).id
    (ending, key) = each(("", "enter"), ("", "tab"), (",", "tab"), (" ", "enter"))
    (plate, form) = (ann.open_tab("/dinners/{id}"), begin_dish(ann, lotus))
    for (tab, label) in [(plate, field), (form, "What's in it")] {
      for name in ["peanut", "nut", "ice", "egg", "egg"] {
        tab.type(label, "{name}{ending}")
        tab.press(key)
      }

      tab.type(label, "lime,")
      tab.press("enter")  // The field is empty, so this only sends the form.
    }

    expect plate_of(ann, id).avoids == ["peanut", "nut", "ice", "egg", "lime"]
    expect saved_ingredients(ann, lotus) == plate_of(ann, id).avoids
  })
}

test "a suggestion can be picked with the arrows" with test_tabs {
  play(() => {
    ann = joined("ann")
    id = open_dinner(ann)
    tab = ann.open_tab("/dinners/{id}")
    tab.type(field, "chi")
    tab.press("down")
    tab.press("enter")
    expect plate_of(ann, id).avoids == ["chicken"]
  })
}

test "typing peanut and pressing Enter rules out the peanuts too" with test_tabs {
  play(() => {
    ann = joined("ann")
    tab = ann.open_tab("/dinners/{open_dinner(ann)}")
    tab.type(field, "peanut")
    tab.press("enter")
    expect tab.texts(css(".ruled-out p")) == ["Pad thai has peanuts", "Satay has Peanut sauce"]
  })
}

// ## Other keyboards' commas

test "a Chinese, Japanese or Arabic comma separates names" with test_tabs {
  play(() => {
    Party { id, ann, bo, .. } = party.plain()
    corner = menu_of(ann).id
    form = begin_dish(ann, corner)
    form.type("What's in it", "花生酱、小麦")
    form.click("Add dish")
    expect saved_ingredients(ann, corner) == ["花生酱", "小麦"]

    tab = bo.open_tab("/dinners/{id}")
    tab.type(field, "花生，虾")
    tab.press("enter")
    expect plate_of(bo, id).avoids == ["花生", "虾"]
    expect tab.texts(css(".ruled-out p")) == ["Noodles has 花生酱"]

    tab.paste(field, "بيض، حليب")
    tab.press("enter")
    expect plate_of(bo, id).avoids == ["花生", "虾", "بيض", "حليب"]
  })
}

test "a name that was saved with such a comma stays as it is" with test_tabs {
  play(() => {
    Party { id, ann, bo, .. } = party.plain()
    edit_dish(ann, "Satay", it => { it.ingredients = ["花生，虾"] })
    avoid(bo, id, ["花生，虾"])
    tab = bo.open_tab("/dinners/{id}")
    tab.click("花生，虾")
    tab.press("enter")
    tab.type(field, "egg,")
    expect plate_of(bo, id).avoids == ["花生，虾", "egg"]

    form = ann.open_tab("/restaurants/{menu_of(ann).id}")
    form.click("Edit Satay")
    form.type("What's in it", "egg,")
    form.click("Save")
    expect party.dish_named(bo, id, "Satay").ingredients == ["花生，虾", "egg"]
  })
}

// What the field shows as it's entered, and once it's left. `comma` is written as a plain one.
fn entered(tab: BrowserTab, label: Str, text: Str, comma: Str, is_pasted: Bool) -> List<Text> {
  typed = text.replace(",", comma)
  if is_pasted { tab.paste(label, typed) } else { tab.type(label, typed) }
  var shown = tab.texts(css(".chip")) + [tab.value(label)]
  tab.press("tab")
  chips = tab.texts(css(".chip"))
  shown += chips
  for chip in chips {
    tab.press_in("Remove: {chip.strip_suffix(" ×") else never}", "enter")
  }

  shown.map(part => part.replace(comma, ","))
}

const lists = [
  "egg,lime",
  " egg , lime, ",
  ",egg,,egg,",
  "egg;lime,salt",
  `"egg, raw",lime`,
  `9" pie,lime`,
  "a name that is too long to be saved at all,lime",
  "a name that only just fits by itself,and another",
]

test "each comma does just what a plain one does, in both fields" with test_tabs {
  set_time_limit(5m)
  play(() => {
    Party { id, ann, bo, .. } = party.plain()
    (tab, label) = each(
      (bo.open_tab("/dinners/{id}"), field),
      (begin_dish(ann, menu_of(ann).id), "What's in it"),
    )

    is_pasted = each(false, true)
    for text in lists {
      usual = entered(tab, label, text, ",", is_pasted)
      for comma in ["，", "、", "،"] { expect entered(tab, label, text, comma, is_pasted) == usual }
    }
  })
}

// ## A name that's too long, or one too many

// Each list has one name that can't be saved, which is `misfit`.
data Overlong { names: List<Text>, misfit: Text, message: Text }

fn overlong_lists() -> List<Overlong> {
  (long, message) = ("x".repeat(41), "Keep each ingredient to 40 characters.")
  many = spices(30).map(name => Text(name)) + ["mace"]
  [
    Overlong { names: [long, "egg", "lime"], misfit: long, message },
    Overlong { names: ["egg", long, "lime"], misfit: long, message },
    Overlong { names: ["egg", "lime", long], misfit: long, message },
    Overlong { names: many, misfit: "mace", message: "List up to 30 ingredients." },
  ]
}

fn enter(tab: BrowserTab, label: Str, names: [Text], is_pasted: Bool) {
  if is_pasted { tab.paste(label, names.join(", ")) } else { tab.type(label, names.join(", ")) }
  tab.press("tab")
}

test "a dish is saved with all that was entered, or waits to be corrected" with test_tabs {
  set_time_limit(5m)
  play(() => {
    ann = joined("ann")
    lotus = party.add_lotus(ann)
    tab = begin_dish(ann, lotus)
    Overlong { names, misfit, message } = overlong_lists()[each(0..4)]
    enter(tab, "What's in it", names, is_pasted: each(false, true))
    tab.click("Add dish")
    expect saved_ingredients(ann, lotus) is none and tab.screen().contains(message)

    tab.click("Remove: {misfit}")
    tab.click("Add dish")
    expect saved_ingredients(ann, lotus)?.join(",") == names.filter(it => it != misfit).join(",")
  })
}

test "all that a diner enters is saved, or stays on her screen with the reason" with test_tabs {
  set_time_limit(5m)
  play(() => {
    ann = joined("ann")
    id = open_dinner(ann)
    tab = ann.open_tab("/dinners/{id}")
    Overlong { names, misfit, message } = overlong_lists()[each(0..4)]
    enter(tab, field, names, is_pasted: each(false, true))
    expect plate_of(ann, id).avoids.join(",") == names.filter(it => it != misfit).join(",")
    expect tab.screen().contains(message)

    tab.click("Remove: {misfit}")
    expect not tab.screen().contains(message)
  })
}

test "a name that's too long stays, and she isn't done until it's fixed" with test_tabs {
  set_time_limit(2m)
  play(() => {
    Party { id, ann, bo, .. } = party.plain()
    accept(bo, id, ["Satay", "Curry"])
    tab = bo.open_tab("/dinners/{id}")
    tab.type(field, too_long)
    tab.click(done)
    expect tab.is_visible(length_reason) and tab.is_visible(field)
    expect tab.screen()
      .contains("You aren't done until all that you avoid is saved. {length_reason}")
    expect avoids_and_done(ann, id) == ("", false)

    tab.click("The order")
    expect tab.is_visible(length_reason) and tab.is_visible("Who eats what")
    tab.click("Your plate")
    tab.click(too_long)
    tab.type(field, "peanuts")
    tab.click(done)
    expect avoids_and_done(ann, id) == ("peanuts", true)
    expect order_of(bo, id) == "1 Curry for 15.00" and not tab.is_visible(length_reason)
    tab.click("Your plate")
    expect tab.texts(css(".ruled-out p")) == ["Satay has peanuts"]
  })
}

test "a 31st name stays, and is saved when there's room" with test_tabs {
  set_time_limit(2m)
  play(() => {
    Party { id, ann, bo, .. } = party.plain()
    avoid(bo, id, spices(30))
    accept(bo, id, ["Satay", "Curry"])
    tab = bo.open_tab("/dinners/{id}")
    tab.type(field, "peanuts")
    tab.click(done)
    expect tab.is_visible(count_reason) and not avoids_and_done(ann, id).1
    tab.click("The order")
    expect tab.is_visible(count_reason)

    tab.click("Your plate")
    tab.click("Remove: spice 30")
    tab.click(done)
    expect avoids_and_done(ann, id) == ("{spices(29).join(",")},peanuts", true)
  })
}

test "a saved name stays saved while its replacement can't be" with test_tabs {
  set_time_limit(2m)
  play(() => {
    Party { id, ann, bo, .. } = party.plain()
    avoid(bo, id, ["peanuts"])
    tab = bo.open_tab("/dinners/{id}")

    // The second time, the same text is already waiting.
    for _ in 0..2 {
      tab.click("peanuts")
      tab.type(field, too_long)
      tab.click("The order")
      expect avoids_and_done(ann, id).0 == "peanuts" and tab.is_visible(length_reason)
      tab.click("Your plate")
      expect tab.texts(css(".ruled-out p")) == ["Satay has peanuts"]
    }

    tab.click(too_long)
    tab.type(field, "peanut")
    tab.press("enter")
    expect avoids_and_done(ann, id).0 == "peanut" and not tab.is_visible(length_reason)
  })
}

test "a name that can't be saved outlasts a visit to another screen" with test_tabs {
  play(() => {
    Party { id, bo, .. } = party.plain()
    tab = bo.open_tab("/dinners/{id}")
    tab.type(field, "{too_long},")
    tab.click("Restaurants")
    tab.back()
    expect tab.is_visible(length_reason)
    expect bo.open_tab("/dinners/{id}?pane=order").is_visible(length_reason)
  })
}

// ## A slow network, and other interruptions

test "on a slow network, all that she types to avoid is kept until she removes it" with test_tabs {
  play(() => {
    ann = joined("ann")
    tab = ann.open_tab("/dinners/{open_dinner(ann)}")
    tab.set_network(:late_request(3s))
    tab.type(field, "peanuts,")
    tab.type(field, "egg")
    tab.press("enter")
    tab.set_network(:ok)
    expect becomes_true(20s, () => tab.is_visible("Avoids peanuts, egg"))

    wait(1s)
    tab.click(css(".chip + .chip .chip-remove"))
    expect tab.is_visible("Avoids peanuts") and tab.is_visible("Accept Rice")
  })
}

test "on a slow network, what she removes and types again is still avoided" with test_tabs {
  play(() => {
    ann = joined("ann")
    id = open_dinner(ann)
    avoid(ann, id, ["peanuts"])
    tab = ann.open_tab("/dinners/{id}")
    tab.set_network(:late_request(3s))
    tab.click("Remove: peanuts")
    tab.type(field, "peanuts,")
    tab.set_network(:ok)
    wait(30s)
    expect tab.is_visible("Avoids peanuts")
  })
}

type Food = egg | lime
type Change = add(Food) | remove(Food) | pause
type Changes = List<Change> where it.size <= 6

test "however slow the network, she avoids what she last said" (changes: Changes) with test_tabs {
  set_time_limit(5m)
  play(() => {
    ann = joined("ann")
    id = open_dinner(ann)
    avoid(ann, id, ["egg"])
    var expected: List<Text> = ["egg"]
    tab = ann.open_tab("/dinners/{id}")
    tab.set_network(:late_request(1.5s))
    for change in changes {
      match change {
        :add(food) => {
          tab.type(field, "{food.name},")
          if not expected.has(food.name) { expected.push(food.name) }
        }
        :remove(food) => {
          if expected.has(food.name) { tab.press_in("Remove: {food.name}", "enter") }
          expected.retain(name => name != food.name)
        }
        :pause => wait(2s)
      }
    }

    tab.set_network(:ok)
    wait(30s)
    expect plate_of(ann, id).avoids.join(",") == expected.join(",")
  })
}

test "on a slow network, she's done once her last name has been saved" with test_tabs {
  play(() => {
    Party { id, ann, bo, .. } = party.plain()
    accept(bo, id, ["Satay", "Curry"])
    tab = bo.open_tab("/dinners/{id}")
    tab.set_network(each(:late_request(1.9s), :late_reply(1.9s), :lost_reply(1), :offline))
    tab.type(field, "peanuts,")
    tab.click(done)
    wait(10s)
    tab.set_network(:ok)
    wait(20s)
    expect avoids_and_done(ann, id) == ("peanuts", true) and tab.count(role(:alert)) == 0
  })
}

test "a name that she's still typing is quoted after a reload" with test_tabs {
  play(() => {
    Party { id, bo, .. } = party.plain()
    tab = bo.open_tab("/dinners/{id}")
    tab.type(field, "chicken")
    expect tab.count(role(:alert)) == 0
    tab.reload()
    expect is_quoted(tab, "chicken")
  })
}

test "a name that an outage stopped stays, and stops her being done until it's saved"
    with test_tabs {
  play(() => {
    Party { id, ann, bo, .. } = party.plain()
    accept(bo, id, ["Satay", "Curry"])
    avoid(bo, id, ["nuts"])
    tab = bo.open_tab("/dinners/{id}")
    tab.set_network(:offline)
    tab.click("nuts")
    tab.type(field, "peanuts,")
    wait(1m)
    tab.set_network(:ok)
    wait(10s)
    tab.click(done)
    expect is_quoted(tab, "peanuts") and avoids_and_done(ann, id) == ("nuts", false)

    tab.click("Save it now")
    tab.click(done)
    expect not is_quoted(tab, "peanuts") and avoids_and_done(ann, id) == ("peanuts", true)
  })
}

test "if her other device fills the list first, her name stays and she isn't done" with test_tabs {
  play(() => {
    Party { id, ann, bo, .. } = party.plain()
    accept(bo, id, ["Satay"])
    tab = bo.open_tab("/dinners/{id}")
    tab.set_network(:late_request(1.5s))
    tab.type(field, "peanuts,")
    tab.click(done)
    avoid(bo, id, spices(30))
    wait(10s)
    expect tab.is_visible(count_reason) and not avoids_and_done(ann, id).1
  })
}

test "she's told of what she was typing when the order became final" with test_tabs {
  play(() => {
    Party { id, ann, bo, .. } = party.plain()
    accept(bo, id, ["Satay"])
    tab = bo.open_tab("/dinners/{id}")
    tab.type(field, "peanuts")
    party.finalize(ann, id)
    wait(2s)
    expect is_quoted(tab, "peanuts")
    expect tab.is_visible("The order was made final without it, so check your food with ann.")
    tab.click("Forget it")
    expect not is_quoted(tab, "peanuts")
  })
}

// ## Drawn sessions

table Name | text: Str {
  egg      | "egg"
  lime     | "lime"
  long     | "peanuts and anything cooked in peanut oil"
  longer   | "shrimp and anything that was fried beside it"
}

type Step =
  | enter(Name)
  | interrupt(Name)  // She reloads before she has ended it.
  | correct(Name, Name)
  | remove(Name)
  | enter_in_outage(Name)
  | look_at_order
  | reload
  | finish

type Steps = List<Step> where it.size <= 8

// `wanted` has each name that she has typed, and hasn't since corrected or removed.
fn take_step(tab: BrowserTab, step: Step, edit wanted: Set<Name>) {
  match step {
    :enter(name) | :interrupt(name) | :enter_in_outage(name) => {
      wanted.add(name)
      if step is :enter_in_outage(_) { tab.set_network(:offline) }
      tab.paste(field, name.text)
      if step is :interrupt(_) { tab.reload() } else { tab.press("enter") }
      if step is :enter_in_outage(_) { wait(40s) }
      tab.set_network(:ok)
    }
    :correct(was, now) => if wanted.swap_remove(was) {
      wanted.add(now)
      tab.click(was.text)
      tab.type(field, now.text)
      tab.press("enter")
    }
    :remove(name) => if wanted.swap_remove(name) { tab.press_in("Remove: {name.text}", "enter") }
    :look_at_order => tab.press_in("The order", "enter")
    :reload => tab.reload()
    :finish => tab.press_in(done, "enter")
  }

  wait(5s)
}

test "whatever she does, each name is saved or she's told of it" (steps: Steps) with test_tabs {
  set_time_limit(10m)
  play(() => {
    Party { id, ann, bo, .. } = party.plain()
    accept(bo, id, ["Rice"])
    avoid(bo, id, ["egg"])
    tab = bo.open_tab("/dinners/{id}")
    var wanted = Set.of([Name.egg])
    for step in steps {
      before = ann.send(Server.dinners.one(id)).seats[0]
      take_step(tab, step, edit wanted)
      after = ann.send(Server.dinners.one(id)).seats[0]
      unsaved = wanted.into_list().filter(name => not after.avoids.any(it => it == name.text))
      for name in Name.all { expect is_quoted(tab, name.text) == unsaved.has(name) }

      // Only a removal, or a replacement that has been saved, ends a saved name.
      if step is :correct(_, now) and unsaved.has(now) {
        expect before.avoids.all(name => after.avoids.has(name))
      }

      expect after.is_done == (before.is_done or (step is :finish and unsaved.is_empty()))
      tab.press_in("Your plate", "enter")
    }
  })
}
