import random
import tasks
import test_tabs { BrowserTab, css }
import server/scenarios { TestClient, becomes_true, wait }
import ../share/ingredient_limits { Ingredient, Ingredients }
import ./account { joined }
import ./dinners
import ./hosting
import ./main { play }
import ./menu { DishDetails }
import ./party {
  Party, accept, answers_of, avoid, choice_named, dish_named, menu_of, open_dinner, order_of,
  plate_of, refuse, seated,
}
import ./restaurants

with scenarios

test "a diner is offered only the dishes that remain, and answers them" with test_tabs {
  play(() => {
    ann = joined("ann")
    tab = ann.open_tab("/dinners/{open_dinner(ann)}")
    tab.type("Your appetite", "4 portions")
    tab.type("Ingredients you avoid", "peanuts,")
    tab.click("Accept Rice")
    tab.click("Accept Curry")
    tab.click("Refuse Curry")

    tab.reload()
    expect tab.value("Your appetite") == "4"
    expect tab.texts(css(".price")) == ["$16.00 for 2 portions", "$11.50 for 4 portions"]
    expect tab.texts(css(".accepted h3")) == ["Rice"] and tab.texts(css(".refused h3")) == ["Curry"]
    expect tab.texts(css(".ruled-out p")) == ["Pad thai has peanuts", "Satay has Peanut sauce"]
  })
}

test "a diner is warned if what she avoids rules nothing out" with test_tabs {
  play(() => {
    ann = joined("ann")
    tab = ann.open_tab("/dinners/{open_dinner(ann)}")
    tab.type("Ingredients you avoid", "nuts, eggs,")
    expect tab.is_visible("No dish lists nuts by that name, so check the ingredients yourself.")
  })
}

// Ann avoids something that the soup lists by that very name, and the pie lists as `listed`.
fn plate_with_pie(avoided: Ingredient, listed: Ingredient) -> BrowserTab {
  ann = joined("ann")
  id = open_dinner(ann)
  lotus = menu_of(ann).id
  soup = DishDetails { name: "Soup", price: 5, portions: 1, ingredients: [avoided] }
  pie = DishDetails { ..soup, name: "Pie", ingredients: [listed] }
  for dish in [soup, pie] { ann.send(Server.restaurants.add_dish(lotus, dish)) }
  avoid(ann, id, [avoided])
  ann.open_tab("/dinners/{id}")
}

test "a diner who avoids milk is warned about buttermilk" with test_tabs {
  play(() => {
    expect plate_with_pie("milk", "buttermilk").texts(css(".dish .warning"))
      == ["Check buttermilk against what you avoid."]
  })
}

test "a dish is ruled out, offered with a warning or offered with none" {
  play(() => {
    (avoided, listed, due) = each<(Ingredients, Ingredient, Str)>(
      (["loaves", "berries"], "rye loaf", "ruled out"),
      (["loaves", "berries"], "meatloaf", "offered"),
      (["loaves", "berries"], "strawberry", "warned of"),
      (["peanuts", "gluten"], "peanuts™", "ruled out"),
      (["peanuts", "gluten"], "gluten-free pasta", "ruled out"),
      (["peanuts", "gluten"], "peanutsTM", "warned of"),
    )

    Party { id, bo, .. } = party.plain([DishDetails { ..rice, ingredients: [listed] }])
    avoid(bo, id, avoided)
    choice = choice_named(bo, id, "Rice")
    expect due == match (choice.avoided, choice.lookalikes) {
      ([], []) => "offered"
      ([], _) => "warned of"
      else => "ruled out"
    }
  })
}

test "a dish is never offered in silence if one name is inside the other" with test_tabs {
  set_time_limit(5m)
  play(() => {
    (short, long) = each(
      ("soy", "soybeans"),
      ("Nuts", "walnut oil"),
      ("milk", "buttermilkpowder"),
      ("berries", "strawberry"),
      ("berry", "blueberries"),
      ("crab meat", "crabmeat"),
      ("peanuts", "peanut oil"),
      ("shrimp", "egg and shrimp"),
    )

    (avoided, listed) = each((short, long), (long, short))
    tab = plate_with_pie(avoided, listed)
    expect tab.is_visible("Check {listed} against what you avoid.") == tab.is_visible("Accept Pie")
  })
}

test "avoiding an ingredient takes back an acceptance, and stops a new one" {
  play(() => {
    ann = joined("ann")
    id = open_dinner(ann)
    accept(ann, id, ["Pad thai", "Curry", "Satay"])  // The curry's eggplant is a lookalike.
    avoid(ann, id, ["eggs"])
    plate = plate_of(ann, id)
    expect plate.choices.map(choice => choice.answer) == [none, none, none, some(:accepted)]
    expect accept(ann, id, ["Rice"]) fails e and e.message == "Rice has egg, which you avoid."

    ann.send(Server.choices.change_avoids(id, [], ["eggs"]))
    expect plate_of(ann, id).choices[0].answer is none
  })
}

test "two devices that each add something to avoid keep both" {
  play(() => {
    ann = joined("ann")
    id = open_dinner(ann)
    avoid(ann, id, ["egg", "rice"])
    ann.send(Server.choices.change_avoids(id, ["peanuts", "Egg"], ["rice"]))
    expect plate_of(ann, id).avoids == ["egg", "peanuts"]
  })
}

test "only someone with a seat can choose" {
  play(() => {
    ann = joined("ann")
    choosing = Server.choices.set_appetite(open_dinner(ann, appetite: none), 3)
    expect ann.send(choosing) fails e and e.message == "Take a seat at the table first."
    expect joined("bo").send(choosing) fails e and e.kind is :not_found
  })
}

test "the host is told who hasn't finished choosing" with test_tabs {
  play(() => {
    Party { id, ann, bo, .. } = party.of_three()
    friend = bo.open_tab("/dinners/{id}")
    friend.click("I'm done choosing")
    expect friend.is_visible("Who eats what")

    host = ann.open_tab("/dinners/{id}")
    expect host.texts(css(".guests li")).map(row => row.contains("Done")) == [false, true, false]
    host.click("Finalize the order")
    expect host.is_visible("Still choosing: cy. Nobody can change their choices after this.")
  })
}

test "a diner who has accepted nothing isn't done" {
  play(() => {
    ann = joined("ann")
    expect ann.send(Server.choices.finish(open_dinner(ann))) fails e
      and e.message.contains("Accept at least one dish first")
  })
}

// ## An acceptance from before a warning

const fried_chicken = DishDetails {
  name: "Fried chicken",
  price: 12,
  portions: 2,
  ingredients: ["chicken", "buttermilk"],
}

const rice = DishDetails { name: "Rice", price: 14, portions: 2, ingredients: ["rice"] }

const pancakes = DishDetails {
  name: "Pancakes",
  price: 9,
  portions: 2,
  ingredients: ["buttermilk"],
}

test "adding milk takes back her acceptance of buttermilk, until she gives it again"
    with test_tabs {
  play(() => {
    Party { id, ann, bo, .. } = party.plain([fried_chicken, rice])
    accept(bo, id, ["Fried chicken", "Rice"])
    expect order_of(bo, id) == "1 Fried chicken for 12.00"

    tab = bo.open_tab("/dinners/{id}")
    tab.type("Ingredients you avoid", "milk,")
    expect answers_of(bo, id) == "Fried chicken unanswered, Rice accepted"
    expect order_of(bo, id) == "1 Rice for 14.00"
    expect tab.texts(css(".dish .warning")) == ["Check buttermilk against what you avoid."]

    tab.click("Accept Fried chicken")
    expect order_of(bo, id) == "1 Fried chicken for 12.00"
    tab.type("Ingredients you avoid", "pork,")
    expect order_of(bo, id) == "1 Fried chicken for 12.00"
    party.finalize(ann, id)
    expect [ann, bo].all(person => person.send(Server.dinners.one(id)).warnings.is_empty())
  })
}

test "adding milk takes back a left-out dish too, and leaves a refusal" {
  play(() => {
    Party { id, ann, bo, .. } = party.plain([fried_chicken, rice, pancakes])
    accept(bo, id, ["Fried chicken"])
    refuse(bo, id, "Pancakes")
    chicken_id = dish_named(bo, id, "Fried chicken").id
    ann.send(Server.hosting.set_left_out(id, chicken_id, true))
    avoid(bo, id, ["milk"])
    ann.send(Server.hosting.set_left_out(id, chicken_id, false))
    expect answers_of(bo, id) == "Fried chicken unanswered, Rice unanswered, Pancakes refused"
    expect party.finalize(ann, id) fails e and e.message == "bo still needs to accept a dish."

    bo.send(Server.choices.change_avoids(id, [], ["milk"]))
    expect answers_of(bo, id) == "Fried chicken unanswered, Rice unanswered, Pancakes refused"
  })
}

test "milk in another case or encoding takes nothing back, but butter does" {
  play(() => {
    Party { id, bo, .. } = party.plain([pancakes])
    avoid(bo, id, ["milk"])
    accept(bo, id, ["Pancakes"])
    avoid(bo, id, ["MILK"])
    expect plate_of(bo, id).avoids == ["milk"] and answers_of(bo, id) == "Pancakes accepted"
    avoid(bo, id, ["ｍｉｌｋ"])
    expect plate_of(bo, id).avoids == ["milk", "ｍｉｌｋ"]
    expect answers_of(bo, id) == "Pancakes accepted"
    avoid(bo, id, ["butter"])
    expect answers_of(bo, id) == "Pancakes unanswered" and order_of(bo, id) == " for 0.00"
  })
}

test "a dish can't be accepted from a screen that lacks its warning" with test_tabs {
  play(() => {
    Party { id, bo, .. } = party.plain([fried_chicken, rice])
    (stale, other) = (bo.open_tab("/dinners/{id}"), bo.open_tab("/dinners/{id}", browser: "phone"))
    stale.set_network(:offline)
    other.type("Ingredients you avoid", "milk,")
    expect plate_of(bo, id).avoids == ["milk"]
    expect stale.count(css(".dish .warning")) == 0
    stale.click("Accept Fried chicken")
    stale.click("Accept Rice")
    stale.set_network(:ok)
    expect becomes_true(20s, () => choice_named(bo, id, "Rice").answer == :accepted)
    expect choice_named(bo, id, "Fried chicken").answer is none
    expect stale.has_text(
      css("body"),
      "Fried chicken now has a warning for you. Have another look.",
    )

    expect becomes_true(20s, () => stale.is_visible("Check buttermilk against what you avoid."))
    stale.click("Accept Fried chicken")
    expect answers_of(bo, id) == "Fried chicken accepted, Rice accepted"
  })
}

// The ingredient that each name looks like. Milk also rules out a dish that lists plain milk.
table Worry | looks_like: Str {
  milk      | "buttermilk"
  butter    | "buttermilk"
  egg       | "eggplant"
}

fn is_ruled_out(dish: Dish, worries: [Worry]) -> Bool {
  worries.has(:milk) and dish.ingredients.has("milk")
}

fn resembles(dish: Dish, worry: Worry) -> Bool {
  dish.ingredients.has(Ingredient(worry.looks_like))
}

// Bo answers from `screen`, which only catches up now and then.
test "her answers are just those that she gave with today's warnings in view" (seed: u64) {
  set_time_limit(5m)
  play(() => {
    recipes: List<Ingredients> = [
      ["buttermilk"],
      ["buttermilk", "eggplant"],
      ["milk", "eggplant"],
      ["rice"],
    ]
    Party { id, bo, .. } = party.plain(List.filled_by(4, at => DishDetails {
      ..rice,
      name: menu.Name("No. {at}"),
      ingredients: recipes[at],
    }))

    var screen = plate_of(bo, id)
    var worries = List<Worry>(), expected = List<Answer?>.filled(4, none), rng = random.new(seed)
    for _ in 0..60 {
      (worry, at) = (Worry.all[rng.below(3)], rng.below(4))
      match rng.below(8) {
        0 => screen = plate_of(bo, id)
        1 => {
          bo.send(Server.choices.change_avoids(id, [], [Ingredient(worry.name)]))
          worries.retain(other => other != worry)
          for i, choice in screen.choices {
            if is_ruled_out(choice.dish, worries) { expected[i] = none }
          }
        }
        2 | 3 => {
          avoid(bo, id, [Ingredient(worry.name)])
          is_new = not worries.has(worry)
          if is_new { worries.push(worry) }
          for i, choice in screen.choices {
            is_taken_back = is_new and resembles(choice.dish, worry) and expected[i] == :accepted
            if is_taken_back or is_ruled_out(choice.dish, worries) { expected[i] = none }
          }
        }
        else => {
          (choice, given) =
            (screen.choices[at], if rng.below(4) == 0 { Answer.refused } else { Answer.accepted })
          was_warned = worries.all(it => {
            not resembles(choice.dish, it) or choice.lookalikes.has(Ingredient(it.looks_like))
          })

          counts = given is :refused or (was_warned and not is_ruled_out(choice.dish, worries))
          reply =
            bo.post_call(Server.choices.answer(id, Seen.of(choice.dish), given, choice.lookalikes))
          expect (reply.status() == 200) == counts and reply.status() < 500
          if counts { expected[at] = given }
        }
      }

      expect plate_of(bo, id).choices.map(choice => choice.answer) == expected
    }
  })
}

test "when her acceptance races with her adding milk, it doesn't count" {
  play(() => {
    Party { id, bo, .. } = party.plain([fried_chicken])
    accepting = Server.choices.answer(id, Seen.of(dish_named(bo, id, "Fried chicken")), :accepted)
    simulate(only: [], () => {
      _ = tasks.map_index(2, i => {
        if i == 0 {
          bo.post_call(accepting)
        } else {
          bo.post_call(Server.choices.change_avoids(id, ["milk"], []))
        }
      })

      expect answers_of(bo, id) == "Fried chicken unanswered"
    })
  })
}

// ## Her limit

const limit_field = "Most you'll pay ($)"

test "she sets a limit and clears it, and only she and the host see it" with test_tabs {
  play(() => {
    Party { id, ann, bo, cy } = party.of_three()
    tab = bo.open_tab("/dinners/{id}")
    expect tab.value(limit_field) == ""
    tab.type(limit_field, "23.5")
    tab.press_in(limit_field, "enter")
    expect party.limit_of(bo, id) == 23.50
    expect tab.has_text(css("form.limit"), "You won't pay more than $23.50")
    for (reader, shown) in [(copy ann, 1), (copy bo, 1), (copy cy, 0)] {
      expect reader.open_tab("/dinners/{id}").texts(css(".guests .limit"))
        == List.filled(shown, "Pays up to $23.50")
    }

    // She doesn't have to press Enter.
    tab.type(limit_field, "")
    tab.click("I'm done choosing")
    expect party.limit_of(bo, id) is none
  })
}

// Sets a first limit without the page's checks, and gives the reply's status.
fn post_limit(eater: TestClient, id: Str, number: Str) -> Int {
  body = `{"id":"` + id + `","change":{"was":null,"now":` + number + "}}"
  eater.post("/_calls/choices/set_limit", body).status()
}

test "a limit is in whole cents, from $1 to $100,000" with test_tabs {
  play(() => {
    Party { id, bo, .. } = party.of_three()
    tab = bo.open_tab("/dinners/{id}")
    for typed in ["0.99", "20.005", "100000.01"] {
      tab.type(limit_field, typed)
      tab.press_in(limit_field, "enter")
      expect tab.count(css(".field-error")) == 1
      expect post_limit(bo, id, typed) == 400
      expect party.limit_of(bo, id) is none
    }

    expect post_limit(bo, id, "20.01") == 200
    tab.reload()
    for (typed, cents) in [("1", 100), ("100000", 10_000_000)] {
      tab.type(limit_field, typed)
      tab.press_in(limit_field, "enter")
      expect party.limit_of(bo, id)?.units == cents
    }
  })
}

test "a screen that's behind can't undo her limit" {
  play(() => {
    Party { id, bo, .. } = party.of_three()
    party.set_limit(bo, id, 20)
    expect bo.send(Server.choices.set_limit(id, Edit<Limit?>.of(none, 50))) fails _
    expect party.limit_of(bo, id) == 20
  })
}
