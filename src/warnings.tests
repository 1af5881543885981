import calls { Edit, Seen }
import random
import test_tabs { BrowserTab, css }
import server/scenarios { TestClient, kill, start, wait }
import ../share/ingredient_limits { Ingredient, Ingredients }
import ./account { joined }
import ./choices
import ./dinners
import ./main { play }
import ./menu { DishDetails }
import ./order_view { OrderView }
import ./party {
  Party, accept, avoid, edit_dish, menu_of, plate_of, remove_dish, reopen, seated, sit_down,
}
import ./restaurants { Menu }

with scenarios

// Bo avoids peanuts and milk, and Cy nothing. The final order is one curry, which they share.
fn curry_night() -> Party {
  dishes = [
    DishDetails { name: "Curry", price: 12, portions: 4, ingredients: ["rice"] },
    DishDetails { name: "Soup", price: 5, portions: 1, ingredients: ["leek"] },
  ]

  Party { id, ann, bo, cy } = party.plain(dishes, cy_wants: 2)
  avoid(bo, id, ["peanuts", "milk"])
  for eater in [copy bo, copy cy] { accept(eater, id, ["Curry"]) }
  party.finalize(ann, id)
  Party { id, ann, bo, cy }
}

fn delete_restaurant(host: TestClient) {
  host.send(Server.restaurants.delete(Seen.of(menu_of(host))))
}

// Gives the tab a moment to catch up.
fn warnings_in(tab: BrowserTab) -> List<Text> {
  wait(1s)
  tab.texts(css(".unsafe b"))
}

fn all_sent_to(eater: TestClient, id: Str) -> List<Text> {
  [
    eater.post_call(Server.dinners.one(id)).body,
    eater.post_call(Server.choices.mine(id)).body,
    eater.post_call(Server.dinners.list()).body,
  ]
}

test "a diner and her host are told of peanuts, until they're taken off again" with test_tabs {
  play(() => {
    Party { id, ann, bo, cy } = curry_night()
    (host, friend) = (ann.open_tab("/dinners/{id}"), bo.open_tab("/dinners/{id}"))
    (sent_to_cy, final) = (all_sent_to(cy, id), bo.send(Server.dinners.one(id)).order)
    expect final.shares.map(share => share.total) == [6.00, 6.00]

    edit_dish(ann, "Curry", it => { it.ingredients = ["rice", "peanuts"] })
    sent_to_bo = all_sent_to(bo, id)
    edit_dish(ann, "Soup", it => { it.ingredients = ["leek", "peanuts"] })
    expect warnings_in(host) == ["bo is served Curry, but avoids its peanuts."]
    expect warnings_in(friend) == ["You're served Curry, but you avoid its peanuts."]
    expect all_sent_to(bo, id) == sent_to_bo and all_sent_to(cy, id) == sent_to_cy
    expect bo.send(Server.dinners.one(id)).order == final and friend.is_visible("Final")

    edit_dish(ann, "Curry", it => { it.ingredients = ["rice"] })
    expect warnings_in(host) == [] and warnings_in(friend) == []
  })
}

test "a diner and her host are told to check a lookalike that's added" with test_tabs {
  play(() => {
    Party { id, ann, bo, .. } = curry_night()
    edit_dish(ann, "Curry", it => { it.ingredients = ["rice", "buttermilk"] })
    expect warnings_in(ann.open_tab("/dinners/{id}"))
      == ["bo is served Curry. Check its buttermilk against what they avoid."]
    expect warnings_in(bo.open_tab("/dinners/{id}"))
      == ["You're served Curry. Check its buttermilk against what you avoid."]
  })
}

test "the host is told if a final order's dish turns out to have shrimp" with test_tabs {
  play(() => {
    Party { id, ann, bo, .. } = party.of_three()
    avoid(bo, id, ["shrimp"])
    party.finalize(ann, id)
    edit_dish(ann, "Rice", it => { it.ingredients = ["rice", "shrimp"] })
    warning = "bo is served Rice, but avoids its shrimp."
    expect ann.open_tab("/dinners/{id}").is_visible(warning)
  })
}

test "the host is warned just about those who are served the dish" with test_tabs {
  play(() => {
    Party { id, ann, bo, cy } = party.of_three()
    for eater in [bo, cy] { avoid(eater, id, ["Prawns"]) }
    party.finalize(ann, id)
    entry = menu_of(ann).entries[each(0..4)]
    (dish_id, was) = (entry.id, entry.details)
    edit_dish(ann, was.name, it => { it.ingredients = ["prawn paste"] })

    ordered = ann.send(Server.dinners.one(id)).order.dishes.filter(dish => dish.id == dish_id)
    at_risk = ordered.flat_map(dish => dish.servings).filter(serving => serving.name != "ann")
    expect ann.open_tab("/dinners/{id}").texts(css(".unsafe b"))
      == at_risk.map(it => "{it.name} is served {was.name}, but avoids its prawn paste.")
    expect cy.post_call(Server.dinners.one(id)).contains("prawn paste")
      == at_risk.any(it => it.name == "cy")
  })
}

test "a warning has the dish's name from the order, and nothing else that's new" with test_tabs {
  play(() => {
    Party { id, ann, bo, .. } = curry_night()
    korma = DishDetails { name: "Korma", price: 77, portions: 4, ingredients: ["saffron", "milk"] }
    edit_dish(ann, "Curry", it => { it = korma })
    expect warnings_in(bo.open_tab("/dinners/{id}"))
      == ["You're served Curry, but you avoid its milk."]
    expect not all_sent_to(bo, id)
      .any(reply => reply.contains("Korma") or reply.contains("saffron"))
  })
}

test "a lookalike that she accepted isn't new in another case, but is in another form" {
  bo = Diner { id: "bo", appetite: 1, avoids: ["milk"] }
  pie = Dish { id: "pie", name: "Pie", price: 9, portions: 2, ingredients: ["buttermilk"] }
  expect for_serving(0, bo, pie, ["flour", "Buttermilk"]) is none
  expect for_serving(0, bo, pie, ["buttermilk", "milkfat"])?.lookalikes == ["milkfat"]
}

test "warnings outlast their dish and a restart, until the dinner is reopened" with test_tabs {
  play(() => {
    Party { id, ann, bo, .. } = curry_night()
    edit_dish(ann, "Curry", it => { it.ingredients = ["rice", "buttermilk"] })
    remove_dish(ann, "Curry")
    if each(false, true) {
      kill()
      start([])
    }

    (host, friend) = (ann.open_tab("/dinners/{id}"), bo.open_tab("/dinners/{id}"))
    expect warnings_in(host)
      == ["bo is served Curry. Check its buttermilk against what they avoid."]
    expect warnings_in(friend)
      == ["You're served Curry. Check its buttermilk against what you avoid."]

    reopen(ann, id)
    expect warnings_in(host) == [] and warnings_in(friend) == []
    expect friend.texts(css(".dish h3")) == ["Soup"] and friend.count(css(".dish .warning")) == 0
  })
}

test "warnings outlast their restaurant, and reopening brings in its last menu" with test_tabs {
  play(() => {
    Party { id, ann, bo, cy } = curry_night()
    edit_dish(ann, "Curry", it => { it.ingredients = ["rice", "peanuts"] })
    corner = menu_of(ann).id
    delete_restaurant(ann)
    expect ann.send(Server.restaurants.list()).is_empty()
    expect ann.send(Server.restaurants.one(corner)) fails e and e.kind is :not_found
    (host, friend) = (ann.open_tab("/dinners/{id}"), bo.open_tab("/dinners/{id}"))
    expect warnings_in(host) == ["bo is served Curry, but avoids its peanuts."]
    expect warnings_in(friend) == ["You're served Curry, but you avoid its peanuts."]

    reopen(ann, id)
    expect warnings_in(host) == [] and warnings_in(friend) == []
    expect friend.texts(css(".ruled-out p")) == ["Curry has peanuts"]
    curry = plate_of(cy, id).choices[0]
    expect curry.dish.ingredients == ["rice", "peanuts"] and curry.answer is none
    expect party.finalize(ann, id) fails e and e.message == "bo still needs to accept a dish."
  })
}

// ## Drawn evenings

type Person = ann | bo | cy
type Course = curry | pie | soup | bread
type Stuff = rice | peanuts | milk | buttermilk | eggplant
type Risk = avoided | lookalike | harmless

// Ann avoids peanuts, Bo peanuts and milk, and Cy eggs.
table risk(person: Person, stuff: Stuff) -> Risk {
  :ann or :bo | :peanuts    => :avoided
  :bo         | :milk       => :avoided
  :bo         | :buttermilk => :lookalike
  :cy         | :eggplant   => :lookalike
  _           | _           => :harmless
}

type Recipe = List<Stuff>

fn names_of(recipe: [Stuff]) -> Ingredients {
  Ingredients(recipe.map(stuff => Ingredient(stuff.name)))
}

// What the screen of `reader` should say, given what each dish lists and listed when it was
// accepted.
fn due_to(reader: Person, shown: OrderView, accepted: [Recipe], listed: [Recipe]) -> List<Text> {
  var due = List<Text>()
  for dish in shown.dishes {
    at = Int(Course.from_name(dish.name) else never)
    for serving in dish.servings {
      eater = Person.from_name(serving.name) else never
      if reader != eater and reader != :ann { continue }
      (served, avoid, they) = if reader == eater {
        ("You're", "you avoid", "you")
      } else {
        ("{eater.name} is", "avoids", "they")
      }

      avoided = names_of(listed[at].filter(it => risk(eater, it) == :avoided)).join(" and ")
      alike = listed[at].filter(it => risk(eater, it) == :lookalike and not accepted[at].has(it))
      if avoided != "" {
        due.push("{served} served {dish.name}, but {avoid} its {avoided}.")
      }

      if not alike.is_empty() {
        check = "Check its {names_of(alike).join(" and ")} against what {they} avoid."
        due.push("{served} served {dish.name}. {check}")
      }
    }
  }

  due.sorted()
}

// A final dinner, with what each course listed when it was accepted, and each person's screen.
data Sitting { id: Text, accepted: List<Recipe>, tabs: List<BrowserTab> }

// The model of the restaurant. A course that's been removed keeps its last recipe in `listed`.
data Kitchen { listed: List<Recipe>, on_menu: List<Course>, is_deleted: Bool = false }

fn open_sitting(people: [TestClient], restaurant_id: Str, kitchen: Kitchen) -> Sitting {
  id = party.open_plain(people[0], restaurant_id)
  avoids: List<Ingredients> = [["peanuts"], ["peanuts", "milk"], ["eggs"]]
  for at, person in people {
    sit_down(people[0], id, person, appetite: if at == 1 { 2 } else { 1 })
    avoid(person, id, avoids[at])
  }

  choose_and_finalize(people, id)
  Sitting { id, accepted: kitchen.listed, tabs: people.map(it => it.open_tab("/dinners/{id}")) }
}

// Ann and Bo like the curry, and Bo and Cy the pie. Bread is the last resort, and nobody has soup.
fn choose_and_finalize(people: [TestClient], id: Str) {
  likes: List<List<Text>> = [["curry", "bread"], ["curry", "pie", "bread"], ["pie", "bread"]]
  for at, person in people {
    for choice in plate_of(person, id).choices {
      if likes[at].has(choice.dish.name) and choice.avoided.is_empty() {
        accept(person, id, [choice.dish.name])
      }
    }
  }

  party.finalize(people[0], id)
}

fn reorder(people: [TestClient], edit sitting: Sitting, kitchen: Kitchen) {
  reopen(people[0], sitting.id)
  offered = plate_of(people[0], sitting.id).choices
  expect offered.map(it => (Text(it.dish.name), it.dish.ingredients))
    == kitchen.on_menu.map(course => (Text(course.name), names_of(kitchen.listed[Int(course)])))
  choose_and_finalize(people, sitting.id)
  sitting.accepted = kitchen.listed
}

fn change_menu(host: TestClient, edit kitchen: Kitchen, edit rng: random.Rng) {
  course = Course.all[rng.below(3)]
  if kitchen.is_deleted or not kitchen.on_menu.has(course) { return }
  match rng.below(10) {
    0 => {
      delete_restaurant(host)
      kitchen.is_deleted = true
    }
    1 | 2 => {
      remove_dish(host, course.name)
      kitchen.on_menu.retain(other => other != course)
    }
    else => {
      var recipe = Recipe()
      for stuff in Stuff.all {
        if rng.below(3) == 0 { recipe.push(stuff) }
      }

      edit_dish(host, course.name, it => { it.ingredients = names_of(recipe) })
      kitchen.listed[Int(course)] = recipe
    }
  }
}

// Two dinners use one restaurant, so that reopening one mustn't cost the other its warnings.
test "each screen has just the warnings that are due to its reader" (seed: u64) with test_tabs {
  set_time_limit(5m)
  play(() => {
    people = Person.all.map(person => joined(person.name))
    var kitchen = Kitchen { listed: [[:rice], [:buttermilk], [:rice], []], on_menu: Course.all }
    corner = party.add_restaurant(people[0], Course.all.map(course => DishDetails {
      name: menu.Name(course.name),
      price: if course is :bread { 20 } else { 10 },
      portions: if course is :bread { 1 } else { 2 },
      ingredients: names_of(kitchen.listed[Int(course)]),
    }))

    var sittings = List.filled_by(2, _ => open_sitting(people, corner, kitchen))
    var rng = random.new(seed)
    for _ in 0..20 {
      if rng.below(6) == 0 {
        reorder(people, edit sittings[rng.below(2)], kitchen)
      } else {
        change_menu(people[0], edit kitchen, edit rng)
      }

      wait(1s)
      for sitting in sittings {
        final = people[0].send(Server.dinners.one(sitting.id)).order
        for reader in Person.all {
          expect sitting.tabs[Int(reader)].texts(css(".unsafe b")).sorted()
            == due_to(reader, final, sitting.accepted, kitchen.listed)
        }
      }
    }
  })
}
