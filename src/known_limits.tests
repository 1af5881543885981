// Checks what README.md lists under "Limits that could hurt a diner". If you mend one of these,
// change its test and take it off that list.
import test_tabs { css }
import time
import server/scenarios { wait }
import ../share/ingredient_limits { Ingredient }
import ./dinner { Terms }
import ./dinners
import ./hosting
import ./main { play }
import ./menu { DishDetails }
import ./party {
  Party, accept, avoid, choice_named, edit_dish, menu_of, order_of, plate_of, sit_down,
}
import ./restaurants
import ./seats

with scenarios

test "a dish's own name isn't looked at" {
  play(() => {
    noodles = DishDetails { name: "Peanut noodles", price: 9, portions: 2, ingredients: ["rice"] }
    Party { id, bo, .. } = party.plain([noodles])
    avoid(bo, id, ["peanuts", "gluten"])
    choice = choice_named(bo, id, "Peanut noodles")
    expect choice.avoided.is_empty() and choice.lookalikes.is_empty()
  })
}

test "a close name is missed, and she's only told so until some dish lists hers" {
  play(() => {
    (avoided, listed) = each<(Ingredient, Ingredient)>(
      ("shellfish", "shrimp"),
      ("chili", "chilli"),
      ("goat milk", "goat's milk"),
      ("sesame seeds", "sesame oil"),
      ("peanuts and shrimp", "peanut sauce"),
      ("えび", "エビ"),
    )

    Party { id, ann, bo, .. } = party.plain()
    edit_dish(ann, "Satay", it => { it.ingredients = [listed] })
    avoid(bo, id, [avoided])
    satay = choice_named(bo, id, "Satay")
    expect satay.avoided.is_empty() and satay.lookalikes.is_empty()
    expect plate_of(bo, id).unlisted == [avoided]
    edit_dish(ann, "Curry", it => { it.ingredients = [avoided] })
    expect plate_of(bo, id).unlisted.is_empty()
  })
}

test "a safe dish can be ruled out" {
  play(() => {
    (avoided, listed) =
      each<(Ingredient, Ingredient)>(("gluten", "gluten-free pasta"), ("cá", "cà chua"))
    Party { id, ann, bo, .. } = party.plain()
    edit_dish(ann, "Rice", it => { it.ingredients = [listed] })
    avoid(bo, id, [avoided])
    expect accept(bo, id, ["Rice"]) fails e and e.message == "Rice has {listed}, which you avoid."
  })
}

test "a dinner with a mistyped year becomes last time" {
  play(() => {
    Party { id, ann, bo, .. } = party.plain()
    corner = menu_of(ann).id
    terms = Terms { ..party.no_fees(200), day: time.Date.parse("2072-03-02") else never }
    mistyped = ann.send(Server.hosting.open(corner, terms, none))
    sit_down(ann, mistyped, bo)
    for dinner_id in [copy mistyped, copy id] {
      accept(bo, dinner_id, ["Rice"])
      party.finalize(ann, dinner_id)
    }

    next = party.open_plain(ann, corner)
    sit_down(ann, next, bo)
    expect plate_of(bo, next).last_time?.id == mistyped
  })
}

test "a final order shows no ingredients, and its warning isn't in her list" with test_tabs {
  play(() => {
    Party { id, ann, bo, .. } = party.plain()
    avoid(bo, id, ["shrimp"])
    accept(bo, id, ["Curry"])
    party.finalize(ann, id)
    expect not bo.open_tab("/dinners/{id}").screen().contains("chicken")

    list = bo.open_tab("/").screen()
    edit_dish(ann, "Curry", it => { it.ingredients = ["shrimp"] })
    expect bo.send(Server.dinners.one(id)).warnings.size == 1
    expect bo.open_tab("/").screen() == list
  })
}

test "a dish that's deleted and entered again warns nobody" {
  play(() => {
    Party { id, ann, bo, .. } = party.plain()
    avoid(bo, id, ["peanuts"])
    accept(bo, id, ["Rice"])
    party.finalize(ann, id)
    party.remove_dish(ann, "Rice")
    rice = DishDetails { name: "Rice", price: 8, portions: 2, ingredients: ["peanuts"] }
    ann.send(Server.restaurants.add_dish(menu_of(ann).id, rice))
    expect [ann, bo].all(person => person.send(Server.dinners.one(id)).warnings.is_empty())
  })
}

test "someone who is removed comes back by the link, avoiding nothing" {
  play(() => {
    Party { id, ann, bo, .. } = party.plain()
    avoid(bo, id, ["peanuts"])
    code = party.invite_code(ann, id)
    ann.send(Server.seats.remove(id, ann.send(Server.dinners.one(id)).seats[0].id))
    _ = bo.send(Server.seats.sit_down(code, 2))
    expect plate_of(bo, id).avoids.is_empty()
  })
}

test "the host isn't told of a name that she hasn't saved" with test_tabs {
  play(() => {
    Party { id, ann, bo, .. } = party.plain()
    accept(bo, id, ["Satay"])
    tab = bo.open_tab("/dinners/{id}")
    tab.click("I'm done choosing")
    tab.click("Your plate")
    name = "peanuts and anything cooked in peanut oil"
    tab.type("Ingredients you avoid", name)
    tab.press("enter")
    seat = ann.send(Server.dinners.one(id)).seats[0]
    expect seat.is_done and seat.avoids.is_empty()

    party.finalize(ann, id)
    wait(2s)
    expect order_of(ann, id) == "1 Satay for 10.00"
    expect tab.is_visible("“{name}” can't be saved. Keep each ingredient to 40 characters.")
    expect tab.is_visible("The order was made final without it, so check your food with ann.")
  })
}

test "Keep mine doesn't show the ingredient that it would drop" with test_tabs {
  play(() => {
    Party { ann, .. } = party.plain()
    laptop = ann.open_tab("/restaurants/{menu_of(ann).id}")
    laptop.click("Edit Rice")
    laptop.type("What's in it", "egg,")
    edit_dish(ann, "Rice", it => { it.ingredients = ["rice", "shrimp"] })
    wait(2s)
    laptop.click("Save")
    expect laptop.has_text(css("dialog"), "This changed while you were editing")
    expect not laptop.has_text(css("dialog"), "shrimp")
    laptop.click("Keep mine")
    laptop.click("Save")
    expect party.entry_named(ann, "Rice").details.ingredients == ["rice", "egg"]
  })
}

test "the search can miss an order that fits, which leaving a dish out then finds" {
  play(() => {
    dishes = [
      DishDetails { name: "Stew", price: 6, portions: 3 },
      DishDetails { name: "Buns", price: 5, portions: 2 },
    ]

    Party { id, ann, bo, .. } = party.plain(dishes, bo_wants: 4)
    party.set_budget(ann, id, 10)
    accept(bo, id, ["Stew", "Buns"])
    expect order_of(bo, id) == "1 Stew, 1 Buns for 11.00"
    expect party.finalize(ann, id) fails e and e.message == "The order is $1.00 over the budget."

    ann.send(Server.hosting.set_left_out(id, party.dish_named(bo, id, "Stew").id, true))
    party.finalize(ann, id)
    expect order_of(bo, id) == "2 Buns for 10.00"
  })
}
