import calls { Seen }
import test_tabs { css }
import server/scenarios { TestClient, becomes_true, wait }
import ./account { joined }
import ./choices
import ./dinners
import ./finalizing
import ./main { play }
import ./menu { Contact, DishDetails }
import ./party {
  Party, accept, avoid, dish_named, edit_dish, menu_of, open_dinner, plate_of, refuse, reopen,
  revision, seated, terms_with,
}
import ./restaurants { Menu }

with scenarios

test "a host opens a dinner, but not for a day that has passed" with test_tabs {
  play(() => {
    tab = joined("ann").open_tab("/")
    tab.click("Host a dinner")
    tab.click("Use a sample menu")
    tab.type("Occasion", "Book club")
    tab.type("Total budget ($)", "80.5")
    tab.type("Day", "2027-02-27")
    tab.click("Open the dinner")
    expect tab.is_visible("That day has already passed.")

    tab.type("Day", "2027-03-02")
    tab.click("Open the dinner")
    expect tab.is_visible("Golden Lotus (sample) · Mar 2, 2027 · $80.50 budget")
    tab.click("Dinners")
    expect tab.texts(css(".tiles h2")) == ["Book club"]
    expect tab.is_visible("You're hosting · 1 eating")
  })
}

test "a dinner that's opened from a menu uses that one, and asks for friends" with test_tabs {
  play(() => {
    ann = joined("ann")
    _ = ann.send(Server.restaurants.add_sample())
    tab = ann.open_tab("/restaurants/{party.add_lotus(ann)}")
    tab.click("Host a dinner")
    tab.type("Occasion", "Book club")
    tab.type("Total budget ($)", "80")
    tab.type("Your appetite", "I'm not eating")
    tab.click("Open the dinner")
    expect tab.is_visible("Lotus · Mar 1, 2027 · $80.00 budget")
      and tab.is_visible("Invite your friends")

    tab.click("Take a seat yourself")
    tab.click("Take a seat")
    expect tab.texts(css(".guests b")) == ["ann (you)"]
  })
}

test "a host can change the budget, even after the dinner's day" with test_tabs {
  play(() => {
    ann = joined("ann")
    id = open_dinner(ann)
    wait(144h)
    tab = ann.open_tab("/dinners/{id}")
    tab.click("Edit dinner")
    tab.type("Total budget ($)", "75")
    tab.click("Save")
    expect tab.is_visible("Lotus · Mar 5, 2027 · $75.00 budget")
  })
}

test "a host who isn't eating still sees the dinner, and a stranger doesn't" {
  play(() => {
    (ann, bo) = (joined("ann"), joined("bo"))
    id = open_dinner(ann, appetite: none)
    expect ann.send(Server.dinners.list()).map(it => it.head_count) == [0]
    expect bo.send(Server.dinners.list()).is_empty()
    expect bo.send(Server.dinners.one(id)) fails e and e.kind is :not_found
  })
}

test "a dinner needs a menu with a dish on it" {
  play(() => {
    ann = joined("ann")
    bare = ann.send(Server.restaurants.add(Contact { name: "Bare", phone: "" }))
    expect ann.send(Server.hosting.open(bare, terms_with(60), 2)) fails e
      and e.message == "Add a dish to that restaurant's menu first."
  })
}

test "only the host can cancel a dinner, and then it's gone for everyone" with test_tabs {
  play(() => {
    Party { id, ann, bo, .. } = party.of_three()
    expect bo.send(Server.hosting.cancel(id)) fails e and e.kind is :forbidden
    (host, friend) = (ann.open_tab("/dinners/{id}"), bo.open_tab("/dinners/{id}"))
    host.click("Cancel dinner")
    host.click("Cancel it")
    expect host.is_visible("Nothing is on the table yet")
    expect becomes_true(3s, () => friend.has_text(css("body"), "That dinner has been canceled"))
  })
}

// ## A menu that changes under a dinner

test "a dish that's edited has to be accepted again, and not from an old screen" {
  play(() => {
    Party { id, ann, .. } = party.of_three()
    as_it_was = Seen.of(dish_named(ann, id, "Rice"))
    edit_dish(ann, "Rice", it => { it.ingredients = ["rice", "shrimp"] })
    shown = ann.send(Server.dinners.one(id))
    expect shown.order.dishes.map(dish => dish.name) == ["Pad thai", "Satay"]
    expect shown.obstacles == ["ann still needs to accept a dish."]

    expect ann.send(Server.choices.answer(id, as_it_was, :accepted)) fails e
      and e.message == "The host has just changed that dish. Have another look."
    accept(ann, id, ["Rice"])
    party.finalize(ann, id)
  })
}

test "an edit reaches each open dinner, makes its screens stale, and keeps the other answers" {
  play(() => {
    Party { id, ann, .. } = party.of_three()
    second = ann.send(Server.hosting.open(menu_of(ann).id, terms_with(60), 2))
    refuse(ann, second, "Rice")
    accept(ann, second, ["Curry"])
    seen = revision(ann, second)
    edit_dish(ann, "Rice", it => { it.ingredients = ["rice", "shrimp"] })
    for dinner_id in [copy id, copy second] {
      expect dish_named(ann, dinner_id, "Rice").ingredients == ["rice", "shrimp"]
    }

    plate = plate_of(ann, second)
    expect plate.choices.map(choice => choice.answer)
      == [none, some(:accepted), some(:refused), none]
    expect ann.send(Server.finalizing.finalize(second, seen)) fails e
      and e.message.contains("Someone has just made a change.")
  })
}

test "a dish that's removed leaves the order" {
  play(() => {
    Party { id, ann, .. } = party.of_three()
    party.remove_dish(ann, "Satay")
    shown = ann.send(Server.dinners.one(id))

    // Cy's other dish is the curry, and a second rice is the cheaper way to give Bo his third
    // portion.
    expect shown.order.dishes.map(dish => "{dish.quantity} {dish.name}") == ["1 Curry", "2 Rice"]
  })
}

test "a final order ignores the menu's changes until it's reopened" {
  play(() => {
    Party { id, ann, .. } = party.of_three()
    party.finalize(ann, id)
    edit_dish(ann, "Rice", it => { it.ingredients = ["rice", "shrimp"] })
    expect ann.send(Server.dinners.one(id)).order.total == 36.45
    reopen(ann, id)
    expect ann.send(Server.dinners.one(id)).obstacles == ["ann still needs to accept a dish."]
  })
}

test "a restaurant can't be deleted under an open dinner, and a final one outlasts it" {
  play(() => {
    Party { id, ann, .. } = party.of_three()
    deleting = Server.restaurants.delete(Seen.of(menu_of(ann)))
    expect ann.send(deleting) fails e and e.message.contains("An open dinner is using this menu.")
    party.finalize(ann, id)
    ann.send(deleting)
    reopen(ann, id)
    expect ann.send(Server.dinners.one(id)).order.total == 36.45
  })
}

test "a dinner that has outlasted its restaurant doesn't offer to edit the menu" with test_tabs {
  play(() => {
    Party { id, ann, .. } = party.of_three()
    expect ann.open_tab("/dinners/{id}").is_visible("Edit menu")
    party.finalize(ann, id)
    ann.send(Server.restaurants.delete(Seen.of(menu_of(ann))))
    reopen(ann, id)
    tab = ann.open_tab("/dinners/{id}")
    expect tab.is_visible("Edit dinner") and not tab.is_visible("Edit menu")
  })
}

// ## Leaving a dish out

test "the host leaves a dish out, and can bring it back" with test_tabs {
  play(() => {
    ann = joined("ann")
    id = open_dinner(ann, budget: 30, appetite: none)
    bo = seated(ann, id, "bo", appetite: 4)
    accept(bo, id, ["Pad thai", "Satay"])

    // Pad thai and a satay are $23 of food, where two satays would be $18.
    host = ann.open_tab("/dinners/{id}")
    expect host.is_visible("$29.30 of $30.00")
    host.click("Leave out Pad thai")
    expect host.is_visible("$23.80 of $30.00") and host.texts(css(".line h3")) == ["2 × Satay"]
    expect not bo.open_tab("/dinners/{id}").is_visible("Accept Pad thai")

    wait(1s)
    host.click("Bring back Pad thai")
    expect host.is_visible("$29.30 of $30.00")
    wait(1s)
    host.click("Leave out Satay")
    expect host.texts(css(".line h3")) == ["2 × Pad thai"]
  })
}

test "only the host can leave a dish out" {
  play(() => {
    Party { id, bo, .. } = party.of_three()
    leaving_out = Server.hosting.set_left_out(id, dish_named(bo, id, "Rice").id, true)
    expect bo.send(leaving_out) fails e and e.kind is :forbidden
  })
}

test "having accepted dishes that are now left out doesn't change the order" {
  play(() => {
    ann = joined("ann")
    bakery = party.add_restaurant(ann, [
      DishDetails { name: "Pie", price: 20, portions: 3 },
      DishDetails { name: "Roll", price: 2, portions: 2 },
      DishDetails { name: "Bun", price: 1, portions: 1 },
      DishDetails { name: "Tart", price: 1, portions: 1 },
    ])

    id = ann.send(Server.hosting.open(bakery, party.no_fees(60), 2))
    bo = seated(ann, id, "bo", appetite: 3)
    accept(ann, id, ["Pie", "Roll"])
    accept(bo, id, ["Pie", "Bun", "Tart"])
    for name in ["Bun", "Tart"] {
      ann.send(Server.hosting.set_left_out(id, dish_named(ann, id, name).id, true))
    }

    expect ann.send(Server.dinners.one(id)).order.total == 22
  })
}
