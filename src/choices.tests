import test_tabs { BrowserTab, css }
import server/scenarios { becomes_true, wait }
import ./account { joined }
import ./main { play }
import ./menu { DishDetails }
import ./party { Party, accept, dish_named, open_dinner }
import ./restaurants

with scenarios

test "a diner is offered only the dishes that remain, and answers them" with test_tabs {
  play(() => {
    ann = joined("ann")
    tab = ann.open_tab("/dinners/{open_dinner(ann)}")
    tab.type("Your appetite", "4 portions")
    tab.type("Ingredients you avoid", "peanuts,")
    tab.click("Accept Rice")
    tab.click("Accept Curry")
    tab.click("Refuse Curry")

    tab.reload()
    expect tab.value("Your appetite") == "4"
    expect tab.texts(css(".price")) == ["$16.00 for 2 portions", "$11.50 for 4 portions"]
    expect tab.texts(css(".accepted h3")) == ["Rice"] and tab.texts(css(".refused h3")) == ["Curry"]
    expect tab.texts(css(".ruled-out p")) == ["Pad thai has peanuts", "Satay has Peanut sauce"]
  })
}

test "a diner is warned if what she avoids rules nothing out" with test_tabs {
  play(() => {
    ann = joined("ann")
    tab = ann.open_tab("/dinners/{open_dinner(ann)}")
    tab.type("Ingredients you avoid", "nuts, eggs,")
    expect tab.is_visible("No dish lists nuts by that name, so check the ingredients yourself.")
  })
}

// Ann avoids something that the soup lists by that very name, and the pie lists as `listed`.
fn plate_with_pie(avoided: Ingredient, listed: Ingredient) -> BrowserTab {
  ann = joined("ann")
  id = open_dinner(ann)
  lotus = ann.send(Server.restaurants.list())[0].id
  soup = DishDetails { name: "Soup", price: 5, portions: 1, ingredients: [avoided] }
  pie = DishDetails { ..soup, name: "Pie", ingredients: [listed] }
  for dish in [soup, pie] { ann.send(Server.restaurants.add_dish(lotus, dish)) }
  ann.send(Server.choices.change_avoids(id, [avoided], []))
  ann.open_tab("/dinners/{id}")
}

test "a diner who avoids milk is warned about buttermilk" with test_tabs {
  play(() => {
    expect plate_with_pie("milk", "buttermilk").texts(css(".dish .warning"))
      == ["Check buttermilk against what you avoid."]
  })
}

test "a dish is never offered in silence if one name is inside the other" with test_tabs {
  set_time_limit(5m)
  play(() => {
    (short, long) = each(
      ("soy", "soybeans"),
      ("Nuts", "walnut oil"),
      ("milk", "buttermilkpowder"),
      ("berries", "strawberry"),
      ("berry", "blueberries"),
      ("crab meat", "crabmeat"),
      ("peanuts", "peanut oil"),
      ("shrimp", "egg and shrimp"),
    )

    (avoided, listed) = each((short, long), (long, short))
    tab = plate_with_pie(avoided, listed)
    expect tab.is_visible("Check {listed} against what you avoid.") == tab.is_visible("Accept Pie")
  })
}

test "typing peanut and pressing Enter rules out the peanuts too" with test_tabs {
  play(() => {
    ann = joined("ann")
    tab = ann.open_tab("/dinners/{open_dinner(ann)}")
    tab.type("Ingredients you avoid", "peanut")
    tab.press("enter")
    expect tab.texts(css(".ruled-out p")) == ["Pad thai has peanuts", "Satay has Peanut sauce"]
  })
}

test "on a slow network, all that she types to avoid is kept until she removes it" with test_tabs {
  play(() => {
    ann = joined("ann")
    tab = ann.open_tab("/dinners/{open_dinner(ann)}")
    tab.set_network(:late_request(3s))
    tab.type("Ingredients you avoid", "peanuts,")
    tab.type("Ingredients you avoid", "egg")
    tab.press("enter")
    tab.set_network(:ok)
    expect becomes_true(20s, () => tab.is_visible("Avoids peanuts, egg"))

    wait(1s)
    tab.click(css(".chip + .chip .chip-remove"))
    expect tab.is_visible("Avoids peanuts") and tab.is_visible("Accept Rice")
  })
}

test "on a slow network, what she removes and types again is still avoided" with test_tabs {
  play(() => {
    ann = joined("ann")
    id = open_dinner(ann)
    ann.send(Server.choices.change_avoids(id, ["peanuts"], []))
    tab = ann.open_tab("/dinners/{id}")
    tab.set_network(:late_request(3s))
    tab.click("Remove: peanuts")
    tab.type("Ingredients you avoid", "peanuts,")
    tab.set_network(:ok)
    wait(30s)
    expect tab.is_visible("Avoids peanuts")
  })
}

test "avoiding an ingredient takes back an acceptance, and stops a new one" {
  play(() => {
    ann = joined("ann")
    id = open_dinner(ann)
    accept(ann, id, ["Pad thai", "Curry"])
    ann.send(Server.choices.change_avoids(id, ["eggs"], []))
    plate = ann.send(Server.choices.mine(id)) else never
    expect plate.choices.map(choice => choice.answer) == [none, some(:accepted), none, none]
    expect accept(ann, id, ["Rice"]) fails e and e.message == "Rice has egg, which you avoid."

    ann.send(Server.choices.change_avoids(id, [], ["eggs"]))
    expect (ann.send(Server.choices.mine(id)) else never).choices[0].answer is none
  })
}

test "two devices that each add something to avoid keep both" {
  play(() => {
    ann = joined("ann")
    id = open_dinner(ann)
    ann.send(Server.choices.change_avoids(id, ["egg", "rice"], []))
    ann.send(Server.choices.change_avoids(id, ["peanuts", "Egg"], ["rice"]))
    expect (ann.send(Server.choices.mine(id)) else never).avoids == ["egg", "peanuts"]
  })
}

test "only someone with a seat can choose" {
  play(() => {
    ann = joined("ann")
    choosing = Server.choices.set_appetite(open_dinner(ann, appetite: none), 3)
    expect ann.send(choosing) fails e and e.message == "Take a seat at the table first."
    expect joined("bo").send(choosing) fails e and e.kind is :not_found
  })
}

test "the host is told who hasn't finished choosing" with test_tabs {
  play(() => {
    Party { id, ann, bo, .. } = party.of_three()
    friend = bo.open_tab("/dinners/{id}")
    friend.click("I'm done choosing")
    expect friend.is_visible("Who eats what")

    host = ann.open_tab("/dinners/{id}")
    expect host.texts(css(".guests li")).map(row => row.contains("Done")) == [false, true, false]
    host.click("Finalize the order")
    expect host.is_visible("Still choosing: cy. Nobody can change their choices after this.")
  })
}

test "a diner who has accepted nothing isn't done" {
  play(() => {
    ann = joined("ann")
    expect ann.send(Server.choices.finish(open_dinner(ann))) fails e
      and e.message.contains("Accept at least one dish first")
  })
}
