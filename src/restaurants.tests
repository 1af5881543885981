import test_tabs { BrowserTab, css, open_tab }
import server/scenarios { wait }
import ./account { join_by_form, joined }
import ./main { play }

with scenarios

const lotus = Contact { name: "Lotus", phone: "" }

fn enter_dish(tab: BrowserTab, name: Str, price: Str, portions: Str, ingredients: Str = "") {
  tab.type("Dish", name)
  tab.type("Price ($)", price)
  tab.type("Portions in it", portions)
  tab.type("What's in it", ingredients)
  tab.click("Add dish")
}

fn empty_menu() -> BrowserTab {
  ann = joined("ann")
  ann.open_tab("/restaurants/{ann.send(Server.restaurants.add(lotus))}")
}

test "a newcomer adds a restaurant, which nobody else sees" with test_tabs {
  play(() => {
    tab = open_tab("/restaurants")
    join_by_form(tab, "ann")
    tab.type("Restaurant's name", "Lotus")
    tab.click("Add restaurant")
    expect tab.texts(css("h1")) == ["Lotus"]

    bo = joined("bo")
    expect bo.send(Server.restaurants.list()).is_empty()
    expect bo.open_tab(tab.address()).is_visible("We can't find that restaurant.")
  })
}

test "a host enters, edits and removes a dish" with test_tabs {
  play(() => {
    tab = empty_menu()
    enter_dish(tab, "Pad thai", "14.5", "3", ingredients: "peanuts, egg,")
    expect tab.texts(css("td small")) == ["peanuts, egg"]
    expect tab.texts(css("td"))[1..3] == ["3", "$14.50"] and tab.value("Dish") == ""

    tab.click("Edit Pad thai")
    tab.type("Price ($)", "15")
    tab.type("What's in it", "lime,")
    tab.click("Save")
    expect tab.is_visible("$15.00") and tab.is_visible("peanuts, egg, lime")

    tab.click("Remove Pad thai")
    tab.click("Remove it")
    expect tab.is_visible("There are no dishes yet. Add the first one.")
  })
}

test "a last ingredient is saved even if no comma follows it" with test_tabs {
  play(() => {
    tab = empty_menu()
    enter_dish(tab, "Pad thai", "14", "3", ingredients: "egg, peanuts")
    enter_dish(tab, "Rice", "3", "2", ingredients: "rice")
    expect tab.texts(css("td small")) == ["egg, peanuts", "rice"]
  })
}

test "a dish isn't saved without an ingredient that was too long" with test_tabs {
  play(() => {
    tab = empty_menu()
    sauce = "house sauce made with roasted peanuts and sesame oil"
    enter_dish(tab, "Noodles", "9", "2", ingredients: "egg, {sauce},")
    expect tab.texts(css("td small")) == []
  })
}

test "a mistake in a dish is explained" with test_tabs {
  play(() => {
    tab = empty_menu()
    enter_dish(tab, "Rice", "0", "0")
    expect tab.is_visible("Enter a price from $0.01 to $1,000.")
    expect tab.is_visible("Enter from 1 to 50 portions.")
    enter_dish(tab, "Rice", "3", "2")
    enter_dish(tab, "RICE ", "4", "2")
    expect tab.is_visible("The menu already has a dish with that name.")
    tab.type("What's in it", "{"x".repeat(41)},")
    expect tab.has_text(css("body"), "Keep each ingredient to 40 characters.")
  })
}

test "a half-entered dish outlasts an edit of another, or a reload" with test_tabs {
  play(() => {
    tab = empty_menu()
    enter_dish(tab, "Rice", "3", "2", ingredients: "rice,")
    tab.type("Dish", "Noodles")
    tab.type("Price ($)", "9")
    tab.type("What's in it", "wheat, shrimp,")
    wait(2s)
    if each(true, false) {
      tab.click("Edit Rice")
      tab.click("Cancel")
    } else {
      tab.reload()
    }

    expect tab.value("Dish") == "Noodles"
    tab.type("Portions in it", "2")
    tab.click("Add dish")
    expect tab.texts(css("td small")) == ["rice", "wheat, shrimp"]
    tab.reload()
    expect tab.value("Dish") == ""
  })
}

test "a dish is added once, whatever the network does" with test_tabs {
  play(() => {
    tab = empty_menu()
    tab.set_network(each(:lost_request(1), :lost_reply(1)))
    enter_dish(tab, "Rice", "3", "2")
    wait(45s)
    expect tab.texts(css("td b")) == ["Rice"] and tab.value("Dish") == ""
  })
}

test "a host renames a restaurant, and deletes it" with test_tabs {
  play(() => {
    tab = empty_menu()
    tab.click("Edit details")
    tab.type("Restaurant's name", "Blue Lotus")
    tab.click("Save")
    expect tab.texts(css("h1")) == ["Blue Lotus"]
    tab.click("Delete")
    tab.click("Delete it")
    expect tab.is_visible("You haven't entered a restaurant yet.")
  })
}

test "a menu stops at 100 dishes" {
  play(() => {
    ann = joined("ann")
    id = ann.send(Server.restaurants.add(lotus))
    for number in 1..=101 {
      name = menu.Name.of("No. {number}") else never
      adding = Server.restaurants.add_dish(id, DishDetails { name, price: 5, portions: 1 })
      if number <= 100 {
        ann.send(adding)
      } else {
        expect ann.send(adding) fails e and e.message == "A menu can have up to 100 dishes."
      }
    }
  })
}

test "the sample menu is listed like any other" with test_tabs {
  play(() => {
    tab = joined("ann").open_tab("/restaurants")
    tab.click("Add a sample menu")
    expect tab.texts(css(".tiles p")) == ["9 dishes"]
    tab.click("Golden Lotus (sample)")
    expect tab.count(css("td b")) == 9
  })
}
