import test_tabs { css }
import server/scenarios { wait }
import ./account { joined }
import ./dinners
import ./main { play }
import ./menu { Contact }
import ./party { open_dinner, terms_with }
import ./restaurants

with scenarios

test "a host opens a dinner, but not for a day that has passed" with test_tabs {
  play(() => {
    tab = joined("ann").open_tab("/")
    tab.click("Host a dinner")
    tab.click("Use a sample menu")
    tab.type("Occasion", "Book club")
    tab.type("Budget in all ($)", "80.5")
    tab.type("Day", "2027-02-27")
    tab.click("Open the dinner")
    expect tab.is_visible("That day has already passed.")

    tab.type("Day", "2027-03-02")
    tab.click("Open the dinner")
    expect tab.is_visible("Golden Lotus (sample) · Mar 2, 2027 · $80.50 budget")
    tab.click("Dinners")
    expect tab.texts(css(".tiles h2")) == ["Book club"]
    expect tab.is_visible("You're hosting · 1 eating")
  })
}

test "a host can change the budget, even after the dinner's day" with test_tabs {
  play(() => {
    ann = joined("ann")
    id = open_dinner(ann)
    wait(144h)
    tab = ann.open_tab("/dinners/{id}")
    tab.click("Edit dinner")
    tab.type("Budget in all ($)", "75")
    tab.click("Save")
    expect tab.is_visible("Lotus · Mar 5, 2027 · $75.00 budget")
  })
}

test "a host who isn't eating still sees the dinner, and a stranger doesn't" {
  play(() => {
    (ann, bo) = (joined("ann"), joined("bo"))
    id = open_dinner(ann, appetite: none)
    expect ann.send(Server.dinners.list()).map(it => it.head_count) == [0]
    expect bo.send(Server.dinners.list()).is_empty()
    expect bo.send(Server.dinners.one(id)) fails e and e.kind is :not_found
  })
}

test "a dinner needs a menu with a dish on it" {
  play(() => {
    ann = joined("ann")
    bare = ann.send(Server.restaurants.add(Contact { name: "Bare", phone: "" }))
    expect ann.send(Server.hosting.open(bare, terms_with(60), 2)) fails e
      and e.message == "Add a dish to that restaurant's menu first."
  })
}
