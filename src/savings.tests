import test_tabs { css }
import server/scenarios { wait }
import ./account { joined }
import ./dinner { Terms }
import ./dinners
import ./hosting
import ./main { play }
import ./menu { Contact, DishDetails }
import ./party { Party, accept, dish_named, open_dinner, seated, terms_with }
import ./restaurants

with scenarios

test "the host is shown a dish to leave out, and can bring it back" with test_tabs {
  play(() => {
    ann = joined("ann")
    id = open_dinner(ann, budget: 25, appetite: none)
    bo = seated(ann, id, "bo", appetite: 4)
    accept(bo, id, ["Pad thai", "Satay"])

    // Pad thai and a satay are $23 of food, where two satays would be $18.
    host = ann.open_tab("/dinners/{id}")
    expect host.is_visible("$29.30 of $25.00")
    expect host.is_visible("Without Pad thai, it would come to $23.80.")
    host.click("Leave it out")
    expect host.is_visible("$23.80 of $25.00") and host.texts(css(".line h3")) == ["2 × Satay"]
    expect not bo.open_tab("/dinners/{id}").is_visible("Accept Pad thai")

    wait(1s)
    host.click("Bring back Pad thai")
    expect host.is_visible("$29.30 of $25.00")
    wait(1s)
    host.click("Leave out Satay")
    expect host.texts(css(".line h3")) == ["2 × Pad thai"]
  })
}

test "a saving that would leave someone hungry isn't suggested" {
  play(() => {
    Party { id, ann, .. } = party.of_three(budget: 30)
    expect ann.send(Server.dinners.one(id)).for_host is some(details) and details.saving is none
  })
}

test "only the host can leave a dish out" {
  play(() => {
    Party { id, bo, .. } = party.of_three()
    leaving_out = Server.hosting.set_left_out(id, dish_named(bo, id, "Rice").id, true)
    expect bo.send(leaving_out) fails e and e.kind is :forbidden
  })
}

test "having accepted dishes that are now left out doesn't change the order" {
  play(() => {
    ann = joined("ann")
    bakery = ann.send(Server.restaurants.add(Contact { name: "Bakery", phone: "" }))
    dishes = [
      DishDetails { name: "Pie", price: 20, portions: 3 },
      DishDetails { name: "Roll", price: 2, portions: 2 },
      DishDetails { name: "Bun", price: 1, portions: 1 },
      DishDetails { name: "Tart", price: 1, portions: 1 },
    ]
    for details in dishes { ann.send(Server.restaurants.add_dish(bakery, details)) }

    no_fees = Terms { ..terms_with(60), tax_and_tip: 0, delivery: 0 }
    id = ann.send(Server.hosting.open(bakery, no_fees, 2))
    bo = seated(ann, id, "bo", appetite: 3)
    accept(ann, id, ["Pie", "Roll"])
    accept(bo, id, ["Pie", "Bun", "Tart"])
    for name in ["Bun", "Tart"] {
      ann.send(Server.hosting.set_left_out(id, dish_named(ann, id, name).id, true))
    }

    expect ann.send(Server.dinners.one(id)).order.total == 22
  })
}
