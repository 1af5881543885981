import calls { Edit }
import test_tabs { BrowserTab, css }
import server/scenarios { TestClient, wait }
import ./account { joined }
import ./choices
import ./dinners
import ./main { play }
import ./menu { DishDetails, Ingredients }
import ./party { Party, accept, seated }
import ./restaurants { Menu }

with scenarios

// Bo avoids peanuts and milk, and Cy nothing. The final order is one curry, which they share.
fn curry_night() -> Party {
  ann = joined("ann")
  id = party.open_plain(ann, party.add_restaurant(ann, [
    DishDetails { name: "Curry", price: 12, portions: 4, ingredients: ["rice"] },
    DishDetails { name: "Soup", price: 5, portions: 1, ingredients: ["leek"] },
  ]))

  (bo, cy) = (seated(ann, id, "bo"), seated(ann, id, "cy"))
  bo.send(Server.choices.change_avoids(id, ["peanuts", "milk"], []))
  for eater in [copy bo, copy cy] { accept(eater, id, ["Curry"]) }
  party.finalize(ann, id)
  Party { id, ann, bo, cy }
}

fn menu_of(host: TestClient) -> Menu {
  host.send(Server.restaurants.one(host.send(Server.restaurants.list())[0].id))
}

fn correct(host: TestClient, name: Str, ingredients: Ingredients) {
  Menu { id, entries, .. } = menu_of(host)
  entry = entries.first_where(it => it.details.name == name) else panic("there's no such dish")
  correction = Edit.of(entry.details, DishDetails { ..entry.details, ingredients })
  _ = host.send(Server.restaurants.change_dish(id, entry.id, correction))
}

// Gives the tab a moment to catch up.
fn warnings_in(tab: BrowserTab) -> List<Text> {
  wait(1s)
  tab.texts(css(".unsafe b"))
}

fn all_sent_to(eater: TestClient, id: Str) -> List<Text> {
  [
    eater.post_call(Server.dinners.one(id)).body,
    eater.post_call(Server.choices.mine(id)).body,
    eater.post_call(Server.dinners.list()).body,
  ]
}

test "a diner and her host are told of peanuts, until they're taken off again" with test_tabs {
  play(() => {
    Party { id, ann, bo, cy } = curry_night()
    (host, friend) = (ann.open_tab("/dinners/{id}"), bo.open_tab("/dinners/{id}"))
    (sent_to_cy, final) = (all_sent_to(cy, id), bo.send(Server.dinners.one(id)).order)
    expect final.shares.map(share => share.total) == [6.00, 6.00]

    correct(ann, "Curry", ["rice", "peanuts"])
    sent_to_bo = all_sent_to(bo, id)
    correct(ann, "Soup", ["leek", "peanuts"])
    expect warnings_in(host) == ["bo is served Curry, but avoids its peanuts."]
    expect warnings_in(friend) == ["You're served Curry, but avoid its peanuts."]
    expect all_sent_to(bo, id) == sent_to_bo and all_sent_to(cy, id) == sent_to_cy
    expect bo.send(Server.dinners.one(id)).order == final and friend.is_visible("Final")

    correct(ann, "Curry", ["rice"])
    expect warnings_in(host) == [] and warnings_in(friend) == []
  })
}

test "a diner and her host are told to check a lookalike that's added" with test_tabs {
  play(() => {
    Party { id, ann, bo, .. } = curry_night()
    correct(ann, "Curry", ["rice", "buttermilk"])
    expect warnings_in(ann.open_tab("/dinners/{id}"))
      == ["bo is served Curry. Check its buttermilk against what they avoid."]
    expect warnings_in(bo.open_tab("/dinners/{id}"))
      == ["You're served Curry. Check its buttermilk against what you avoid."]
  })
}
