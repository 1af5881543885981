// What people see as the budget and their limits change the order.
import calls { Edit }
import test_tabs { BrowserTab, css }
import server/scenarios { TestClient, kill, start, wait }
import ./account { joined }
import ./choices
import ./diner { Limit }
import ./dinners
import ./finalizing
import ./hosting
import ./main { play }
import ./menu { DishDetails, Price }
import ./party {
  Party, accept, avoid, limit_of, reopen, revision, seated, set_budget, set_limit, sit_down,
}
import ./seats

with scenarios

const seafood: List<DishDetails> = [
  DishDetails { name: "Snapper", price: 38, portions: 4 },
  DishDetails { name: "Curry", price: 15, portions: 3 },
  DishDetails { name: "Rolls", price: 8, portions: 2 },
]

// Bo and Cy each want 4 portions, and Bo accepts everything.
fn seafood_party(cy_accepts: [Str] = ["Snapper", "Curry", "Rolls"]) -> Party {
  group = party.plain(seafood, bo_wants: 4, cy_wants: 4)
  accept(group.bo, group.id, ["Snapper", "Curry", "Rolls"])
  accept(group.cy, group.id, cy_accepts)
  group
}

// The order's kind and its dishes, and then what each diner eats and owes.
fn summary(reader: TestClient, id: Str) -> List<Text> {
  shown = reader.send(Server.dinners.one(id))
  dishes = shown.order.dishes.map(dish => "{dish.quantity} {dish.name}").join(", ")
  var lines: List<Text> = ["{shown.origin?.kind.name else "final"}: {dishes}"]
  for share in shown.order.shares { lines.push("{share.eats} ${share.total}") }
  lines
}

fn passed_up(reader: TestClient, id: Str) -> List<Text> {
  reader.send(Server.dinners.one(id)).origin?.passed_up else panic("the order is final")
}

fn obstacles_on(reader: TestClient, id: Str) -> List<Text> {
  reader.open_tab("/dinners/{id}").texts(css(".obstacles p"))
}

fn kind_on(tab: BrowserTab) -> List<Text> { tab.texts(css(".kind b, .kind small")) }

const two_snappers: List<Text> = ["usual: 2 Snapper", "Snapper (4) $38.00", "Snapper (4) $38.00"]

const rolls_for_bo: List<Text> = [
  "trimmed: 1 Snapper, 2 Rolls",
  "Rolls (4) $16.00",
  "Snapper (4) $38.00",
]

const only_rolls: List<Text> = ["trimmed: 4 Rolls", "Rolls (4) $16.00", "Rolls (4) $16.00"]

const closest =
  "No order that was tried fits the budget and any limits, and this one comes closest."

test "a falling budget trims the order, and raising it brings the usual one back" with test_tabs {
  play(() => {
    Party { id, ann, bo, cy } = seafood_party()
    plate = bo.send(Server.choices.mine(id))
    set_budget(ann, id, 76)
    expect summary(ann, id) == two_snappers
    expect kind_on(cy.open_tab("/dinners/{id}"))
      == ["The usual order", "It fits the budget and any limits, so nothing had to be trimmed."]

    set_budget(ann, id, 75.99)
    expect summary(ann, id)
      == ["trimmed: 2 Curry, 1 Rolls", "Curry (3), Rolls (1) $19.00", "Curry (3), Rolls (1) $19.00"]
    for eater in [copy bo, copy cy] {
      expect eater.open_tab("/dinners/{id}").texts(css(".passed-up"))
        == ["Passed up for you, to save money: Snapper. Your answers haven't changed."]
    }

    host = ann.open_tab("/dinners/{id}")
    expect host.count(css(".passed-up")) == 0
      and kind_on(host) == [
        "A trimmed order",
        "The usual order was over the budget or a limit, so some pricier dishes were passed up.",
      ]

    host.click("How this order was built")
    expect host.texts(css(".method"))[0].contains("were passed up first")
    expect host.texts(css(".steps li"))
      == ["Curry filled 3 portions", "Curry filled 3 portions", "Rolls filled 2 portions"]

    set_budget(ann, id, 37.99)
    expect summary(ann, id) == only_rolls and bo.send(Server.choices.mine(id)) == plate
    set_budget(ann, id, 76)
    expect summary(ann, id) == two_snappers and passed_up(bo, id).is_empty()
  })
}

test "her limit trims her own dishes, and nobody else sees which" {
  play(() => {
    Party { id, ann, bo, cy } = seafood_party()
    set_limit(bo, id, 38)
    expect summary(cy, id) == two_snappers
    set_limit(bo, id, 23)
    expect summary(cy, id) == [
      "trimmed: 1 Snapper, 1 Curry, 1 Rolls",
      "Curry (3), Rolls (1) $23.00",
      "Snapper (4) $38.00",
    ]

    set_limit(bo, id, 22.99)
    expect summary(cy, id) == rolls_for_bo and passed_up(bo, id) == ["Snapper", "Curry"]
    expect passed_up(cy, id).is_empty() and passed_up(ann, id).is_empty()
    expect ann.post_call(Server.dinners.one(id)).contains("22.99")
    expect not cy.post_call(Server.dinners.one(id)).contains("22.99")
    expect not cy.post_call(Server.choices.mine(id)).contains("22.99")
    set_limit(bo, id, none)
    expect summary(cy, id) == two_snappers
  })
}

test "someone with one dish keeps it, even if that's over the budget" with test_tabs {
  play(() => {
    Party { id, ann, .. } = seafood_party(cy_accepts: ["Snapper"])
    set_budget(ann, id, 60)
    expect summary(ann, id) == rolls_for_bo
    set_budget(ann, id, 50)
    expect summary(ann, id) == rolls_for_bo
    expect kind_on(ann.open_tab("/dinners/{id}")) == ["A trimmed order", closest]
    expect party.finalize(ann, id) fails e and e.message == "The order is $4.00 over the budget."
    set_budget(ann, id, 54)
    party.finalize(ann, id)
    expect kind_on(ann.open_tab("/dinners/{id}")).is_empty()
  })
}

test "when nothing keeps her limit, each is told only what they may know" with test_tabs {
  play(() => {
    Party { id, ann, bo, cy } = seafood_party()
    set_limit(bo, id, 15.99)
    expect summary(cy, id) == only_rolls
    expect obstacles_on(bo, id)
      == ["You're $0.01 over your limit. Accepting cheaper dishes may help."]
    expect obstacles_on(ann, id) == ["bo is $0.01 over their limit."]
    expect obstacles_on(cy, id) == ["Someone's share is over a limit."]
    expect ann.open_tab("/dinners/{id}").is_disabled("Finalize the order")
    expect party.finalize(ann, id) fails e and e.kind is :invalid

    set_limit(bo, id, 16)
    expect summary(cy, id) == rolls_for_bo
    party.finalize(ann, id)
  })
}

test "a limit is hers alone to set, holds while the order is final, and goes with her seat" {
  play(() => {
    Party { id, ann, bo, .. } = seafood_party()
    expect ann.send(Server.choices.set_limit(id, Edit<Limit?>.of(none, 5))) fails e
      and e.kind is :forbidden

    stale = revision(ann, id)
    set_limit(bo, id, 100)
    expect summary(ann, id) == two_snappers
    expect ann.send(Server.finalizing.finalize(id, stale)) fails e
      and e.message.starts_with("Someone has just made a change")

    set_limit(bo, id, 23)
    party.finalize(ann, id)
    expect bo.send(Server.dinners.one(id)).order.total == 61
    expect set_limit(bo, id, 20) fails e and e.kind is :forbidden

    kill()
    start([])
    reopen(ann, id)
    expect limit_of(bo, id) == 23
    bo.send(Server.seats.leave(id))
    sit_down(ann, id, bo, appetite: 4)
    expect limit_of(bo, id) is none
  })
}

test "a tray that can't be trimmed gives way to the best-value order" with test_tabs {
  play(() => {
    ann = joined("ann")
    corner = party.add_restaurant(ann, [
      DishDetails { name: "Tray", price: 60, portions: 20 },
      DishDetails { name: "Rice", price: 11.50, portions: 3 },
    ])

    id = ann.send(Server.hosting.open(corner, party.terms_with(60), none))
    bo = seated(ann, id, "bo", appetite: 5)
    accept(bo, id, ["Tray", "Rice"])
    expect summary(bo, id) == ["best_value: 2 Rice", "Rice (5) $29.30"]
      and passed_up(bo, id).is_empty()

    host = ann.open_tab("/dinners/{id}")
    expect kind_on(host)[0] == "The best-value order"
    host.click("How this order was built")
    expect host.texts(css(".method"))[0].contains("costs least for each unmet portion")
    expect host.texts(css(".steps li")) == ["Rice filled 3 portions", "Rice filled 2 portions"]

    set_budget(ann, id, 200)
    expect summary(bo, id) == ["usual: 1 Tray", "Tray (5) $70.00"]
    set_limit(bo, id, 29.30)
    expect summary(bo, id) == ["best_value: 2 Rice", "Rice (5) $29.30"]
  })
}

test "if nothing fits, keeping a limit counts for more than a lower total" with test_tabs {
  play(() => {
    dishes = [
      DishDetails { name: "Pie", price: 12, portions: 4 },
      DishDetails { name: "Roll", price: 1, portions: 1 },
    ]

    Party { id, ann, bo, cy } = party.plain(dishes, bo_wants: 1, cy_wants: 7)
    set_budget(ann, id, 15)
    accept(bo, id, ["Pie"])
    accept(cy, id, ["Pie", "Roll"])
    expect summary(ann, id) == ["trimmed: 1 Pie, 7 Roll", "Pie (1) $12.00", "Roll (7) $7.00"]

    set_limit(bo, id, 5)
    expect summary(ann, id) == ["usual: 2 Pie", "Pie (1) $3.00", "Pie (7) $21.00"]
    expect obstacles_on(ann, id) == ["The order is $9.00 over the budget."]
    expect kind_on(cy.open_tab("/dinners/{id}")) == ["The usual order", closest]
    expect passed_up(cy, id).is_empty()
  })
}

// Dn has n portions and costs n × n dollars.
test "the tenth trimmed order can be used, and there's no eleventh" {
  play(() => {
    dishes = List
      .filled_by(13, at => at + 1)
      .map(n => DishDetails { name: "D{n}", price: Price.units(100 * n * n), portions: n })
    Party { id, ann, bo, cy } = party.plain(dishes, bo_wants: 10, cy_wants: 10)
    for eater in [bo, cy] { accept(eater, id, dishes.map(dish => dish.name[..])) }

    set_budget(ann, id, 58)
    expect summary(ann, id)[0] == "trimmed: 1 D2, 6 D3"
    set_budget(ann, id, 57.99)
    expect summary(ann, id) == ["best_value: 20 D1", "D1 (10) $10.00", "D1 (10) $10.00"]
  })
}

test "someone who has accepted nothing leaves the search alone, and still stops finalizing" {
  play(() => {
    Party { id, ann, bo, .. } = seafood_party()
    set_limit(seated(ann, id, "di"), id, 1)
    set_limit(bo, id, 16)
    expect summary(ann, id)[..3] == rolls_for_bo
    expect ann.send(Server.dinners.one(id)).obstacles == ["di still needs to accept a dish."]
  })
}

test "a cheaper dish that's left out or ruled out is no reason to pass one up" {
  play(() => {
    dishes = [
      DishDetails { name: "Snapper", price: 38, portions: 4 },
      DishDetails { name: "Rolls", price: 8, portions: 2, ingredients: ["wheat"] },
    ]

    Party { id, ann, bo, .. } = party.plain(dishes, bo_wants: 4)
    accept(bo, id, ["Snapper", "Rolls"])
    set_limit(bo, id, 20)
    if each(true, false) {
      ann.send(Server.hosting.set_left_out(id, party.dish_named(bo, id, "Rolls").id, true))
    } else {
      avoid(bo, id, ["wheat"])
    }

    expect summary(bo, id) == ["usual: 1 Snapper", "Snapper (4) $38.00"]
      and passed_up(bo, id).is_empty()
  })
}
