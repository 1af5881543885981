// These tests break each rule on purpose, since the mutations never do.
import server/private_rows { Private }
import server/saved_state
import ../share/money { Money }
import ./diner { Answer }
import ./menu { Contact, Dish, Restaurant }
import ./order { Order }
import ./party { terms_with }
import ./promises
import ./state { State }

// Ann is the host, and Bo and Cy are eating.
fn open_dinner() -> Dinner {
  answers = Map.of(["rice"], id => (Text(id), Answer.accepted))
  Dinner {
    host_id: "ann",
    invite_code: "code",
    terms: terms_with(60),
    restaurant_id: "lotus",
    contact: Contact { name: "Lotus", phone: "" },
    menu: [Dish { id: "rice", name: "Rice", price: 10, portions: 4, ingredients: ["egg"] }],
    diners: [Diner { id: "bo", appetite: 1, answers }, Diner { id: "cy", appetite: 3, answers }],
  }
}

// Gives the name of the rule that stops `user_id` from making this change, or "" if none does.
fn broken_by(user_id: Str, was: Dinner?, change: fn(edit State)) -> Text {
  var before = State {}
  if was is some(saved) {
    lotus = Restaurant { contact: saved.contact, dishes: saved.menu }
    before.restaurants.insert("lotus", Private("ann", lotus))
    before.save_dinner("1", saved)
  }

  broken_from(before, user_id, change)
}

fn broken_from(before: State, user_id: Str, change: fn(edit State)) -> Text {
  var after = copy before, tx = saved_state.fake_tx(user_id, Moment.epoch())
  change(edit after)
  saved_state.run_rules(before, after, edit tx)
  if tx.broken_rule is some(rule) { "{rule.text()}" } else { "" }
}

fn broken_by_edit(user_id: Str, was: Dinner, change: fn(edit Dinner)) -> Text {
  var now = Dinner { ..was, revision: 1 }  // That's how it is once it has been saved.
  change(edit now)
  broken_by(user_id, was, db => db.save_dinner("1", now))
}

test "only its host arranges a dinner" {
  (rule, open) = ("only its host arranges a dinner", open_dinner())
  expect broken_by_edit("ann", open, it => { it.terms.budget = 99 }) == ""
  expect broken_by_edit("bo", open, it => { it.terms.budget = 99 }) == rule
  expect broken_by_edit(each("ann", "bo"), open, it => { it.host_id = "bo" }) == rule
  expect broken_by("bo", open, db => db.dinners.remove("1")) == rule
  expect broken_by("bo", none, db => db.save_dinner("1", open)) == rule
}

test "nobody chooses for someone else" {
  (rule, open) = ("nobody chooses for someone else", open_dinner())
  expect broken_by_edit("bo", open, it => { it.diners[0].appetite = 5 }) == ""
  expect broken_by_edit("ann", open, it => it.diners.clear()) == ""
  expect broken_by_edit("cy", open, it => it.diners.clear()) == rule

  meddler = each("ann", "cy")
  expect broken_by_edit(meddler, open, it => { it.diners[0].avoids = ["egg"] }) == rule
  expect broken_by_edit(meddler, open, it => { it.diners[0].answers["pie"] = :accepted }) == rule
  expect broken_by_edit(meddler, open, it => { it.diners[0].appetite = 5 }) == rule
  expect broken_by_edit(meddler, open, it => { it.diners[0].limit = 5 }) == rule
  expect broken_by_edit(meddler, open, it => it.diners.push(Diner { id: "di", appetite: 1 }))
    == rule
}

test "every change to a dinner makes older screens stale" {
  expect broken_by_edit("bo", open_dinner(), it => {
    it.diners[0].appetite = 5
    it.revision -= 1
  }) == "every change to a dinner makes older screens stale"
}

test "a final dinner doesn't change" {
  (rule, proposed) = ("a final dinner doesn't change", open_dinner().proposal().order)
  final = Dinner { ..open_dinner(), final_order: proposed }
  expect broken_by_edit("ann", final, it => { it.final_order = none }) == ""
  expect broken_by_edit("ann", final, it => { it.terms.budget = 1 }) == rule
  expect broken_by_edit("bo", final, it => { it.diners[0].appetite = 5 }) == rule
  expect broken_by_edit("ann", final, it => { it.final_order = Order { ..proposed, lines: [] } })
    == rule
  expect broken_by("ann", final, db => db.dinners.remove("1")) == rule
}

test "a changed dish has to be accepted again" {
  (rule, open) = ("a changed dish has to be accepted again", open_dinner())
  rice = open.menu[0]
  changed = each(
    Dish { ..rice, name: "Fried rice" },
    Dish { ..rice, price: 11 },
    Dish { ..rice, portions: 3 },
    Dish { ..rice, ingredients: ["egg", "shrimp"] },
  )

  expect broken_by_edit("ann", open, it => { it.menu[0] = changed }) == rule
  lotus = Restaurant { contact: open.contact, dishes: [changed] }
  expect broken_by_edit("ann", open, it => it.follow(lotus)) == ""
}

test "a dinner with a payment isn't reopened, even by a change that unticks it" {
  rule = "a dinner with a payment isn't reopened"
  paid = Dinner { ..open_dinner(), final_order: open_dinner().proposal().order, paid: ["bo"] }
  expect broken_by_edit("ann", paid, it => it.paid.clear()) == ""
  expect broken_by_edit("ann", paid, it => { it.final_order = none }) == rule
  expect broken_by_edit("ann", paid, it => {
    it.final_order = none
    it.paid.clear()
  }) == rule
}

test "nobody has two seats" {
  (rule, open, ann) = ("nobody has two seats", open_dinner(), Diner { id: "ann", appetite: 1 })
  expect broken_by_edit("ann", open, it => it.diners.push(ann)) == ""
  expect broken_by_edit("bo", open, it => it.diners.push(Diner { id: "bo", appetite: 2 })) == rule
  expect broken_by("ann", none, db => db.save_dinner("1", Dinner { ..open, diners: [ann, ann] }))
    == rule
}

test "an open dinner has its restaurant's menu, and a final one needn't" {
  (rule, open) = ("an open dinner has its restaurant's menu", open_dinner())
  final = Dinner { ..open, final_order: open.proposal().order }
  lotus = Restaurant { contact: open.contact, dishes: open.menu }
  corrected = Restaurant { ..lotus, dishes: [Dish { ..open.menu[0], ingredients: ["shrimp"] }] }
  expect broken_by("ann", open, db => db.restaurants.put("lotus", Private("ann", lotus))) == ""
  for (dinner, broken) in [(open, rule), (final, "")] {
    expect broken_by("ann", dinner, db => db.restaurants.put("lotus", Private("ann", corrected)))
      == broken
    expect broken_by("ann", dinner, db => db.restaurants.remove("lotus")) == broken
  }
}

test "deleting loses no correction to a final order's dish" {
  open = open_dinner()
  corrected = Dish { ..open.menu[0], ingredients: ["shrimp"] }
  lotus = Restaurant { contact: open.contact, dishes: [corrected] }
  var before = State {}
  before.restaurants.insert("lotus", Private("ann", lotus))
  before.save_dinner("1", Dinner { ..open, final_order: open.proposal().order })

  rule = "deleting loses no correction to a final order's dish"
  expect broken_from(before, "ann", db => db.restaurants.remove("lotus")) == rule
  emptied = Restaurant { ..lotus, dishes: [] }
  expect broken_from(before, "ann", db => db.restaurants.put("lotus", Private("ann", emptied)))
    == rule

  var deleted = copy before
  deleted.restaurants.remove("lotus")
  deleted.deleted_restaurants.put("lotus", Private("ann", Restaurant {
    ..emptied,
    removed: [corrected],
  }))

  expect broken_from(deleted, "ann", db => db.deleted_restaurants.remove("lotus")) == rule
}

// Finalizes the dinner with the order that it proposes, after `spoil` has edited that.
fn broken_by_order(dinner: Dinner, spoil: fn(edit Order)) -> Text {
  var spoiled = dinner.proposal().order
  spoil(edit spoiled)
  broken_by_edit("ann", dinner, it => { it.final_order = spoiled })
}

test "a final order fits the budget" {
  rule = "a final order fits the budget"
  expect broken_by_order(Dinner { ..open_dinner(), terms: terms_with(15) }, _ => {}) == ""
  tight = Dinner { ..open_dinner(), terms: terms_with(14.99) }
  expect broken_by_order(tight, _ => {}) == rule
  expect broken_by_order(tight, it => { it.bill.food = 1 }) == rule
}

// Bo's share is $2.50 of food, $0.25 of tax and tip and $2 of delivery.
test "a final order charges nobody over her limit" {
  var limited = open_dinner()
  limited.diners[0].limit = 4.75
  expect broken_by_order(limited, _ => {}) == ""
  limited.diners[0].limit = 4.74
  expect broken_by_order(limited, _ => {}) == "a final order charges nobody over her limit"
}

test "a final order has the dinner's tax, tip and delivery" {
  (rule, slip) = ("a final order has the dinner's tax, tip and delivery", Money.units(each(-1, 1)))
  expect broken_by_order(open_dinner(), it => {
    it.bill.tax_and_tip += slip
    it.shares[0].tax_and_tip += slip
  }) == rule

  expect broken_by_order(open_dinner(), it => {
    it.bill.delivery += slip
    it.shares[0].delivery += slip
  }) == rule
}

test "a final order has no left-out dish" {
  no_rice = Dinner { ..open_dinner(), left_out: ["rice"] }
  expect broken_by_order(no_rice, it => { it = open_dinner().proposal().order })
    == "a final order has no left-out dish"
}

test "a final order gives everyone enough, and no portion twice" {
  expect broken_by_order(open_dinner(), it => { it.lines[0].portions = [2, 2] })
    == "a final order gives everyone enough"
  expect broken_by_order(open_dinner(), it => { it.lines[0].portions = [2, 3] })
    == "no portion is promised twice"
}

test "nobody is served a dish that she didn't accept, or an ingredient that she avoids" {
  var refused = open_dinner(), allergic = open_dinner()
  refused.diners[0].answers["rice"] = :refused
  expect broken_by_order(refused, it => { it = open_dinner().proposal().order })
    == "nobody is served a dish that she didn't accept"
  allergic.diners[0].avoids = ["eggs"]
  expect broken_by_order(allergic, it => { it = open_dinner().proposal().order })
    == "nobody is served an ingredient that she avoids"
}

test "an acceptance that was saved before its dish was ruled out feeds nobody" {
  var allergic = open_dinner()
  allergic.diners[0].avoids = ["eggs…"]
  expect allergic.proposal().order.lines.map(line => line.portions) == [[0, 3]]
  expect allergic.passed_up(0, allergic.proposal()).is_empty()
}

test "the check of what's served has its own matching of names" {
  (avoided, is_safe) = each(("Eggs…", false), ("eggplant", true))
  var allergic = open_dinner()
  allergic.diners[1].avoids = [avoided]
  expect promises.serves_nothing_named(open_dinner().proposal().order, allergic) == is_safe
}

test "the shares add up to the cent" {
  rule = "the shares add up to the cent"
  expect broken_by_order(open_dinner(), it => { it.shares[0].food += 0.01 }) == rule
  expect broken_by_order(open_dinner(), it => {
    it.shares[0].food -= 50
    it.shares[1].food += 50
  }) == rule
}
