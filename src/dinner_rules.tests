// These tests break each rule on purpose, since the mutations never do.
import server/private_rows { Private }
import ./diner { Answer }
import ./menu { Contact, Dish, Restaurant }
import ./order { Order }
import ./party { terms_with }
import ./state { State, broken_from }

// Ann is the host, and Bo and Cy are eating.
pub fn rice_dinner() -> Dinner {
  answers = Map.of(["rice"], id => (Text(id), Answer.accepted))
  Dinner {
    host_id: "ann",
    invite_code: "code",
    terms: terms_with(60),
    restaurant_id: "lotus",
    contact: Contact { name: "Lotus", phone: "" },
    menu: [Dish { id: "rice", name: "Rice", price: 10, portions: 4, ingredients: ["egg"] }],
    diners: [Diner { id: "bo", appetite: 1, answers }, Diner { id: "cy", appetite: 3, answers }],
  }
}

// Gives the name of the rule that stops `user_id` from making this change, or "" if none does.
pub fn broken_by(user_id: Str, was: Dinner?, change: fn(edit State)) -> Text {
  var before = State {}
  if was is some(saved) {
    lotus = Restaurant { contact: saved.contact, dishes: saved.menu }
    before.restaurants.insert("lotus", Private("ann", lotus))
    before.save_dinner("1", saved)
  }

  broken_from(before, user_id, change)
}

pub fn broken_by_edit(user_id: Str, was: Dinner, change: fn(edit Dinner)) -> Text {
  var now = Dinner { ..was, revision: 1 }  // That's how it is once it has been saved.
  change(edit now)
  broken_by(user_id, was, db => db.save_dinner("1", now))
}

test "only its host arranges a dinner" {
  (rule, open) = ("only its host arranges a dinner", rice_dinner())
  expect broken_by_edit("ann", open, it => { it.terms.budget = 99 }) == ""
  expect broken_by_edit("bo", open, it => { it.terms.budget = 99 }) == rule
  expect broken_by_edit(each("ann", "bo"), open, it => { it.host_id = "bo" }) == rule
  expect broken_by("bo", open, db => db.dinners.remove("1")) == rule
  expect broken_by("bo", none, db => db.save_dinner("1", open)) == rule
}

test "nobody chooses for someone else" {
  (rule, open) = ("nobody chooses for someone else", rice_dinner())
  expect broken_by_edit("bo", open, it => { it.diners[0].appetite = 5 }) == ""
  expect broken_by_edit("ann", open, it => it.diners.clear()) == ""
  expect broken_by_edit("cy", open, it => it.diners.clear()) == rule

  meddler = each("ann", "cy")
  expect broken_by_edit(meddler, open, it => { it.diners[0].avoids = ["egg"] }) == rule
  expect broken_by_edit(meddler, open, it => { it.diners[0].answers["pie"] = :accepted }) == rule
  expect broken_by_edit(meddler, open, it => { it.diners[0].appetite = 5 }) == rule
  expect broken_by_edit(meddler, open, it => { it.diners[0].limit = 5 }) == rule
  expect broken_by_edit(meddler, open, it => it.diners.push(Diner { id: "di", appetite: 1 }))
    == rule
}

test "every change to a dinner makes older screens stale" {
  expect broken_by_edit("bo", rice_dinner(), it => {
    it.diners[0].appetite = 5
    it.revision -= 1
  }) == "every change to a dinner makes older screens stale"
}

test "a final dinner doesn't change" {
  (rule, proposed) = ("a final dinner doesn't change", rice_dinner().proposal().order)
  final = Dinner { ..rice_dinner(), final_order: proposed }
  expect broken_by_edit("ann", final, it => { it.final_order = none }) == ""
  expect broken_by_edit("ann", final, it => { it.terms.budget = 1 }) == rule
  expect broken_by_edit("bo", final, it => { it.diners[0].appetite = 5 }) == rule
  expect broken_by_edit("ann", final, it => { it.final_order = Order { ..proposed, lines: [] } })
    == rule
  expect broken_by("ann", final, db => db.dinners.remove("1")) == rule
}

test "a changed dish has to be accepted again" {
  (rule, open) = ("a changed dish has to be accepted again", rice_dinner())
  rice = open.menu[0]
  changed = each(
    Dish { ..rice, name: "Fried rice" },
    Dish { ..rice, price: 11 },
    Dish { ..rice, portions: 3 },
    Dish { ..rice, ingredients: ["egg", "shrimp"] },
  )

  expect broken_by_edit("ann", open, it => { it.menu[0] = changed }) == rule
  lotus = Restaurant { contact: open.contact, dishes: [changed] }
  expect broken_by_edit("ann", open, it => it.follow(lotus)) == ""
}

test "a dinner with a payment isn't reopened, even by a change that unticks it" {
  rule = "a dinner with a payment isn't reopened"
  paid = Dinner { ..rice_dinner(), final_order: rice_dinner().proposal().order, paid: ["bo"] }
  expect broken_by_edit("ann", paid, it => it.paid.clear()) == ""
  expect broken_by_edit("ann", paid, it => { it.final_order = none }) == rule
  expect broken_by_edit("ann", paid, it => {
    it.final_order = none
    it.paid.clear()
  }) == rule
}

test "nobody has two seats" {
  (rule, open, ann) = ("nobody has two seats", rice_dinner(), Diner { id: "ann", appetite: 1 })
  expect broken_by_edit("ann", open, it => it.diners.push(ann)) == ""
  expect broken_by_edit("bo", open, it => it.diners.push(Diner { id: "bo", appetite: 2 })) == rule
  expect broken_by("ann", none, db => db.save_dinner("1", Dinner { ..open, diners: [ann, ann] }))
    == rule
}
