// These tests break each rule on purpose, since the mutations never do.
import server/saved_state
import ./menu { Contact, Dish }
import ./party { terms_with }
import ./state { State }

// Ann is the host, and Bo and Cy are eating.
fn open_dinner() -> Dinner {
  Dinner {
    host_id: "ann",
    invite_code: "code",
    terms: terms_with(60),
    restaurant_id: "lotus",
    contact: Contact { name: "Lotus", phone: "" },
    menu: [Dish { id: "rice", name: "Rice", price: 10, portions: 4, ingredients: ["egg"] }],
    diners: [Diner { id: "bo", appetite: 1 }, Diner { id: "cy", appetite: 3 }],
  }
}

// Gives the name of the rule that stops `user_id` from making this change, or "" if none does.
fn broken_by(user_id: Str, was: Dinner?, change: fn(edit State)) -> Text {
  var before = State {}
  if was is some(saved) { before.save_dinner("1", saved) }
  var after = copy before, tx = saved_state.fake_tx(user_id, Moment.epoch())
  change(edit after)
  saved_state.run_rules(before, after, edit tx)
  if tx.broken_rule is some(rule) { "{rule.text()}" } else { "" }
}

fn broken_by_edit(user_id: Str, was: Dinner, change: fn(edit Dinner)) -> Text {
  var now = copy was
  change(edit now)
  broken_by(user_id, was, db => db.save_dinner("1", now))
}

test "only its host arranges a dinner" {
  (rule, open) = ("only its host arranges a dinner", open_dinner())
  expect broken_by_edit("ann", open, it => { it.terms.budget = 99 }) == ""
  expect broken_by_edit("bo", open, it => { it.terms.budget = 99 }) == rule
  expect broken_by_edit(each("ann", "bo"), open, it => { it.host_id = "bo" }) == rule
  expect broken_by("bo", open, db => db.dinners.remove("1")) == rule
  expect broken_by("bo", none, db => db.save_dinner("1", open)) == rule
}

test "nobody chooses for someone else" {
  (rule, open) = ("nobody chooses for someone else", open_dinner())
  expect broken_by_edit("bo", open, it => { it.diners[0].appetite = 5 }) == ""
  expect broken_by_edit("ann", open, it => it.diners.clear()) == ""
  expect broken_by_edit("cy", open, it => it.diners.clear()) == rule

  meddler = each("ann", "cy")
  expect broken_by_edit(meddler, open, it => { it.diners[0].avoids = ["egg"] }) == rule
  expect broken_by_edit(meddler, open, it => { it.diners[0].answers["pie"] = :accepted }) == rule
  expect broken_by_edit(meddler, open, it => { it.diners[0].appetite = 5 }) == rule
  expect broken_by_edit(meddler, open, it => it.diners.push(Diner { id: "di", appetite: 1 }))
    == rule
}
