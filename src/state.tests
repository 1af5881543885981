// These tests, and those beside each file of rules, break each rule on purpose. The mutations never
// do, so nothing else would notice if a rule were weakened or removed.

// Returns whether the rules let `user_id` make this edit, starting from a State in which Ann has
// a restaurant.
fn is_allowed(user_id: Str, role: Int = 0, make_edit: fn(edit State)) -> Bool {
  var before = State {}
  before.restaurants.insert("1", restaurant_of("ann"))
  broken_from(before, user_id, role, make_edit) == ""
}

// Gives the message or else the name of the rule that stops `user_id` from making this change, or
// "" if none does. The tests of the other files of rules use this too.
pub fn broken_from(before: State, user_id: Str, role: Int = 0, change: fn(edit State)) -> Text {
  var after = copy before, tx = saved_state.fake_tx(user_id, Moment.epoch(), role)
  change(edit after)
  saved_state.run_rules(before, after, edit tx)
  if tx.broken_rule is some(rule) { "{rule.text()}" } else { "" }
}

test "only staff can set someone else's name" {
  expect is_allowed("ann", current => current.names.put("ann", "Ann"))
  expect not is_allowed("bo", current => current.names.put("ann", "Ann"))
  expect is_allowed("bo", Role.staff.rank(), current => current.names.put("ann", "Ann"))
}

pub fn restaurant_of(owner: Str) -> Private<Restaurant> {
  Private(owner, Restaurant { contact: menu.Contact { name: "Lotus", phone: "" } })
}

test "only its owner changes a restaurant" {
  expect is_allowed("ann", current => current.restaurants.remove("1"))
  expect is_allowed("bo", current => current.restaurants.put("2", restaurant_of("bo")))
  expect not is_allowed("bo", current => current.restaurants.remove("1"))
  expect not is_allowed("bo", current => current.restaurants.put("1", restaurant_of("bo")))
  expect not is_allowed("bo", current => current.restaurants.put("2", restaurant_of("ann")))
  expect is_allowed("bo", current => current.deleted_restaurants.put("2", restaurant_of("bo")))
  expect not is_allowed("bo", current => current.deleted_restaurants.put("2", restaurant_of("ann")))
}
