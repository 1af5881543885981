// These tests break each rule on purpose, since the mutations never do.
import ./dinner { Dinner }
import ./dinner_rules { broken_by, rice_dinner }
import ./menu { Dish }
import ./state { broken_from }

test "an open dinner has its restaurant's menu, and a final one needn't" {
  (rule, open) = ("an open dinner has its restaurant's menu", rice_dinner())
  final = Dinner { ..open, final_order: open.proposal().order }
  lotus = Restaurant { contact: open.contact, dishes: open.menu }
  corrected = Restaurant { ..lotus, dishes: [Dish { ..open.menu[0], ingredients: ["shrimp"] }] }
  expect broken_by("ann", open, db => db.restaurants.put("lotus", Private("ann", lotus))) == ""
  for (dinner, broken) in [(open, rule), (final, "")] {
    expect broken_by("ann", dinner, db => db.restaurants.put("lotus", Private("ann", corrected)))
      == broken
    expect broken_by("ann", dinner, db => db.restaurants.remove("lotus")) == broken
  }
}

test "deleting loses no correction to a final order's dish" {
  open = rice_dinner()
  corrected = Dish { ..open.menu[0], ingredients: ["shrimp"] }
  lotus = Restaurant { contact: open.contact, dishes: [corrected] }
  var before = State {}
  before.restaurants.insert("lotus", Private("ann", lotus))
  before.save_dinner("1", Dinner { ..open, final_order: open.proposal().order })

  rule = "deleting loses no correction to a final order's dish"
  expect broken_from(before, "ann", db => db.restaurants.remove("lotus")) == rule
  emptied = Restaurant { ..lotus, dishes: [] }
  expect broken_from(before, "ann", db => db.restaurants.put("lotus", Private("ann", emptied)))
    == rule

  var deleted = copy before
  deleted.restaurants.remove("lotus")
  deleted.deleted_restaurants.put("lotus", Private("ann", Restaurant {
    ..emptied,
    removed: [corrected],
  }))

  expect broken_from(deleted, "ann", db => db.deleted_restaurants.remove("lotus")) == rule
}
