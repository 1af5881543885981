import server/private_rows { Private }
import ../share/ingredient_limits { Ingredient }
import ./diner { Diner }
import ./dinner { Dinner }
import ./menu { Contact, Restaurant }
import ./party { terms_with }
import ./state { broken_from, restaurant_of }

fn allows(before: State, user_id: Str, change: fn(edit State)) -> Bool {
  broken_from(before, user_id, change) == ""
}

fn largest_dish(id: Str) -> Dish {
  ingredient = Ingredient("🥜".repeat(40))
  Dish { id, name: "Pie", price: 1, portions: 1, ingredients: List.filled(30, ingredient) }
}

fn put_restaurant(edit db: State, owner: Str, id: Str, dishes: [Dish]) {
  db.restaurants.put(id, Private(owner, Restaurant {
    contact: Contact { name: "Lotus", phone: "" },
    dishes,
  }))
}

fn dinner_with(dishes: [Dish]) -> Dinner {
  Dinner {
    host_id: "ann",
    invite_code: "code",
    terms: terms_with(60),
    restaurant_id: "gone",
    contact: Contact { name: "Lotus", phone: "" },
    menu: dishes,
  }
}

// Ann's restaurants and her dinners each have over 20 MB of text.
test "an account that's full can't grow in any way, but can do all else" {
  set_time_limit(2m)
  full_menu = List.filled_by(100, number => largest_dish("{number}"))
  var full = State {}
  for number in 0..42 {
    put_restaurant(edit full, "ann", "{number}", full_menu)
    full.save_dinner("{number}", Dinner { ..dinner_with(full_menu), invite_code: "{number}" })
  }

  put_restaurant(edit full, "ann", "small", [])
  full.save_dinner("small", dinner_with([]))
  (small, pie) = (Dinner { ..dinner_with([]), revision: 1 }, largest_dish("pie"))

  expect not allows(full, "ann", db => put_restaurant(edit db, "ann", "new", []))
  expect not allows(full, "ann", db => put_restaurant(edit db, "ann", "small", [pie]))
  expect not allows(full, "ann", db => db.save_dinner("new", Dinner {
    ..small,
    invite_code: "new",
  }))

  expect not allows(full, "ann", db => db.save_dinner("small", Dinner { ..small, menu: [pie] }))

  // That even stops her adding an allergen to a dish.
  var with_plain_pie = copy full
  put_restaurant(edit with_plain_pie, "ann", "small", [Dish { ..pie, ingredients: [] }])
  expect not allows(with_plain_pie, "ann", db => {
    put_restaurant(edit db, "ann", "small", [Dish { ..pie, ingredients: ["peanuts"] }])
  })

  expect not allows(full, "ann", db => db.deleted_restaurants.put("new", restaurant_of("ann")))
  lotus = Restaurant { contact: small.contact, removed: [pie] }
  expect not allows(full, "ann", db => db.restaurants.put("small", Private("ann", lotus)))

  // Reopening has a little more room, but this account is past that too.
  var settled = copy full
  settled.save_dinner("small", Dinner { ..small, final_order: small.proposal().order })
  reopened = Dinner { ..small, revision: 2 }
  expect allows(settled, "ann", db => db.save_dinner("small", reopened))
  expect not allows(settled, "ann", db => db.save_dinner("small", Dinner {
    ..reopened,
    menu: [pie],
  }))

  expect allows(full, "ann", db => db.dinners.remove("small"))
  expect allows(full, "bo", db => put_restaurant(edit db, "bo", "new", full_menu))
  for id in ["ann", "bo"] {
    seated = Dinner { ..small, diners: [Diner { id, appetite: 1 }] }
    expect allows(full, id, db => db.save_dinner("small", seated))
  }
}
