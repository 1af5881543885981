// What a host does to set up a dinner.
import calls { Edit }
import time
import server/backend { Tx, User }
import server/private_rows { Private }
import ./access
import ./diner { Appetite, Diner }
import ./dinner { Dinner, Terms }
import ./menu
import ./state { State }

// A host who isn't eating passes no appetite.
export mutation open(
  user: User,
  edit db: State,
  edit tx: Tx,
  restaurant_id: Text,
  terms: Terms,
  appetite: Appetite?,
) -> Text {
  restaurant = access.restaurant(db, user, restaurant_id)
  if restaurant.dishes.is_empty() {
    fail calls.invalid("Add a dish to that restaurant's menu first.")
  }

  check_not_past(terms.day, tx.now)

  var opened = Dinner {
    host_id: user.id,
    invite_code: tx.new_id(),
    terms,
    restaurant_id,
    contact: restaurant.contact,
    menu: restaurant.dishes,
  }

  if appetite is some(portions) {
    opened.diners.push(Diner { id: user.id, appetite: portions })
  }

  id = tx.new_id()
  db.dinners.insert(id, Private(user.id, opened))
  id
}

export mutation change_terms(
  user: User,
  edit db: State,
  edit tx: Tx,
  id: Text,
  change: Edit<Terms>,
) -> Terms {
  var dinner = access.dinner(db, user, id, :arrange)
  terms = change.over(dinner.terms)
  if terms.day != dinner.terms.day { check_not_past(terms.day, tx.now) }
  dinner.terms = terms
  db.save_dinner(id, dinner)
  terms
}

// People's answers to a dish are kept while it's left out, in case it's brought back.
export mutation set_left_out(
  user: User,
  edit db: State,
  id: Text,
  dish_id: Text,
  is_left_out: Bool,
) {
  var dinner = access.dinner(db, user, id, :arrange)
  if not dinner.menu.any(dish => dish.id == dish_id) { fail calls.not_found(menu.no_such_dish) }

  dinner.left_out.retain(other => other != dish_id)
  if is_left_out { dinner.left_out.push(dish_id) }
  db.save_dinner(id, dinner)
}

export mutation cancel(user: User, edit db: State, id: Text) {
  _ = access.dinner(db, user, id, :arrange)
  db.dinners.remove(id)
}

// We don't know the host's time zone, so a day has only passed once it's over everywhere.
fn check_not_past(day: time.Date, now: Moment) {
  if day < time.date(now - 12h) { fail calls.invalid("That day has already passed.") }
}
