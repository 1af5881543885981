// A diner's own appetite and limit, what she avoids, and her answer to each dish.
import calls { Edit, Seen }
import text_search
import time
import server/backend { User }
import ../share/avoids
import ./access
import ./diner { Answer, Appetite, Diner, Limit }
import ./ingredients
import ./menu { Dish, Ingredient, Ingredients }
import ./state { State }

// A dish is ruled out if `avoided` has any of its ingredients. She's only warned of `lookalikes`.
pub data Choice {
  dish: Dish,
  answer: Answer?,
  avoided: List<Ingredient>,
  lookalikes: List<Ingredient>,
}

// The dinner that "Same as last time" would bring her choices from.
pub data LastTime { id: Text, title: Text, day: time.Date }

pub data Plate {
  appetite: Appetite,
  limit: Limit?,
  avoids: Ingredients,
  unlisted: List<Ingredient>,  // What she avoids that no dish lists, and so rules nothing out.
  choices: List<Choice>,
  last_time: LastTime?,
}

// This is none for a host who isn't eating.
export query mine(user: User, db: State, id: Text) -> Plate? {
  dinner = access.dinner(db, user, id, :see)
  me = dinner.diners[try dinner.seat_of(user.id)]
  listed = dinner.menu.flat_map(dish => dish.ingredients)
  Plate {
    appetite: me.appetite,
    limit: me.limit,
    avoids: me.avoids,
    unlisted: me.avoids.filter(name => ingredients.clashes(listed, [name]).is_empty()),
    choices: dinner.offered().map(dish => Choice {
      dish,
      answer: me.answers.get(dish.id),
      avoided: me.avoided_in(dish),
      lookalikes: me.lookalikes_in(dish),
    }),
    last_time: access.last_time_id(db, user, dinner).map(last_id => {
      terms = access.dinner(db, user, last_id, :see).terms
      LastTime { id: last_id, title: terms.title, day: terms.day }
    }),
  }
}

export mutation set_appetite(user: User, edit db: State, id: Text, appetite: Appetite) {
  var dinner = access.dinner(db, user, id, :choose)
  seat = access.own_seat(user, dinner)
  dinner.change_seat(seat, Diner { ..dinner.diners[seat], appetite })
  db.save_dinner(id, dinner)
}

// This takes an Edit, or a screen that's behind could undo a lower limit.
export mutation set_limit(user: User, edit db: State, id: Text, change: Edit<Limit?>) -> Limit? {
  var dinner = access.dinner(db, user, id, :choose)
  seat = access.own_seat(user, dinner)
  limit = change.over(dinner.diners[seat].limit)
  dinner.change_seat(seat, Diner { ..dinner.diners[seat], limit })
  db.save_dinner(id, dinner)
  limit
}

// This doesn't take the whole list, or a screen that's behind could drop an allergy from it.
export mutation change_avoids(
  user: User,
  edit db: State,
  id: Text,
  added: Ingredients,
  removed: Ingredients,
) {
  var dinner = access.dinner(db, user, id, :choose)
  seat = access.own_seat(user, dinner)
  var me = dinner.diners[seat]
  me.set_avoids(changed_avoids(me.avoids, added, removed), dinner.menu)
  dinner.change_seat(seat, me)
  db.save_dinner(id, dinner)
}

// This carries the shared function's claims over to the saved type.
fn changed_avoids(was: Ingredients, added: Ingredients, removed: Ingredients) -> Ingredients {
  claim fails or every name in was { removed.has(name) or result.has(name) }
  claim fails or every name in added {
    any saved in result { saved == name or text_search.equals_no_case(saved, name) }
  }

  names = avoids.changed(was, added, removed).map(name => Ingredient(name))
  Ingredients.of(names) else fail calls.invalid("List up to 30 ingredients.")
}

// `warned_of` has the lookalikes that her screen showed for the dish.
export mutation answer(
  user: User,
  edit db: State,
  id: Text,
  seen: Seen<Dish>,
  given: Answer,
  warned_of: List<Ingredient> = [],
) {
  // She can only answer a dish as it now is.
  claim if succeeds {
    (old db).saved_dinner(id) is some(saved) and saved.menu.has(seen.value)
  }

  var dinner = access.dinner(db, user, id, :choose)
  seat = access.own_seat(user, dinner)
  dish = dinner.menu.first_where(it => it.id == seen.value.id)
    else fail calls.not_found(menu.no_such_dish)
  seen.check_unchanged(dish, message: "The host has just changed that dish. Have another look.")
  var me = dinner.diners[seat]
  if given is :accepted and me.avoided_in(dish).first() is some(name) {
    fail calls.invalid("{dish.name} has {name}, which you avoid.")
  }

  if given is :accepted and not me.lookalikes_in(dish).all(name => warned_of.has(name)) {
    fail calls.invalid("{dish.name} now has a warning for you. Have another look.")
  }

  me.answers[dish.id] = given
  dinner.change_seat(seat, me)
  db.save_dinner(id, dinner)
}

export mutation finish(user: User, edit db: State, id: Text) {
  var dinner = access.dinner(db, user, id, :choose)
  seat = access.own_seat(user, dinner)
  if not dinner.offered().any(dish => dinner.diners[seat].accepts(dish)) {
    fail calls.invalid("Accept at least one dish first, or there'll be nothing for you to eat.")
  }

  dinner.change_seat(seat, Diner { ..dinner.diners[seat], is_done: true })
  db.save_dinner(id, dinner)
}
