// A diner's own appetite and limit, what she avoids, and her answer to each dish. "Same as last
// time" is in last_time.stet.
import calls { Edit, Seen }
import text_search
import time
import server/backend { User }
import ../share/avoids
import ../share/ingredient_limits { Ingredient, Ingredients, max_ingredients, too_many }
import ./access
import ./diner { Answer, Appetite, Diner, Limit }
import ./dinner { Dinner }
import ./dinner_rules
import ./ingredients { phrases }
import ./menu { Dish }
import ./state { State }

part last_time

// A dish is ruled out if `avoided` has any of its ingredients. She's only warned of `lookalikes`.
pub data Choice {
  dish: Dish,
  answer: Answer?,
  avoided: List<Ingredient>,
  lookalikes: List<Ingredient>,
}

pub data Plate {
  appetite: Appetite,
  limit: Limit?,
  avoids: Ingredients,
  unlisted: List<Ingredient>,  // What she avoids that no dish lists, and so rules nothing out.
  choices: List<Choice>,
  last_time: LastTime?,
}

// This is none for a host who isn't eating.
export query mine(user: User, db: State, id: Text) -> Plate? {
  dinner = access.dinner(db, user, id, :see)
  me = dinner.diners[try dinner.seat_of(user.id)]
  avoided = phrases(me.avoids)
  labels = dinner.menu.map(dish => phrases(dish.ingredients))
  var choices = List<Choice>()
  for at, dish in dinner.menu {
    if dinner.left_out.has(dish.id) { continue }
    choices.push(Choice {
      dish,
      answer: me.answers.get(dish.id),
      avoided: ingredients.clashes(labels[at], avoided),
      lookalikes: ingredients.lookalikes(labels[at], avoided),
    })
  }

  unlisted = avoided.filter(part => not labels.any(label => label.any(whole => whole.has(part))))
  Plate {
    appetite: me.appetite,
    limit: me.limit,
    avoids: me.avoids,
    unlisted: unlisted.map(phrase => phrase.name),
    choices,
    last_time: find_last_time(db, user, dinner),
  }
}

export mutation set_appetite(user: User, edit db: State, id: Text, appetite: Appetite) {
  var dinner = access.dinner(db, user, id, :choose)
  seat = access.own_seat(user, dinner)
  dinner.change_seat(seat, Diner { ..dinner.diners[seat], appetite })
  db.save_dinner(id, dinner)
}

// This takes an Edit, or a screen that's behind could undo a lower limit.
export mutation set_limit(user: User, edit db: State, id: Text, change: Edit<Limit?>) -> Limit? {
  var dinner = access.dinner(db, user, id, :choose)
  seat = access.own_seat(user, dinner)
  limit = change.over(dinner.diners[seat].limit)
  dinner.change_seat(seat, Diner { ..dinner.diners[seat], limit })
  db.save_dinner(id, dinner)
  limit
}

// This doesn't take the whole list, or a screen that's behind could drop an allergy from it.
export mutation change_avoids(
  user: User,
  edit db: State,
  id: Text,
  added: Ingredients,
  removed: Ingredients,
) {
  var dinner = access.dinner(db, user, id, :choose)
  seat = access.own_seat(user, dinner)
  var me = dinner.diners[seat]
  names = changed_avoids(me.avoids, added, removed) else fail calls.invalid(too_many)
  me.set_avoids(names, dinner.menu)
  dinner.change_seat(seat, me)
  db.save_dinner(id, dinner)
}

// This carries the shared function's claims over to the saved type. It's none if there are too
// many.
fn changed_avoids(was: Ingredients, added: Ingredients, removed: Ingredients) -> Ingredients? {
  claim if result is some(names) {
    every name in was { removed.has(name) or names.has(name) }
  }

  claim if result is some(names) {
    every name in added {
      any saved in names { saved == name or text_search.equals_no_case(saved, name) }
    }
  }

  claim if result is some(names) {
    every name in names { was.has(name) or added.has(name) }
  }

  Ingredients.of(avoids.changed(was, added, removed).map(name => Ingredient(name)))
}

// `warned_of` has the lookalikes that her screen showed for the dish.
export mutation answer(
  user: User,
  edit db: State,
  id: Text,
  seen: Seen<Dish>,
  given: Answer,
  warned_of: List<Ingredient> = [],
) {
  // She can only answer a dish as it now is.
  claim if succeeds {
    (old db).saved_dinner(id) is some(saved) and saved.menu.has(seen.value)
  }

  var dinner = access.dinner(db, user, id, :choose)
  seat = access.own_seat(user, dinner)
  dish = dinner.menu.first_where(it => it.id == seen.value.id)
    else fail calls.not_found(menu.no_such_dish)
  seen.check_unchanged(dish, message: "The host has just changed that dish. Have another look.")
  var me = dinner.diners[seat]
  if given is :accepted { check_may_accept(me, dish, warned_of) }
  me.answers[dish.id] = given
  dinner.change_seat(seat, me)
  db.save_dinner(id, dinner)
}

fn check_may_accept(me: Diner, dish: Dish, warned_of: [Ingredient]) {
  (listed, avoided) = (phrases(dish.ingredients), phrases(me.avoids))
  if ingredients.clashes(listed, avoided).first() is some(name) {
    fail calls.invalid("{dish.name} has {name}, which you avoid.")
  }

  if not ingredients.lookalikes(listed, avoided).all(name => warned_of.has(name)) {
    fail calls.invalid("{dish.name} now has a warning for you. Have another look.")
  }
}

export mutation finish(user: User, edit db: State, id: Text) {
  var dinner = access.dinner(db, user, id, :choose)
  seat = access.own_seat(user, dinner)
  if not dinner.offered().any(dish => dinner.diners[seat].accepts(dish)) {
    fail calls.invalid("Accept at least one dish first, or there'll be nothing for you to eat.")
  }

  dinner.change_seat(seat, Diner { ..dinner.diners[seat], is_done: true })
  db.save_dinner(id, dinner)
}
