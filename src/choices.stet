// A diner's own appetite and limit, what she avoids, and her answer to each dish.
import calls { Edit, Seen }
import text_search
import time
import server/backend { User }
import ../share/avoids
import ./access
import ./diner { Answer, Appetite, Diner, Limit }
import ./dinner { Dinner }
import ./dinner_rules
import ./ingredients { phrases }
import ./menu { Dish, Ingredient, Ingredients }
import ./state { State }

// A dish is ruled out if `avoided` has any of its ingredients. She's only warned of `lookalikes`.
pub data Choice {
  dish: Dish,
  answer: Answer?,
  avoided: List<Ingredient>,
  lookalikes: List<Ingredient>,
}

// The dinner that "Same as last time" would bring her choices from.
pub data LastTime { id: Text, title: Text, day: time.Date }

pub data Plate {
  appetite: Appetite,
  limit: Limit?,
  avoids: Ingredients,
  unlisted: List<Ingredient>,  // What she avoids that no dish lists, and so rules nothing out.
  choices: List<Choice>,
  last_time: LastTime?,
}

// This is none for a host who isn't eating.
export query mine(user: User, db: State, id: Text) -> Plate? {
  dinner = access.dinner(db, user, id, :see)
  me = dinner.diners[try dinner.seat_of(user.id)]
  avoided = phrases(me.avoids)
  labels = dinner.menu.map(dish => phrases(dish.ingredients))
  var choices = List<Choice>()
  for at, dish in dinner.menu {
    if dinner.left_out.has(dish.id) { continue }
    choices.push(Choice {
      dish,
      answer: me.answers.get(dish.id),
      avoided: ingredients.clashes(labels[at], avoided),
      lookalikes: ingredients.lookalikes(labels[at], avoided),
    })
  }

  unlisted = avoided.filter(part => not labels.any(label => label.any(whole => whole.has(part))))
  Plate {
    appetite: me.appetite,
    limit: me.limit,
    avoids: me.avoids,
    unlisted: unlisted.map(phrase => phrase.name),
    choices,
    last_time: access.last_time_id(db, user, dinner).map(last_id => {
      terms = access.dinner(db, user, last_id, :see).terms
      LastTime { id: last_id, title: terms.title, day: terms.day }
    }),
  }
}

export mutation set_appetite(user: User, edit db: State, id: Text, appetite: Appetite) {
  var dinner = access.dinner(db, user, id, :choose)
  seat = access.own_seat(user, dinner)
  dinner.change_seat(seat, Diner { ..dinner.diners[seat], appetite })
  db.save_dinner(id, dinner)
}

// This takes an Edit, or a screen that's behind could undo a lower limit.
export mutation set_limit(user: User, edit db: State, id: Text, change: Edit<Limit?>) -> Limit? {
  var dinner = access.dinner(db, user, id, :choose)
  seat = access.own_seat(user, dinner)
  limit = change.over(dinner.diners[seat].limit)
  dinner.change_seat(seat, Diner { ..dinner.diners[seat], limit })
  db.save_dinner(id, dinner)
  limit
}

// This doesn't take the whole list, or a screen that's behind could drop an allergy from it.
export mutation change_avoids(
  user: User,
  edit db: State,
  id: Text,
  added: Ingredients,
  removed: Ingredients,
) {
  var dinner = access.dinner(db, user, id, :choose)
  seat = access.own_seat(user, dinner)
  var me = dinner.diners[seat]
  names =
    changed_avoids(me.avoids, added, removed) else fail calls.invalid("List up to 30 ingredients.")
  me.set_avoids(names, dinner.menu)
  dinner.change_seat(seat, me)
  db.save_dinner(id, dinner)
}

// This carries the shared function's claims over to the saved type. It's none if there are too
// many.
fn changed_avoids(was: Ingredients, added: Ingredients, removed: Ingredients) -> Ingredients? {
  claim if result is some(names) {
    every name in was { removed.has(name) or names.has(name) }
  }

  claim if result is some(names) {
    every name in added {
      any saved in names { saved == name or text_search.equals_no_case(saved, name) }
    }
  }

  claim if result is some(names) {
    every name in names { was.has(name) or added.has(name) }
  }

  Ingredients.of(avoids.changed(was, added, removed).map(name => Ingredient(name)))
}

// `warned_of` has the lookalikes that her screen showed for the dish.
export mutation answer(
  user: User,
  edit db: State,
  id: Text,
  seen: Seen<Dish>,
  given: Answer,
  warned_of: List<Ingredient> = [],
) {
  // She can only answer a dish as it now is.
  claim if succeeds {
    (old db).saved_dinner(id) is some(saved) and saved.menu.has(seen.value)
  }

  var dinner = access.dinner(db, user, id, :choose)
  seat = access.own_seat(user, dinner)
  dish = dinner.menu.first_where(it => it.id == seen.value.id)
    else fail calls.not_found(menu.no_such_dish)
  seen.check_unchanged(dish, message: "The host has just changed that dish. Have another look.")
  var me = dinner.diners[seat]
  if given is :accepted { check_may_accept(me, dish, warned_of) }
  me.answers[dish.id] = given
  dinner.change_seat(seat, me)
  db.save_dinner(id, dinner)
}

fn check_may_accept(me: Diner, dish: Dish, warned_of: [Ingredient]) {
  (listed, avoided) = (phrases(dish.ingredients), phrases(me.avoids))
  if ingredients.clashes(listed, avoided).first() is some(name) {
    fail calls.invalid("{dish.name} has {name}, which you avoid.")
  }

  if not ingredients.lookalikes(listed, avoided).all(name => warned_of.has(name)) {
    fail calls.invalid("{dish.name} now has a warning for you. Have another look.")
  }
}

const last_time_changed = "That dinner no longer counts as last time. Have another look."

const too_many_to_avoid =
  "With last time's, you'd avoid more than 30 ingredients. Remove some, and try again."

// `last_id` is the dinner that her screen named. Returns how many answers came over.
export mutation repeat_last_time(user: User, edit db: State, id: Text, last_id: Text) -> Int {
  claim db.differs_only_in_dinner(old db, id)
  claim if succeeds {
    changes_only_own_seat((old db).saved_dinner(id), db.saved_dinner(id), user)
  }

  // Her seat is made from her own at the two dinners.
  claim if succeeds {
    (old db).saved_dinner(id) is some(before)
      and db.saved_dinner(id) is some(after)
      and (old db).saved_dinner(last_id) is some(last)
      and before.seat_of(user.id) is some(at)
      and last.seat_of(user.id) is some(last_at)
      and after.diners.get(at) is some(now)
      and now.repeats(before.diners[at], before.menu, last.diners[last_at], last.menu)
  }

  var dinner = access.dinner(db, user, id, :choose)
  seat = access.own_seat(user, dinner)
  (then, old_menu) = seat_last_time(db, user, dinner, last_id)
  (me, count) = repeated(dinner.diners[seat], dinner.menu, then, old_menu)
  prove db.saved_dinner(id) is some(saved) and identical(saved, dinner) and not saved.is_final()
  dinner.change_seat(seat, me)
  db.save_dinner(id, dinner)
  count
}

// This is all that the proofs of `State.rules` need to know about a press.
spec fn changes_only_own_seat(was: Dinner?, now: Dinner?, user: User) -> Bool {
  (some(before), some(after)) = (was, now) else return false
  not before.is_final()
    and identical(after, Dinner { ..before, diners: after.diners, revision: after.revision })
    and after.revision > before.revision
    and identical(
      dinner_rules.all_but(after.diners, user.id),
      dinner_rules.all_but(before.diners, user.id),
    )
    and dinner_rules.have_one_seat_each(after.diners)
      == dinner_rules.have_one_seat_each(before.diners)
}

// Gives her seat after the press, and how many answers came over.
fn repeated(was: Diner, dishes: [Dish], then: Diner, old_dishes: [Dish]) -> (Diner, Size) {
  claim fails or (result.0.id == was.id and result.0.repeats(was, dishes, then, old_dishes))

  names = changed_avoids(was.avoids, then.avoids, []) else fail calls.invalid(too_many_to_avoid)
  var me = copy was
  count = me.bring_over(names, dishes, then, old_dishes)
  (me, count)
}

// Gives her own seat last time, and the menu as it then was.
fn seat_last_time(db: State, user: User, dinner: Dinner, last_id: Str) -> (Diner, List<Dish>) {
  claim if succeeds {
    db.saved_dinner(last_id) is some(last)
      and last.seat_of(user.id) is some(seat)
      and identical(result, (last.diners[seat], last.menu))
  }

  if access.last_time_id(db, user, dinner) != last_id { fail calls.invalid(last_time_changed) }

  last = access.dinner(db, user, last_id, :see)
  (last.diners[access.own_seat(user, last)], last.menu)
}

export mutation finish(user: User, edit db: State, id: Text) {
  var dinner = access.dinner(db, user, id, :choose)
  seat = access.own_seat(user, dinner)
  if not dinner.offered().any(dish => dinner.diners[seat].accepts(dish)) {
    fail calls.invalid("Accept at least one dish first, or there'll be nothing for you to eat.")
  }

  dinner.change_seat(seat, Diner { ..dinner.diners[seat], is_done: true })
  db.save_dinner(id, dinner)
}
