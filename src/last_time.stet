// "Same as last time", which brings a diner's choices over from her last dinner at this restaurant.
// `access.last_time_id` says which dinner that is. This file is a part of choices.stet, and uses
// its imports, so the page calls `Server.choices.repeat_last_time`.
//
// Throughout, `last` is her seat last time, and `before` and `after` are her seat at today's dinner
// on either side of a press. `dishes` is today's menu.
part of choices

// How her plate names the dinner that a press would bring her choices from.
pub data LastTime { id: Text, title: Text, day: time.Date }

// Her seat last time, with the menu as it was when she gave its answers.
pub data OldSeat { diner: Diner, menu: List<Dish> }

const last_time_changed = "That dinner no longer counts as last time. Have another look."

const too_many_to_avoid = "With last time's, you'd avoid more than {max_ingredients} ingredients. "
  + "Remove some, and try again."

fn find_last_time(db: State, user: User, dinner: Dinner) -> LastTime? {
  id = try access.last_time_id(db, user, dinner)
  terms = access.dinner(db, user, id, :see).terms
  LastTime { id, title: terms.title, day: terms.day }
}

// ## A press

// `last_id` is the dinner that her screen named. Returns how many answers came over.
export mutation repeat_last_time(user: User, edit db: State, id: Text, last_id: Text) -> Int {
  claim db.differs_only_in_dinner(old db, id)
  claim if succeeds {
    changes_only_own_seat((old db).saved_dinner(id), db.saved_dinner(id), user)
  }

  // Her seat is made from her own at the two dinners.
  claim if succeeds {
    saved_seat(old db, user, last_id) is some(last)
      and (old db).saved_dinner(id) is some(was)
      and db.saved_dinner(id) is some(now)
      and was.seat_of(user.id) is some(at)
      and now.diners.get(at) is some(after)
      and follows_the_rules(last, was.diners[at], after, was.menu)
  }

  var dinner = access.dinner(db, user, id, :choose)
  seat = access.own_seat(user, dinner)
  last = find_old_seat(db, user, dinner, last_id)
  (after, count) = bring_over(last, dinner.diners[seat], dinner.menu)
  prove db.saved_dinner(id) is some(saved) and identical(saved, dinner) and not saved.is_final()
  prove saved_seat(db, user, last_id) is some(found)
    and follows_the_rules(found, dinner.diners[seat], after, dinner.menu)
  dinner.change_seat(seat, after)
  db.save_dinner(id, dinner)
  count
}

fn find_old_seat(db: State, user: User, dinner: Dinner, last_id: Str) -> OldSeat {
  claim if succeeds {
    saved_seat(db, user, last_id) is some(last) and identical(result, last)
  }

  if access.last_time_id(db, user, dinner) != last_id { fail calls.invalid(last_time_changed) }

  found = access.dinner(db, user, last_id, :see)
  OldSeat { diner: found.diners[access.own_seat(user, found)], menu: found.menu }
}

// Gives her seat after the press, and how many answers came over.
pub fn bring_over(last: OldSeat, before: Diner, dishes: [Dish]) -> (Diner, Size) {
  claim fails or (result.0.id == before.id and follows_the_rules(last, before, result.0, dishes))

  names =
    changed_avoids(before.avoids, last.diner.avoids, []) else fail calls.invalid(too_many_to_avoid)
  var after = copy before
  if names != before.avoids { after.set_avoids(names, dishes) }

  // This goes by `before`, or an answer that was just taken back would be swapped for an old one.
  coming = dishes_to_answer(last, before, dishes, names)
  spec kept = after.answers
  for at, dish in coming {
    invariant identical(after, Diner { ..before, avoids: names, answers: after.answers })
    invariant every id: Text {
      after.answers.get(id)
        == if any done in coming[..at] { done.id == id } {
          last.diner.answers.get(id)
        } else {
          kept.get(id)
        }
    }

    after.answers[dish.id] = last.diner.answers.get(dish.id) else never
  }

  prove swaps_no_answer(last, before, after)
  prove has_old_answers(last, before, after, dishes)
  prove accepts_nothing_unseen(last, before, after, dishes)
  (after, coming.size)
}

// Gives the dishes that get her old answer, now that she avoids `names`. She accepted each dish as
// it then was, and was only warned about what she then avoided.
fn dishes_to_answer(
  last: OldSeat,
  before: Diner,
  dishes: [Dish],
  names: Ingredients,
) -> List<Dish> {
  claim every dish in result { dishes.has(dish) and last.diner.answers.has(dish.id) }
  claim every dish in dishes {
    result.has(dish) == (not before.answers.has(dish.id) and may_come_over(last, dish, names))
  }

  avoided = phrases(names)
  unwarned = ingredients.new_names(avoided, phrases(last.diner.avoids))
  prove every phrase in unwarned {
    names.has(phrase.name) and not ingredients.is_known(phrase.name, last.diner.avoids)
  }

  dishes.filter(dish => {
    if before.answers.has(dish.id) { return false }
    if not last.diner.accepts(dish) { return last.diner.answers.has(dish.id) }
    if not last.menu.has(dish) { return false }
    listed = phrases(dish.ingredients)
    not ingredients.any_clash(listed, avoided)
      and ingredients.lookalikes(listed, unwarned).is_empty()
  })
}

// ## What a press has to do
// These judge the code above, so don't merge them with it.

spec fn follows_the_rules(last: OldSeat, before: Diner, after: Diner, dishes: [Dish]) -> Bool {
  opaque

  identical(after, Diner { ..before, avoids: after.avoids, answers: after.answers })
    and (every name in before.avoids { after.avoids.has(name) })
    and (every name in after.avoids { before.avoids.has(name) or last.diner.avoids.has(name) })
    and (every name in last.diner.avoids {
      any saved in after.avoids { saved == name or text_search.equals_no_case(saved, name) }
    })
    and swaps_no_answer(last, before, after)
    and has_old_answers(last, before, after, dishes)
    and accepts_nothing_unseen(last, before, after, dishes)
}

// Each answer is the one that she had here or, only if she had none, the one that she gave then.
spec fn swaps_no_answer(last: OldSeat, before: Diner, after: Diner) -> Bool {
  opaque

  every id: Text {
    if after.answers.get(id) is some(given) {
      given == (before.answers.get(id) else last.diner.answers.get(id))
    }
  }
}

// Each dish that she hadn't answered has her old answer, if that may come over.
spec fn has_old_answers(last: OldSeat, before: Diner, after: Diner, dishes: [Dish]) -> Bool {
  opaque

  every dish in dishes {
    if not before.answers.has(dish.id) and may_come_over(last, dish, after.avoids) {
      after.answers.get(dish.id) == last.diner.answers.get(dish.id)
    }
  }
}

// An acceptance from here has no new warning, and one from last time may come over.
spec fn accepts_nothing_unseen(last: OldSeat, before: Diner, after: Diner, dishes: [Dish]) -> Bool {
  opaque

  every dish in dishes {
    if after.accepts(dish) and before.accepts(dish) {
      after.accepts_no_new_lookalike(before, [dish])
    } else if after.accepts(dish) {
      // Answers go by id, and a proof doesn't know that each dish has its own.
      any same in dishes {
        same.id == dish.id and may_come_over(last, same, after.avoids)
      }
    }
  }
}

// A refusal always may. An acceptance may if the dish hasn't changed, isn't ruled out by `names`,
// and has no lookalike of one of those that's new since then.
spec fn may_come_over(last: OldSeat, dish: Dish, names: Ingredients) -> Bool {
  opaque

  given = last.diner.answers.get(dish.id) else return false
  given is :refused
    or (last.menu.has(dish)
      and not Diner { ..last.diner, avoids: names }.must_avoid(dish)
      and every name in names {
        ingredients.is_known(name, last.diner.avoids)
          or every listed in dish.ingredients { not ingredients.looks_like(listed, name) }
      })
}

spec fn saved_seat(db: State, user: User, id: Str) -> OldSeat? {
  dinner = try db.saved_dinner(id)
  OldSeat { diner: try dinner.diners.get(try dinner.seat_of(user.id)), menu: dinner.menu }
}

// This is all that the proofs of `State.rules` need to know about a press.
spec fn changes_only_own_seat(was: Dinner?, now: Dinner?, user: User) -> Bool {
  (some(before), some(after)) = (was, now) else return false
  not before.is_final()
    and identical(after, Dinner { ..before, diners: after.diners, revision: after.revision })
    and after.revision > before.revision
    and identical(
      dinner_rules.all_but(after.diners, user.id),
      dinner_rules.all_but(before.diners, user.id),
    )
    and dinner_rules.have_one_seat_each(after.diners)
      == dinner_rules.have_one_seat_each(before.diners)
}
