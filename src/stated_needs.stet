// Proves that a diner's own calls save what she said. The rules for a final order would all hold of
// one that had forgotten her allergy. Nothing calls this code.
import calls { Edit, Seen }
import text_search
import server/backend { User }
import ../share/ingredient_limits { Ingredient, Ingredients }
import ./choices
import ./diner { Answer, Appetite, Diner, Limit }
import ./ingredients { lookalikes, phrases }
import ./menu { Dish }
import ./state { State }

pub fn set_appetite(user: User, edit db: State, id: Text, appetite: Appetite) {
  claim if succeeds {
    her_seat(old db, db, id, user) is some((was, now)) and identical(now, Diner { ..was, appetite })
  }

  choices.set_appetite(user, edit db, id, appetite)
}

pub fn set_limit(user: User, edit db: State, id: Text, change: Edit<Limit?>) {
  claim if succeeds {
    her_seat(old db, db, id, user) is some((was, now))
      and identical(now, Diner { ..was, limit: change.over(was.limit) })
  }

  _ = choices.set_limit(user, edit db, id, change)
}

pub fn change_avoids(
  user: User,
  edit db: State,
  id: Text,
  added: Ingredients,
  removed: Ingredients,
) {
  claim if succeeds {
    her_seat(old db, db, id, user) is some((was, now))
      and now.appetite == was.appetite
      and now.limit == was.limit
      and (every name in was.avoids { removed.has(name) or now.avoids.has(name) })
      and every name in added {
        any saved in now.avoids { saved == name or text_search.equals_no_case(saved, name) }
      }
  }

  // No acceptance outlasts a new name that the dish has a lookalike of.
  claim if succeeds {
    (old db).saved_dinner(id) is some(saved)
      and her_seat(old db, db, id, user) is some((was, now))
      and now.accepts_no_new_lookalike(was, saved.menu)
  }

  choices.change_avoids(user, edit db, id, added, removed)
}

pub fn answer(
  user: User,
  edit db: State,
  id: Text,
  seen: Seen<Dish>,
  given: Answer,
  warned_of: List<Ingredient>,
) {
  claim if succeeds {
    her_seat(old db, db, id, user) is some((was, now))
      and identical(now, Diner { ..was, answers: now.answers })
      and every dish_id: Text {
        now.answers.get(dish_id)
          == if dish_id == seen.value.id { some(given) } else { was.answers.get(dish_id) }
      }
  }

  // She only accepts a dish if her screen showed each lookalike that it now has.
  claim if succeeds and given is :accepted {
    her_seat(old db, db, id, user) is some((was, _))
      and every name in lookalikes(phrases(seen.value.ingredients), phrases(was.avoids)) {
        warned_of.has(name)
      }
  }

  choices.answer(user, edit db, id, seen, given, warned_of)
}

pub fn finish(user: User, edit db: State, id: Text) {
  claim if succeeds {
    her_seat(old db, db, id, user) is some((was, now))
      and identical(now, Diner { ..was, is_done: true })
  }

  choices.finish(user, edit db, id)
}

// Her seat before a call, and after it.
spec fn her_seat(before: State, after: State, id: Str, user: User) -> (Diner, Diner)? {
  (was, now) = (try before.saved_dinner(id), try after.saved_dinner(id))
  seat = try was.seat_of(user.id)
  (try was.diners.get(seat), try now.diners.get(seat))
}
