// Making a dinner's order final, and taking that back.
import calls { Seen }
import server/backend { User }
import ./access
import ./dinner { Dinner }
import ./dinner_rules
import ./namesakes { names_at }
import ./order { Order, portions_for }
import ./promises
import ./restaurants
import ./state { State }

const missed_change = "Someone has just made a change. Look over the order, and finalize it again."

// `seen` is the revision of the dinner that was on the host's screen.
export mutation finalize(user: User, edit db: State, id: Text, seen: Seen<Int>) {
  claim if succeeds { (old db).saved_dinner(id)?.revision == seen.value }
  claim succeeds
    == ((old db).saved_dinner(id) is some(was)
      and was.host_id == user.id
      and not was.is_final()
      and was.revision == seen.value
      and is_ready(was, was.proposal().order))

  // All that it changes is to save that revision's order.
  claim if succeeds {
    (old db).saved_dinner(id) is some(was)
      and db.saved_dinner(id) is some(now)
      and now.revision == was.revision + 1
      and identical(now, Dinner {
        ..was,
        final_order: was.proposal().order,
        revision: now.revision,
      })
  }

  claim db.differs_only_in_dinner(old db, id)

  var dinner = access.dinner(db, user, id, :arrange)
  seen.check_unchanged(dinner.revision, message: missed_change)
  proposed = dinner.proposal().order
  if obstacles(db, user, dinner, proposed).first() is some(reason) { fail calls.invalid(reason) }

  dinner.final_order = proposed
  db.save_dinner(id, dinner)
}

export mutation reopen(user: User, edit db: State, id: Text, seen: Seen<Int>) {
  var dinner = access.dinner(db, user, id, :settle)
  seen.check_unchanged(dinner.revision)
  if not dinner.paid.is_empty() {
    fail calls.invalid("Someone has already paid, and their share could change. Untick them first.")
  }

  dinner.final_order = none

  // The menu may have been corrected meanwhile. If it isn't kept, the dinner's copy is the last.
  if access.last_restaurant(db, user, dinner.restaurant_id) is some(restaurant) {
    spec before = dinner.diners
    dinner.follow(restaurant)
    proof dinner_rules.losing_answers_is_no_choice(before, dinner.diners, user.id)
    proof dinner_rules.losing_answers_keeps_seats(before, dinner.diners)
  }

  db.save_dinner(id, dinner)
  restaurants.forget_deleted(edit db, user, dinner.restaurant_id)
}

// Someone is at the table, everyone is fed, and it's within the budget and everyone's limit.
pub spec fn is_ready(dinner: Dinner, proposed: Order) -> Bool {
  not dinner.diners.is_empty()
    and not proposed.lines.is_empty()
    and proposed.bill.total() <= dinner.terms.budget
    and promises.keeps_limits(proposed, dinner)
    and every seat, diner in dinner.diners { portions_for(proposed.lines, seat) >= diner.appetite }
}

// Tells the user what keeps this order from being final.
pub fn obstacles(db: State, user: User, dinner: Dinner, proposed: Order) -> List<Text> {
  claim result.is_empty() == is_ready(dinner, proposed)

  names = names_at(db, dinner)
  var reasons = List<Text>()
  if dinner.diners.is_empty() { reasons.push("Nobody is at the table yet.") }
  for seat, diner in dinner.diners {
    invariant reasons.is_empty()
      == (not dinner.diners.is_empty() and every at in 0..seat {
        portions_for(proposed.lines, at) >= dinner.diners[at].appetite
      })

    if portions_for(proposed.lines, seat) < diner.appetite {
      reasons.push("{names[seat]} still needs to accept a dish.")
    }
  }

  excess = proposed.bill.total() - dinner.terms.budget
  if excess > 0 { reasons.push("The order is ${excess} over the budget.") }
  reasons + limit_obstacles(names, user, dinner, proposed)
}

const someone_is_over = "Someone's share is over a limit."

fn limit_obstacles(names: [Text], user: User, dinner: Dinner, proposed: Order) -> List<Text> {
  claim result.is_empty() == promises.keeps_limits(proposed, dinner)

  // A guest who's within her own limit gets the same words, whoever is over and however many are.
  spec is_within = every seat, diner in dinner.diners {
    diner.id != user.id or diner.excess(proposed.shares[seat].total()) is none
  }

  claim if dinner.host_id != user.id and is_within {
    result.is_empty() or result == [someone_is_over]
  }

  if proposed.count_over_limit(dinner.diners) == 0 { return [] }

  known = access.overruns_for(user, dinner, proposed)
  if known.is_empty() { return [someone_is_over] }
  known.map(overrun => if overrun.diner_id == user.id {
    "You're ${overrun.excess} over your limit. Accepting cheaper dishes may help."
  } else {
    "{names[overrun.seat]} is ${overrun.excess} over their limit."
  })
}
