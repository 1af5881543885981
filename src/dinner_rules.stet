// How a saved dinner may change. `State.rules` applies these to every change, whatever made it.
// `was` is none for a dinner that's being opened, and `now` for one that's being canceled.
import ./diner { Diner }
import ./dinner { Dinner }
import ./menu { Dish }

// All that anyone but the host can change is the list of diners.
pub fn host_decides(was: Dinner?, now: Dinner?, user_id: Str) -> Bool {
  before = was else return now?.host_id == user_id
  after = now else return before.host_id == user_id
  if before.host_id == user_id { return after.host_id == user_id }
  Dinner { ..after, diners: before.diners, revision: before.revision } == before
}

// The host may remove someone, or ask them about a dish again. That's all that anyone can do to
// another person's seat.
pub fn chooses_only_for_self(was: Dinner?, now: Dinner?, user_id: Str) -> Bool {
  (earlier, later) = (others(was, user_id), others(now, user_id))
  if was?.host_id != user_id { return later == earlier }
  have_no_new_choice(earlier, later)
}

pub fn have_no_new_choice(earlier: [Diner], later: [Diner]) -> Bool {
  later.all(diner => earlier.any(before => has_no_new_choice(before, diner)))
}

fn has_no_new_choice(before: Diner, after: Diner) -> Bool {
  Diner { ..after, answers: before.answers } == before
    and after.answers.all((dish_id, answer) => before.answers.get(dish_id) == answer)
}

fn others(dinner: Dinner?, user_id: Str) -> List<Diner> {
  found = dinner else return []
  all_but(found.diners, user_id)
}

pub fn all_but(diners: [Diner], user_id: Str) -> List<Diner> {
  diners.filter(diner => diner.id != user_id)
}

pub fn counts_the_change(was: Dinner?, now: Dinner?) -> Bool {
  (some(before), some(after)) = (was, now) else return true
  after.revision > before.revision
}

// Finalizing only adds the order. After that, only the payments change, until it's reopened.
pub fn stays_final(was: Dinner?, now: Dinner?) -> Bool {
  before = was else return true
  after = now else return not before.is_final()
  if not after.is_final() { return true }
  if before.is_final() and after.final_order != before.final_order { return false }
  Dinner { ..after, revision: before.revision, final_order: before.final_order, paid: before.paid }
    == before
}

// A dish that's new, or that has changed in any way, starts with nobody having accepted it.
pub fn asks_again(was: Dinner?, now: Dinner?) -> Bool {
  (some(before), some(after)) = (was, now) else return true
  accept_nothing_new(after.diners, before.menu, after.menu)
}

pub fn accept_nothing_new(diners: [Diner], old_menu: [Dish], new_menu: [Dish]) -> Bool {
  new_menu.all(dish => old_menu.has(dish) or diners.all(diner => not diner.accepts(dish)))
}

// Reopening could change a share that has been paid.
pub fn reopens_only_unpaid(was: Dinner?, now: Dinner?) -> Bool {
  (some(before), some(after)) = (was, now) else return true
  if not before.is_final() or after.is_final() { return true }
  before.paid.is_empty() and after.paid.is_empty()
}

// A dinner opens with one seat each, and keeps that. A proof starts from any dinner at all, which
// is why this lets off one that was already wrong.
pub fn seats_nobody_twice(was: Dinner?, now: Dinner?) -> Bool {
  after = now else return true
  have_one_seat_each(after.diners)
    or (was is some(before) and not have_one_seat_each(before.diners))
}

pub fn have_one_seat_each(diners: [Diner]) -> Bool {
  every seat, diner in diners { diners[..seat].all(earlier => earlier.id != diner.id) }
}

// ## Lemmas

pub proof fn others_are_unchanged(before: [Diner], after: [Diner], user_id: Str) {
  require after.size == before.size and every seat, diner in after {
    identical(diner, before[seat]) or (diner.id == user_id and before[seat].id == user_id)
  }

  claim identical(all_but(after, user_id), all_but(before, user_id))

  if after.size > 0 {
    others_are_unchanged(before[..before.size - 1], after[..after.size - 1], user_id)
  }
}

pub proof fn same_people_keep_seats(before: [Diner], after: [Diner]) {
  require after.size == before.size and every seat, diner in after { diner.id == before[seat].id }
  claim have_one_seat_each(after) == have_one_seat_each(before)
}

pub proof fn leaving_keeps_seats(before: [Diner], user_id: Str) {
  claim if have_one_seat_each(before) { have_one_seat_each(all_but(before, user_id)) }
}

pub proof fn removing_keeps_seats(before: [Diner], after: [Diner], removed: Int) {
  require after.size == before.size - 1 and every seat, diner in after {
    diner.id == before[if seat < removed { seat } else { seat + 1 }].id
  }

  claim if have_one_seat_each(before) { have_one_seat_each(after) }
}

pub proof fn others_have_no_new_choice(before: [Diner], after: [Diner], user_id: Str) {
  require have_no_new_choice(before, after)
  claim have_no_new_choice(all_but(before, user_id), all_but(after, user_id))
}

pub spec fn only_lose_answers(before: [Diner], after: [Diner]) -> Bool {
  opaque

  after.size == before.size
    and every seat, diner in after { has_no_new_choice(before[seat], diner) }
}

pub proof fn losing_answers_is_no_choice(before: [Diner], after: [Diner], user_id: Str) {
  about only_lose_answers(before, after), all_but(after, user_id)
  claim if only_lose_answers(before, after) {
    have_no_new_choice(all_but(before, user_id), all_but(after, user_id))
  }

  if only_lose_answers(before, after) { others_have_no_new_choice(before, after, user_id) }
}

pub proof fn losing_answers_keeps_seats(before: [Diner], after: [Diner]) {
  require only_lose_answers(before, after)
  claim have_one_seat_each(after) == have_one_seat_each(before)
}

pub proof fn losing_answers_twice(first: [Diner], second: [Diner], third: [Diner]) {
  about only_lose_answers(first, second), only_lose_answers(second, third)
  claim if only_lose_answers(first, second) and only_lose_answers(second, third) {
    only_lose_answers(first, third)
  }
}
