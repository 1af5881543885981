// How a saved dinner may change. `State.rules` applies these to every change, whatever made it.
import server/saved_state
import ./diner { Diner }
import ./dinner { Dinner }
import ./menu { Dish }
import ./state { State, inside }

pub fn guard(before: State, after: State, edit tx: saved_state.Tx) {
  user_id = tx.user_id
  is_by_host = all_changes(before, after, (was, now) => host_decides(was, now, user_id))
  kept_is_by_host = tx.keeps_rule("only its host arranges a dinner", is_by_host)
  proved require kept_is_by_host

  own_choices = all_changes(before, after, (was, now) => chooses_only_for_self(was, now, user_id))
  kept_own_choices = tx.keeps_rule("nobody chooses for someone else", own_choices)
  proved require kept_own_choices

  is_counted = all_changes(before, after, counts_the_change)
  kept_is_counted = tx.keeps_rule("every change to a dinner makes older screens stale", is_counted)
  proved require kept_is_counted

  is_fixed = all_changes(before, after, stays_final)
  kept_is_fixed = tx.keeps_rule("a final dinner doesn't change", is_fixed)
  proved require kept_is_fixed

  is_asked_again = all_changes(before, after, asks_again)
  kept_is_asked_again = tx.keeps_rule("a changed dish has to be accepted again", is_asked_again)
  proved require kept_is_asked_again

  is_unpaid = all_changes(before, after, reopens_only_unpaid)
  kept_is_unpaid = tx.keeps_rule("a dinner with a payment isn't reopened", is_unpaid)
  proved require kept_is_unpaid

  one_seat_each = all_changes(before, after, seats_nobody_twice)
  kept_one_seat_each = tx.keeps_rule("nobody has two seats", one_seat_each)
  proved require kept_one_seat_each
}

// Tests each dinner that has changed.
pub fn all_changes(before: State, after: State, is_allowed: fn(Dinner?, Dinner?) -> Bool) -> Bool {
  after.dinners.all_changes(before.dinners, (_, was, now) => is_allowed(inside(was), inside(now)))
}

// ## The rules
// `was` is none for a dinner that's being opened, and `now` for one that's being canceled.

// All that anyone but the host can change is the list of diners.
fn host_decides(was: Dinner?, now: Dinner?, user_id: Str) -> Bool {
  before = was else return now?.host_id == user_id
  after = now else return before.host_id == user_id
  if before.host_id == user_id { return after.host_id == user_id }
  Dinner { ..after, diners: before.diners, revision: before.revision } == before
}

// The host may remove someone, or ask them about a dish again. That's all that anyone can do to
// another person's seat.
fn chooses_only_for_self(was: Dinner?, now: Dinner?, user_id: Str) -> Bool {
  (earlier, later) = (others(was, user_id), others(now, user_id))
  if was?.host_id != user_id { return later == earlier }
  have_no_new_choice(earlier, later)
}

pub fn have_no_new_choice(earlier: [Diner], later: [Diner]) -> Bool {
  later.all(diner => earlier.any(before => has_no_new_choice(before, diner)))
}

fn has_no_new_choice(before: Diner, after: Diner) -> Bool {
  Diner { ..after, answers: before.answers } == before
    and after.answers.all((dish_id, answer) => before.answers.get(dish_id) == answer)
}

fn others(dinner: Dinner?, user_id: Str) -> List<Diner> {
  found = dinner else return []
  all_but(found.diners, user_id)
}

pub fn all_but(diners: [Diner], user_id: Str) -> List<Diner> {
  diners.filter(diner => diner.id != user_id)
}

fn counts_the_change(was: Dinner?, now: Dinner?) -> Bool {
  (some(before), some(after)) = (was, now) else return true
  after.revision > before.revision
}

// Finalizing only adds the order. After that, only the payments change, until it's reopened.
fn stays_final(was: Dinner?, now: Dinner?) -> Bool {
  before = was else return true
  after = now else return not before.is_final()
  if not after.is_final() { return true }
  if before.is_final() and after.final_order != before.final_order { return false }
  Dinner { ..after, revision: before.revision, final_order: before.final_order, paid: before.paid }
    == before
}

// A dish that's new, or that has changed in any way, starts with nobody having accepted it.
fn asks_again(was: Dinner?, now: Dinner?) -> Bool {
  (some(before), some(after)) = (was, now) else return true
  accept_nothing_new(after.diners, before.menu, after.menu)
}

pub fn accept_nothing_new(diners: [Diner], old_menu: [Dish], new_menu: [Dish]) -> Bool {
  new_menu.all(dish => old_menu.has(dish) or diners.all(diner => not diner.accepts(dish)))
}

// Reopening could change a share that has been paid.
fn reopens_only_unpaid(was: Dinner?, now: Dinner?) -> Bool {
  (some(before), some(after)) = (was, now) else return true
  if not before.is_final() or after.is_final() { return true }
  before.paid.is_empty() and after.paid.is_empty()
}

// A dinner opens with one seat each, and keeps that. A proof starts from any dinner at all, which
// is why this lets off one that was already wrong.
fn seats_nobody_twice(was: Dinner?, now: Dinner?) -> Bool {
  after = now else return true
  have_one_seat_each(after.diners)
    or (was is some(before) and not have_one_seat_each(before.diners))
}

pub fn have_one_seat_each(diners: [Diner]) -> Bool {
  every seat, diner in diners { diners[..seat].all(earlier => earlier.id != diner.id) }
}

// ## Lemmas

pub proof fn others_are_unchanged(before: [Diner], after: [Diner], user_id: Str) {
  require after.size == before.size and every seat, diner in after {
    identical(diner, before[seat]) or (diner.id == user_id and before[seat].id == user_id)
  }

  claim identical(all_but(after, user_id), all_but(before, user_id))

  if after.size > 0 {
    others_are_unchanged(before[..before.size - 1], after[..after.size - 1], user_id)
  }
}

pub proof fn same_people_keep_seats(before: [Diner], after: [Diner]) {
  require after.size == before.size and every seat, diner in after { diner.id == before[seat].id }
  claim have_one_seat_each(after) == have_one_seat_each(before)
}

pub proof fn leaving_keeps_seats(before: [Diner], user_id: Str) {
  claim if have_one_seat_each(before) { have_one_seat_each(all_but(before, user_id)) }
}

pub proof fn removing_keeps_seats(before: [Diner], after: [Diner], removed: Int) {
  require after.size == before.size - 1 and every seat, diner in after {
    diner.id == before[if seat < removed { seat } else { seat + 1 }].id
  }

  claim if have_one_seat_each(before) { have_one_seat_each(after) }
}

pub proof fn others_have_no_new_choice(before: [Diner], after: [Diner], user_id: Str) {
  require have_no_new_choice(before, after)
  claim have_no_new_choice(all_but(before, user_id), all_but(after, user_id))
}

pub spec fn only_lose_answers(before: [Diner], after: [Diner]) -> Bool {
  opaque

  after.size == before.size
    and every seat, diner in after { has_no_new_choice(before[seat], diner) }
}

pub proof fn losing_answers_is_no_choice(before: [Diner], after: [Diner], user_id: Str) {
  about only_lose_answers(before, after), all_but(after, user_id)
  claim if only_lose_answers(before, after) {
    have_no_new_choice(all_but(before, user_id), all_but(after, user_id))
  }

  if only_lose_answers(before, after) { others_have_no_new_choice(before, after, user_id) }
}

pub proof fn losing_answers_keeps_seats(before: [Diner], after: [Diner]) {
  require only_lose_answers(before, after)
  claim have_one_seat_each(after) == have_one_seat_each(before)
}

pub proof fn losing_answers_twice(first: [Diner], second: [Diner], third: [Diner]) {
  about only_lose_answers(first, second), only_lose_answers(second, third)
  claim if only_lose_answers(first, second) and only_lose_answers(second, third) {
    only_lose_answers(first, third)
  }
}
