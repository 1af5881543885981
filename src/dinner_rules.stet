// How a saved dinner may change. `State.rules` applies these to every change, whatever made it.
// `was` is none for a dinner that's being opened, and `now` for one that's being canceled.
import ./diner { Diner }
import ./dinner { Dinner }

// All that anyone but the host can change is the list of diners.
pub fn host_decides(was: Dinner?, now: Dinner?, user_id: Str) -> Bool {
  before = was else return now?.host_id == user_id
  after = now else return before.host_id == user_id
  if before.host_id == user_id { return after.host_id == user_id }
  Dinner { ..after, diners: before.diners, revision: before.revision } == before
}

// The host may remove someone, or ask them about a dish again. That's all that anyone can do to
// another person's seat.
pub fn chooses_only_for_self(was: Dinner?, now: Dinner?, user_id: Str) -> Bool {
  (earlier, later) = (others(was, user_id), others(now, user_id))
  if was?.host_id != user_id { return later == earlier }
  later.all(diner => earlier.any(before => has_no_new_choice(before, diner)))
}

fn has_no_new_choice(before: Diner, after: Diner) -> Bool {
  Diner { ..after, answers: before.answers } == before
    and after.answers.all((dish_id, answer) => before.answers.get(dish_id) == answer)
}

fn others(dinner: Dinner?, user_id: Str) -> List<Diner> {
  found = dinner else return []
  found.diners.filter(diner => diner.id != user_id)
}

pub fn counts_the_change(was: Dinner?, now: Dinner?) -> Bool {
  (some(before), some(after)) = (was, now) else return true
  after.revision > before.revision
}

// Finalizing only adds the order. After that, only the payments change, until it's reopened.
pub fn stays_final(was: Dinner?, now: Dinner?) -> Bool {
  before = was else return true
  after = now else return not before.is_final()
  if not after.is_final() { return true }
  if before.is_final() and after.final_order != before.final_order { return false }
  Dinner { ..after, revision: before.revision, final_order: before.final_order, paid: before.paid }
    == before
}
