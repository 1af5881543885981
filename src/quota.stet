// How much one account may store. Anyone can sign up, and every row is held in memory.
import server/saved_state
import ./dinner_rules
import ./menu { Dish }
import ./state { State }

// That's ten years of weekly dinners, each with a menu of 100 dishes.
const max_bytes = 40_000_000

// Any one menu fits in this.
const reopening_bytes = 1_000_000

// Roughly what a restaurant or a dinner with these dishes takes. The seats are in the fixed part,
// so nothing that a diner does is refused for lack of room. The tables' indexes add these up.
pub fn bytes_for(dishes: [Dish]) -> Size {
  16_000 + dishes.sum(dish => 150 + dish.name.size + dish.ingredients.sum(name => 24 + name.size))
}

// `State.rules` applies this to every change. An account that's over its quota can still shrink.
pub fn guard(before: State, after: State, edit tx: saved_state.Tx) {
  most = max(bytes_of(before, tx.user_id), quota_for(before, after))
  tx.guard_rule(
    "an account doesn't grow past its quota",
    bytes_of(after, tx.user_id) <= most,
    message: "Your account is full. Delete a restaurant, or reopen and cancel an old dinner.",
  )
}

fn bytes_of(db: State, user_id: Str) -> Int {
  db.restaurants.sum_by(it => it.owner, user_id)
    + db.deleted_restaurants.sum_by(it => it.owner, user_id)
    + db.dinners.sum_by(it => it.host, user_id)
}

// A final dinner has to be reopened to be canceled, and its menu may have grown since. If its
// restaurant is gone, the host can't shrink that menu first, so such a change has more room.
fn quota_for(before: State, after: State) -> Int {
  is_ordinary = dinner_rules.all_changes(before, after, (was, now) => {
    (some(earlier), some(later)) = (was, now) else return true
    is_reopened = earlier.is_final() and not later.is_final()
    not is_reopened or after.restaurants.has(later.restaurant_id)
  })

  if is_ordinary { max_bytes } else { max_bytes + reopening_bytes }
}
