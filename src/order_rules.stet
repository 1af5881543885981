// Holds each order that becomes final to the promises in promises.stet. `State.rules` applies this
// to every change, whatever made it.
import server/saved_state
import ./dinner { Dinner }
import ./dinner_rules
import ./order { Order }
import ./promises
import ./state { State }

pub fn guard(before: State, after: State, edit tx: saved_state.Tx) {
  fits = all_new_orders(before, after, promises.fits_budget)
  kept_fits = tx.keeps_rule("a final order fits the budget", fits)
  proved require kept_fits

  keeps_limits = all_new_orders(before, after, promises.keeps_limits)
  kept_keeps_limits = tx.keeps_rule("a final order charges nobody over her limit", keeps_limits)
  proved require kept_keeps_limits

  has_fees = all_new_orders(before, after, (final, dinner) => {
    promises.charges_the_terms(final.bill, dinner.terms)
  })

  kept_has_fees = tx.keeps_rule("a final order has the dinner's tax, tip and delivery", has_fees)
  proved require kept_has_fees

  is_offered = all_new_orders(before, after, promises.has_nothing_left_out)
  kept_is_offered = tx.keeps_rule("a final order has no left-out dish", is_offered)
  proved require kept_is_offered

  feeds = all_new_orders(before, after, promises.feeds_everyone)
  kept_feeds = tx.keeps_rule("a final order gives everyone enough", feeds)
  proved require kept_feeds

  is_accepted = all_new_orders(before, after, promises.serves_only_accepted)
  kept_is_accepted = tx.keeps_rule("nobody is served a dish that she didn't accept", is_accepted)
  proved require kept_is_accepted

  is_safe = all_new_orders(before, after, promises.serves_nothing_avoided)
  kept_is_safe = tx.keeps_rule("nobody is served an ingredient that she avoids", is_safe)
  proved require kept_is_safe

  is_unnamed = all_new_orders(before, after, promises.serves_nothing_named)
  kept_is_unnamed = tx.keeps_rule("nobody is served a dish that names what she avoids", is_unnamed)
  proved require kept_is_unnamed

  is_promised_once =
    all_new_orders(before, after, (final, _) => promises.gives_each_portion_once(final))
  kept_is_promised_once = tx.keeps_rule("no portion is promised twice", is_promised_once)
  proved require kept_is_promised_once

  adds_up = all_new_orders(before, after, promises.shares_add_up)
  kept_adds_up = tx.keeps_rule("the shares add up to the cent", adds_up)
  proved require kept_adds_up
}

// Tests each order that this change makes final.
fn all_new_orders(before: State, after: State, is_kept: fn(Order, Dinner) -> Bool) -> Bool {
  dinner_rules.all_changes(before, after, (was, now) => {
    dinner = now else return true
    final = dinner.final_order else return true
    (was is some(earlier) and earlier.is_final()) or is_kept(final, dinner)
  })
}
