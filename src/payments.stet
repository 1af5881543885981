// The host's record of who has paid them back. No money passes through the app.
import calls { Seen }
import server/backend { User }
import ../share/money { Money }
import ./access
import ./state { State }

// `share` is the amount that was on the host's screen, which may be from before a reopening.
export mutation set_paid(
  user: User,
  edit db: State,
  id: Text,
  diner_id: Text,
  share: Seen<Money>,
  is_paid: Bool,
) {
  var dinner = access.dinner(db, user, id, :settle)
  final = dinner.final_order else panic("only a final dinner can be settled")
  seat = dinner.seat_of(diner_id) else fail calls.not_found("They've left the table.")
  share.check_unchanged(
    final.shares[seat].total(),
    message: "Their share has changed since you saw it.",
  )

  dinner.paid.retain(other => other != diner_id)
  if is_paid { dinner.paid.push(diner_id) }
  db.save_dinner(id, dinner)
}
