// Coming to a dinner's table by its invitation link, and leaving it.
import calls
import server/backend { Tx, User }
import ./access
import ./diner { Appetite, Diner }
import ./dinner { max_diners }
import ./dinner_rules
import ./dinners { Overview }
import ./state { State }

pub data Invitation { overview: Overview, is_seated: Bool }

export query invitation(user: User, db: State, code: Text) -> Invitation {
  (id, dinner) = access.invited_to(db, code)
  Invitation {
    overview: Overview(db, user, id, dinner),
    is_seated: dinner.seat_of(user.id) is not none,
  }
}

// Returns the dinner's id. Someone who already has a seat keeps it as it is.
export mutation sit_down(user: User, edit db: State, code: Text, appetite: Appetite) -> Text {
  (id, found) = access.invited_to(db, code)
  var dinner = found
  if dinner.seat_of(user.id) is not none { return id }
  if dinner.is_final() { fail calls.forbidden(access.already_final) }
  if dinner.diners.size >= max_diners {
    fail calls.invalid("This table is full. It seats {max_diners}.")
  }

  dinner.diners.push(Diner { id: user.id, appetite })
  db.save_dinner(id, dinner)
  id
}

export mutation leave(user: User, edit db: State, id: Text) {
  var dinner = access.dinner(db, user, id, :choose)
  proof dinner_rules.leaving_keeps_seats(dinner.diners, user.id)
  dinner.diners.retain(diner => diner.id != user.id)
  db.save_dinner(id, dinner)
}

export mutation remove(user: User, edit db: State, id: Text, diner_id: Text) {
  var dinner = access.dinner(db, user, id, :arrange)
  seat = dinner.seat_of(diner_id) else fail calls.not_found("They've already left the table.")
  spec before = dinner.diners
  _ = dinner.diners.remove(seat)
  proof dinner_rules.others_have_no_new_choice(before, dinner.diners, user.id)
  proof dinner_rules.removing_keeps_seats(before, dinner.diners, seat)
  db.save_dinner(id, dinner)
}

// The old link stops working, and whoever has used it keeps their seat.
export mutation renew_link(user: User, edit db: State, edit tx: Tx, id: Text) {
  var dinner = access.dinner(db, user, id, :arrange)
  dinner.invite_code = tx.new_id()
  db.save_dinner(id, dinner)
}
