// What's left to do once an order is final: the host places it, and the others pay the host.
import calls
import ../../src/dinners { DinnerView, Seat }
import ../../src/payments
import ./copy_button { CopyButton }
import ./wording { dollars }

pub view Settling(dinner: DinnerView) {
  if dinner.overview.is_host {
    <div class="columns">
      <PlaceOrder dinner={dinner}/>
      <Collect dinner={dinner}/>
    </div>
  } else if dinner.seats.first_where(seat => seat.is_me) is some(mine) {
    if mine.has_paid {
      <p class="alert success">
        "You've paid {dinner.overview.host} {dollars(mine.share)}. Enjoy!"
      </p>
    } else {
      <p class="alert primary">
        "The order is final. You owe {dinner.overview.host} {dollars(mine.share)}."
      </p>
    }
  }
}

view PlaceOrder(dinner: DinnerView) {
  live restaurant = dinner.overview.restaurant
  live lines = dinner.order.dishes.map(dish => "{dish.quantity} × {dish.name}").join("\n")

  <div class="card stack">
    <hgroup>
      <h2>"Place the order"</h2>
      <p>
        {@restaurant.name} if not @restaurant.phone.is_blank() { " · {@restaurant.phone}" }
      </p>
    </hgroup>
    <p class="lines">{@lines}</p>
    <div><CopyButton label="Copy the order" text={@lines}/></div>
  </div>
}

view Collect(dinner: DinnerView) {
  live guests = dinner.seats.filter(seat => not seat.is_me)
  live unpaid = @guests.filter(seat => not seat.has_paid).sum(seat => seat.share)

  <div class="card stack">
    <hgroup>
      <h2>"Who has paid you"</h2>
      <p>
        if @unpaid == 0 { "You're all square." } else { "{dollars(@unpaid)} is still to come." }
      </p>
    </hgroup>
    for seat in @guests { <PaidBox id={dinner.overview.id} seat={seat}/> }
  </div>
}

view PaidBox(id: Text, seat: Seat) {
  live decision = calls.deciding_on(seat.share)
  live has_paid = Server.payments.set_paid.pending.last_where(
    call => call.args.id == id and call.args.diner_id == seat.id
  )?.args.is_paid else seat.has_paid

  <label>
    <input
      type="checkbox"
      checked={@has_paid}
      on.change={Server.payments.set_paid(id, seat.id, @decision.seen, checked)}
    />
    "{seat.name}, {dollars(seat.share)}"
  </label>
}
