// The table's bill against the budget, and then the reader's own share of it.
import ../../src/dinners { DinnerView, Origin }
import ../../src/order { Charges }
import ../../src/search { Kind }
import ./finalize_controls { FinalizeControls }
import ./wording { dollars }

pub view BillCard(dinner: DinnerView) {
  live total = dinner.order.total
  live budget = dinner.overview.terms.budget
  live percent = dinner.overview.terms.tax_and_tip
  live is_over = @total > @budget

  <div class="card stack bill" class.over={@is_over}>
    <div class="stack tight">
      <h2>"The whole table"</h2>
      <p class="total"><b>{dollars(@total)}</b>" of {dollars(@budget)}"</p>
      <div class="gauge">
        <div style.width="{min(100, @total.units * 100 / @budget.units)}%"></div>
      </div>
      <small class="margin">
        if @is_over {
          "{dollars(@total - @budget)} over budget"
        } else {
          "{dollars(@budget - @total)} to spare"
        }
      </small>
    </div>
    <Breakdown charges={dinner.order.bill} percent={@percent}/>
    if dinner.origin is some(origin) { <OrderKind origin={origin}/> }
    if dinner.seats.find_where(seat => seat.is_me) is some(seat) {
      mine = dinner.order.shares[seat]
      <div class="stack tight mine">
        <h2>"Your share"</h2>
        <p class="total"><b>{dollars(mine.total)}</b></p>
        <Breakdown charges={mine.charges} percent={@percent}/>
        if dinner.origin is some(origin) and not origin.passed_up.is_empty() {
          <small class="passed-up">
            "Passed up for you, to save money: {origin.passed_up.join(", ")}. Your answers haven't changed."
          </small>
        }
      </div>
    }
    <FinalizeControls dinner={dinner}/>
  </div>
}

table title(kind: Kind) -> Str {
  :usual      => "The usual order"
  :trimmed    => "A trimmed order"
  :best_value => "The best-value order"
}

// These don't say whether the budget or a limit was in the way, which could give someone away.
table reason(kind: Kind, fits: Bool) -> Str {
  :usual      | true  => "It fits the budget and any limits, so nothing had to be trimmed."
  :trimmed    | true  => "The usual order was over the budget or a limit, so some pricier dishes were passed up."
  :best_value | true  => "The usual order couldn't be trimmed to fit, so each dish was chosen for its value."
  _           | false => "No order that was tried fits the budget and any limits, and this one comes closest."
}

view OrderKind(origin: Origin) {
  <div class="titled kind">
    <b>{title(origin.kind)}</b>
    <small>{reason(origin.kind, origin.fits)}</small>
  </div>
}

view Breakdown(charges: Charges, percent: Int) {
  <dl>
    <dt>"Food"</dt><dd>{dollars(charges.food)}</dd>
    <dt>"Tax and tip, {percent}%"</dt><dd>{dollars(charges.tax_and_tip)}</dd>
    <dt>"Delivery"</dt><dd>{dollars(charges.delivery)}</dd>
  </dl>
}
