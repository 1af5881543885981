// The table's bill against the budget, and then the reader's own share of it.
import ../../src/dinners { DinnerView }
import ../../src/order { Charges }
import ./finalize_controls { FinalizeControls }
import ./wording { dollars }

pub view BillCard(dinner: DinnerView) {
  live total = dinner.order.total
  live budget = dinner.overview.terms.budget
  live percent = dinner.overview.terms.tax_and_tip
  live is_over = @total > @budget

  <div class="card stack bill" class.over={@is_over}>
    <div class="stack tight">
      <h2>"The whole table"</h2>
      <p class="total"><b>{dollars(@total)}</b>" of {dollars(@budget)}"</p>
      <div class="gauge">
        <div style.width="{min(100, @total.units * 100 / @budget.units)}%"></div>
      </div>
      <small class="margin">
        if @is_over {
          "{dollars(@total - @budget)} over budget"
        } else {
          "{dollars(@budget - @total)} to spare"
        }
      </small>
    </div>
    <Breakdown charges={dinner.order.bill} percent={@percent}/>
    if dinner.seats.find_where(seat => seat.is_me) is some(seat) {
      mine = dinner.order.shares[seat]
      <div class="stack tight mine">
        <h2>"Your share"</h2>
        <p class="total"><b>{dollars(mine.total)}</b></p>
        <Breakdown charges={mine.charges} percent={@percent}/>
      </div>
    }
    <FinalizeControls dinner={dinner}/>
  </div>
}

view Breakdown(charges: Charges, percent: Int) {
  <dl>
    <dt>"Food"</dt><dd>{dollars(charges.food)}</dd>
    <dt>"Tax and tip, {percent}%"</dt><dd>{dollars(charges.tax_and_tip)}</dd>
    <dt>"Delivery"</dt><dd>{dollars(charges.delivery)}</dd>
  </dl>
}
