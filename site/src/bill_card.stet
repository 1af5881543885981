// The order's total, against the budget.
import ../../src/dinners { DinnerView }
import ./finalize_controls { FinalizeControls }
import ./wording { dollars }

pub view BillCard(dinner: DinnerView) {
  live total = dinner.order.total
  live bill = dinner.order.bill
  live budget = dinner.overview.terms.budget
  live is_over = @total > @budget

  <div class="card stack bill" class.over={@is_over}>
    <div class="stack tight">
      <p class="total"><b>{dollars(@total)}</b>" of {dollars(@budget)}"</p>
      <div class="gauge">
        <div style.width="{min(100, @total.units * 100 / @budget.units)}%"></div>
      </div>
      <small class="margin">
        if @is_over {
          "{dollars(@total - @budget)} over budget"
        } else {
          "{dollars(@budget - @total)} to spare"
        }
      </small>
    </div>
    <dl>
      <dt>"Food"</dt><dd>{dollars(@bill.food)}</dd>
      <dt>"Tax and tip, {dinner.overview.terms.tax_and_tip}%"</dt>
      <dd>{dollars(@bill.tax_and_tip)}</dd>
      <dt>"Delivery"</dt><dd>{dollars(@bill.delivery)}</dd>
      if dinner.seats.first_where(seat => seat.is_me) is some(mine) {
        <dt class="mine">"Your share"</dt>
        <dd class="mine">{dollars(mine.share)}</dd>
      }
    </dl>
    <FinalizeControls dinner={dinner}/>
  </div>
}
