// What each diner owes.
import extra/data_table { column }
import ../../src/dinners { DinnerView }
import ./wording { dollars, name_of }

pub view ShareTable(dinner: DinnerView) {
  live columns = [
    column("name", "Diner", cell_class: "wrap"),
    column("charges.food", "Food"),
    column("charges.tax_and_tip", "Tax, tip"),
    column("charges.delivery", "Delivery"),
    column("total", "Owes", cell_class: "card-top"),
  ]
  live table = data_table.table(dinner.order.shares, share => "{share.seat}", @columns)

  <data_table.Table table={@table} label="Shares">
    view cell(share, field) {
      match field {
        "name" => {
          <div class="titled">
            <b>{name_of(dinner.seats[share.seat])}</b><small>{share.eats}</small>
          </div>
        }
        "charges.food" => <span class="amount">{dollars(share.charges.food)}</span>
        "charges.tax_and_tip" => <span class="amount">{dollars(share.charges.tax_and_tip)}</span>
        "charges.delivery" => <span class="amount">{dollars(share.charges.delivery)}</span>
        else => <strong class="amount">{dollars(share.total)}</strong>
      }
    }
  </data_table.Table>
  if @table.page_count > 1 { <data_table.Footer table={@table}/> }
  <small class="muted">
    "A dish is paid for by those who eat it, by their portions. Tax and tip follow the food, and delivery is split evenly."
  </small>
}
