// The order: what to buy, who eats it, and what each of them owes.
import icons { Icon }
import ../../src/dinners { DinnerView, Origin, Overview, Seat }
import ../../src/hosting
import ../../src/order_view { OrderedDish }
import ../../src/search { Kind }
import ./layout { DinerAvatar }
import ./share_table { ShareTable }
import ./wording { dollars, name_of, portions }

pub view OrderPane(dinner: DinnerView) {
  if dinner.order.dishes.is_empty() {
    <div class="empty">
      <Icon name={icons.utensils}/>
      <p>"The order will appear here as soon as someone accepts a dish."</p>
    </div>
  } else {
    <h2>"Who eats what"</h2>
    <ul class="list">
      for dish in dinner.order.dishes {
        <OrderLine overview={dinner.overview} seats={dinner.seats} dish={dish}/>
      }
    </ul>
    <h2>"Who owes what"</h2>
    <ShareTable dinner={dinner}/>
    if dinner.origin is some(origin) { <Steps origin={origin}/> }
  }
  if not dinner.left_out.is_empty() { <LeftOut dinner={dinner}/> }
}

view LeftOut(dinner: DinnerView) {
  <h3>"Left out by the host"</h3>
  <ul class="list">
    for dish in dinner.left_out {
      <li>
        <div>{dish.name}</div>
        if dinner.overview.may_arrange {
          <button
            class="small"
            aria-label="Bring back {dish.name}"
            on.click={await Server.hosting.set_left_out(dinner.overview.id, dish.id, false)}
          >
            "Bring back"
          </button>
        }
      </li>
    }
  </ul>
}

view OrderLine(overview: Overview, seats: [Seat], dish: OrderedDish) {
  <li class="line">
    <div class="row">
      <h3>"{dish.quantity} × {dish.name}"</h3>
      if overview.may_arrange {
        <button
          class="link small"
          aria-label="Leave out {dish.name}"
          on.click={await Server.hosting.set_left_out(overview.id, dish.id, true)}
        >
          "Leave out"
        </button>
      }
      <span class="cost number end">{dollars(dish.cost)}</span>
    </div>
    // Each part of the bar is as wide as the portions that it stands for.
    <div class="servings">
      for serving in dish.servings {
        <div style.flex-grow="{serving.portions}">
          <DinerAvatar name={serving.name}/>
          <p>"{name_of(seats[serving.seat])}: {portions(serving.portions)}"</p>
        </div>
      }
      if dish.spare > 0 {
        <div class="spare" style.flex-grow="{dish.spare}"><p>"{dish.spare} spare"</p></div>
      }
    </div>
  </li>
}

table method(kind: Kind) -> Str {
  :usual      => "Each step adds the dish that fills the most unmet portions, or the cheaper of two that tie."
  :trimmed    => "Some dishes that cost more for a portion were passed up first. Of the rest, each step adds the one that fills the most unmet portions, or the cheaper of two that tie."
  :best_value => "Each step adds the dish that costs least for each unmet portion that it fills, or the more filling of two that tie."
}

view Steps(origin: Origin) {
  <details>
    <summary>"How this order was built"</summary>
    <p class="method">{method(origin.kind)}</p>
    <ol class="steps">
      for i, step in origin.steps key i { <li>"{step.dish} filled {portions(step.filled)}"</li> }
    </ol>
  </details>
}
