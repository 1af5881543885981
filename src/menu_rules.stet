// How a restaurant's changes have to reach the dinners that use it. `State.rules` applies these to
// every change, whatever made it. They're checked as it's saved, and not proved.
import server/private_rows { Private }
import server/saved_state
import ./menu { Restaurant }
import ./state { State, inside }

pub fn guard(before: State, after: State, edit tx: saved_state.Tx) {
  State { restaurants, deleted_restaurants, .. } = after

  menus_are_current = restaurants.all_changes(before.restaurants, (id, was, now) => {
    owner = now?.owner else was?.owner else return true
    open_dinners_follow(after, owner, id)
  })

  tx.guard_rule("an open dinner has its restaurant's menu", menus_are_current)

  keeps_corrections = restaurants.all_changes(before.restaurants, (id, was, _) => {
    keeps_corrections_of(was, after, id)
  })
    and deleted_restaurants.all_changes(before.deleted_restaurants, (id, was, _) => {
      keeps_corrections_of(was, after, id)
    })

  tx.guard_rule("deleting loses no correction to a final order's dish", keeps_corrections)
}

// An ingredient that the host adds to a dish protects nobody until it reaches the dinner's copy.
fn open_dinners_follow(db: State, owner: Str, restaurant_id: Str) -> Bool {
  restaurant = inside(db.restaurants.get(restaurant_id))
  for row in db.dinners.all_with_key(it => it.person, owner) {
    dinner = inside(some(row.value())) else never
    if dinner.restaurant_id != restaurant_id or dinner.is_final() { continue }
    if restaurant?.contact != dinner.contact or restaurant?.dishes != dinner.menu { return false }
  }

  true
}

// A final order's warnings go by what its dishes last listed. Only a dish that's still on the menu
// can be corrected, so for any other that mustn't change.
fn keeps_corrections_of(stored: Private<Restaurant>?, after: State, id: Str) -> Bool {
  (some(owner), some(was)) = (stored?.owner, inside(stored)) else return true
  current = inside(after.restaurants.get(id))
  on_menu = Set.of(current?.dishes.map(dish => dish.id) else [])
  gone = (was.dishes + was.removed).filter(dish => not on_menu.has(dish.id))
  if gone.is_empty() { return true }

  now = if current is none { inside(after.deleted_restaurants.get(id)) } else { current }
  for row in after.dinners.all_with_key(it => it.host, owner) {
    final = inside(some(row.value()))?.final_order else continue
    for line in final.lines {
      dish = gone.first_where(it => it.id == line.dish.id) else continue
      if (now?.ingredients_of(dish.id) else line.dish.ingredients) != dish.ingredients {
        return false
      }
    }
  }

  true
}
