// This plays generated evenings through the real mutations, and reads what the queries then show.
// The ingredients are single words, which the test can compare for itself.
import calls { Edit, Seen }
import server/scenarios { Reply }
import ../share/ingredient_limits { Ingredient }
import ./choices
import ./diner { Answer, Limit }
import ./dinners
import ./finalizing
import ./hosting
import ./main { play }
import ./menu { Dish, DishDetails }
import ./party { Party, menu_of, plate_of, revision }
import ./restaurants

type Which = Int where 0 <= it <= 3

type Event =
  | answer(dish: Which, given: Answer)
  | avoid(Which)
  | allow(Which)
  | change_recipe(dish: Which, ingredient: Which)
  | leave_out(dish: Which, is_left_out: Bool)
  | set_limit(Which)
  | finalize
  | reopen

type Evening = List<Event> where it.size <= 16

const pantry: List<Ingredient> = ["egg", "rice", "chicken", "milk"]
const limits: List<Limit?> = [none, 5, 14, 20]

// Bo does the choosing, and Ann the hosting.
fn happen(group: Party, event: Event) -> Reply {
  Party { id, ann, bo, .. } = group
  lotus = menu_of(ann)
  dishes = lotus.entries.map(entry => Dish(entry.id, entry.details))
  match event {
    :answer(at, given) => bo.post_call(Server.choices.answer(id, Seen.of(dishes[at]), given))
    :avoid(at) => bo.post_call(Server.choices.change_avoids(id, [pantry[at]], []))
    :allow(at) => bo.post_call(Server.choices.change_avoids(id, [], [pantry[at]]))
    :change_recipe(at, ingredient) => {
      was = lotus.entries[at].details
      change = Edit.of(was, DishDetails { ..was, ingredients: [pantry[ingredient]] })
      ann.post_call(Server.restaurants.change_dish(lotus.id, dishes[at].id, change))
    }
    :leave_out(at, is_left_out) =>
      ann.post_call(Server.hosting.set_left_out(id, dishes[at].id, is_left_out))
    :set_limit(at) =>
      bo.post_call(Server.choices.set_limit(id, Edit.of(party.limit_of(bo, id), limits[at])))
    :finalize => ann.post_call(Server.finalizing.finalize(id, revision(ann, id)))
    :reopen => ann.post_call(Server.finalizing.reopen(id, revision(ann, id)))
  }
}

test "whatever happens, no order serves someone what he avoids, or is final over his limit" (
  evening: Evening,
) with scenarios {
  set_time_limit(5m)
  play(() => {
    group = party.of_three()
    for event in evening {
      expect happen(group, event).status() < 500
      plate = plate_of(group.bo, group.id)
      shown = group.bo.send(Server.dinners.one(group.id))
      expect not (shown.overview.is_final
        and plate.limit is some(most)
        and shown.seats[1].share > most)
      for ordered in shown.order.dishes {
        if not ordered.servings.any(serving => serving.name == "bo") { continue }
        choice =
          plate.choices.first_where(it => it.dish.id == ordered.id) else panic("it isn't offered")
        expect choice.answer == :accepted
        expect not choice.dish.ingredients.any(name => plate.avoids.has(name))
      }
    }
  })
}
