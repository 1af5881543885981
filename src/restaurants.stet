// A host's own restaurants, and their menus.
import calls { Edit, Seen }
import unicode
import server/backend { Tx, User }
import server/private_rows { Private }
import ./access
import ./dinner { Dinner }
import ./dinner_rules
import ./menu { Contact, Dish, DishDetails, Restaurant, max_dishes }
import ./sample_menu
import ./state { State }

pub data ListedRestaurant { key id: Text, name: Text, dish_names: List<Text> }
pub data MenuEntry { key id: Text, details: DishDetails }
pub data Menu { id: Text, contact: Contact, entries: List<MenuEntry> }

fn MenuEntry.new(dish: Dish) -> MenuEntry {
  Dish { id, name, price, portions, ingredients } = dish
  MenuEntry { id, details: DishDetails { name, price, portions, ingredients } }
}

fn Menu.new(id: Str, restaurant: Restaurant) -> Menu {
  Menu { id, contact: restaurant.contact, entries: restaurant.dishes.map(dish => MenuEntry(dish)) }
}

export query list(user: User, db: State) -> List<ListedRestaurant> {
  access.restaurant_ids(db, user).map(id => {
    Restaurant { contact, dishes, .. } = access.restaurant(db, user, id)
    ListedRestaurant { id, name: contact.name, dish_names: dishes.map(dish => Text(dish.name)) }
  })
}

export query one(user: User, db: State, id: Text) -> Menu {
  Menu(id, access.restaurant(db, user, id))
}

export mutation add(user: User, edit db: State, edit tx: Tx, contact: Contact) -> Text {
  id = tx.new_id()
  db.restaurants.insert(id, Private(user.id, Restaurant { contact }))
  id
}

export mutation add_sample(user: User, edit db: State, edit tx: Tx) -> Text {
  id = tx.new_id()
  dishes = sample_menu.dishes.map(details => Dish(tx.new_id(), details))
  db.restaurants.insert(id, Private(user.id, Restaurant { contact: sample_menu.contact, dishes }))
  id
}

export mutation change_contact(
  user: User,
  edit db: State,
  id: Text,
  change: Edit<Contact>,
) -> Contact {
  var restaurant = access.restaurant(db, user, id)
  restaurant.contact = change.over(restaurant.contact)
  save(edit db, user, id, restaurant)
  restaurant.contact
}

export mutation delete(user: User, edit db: State, seen: Seen<Menu>) {
  id = seen.value.id
  restaurant = access.restaurant(db, user, id)
  seen.check_unchanged(Menu(id, restaurant))
  if not open_dinners_from(db, user, id).is_empty() {
    fail calls.invalid("An open dinner is using this menu. Finalize or cancel that first.")
  }

  db.restaurants.remove(id)
  db.deleted_restaurants.insert(id, Private(user.id, restaurant))
  forget_deleted(edit db, user, id)
}

export mutation add_dish(user: User, edit db: State, edit tx: Tx, id: Text, details: DishDetails) {
  var restaurant = access.restaurant(db, user, id)
  if restaurant.dishes.size >= max_dishes {
    fail calls.invalid("A menu can have up to {max_dishes} dishes.")
  }

  dish = Dish(tx.new_id(), details)
  check_name_is_free(restaurant, dish)
  restaurant.dishes.push(dish)
  save(edit db, user, id, restaurant)
}

export mutation change_dish(
  user: User,
  edit db: State,
  id: Text,
  dish_id: Text,
  change: Edit<DishDetails>,
) -> DishDetails {
  var restaurant = access.restaurant(db, user, id)
  at = position_of(restaurant, dish_id)
  details = change.over(MenuEntry(restaurant.dishes[at]).details)
  dish = Dish(dish_id, details)
  check_name_is_free(restaurant, dish)
  restaurant.dishes[at] = dish
  save(edit db, user, id, restaurant)
  details
}

export mutation remove_dish(user: User, edit db: State, id: Text, seen: Seen<MenuEntry>) {
  var restaurant = access.restaurant(db, user, id)
  removed = restaurant.dishes.remove(position_of(restaurant, seen.value.id))
  seen.check_unchanged(MenuEntry(removed))
  restaurant.removed.push(removed)
  save(edit db, user, id, restaurant)
  forget_deleted(edit db, user, id)
}

// A deleted dish or restaurant is kept for the final dinners that have an older copy of it, which
// need it for their warnings and to be reopened. This drops whatever none of them needs.
pub fn forget_deleted(edit db: State, user: User, id: Str) {
  claim identical(db.names, old db.names) and identical(db.dinners, old db.dinners)

  var restaurant = access.last_restaurant(db, user, id) else return
  is_deleted = not db.restaurants.has(id)
  if not is_deleted and restaurant.removed.is_empty() { return }

  var corrected = Set<Text>(), has_older_copy = false
  for dinner_id in access.dinner_ids(db, user) {
    dinner = access.dinner(db, user, dinner_id, :see)
    if dinner.restaurant_id != id { continue }
    final = dinner.final_order else continue
    if dinner.menu != restaurant.dishes or dinner.contact != restaurant.contact {
      has_older_copy = true
    }

    for line in final.lines {
      if restaurant.ingredients_of(line.dish.id) != line.dish.ingredients {
        corrected.add(line.dish.id)
      }
    }
  }

  restaurant.removed.retain(dish => corrected.has(dish.id))
  if not is_deleted {
    db.restaurants.put(id, Private(user.id, restaurant))
  } else if has_older_copy {
    db.deleted_restaurants.put(id, Private(user.id, restaurant))
  } else {
    db.deleted_restaurants.remove(id)
  }
}

fn position_of(restaurant: Restaurant, dish_id: Str) -> Size {
  restaurant.dishes.find_where(dish => dish.id == dish_id)
    else fail calls.not_found(menu.no_such_dish)
}

// An order is phoned in by its dishes' names, so they have to differ.
fn check_name_is_free(restaurant: Restaurant, dish: Dish) {
  key = unicode.name_key(dish.name)
  if restaurant.dishes.any(other => other.id != dish.id and unicode.name_key(other.name) == key) {
    fail calls.invalid("The menu already has a dish with that name.")
  }
}

fn save(edit db: State, user: User, id: Str, restaurant: Restaurant) {
  db.restaurants.put(id, Private(user.id, restaurant))
  update_dinners(edit db, user, id, restaurant)
}

fn update_dinners(edit db: State, user: User, id: Str, restaurant: Restaurant) {
  claim identical(db.names, old db.names) and identical(db.restaurants, old db.restaurants)
  claim fails or every key: Text {
    identical(db.dinners.row(key), (old db).dinners.row(key))
      or is_rearranged((old db).saved_dinner(key), db.saved_dinner(key), user)
  }

  spec before = db
  for dinner_id in open_dinners_from(db, user, id) {
    invariant every key: Text {
      identical(db.dinners.row(key), before.dinners.row(key))
        or is_rearranged(before.saved_dinner(key), db.saved_dinner(key), user)
    }

    update_dinner(edit db, user, dinner_id, restaurant)
  }
}

fn update_dinner(edit db: State, user: User, id: Str, restaurant: Restaurant) {
  claim db.differs_only_in_dinner(old db, id)
  claim if succeeds {
    is_rearranged((old db).saved_dinner(id), db.saved_dinner(id), user)
  }

  var dinner = access.dinner(db, user, id, :arrange)
  dinner.follow(restaurant)
  db.save_dinner(id, dinner)
}

// This is all that the proofs of `State.rules` need to know about a dinner whose menu has changed.
spec fn is_rearranged(was: Dinner?, now: Dinner?, user: User) -> Bool {
  (some(before), some(after)) = (was, now) else return false
  before.host_id == user.id
    and after.host_id == user.id
    and not before.is_final()
    and not after.is_final()
    and after.revision > before.revision
    and dinner_rules.only_lose_answers(before.diners, after.diners)
    and dinner_rules.accept_nothing_new(after.diners, before.menu, after.menu)
}

fn open_dinners_from(db: State, user: User, restaurant_id: Str) -> List<Text> {
  access.dinner_ids(db, user).filter(dinner_id => {
    dinner = access.dinner(db, user, dinner_id, :see)
    dinner.restaurant_id == restaurant_id and not dinner.is_final()
  })
}
