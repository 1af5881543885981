// Who may see and do what. Queries and mutations get their rows from these functions, and don't
// test the user themselves.
import calls
import server/backend { User }
import server/private_rows
import ./menu { Restaurant }
import ./state { State }

// A stranger gets the same answer as for something that doesn't exist.
const no_restaurant = "We can't find that restaurant."

pub fn restaurant(db: State, user: User, id: Str) -> Restaurant {
  claim succeeds == (db.restaurants.row(id) is some(row) and row.owner == user.id)

  stored = db.restaurants.get(id) else fail calls.not_found(no_restaurant)
  stored.read(private_rows.read_as(user.id)) else fail calls.not_found(no_restaurant)
}

pub fn restaurant_ids(db: State, user: User) -> List<Text> {
  db.restaurants.all_with_key(it => it.owner, user.id).keys()
}
