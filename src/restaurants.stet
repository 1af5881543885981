// A host's own restaurants.
import server/backend { Tx, User }
import server/private_rows { Private }
import ./access
import ./menu { Contact, Restaurant }
import ./state { State }

pub data ListedRestaurant { key id: Text, name: Text }

export query list(user: User, db: State) -> List<ListedRestaurant> {
  access.restaurant_ids(db, user).map(id => {
    restaurant = access.restaurant(db, user, id)
    ListedRestaurant { id, name: restaurant.contact.name }
  })
}

export mutation add(user: User, edit db: State, edit tx: Tx, contact: Contact) -> Text {
  id = tx.new_id()
  db.restaurants.insert(id, Private(user.id, Restaurant { contact }))
  id
}
