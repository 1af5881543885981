// What people see of the dinners that they're part of.
import server/backend { User }
import ./access
import ./account
import ./dinner { Dinner, Terms }
import ./menu { Contact }
import ./state { State }

pub data Overview {
  key id: Text,
  terms: Terms,
  restaurant: Contact,
  host: Text,
  is_host: Bool,
  head_count: Int,
}

fn overview_of(db: State, user: User, id: Str) -> Overview {
  dinner = access.dinner(db, user, id, :see)
  Overview {
    id,
    terms: dinner.terms,
    restaurant: dinner.contact,
    host: account.name_of(db, dinner.host_id),
    is_host: access.is_host(user, dinner),
    head_count: dinner.diners.size,
  }
}

// Gives the latest first.
export query list(user: User, db: State) -> List<Overview> {
  overviews = access.dinner_ids(db, user).map(id => overview_of(db, user, id))
  overviews.sorted_by(overview => overview.terms.day).reversed()
}

export query one(user: User, db: State, id: Text) -> Overview { overview_of(db, user, id) }
