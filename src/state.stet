// What the server saves, and which rules each change has to pass. Rows are held in memory, and each
// change is synced to a log on disk before the reply is sent.
import time
import server/members
import server/private_rows { Private }
import server/saved_state
import server/store
import ./dinner { Dinner }
import ./dinner_rules
import ./menu { Restaurant }
import ./menu_rules
import ./order_rules
import ./quota
import ./roles { Role }

// A form shows the message that follows each `where`.
pub type UserName = Text
  where not it.is_blank() and it.char_count() <= 100, "Enter a name of up to 100 characters."

pub data RestaurantIndexes { owner: store.Index<Text> }

pub RestaurantIndexes is store.Indexes<Text, Private<Restaurant>> {
  fn add_keys(edit self, _id: Text, stored: Private<Restaurant>) {
    restaurant = stored.read_for_index(@owner)
    @owner.add_amount(stored.owner, quota.bytes_for(restaurant.dishes + restaurant.removed))
  }
}

pub data DinnerIndexes {
  host: store.Index<Text>,
  person: store.Index<Text>,
  invite_code: store.Index<Text>,
  final_seat: store.Index<(Text, Text, time.Date)>,  // The diner, the restaurant and the day.
}

pub DinnerIndexes is store.Indexes<Text, Private<Dinner>> {
  fn add_keys(edit self, _id: Text, stored: Private<Dinner>) {
    dinner = stored.read_for_index(@person)
    @invite_code.add_unique(dinner.invite_code)
    @host.add_amount(dinner.host_id, quota.bytes_for(dinner.menu))
    @person.add(dinner.host_id)
    for diner in dinner.diners {
      @person.add(diner.id)
      if dinner.is_final() {
        @final_seat.add((diner.id, dinner.restaurant_id, dinner.terms.day))
      }
    }
  }
}

type Restaurants = store.Table<Text, Private<Restaurant>, store.InMemory, RestaurantIndexes>

pub type State {
  // By user id. Show these to others, and not email addresses.
  pub names: store.Table<Text, UserName> = store.Table(),
  // By id. Each belongs to the person who entered it.
  pub restaurants: Restaurants = store.Table(),
  // Each is as it last stood, and is only kept while a final dinner has an older copy of it.
  pub deleted_restaurants: Restaurants = store.Table(),
  // By id. Each belongs to its host.
  pub dinners: store.Table<Text, Private<Dinner>, store.InMemory, DinnerIndexes> = store.Table(),
}

pub State is store.Tables

// Every change to a dinner goes through here, so that it gets a new revision.
pub fn State.save_dinner(edit self, id: Str, take dinner: Dinner) {
  dinner.revision += 1
  @dinners.put(id, Private(dinner.host_id, dinner))
}

pub spec fn State.saved_dinner(self, id: Str) -> Dinner? { inside(@dinners.row(id)) }

pub spec fn State.differs_only_in_dinner(self, before: State, id: Str) -> Bool {
  identical(@names, before.names)
    and identical(@restaurants, before.restaurants)
    and identical(@deleted_restaurants, before.deleted_restaurants)
    and @dinners.differs_only_at(before.dinners, id)
}

pub const database = saved_state.Database<State>.new()

// Users sign in with an email address that they've shown is theirs. Their session is in a cookie.
pub const store_options: saved_state.Options = saved_state.Options {
  members: members.Options {
    token_transport: :cookie,
    names: :confirmed_emails,
    // So that an admin who leaves can be removed by another. Any admin can then demote or disable
    // the rest.
    top_role: Role.admin.rank(),
  },
}

pub State is saved_state.Stored {
  keeps_members = true
  keeps_jobs = true
  staff_role = Role.staff.rank()  // The lowest rank for an export that takes `Staff`.

  // This runs after every change, whichever mutation, job or sign-up made it. If a rule is broken,
  // nothing is saved. Those with a `proved require` are also proved of every mutation.
  fn rules(before: State, after: State, edit tx: saved_state.Tx) {
    // A new table won't compile until it's listed here. Give it a rule, or write `name: _`.
    State { names, restaurants, deleted_restaurants, dinners: _ } = after

    only_own_name = names.all_changes(before.names, (member_id, _, _) => member_id == tx.user_id)
    tx.guard_rule(
      "only staff can set someone else's name",
      only_own_name or tx.role >= Role.staff.rank(),
    )

    only_own_restaurants = changes_only_own(before.restaurants, restaurants, tx.user_id)
      and changes_only_own(before.deleted_restaurants, deleted_restaurants, tx.user_id)
    kept_only_own_restaurants =
      tx.keeps_rule("only its owner changes a restaurant", only_own_restaurants)
    proved require kept_only_own_restaurants

    dinner_rules.guard(before, after, edit tx)
    menu_rules.guard(before, after, edit tx)
    quota.guard(before, after, edit tx)
    order_rules.guard(before, after, edit tx)
  }
}

fn changes_only_own(before: Restaurants, after: Restaurants, user_id: Str) -> Bool {
  after.all_old_rows(before, row => row.owner == user_id)
    and after.all_new_values(before, row => row.owner, id => id == user_id)
}

// Looks inside anyone's row. A claim in main.stet lets no running code but the rules do that.
pub fn inside<T: Copy>(row: Private<T>?) -> T? {
  stored = try row
  try stored.read(private_rows.read_as(stored.owner))
}
