// What the server saves, and the rules that it follows. Rows are held in memory, and each change is
// synced to a log on disk before the reply is sent.
import time
import server/members
import server/private_rows { Private }
import server/saved_state
import server/store
import ./dinner { Dinner }
import ./dinner_rules
import ./menu { Restaurant }
import ./order { Order }
import ./promises
import ./quota
import ./roles { Role }

// A form shows the message that follows each `where`.
pub type UserName = Text
  where not it.is_blank() and it.char_count() <= 100, "Enter a name of up to 100 characters."

pub data RestaurantIndexes { owner: store.Index<Text> }

pub RestaurantIndexes is store.Indexes<Text, Private<Restaurant>> {
  fn add_keys(edit self, _id: Text, stored: Private<Restaurant>) {
    restaurant = stored.read_for_index(@owner)
    @owner.add_amount(stored.owner, quota.bytes_for(restaurant.dishes + restaurant.removed))
  }
}

pub data DinnerIndexes {
  host: store.Index<Text>,
  person: store.Index<Text>,
  invite_code: store.Index<Text>,
  final_seat: store.Index<(Text, Text, time.Date)>,  // The diner, the restaurant and the day.
}

pub DinnerIndexes is store.Indexes<Text, Private<Dinner>> {
  fn add_keys(edit self, _id: Text, stored: Private<Dinner>) {
    dinner = stored.read_for_index(@person)
    @invite_code.add_unique(dinner.invite_code)
    @host.add_amount(dinner.host_id, quota.bytes_for(dinner.menu))
    @person.add(dinner.host_id)
    for diner in dinner.diners {
      @person.add(diner.id)
      if dinner.is_final() {
        @final_seat.add((diner.id, dinner.restaurant_id, dinner.terms.day))
      }
    }
  }
}

type Restaurants = store.Table<Text, Private<Restaurant>, store.InMemory, RestaurantIndexes>

pub type State {
  // By user id. Show these to others, and not email addresses.
  pub names: store.Table<Text, UserName> = store.Table(),
  // By id. Each belongs to the person who entered it.
  pub restaurants: Restaurants = store.Table(),
  // Each is as it last stood, and is only kept while a final dinner has an older copy of it.
  pub deleted_restaurants: Restaurants = store.Table(),
  // By id. Each belongs to its host.
  pub dinners: store.Table<Text, Private<Dinner>, store.InMemory, DinnerIndexes> = store.Table(),
}

pub State is store.Tables

// Every change to a dinner goes through here, so that it gets a new revision.
pub fn State.save_dinner(edit self, id: Str, take dinner: Dinner) {
  dinner.revision += 1
  @dinners.put(id, Private(dinner.host_id, dinner))
}

pub spec fn State.saved_dinner(self, id: Str) -> Dinner? { inside(@dinners.row(id)) }

pub spec fn State.differs_only_in_dinner(self, before: State, id: Str) -> Bool {
  identical(@names, before.names)
    and identical(@restaurants, before.restaurants)
    and identical(@deleted_restaurants, before.deleted_restaurants)
    and @dinners.differs_only_at(before.dinners, id)
}

pub const database = saved_state.Database<State>.new()

// Users sign in with an email address that they've shown is theirs. Their session is in a cookie.
pub const store_options: saved_state.Options = saved_state.Options {
  members: members.Options {
    token_transport: :cookie,
    names: :confirmed_emails,
    // So that an admin who leaves can be removed by another. Any admin can then demote or disable
    // the rest.
    top_role: Role.admin.rank(),
  },
}

pub State is saved_state.Stored {
  keeps_members = true
  keeps_jobs = true
  staff_role = Role.staff.rank()  // The lowest rank for an export that takes `Staff`.

  // This runs after every change, whichever mutation, job or sign-up made it. If a rule is broken,
  // nothing is saved. Those with a `proved require` are also proved of every mutation.
  fn rules(before: State, after: State, edit tx: saved_state.Tx) {
    // A new table won't compile until it's listed here. Give it a rule, or write `name: _`.
    State { names, restaurants, deleted_restaurants, dinners: _ } = after

    only_own_name = names.all_changes(before.names, (member_id, _, _) => member_id == tx.user_id)
    tx.guard_rule(
      "only staff can set someone else's name",
      only_own_name or tx.role >= Role.staff.rank(),
    )

    only_own_restaurants = changes_only_own(before.restaurants, restaurants, tx.user_id)
      and changes_only_own(before.deleted_restaurants, deleted_restaurants, tx.user_id)
    kept_only_own_restaurants =
      tx.keeps_rule("only its owner changes a restaurant", only_own_restaurants)
    proved require kept_only_own_restaurants

    user_id = tx.user_id
    host_decides =
      all_dinner_changes(before, after, (was, now) => dinner_rules.host_decides(was, now, user_id))
    kept_host_decides = tx.keeps_rule("only its host arranges a dinner", host_decides)
    proved require kept_host_decides

    own_choices = all_dinner_changes(
      before,
      after,
      (was, now) => dinner_rules.chooses_only_for_self(was, now, user_id),
    )
    kept_own_choices = tx.keeps_rule("nobody chooses for someone else", own_choices)
    proved require kept_own_choices

    is_counted = all_dinner_changes(before, after, dinner_rules.counts_the_change)
    kept_is_counted =
      tx.keeps_rule("every change to a dinner makes older screens stale", is_counted)
    proved require kept_is_counted

    stays_final = all_dinner_changes(before, after, dinner_rules.stays_final)
    kept_stays_final = tx.keeps_rule("a final dinner doesn't change", stays_final)
    proved require kept_stays_final

    asks_again = all_dinner_changes(before, after, dinner_rules.asks_again)
    kept_asks_again = tx.keeps_rule("a changed dish has to be accepted again", asks_again)
    proved require kept_asks_again

    is_unpaid = all_dinner_changes(before, after, dinner_rules.reopens_only_unpaid)
    kept_is_unpaid = tx.keeps_rule("a dinner with a payment isn't reopened", is_unpaid)
    proved require kept_is_unpaid

    one_seat_each = all_dinner_changes(before, after, dinner_rules.seats_nobody_twice)
    kept_one_seat_each = tx.keeps_rule("nobody has two seats", one_seat_each)
    proved require kept_one_seat_each

    menus_are_current = restaurants.all_changes(before.restaurants, (id, was, now) => {
      owner = now?.owner else was?.owner else return true
      open_dinners_follow(after, owner, id)
    })

    tx.guard_rule("an open dinner has its restaurant's menu", menus_are_current)

    keeps_corrections = restaurants.all_changes(before.restaurants, (id, was, _) => {
      keeps_corrections_of(was, after, id)
    })
      and deleted_restaurants.all_changes(before.deleted_restaurants, (id, was, _) => {
        keeps_corrections_of(was, after, id)
      })

    tx.guard_rule("deleting loses no correction to a final order's dish", keeps_corrections)

    extra = if reopens_without_restaurant(before, after) { quota.reopening_bytes } else { 0 }
    tx.guard_rule(
      "an account doesn't grow past its quota",
      bytes_of(after, user_id) <= max(bytes_of(before, user_id), quota.max_bytes + extra),
      message: "Your account is full. Delete a restaurant, or reopen and cancel an old dinner.",
    )

    guard_final_orders(before, after, edit tx)
  }
}

fn changes_only_own(before: Restaurants, after: Restaurants, user_id: Str) -> Bool {
  after.all_old_rows(before, row => row.owner == user_id)
    and after.all_new_values(before, row => row.owner, id => id == user_id)
}

fn bytes_of(db: State, user_id: Str) -> Int {
  db.restaurants.sum_by(it => it.owner, user_id)
    + db.deleted_restaurants.sum_by(it => it.owner, user_id)
    + db.dinners.sum_by(it => it.host, user_id)
}

fn reopens_without_restaurant(before: State, after: State) -> Bool {
  not all_dinner_changes(before, after, (was, now) => {
    (some(earlier), some(later)) = (was, now) else return true
    not earlier.is_final() or later.is_final() or after.restaurants.has(later.restaurant_id)
  })
}

fn guard_final_orders(before: State, after: State, edit tx: saved_state.Tx) {
  fits = all_new_orders(before, after, promises.fits_budget)
  kept_fits = tx.keeps_rule("a final order fits the budget", fits)
  proved require kept_fits

  keeps_limits = all_new_orders(before, after, promises.keeps_limits)
  kept_keeps_limits = tx.keeps_rule("a final order charges nobody over her limit", keeps_limits)
  proved require kept_keeps_limits

  has_fees = all_new_orders(before, after, (final, dinner) => {
    promises.charges_the_terms(final.bill, dinner.terms)
  })

  kept_has_fees = tx.keeps_rule("a final order has the dinner's tax, tip and delivery", has_fees)
  proved require kept_has_fees

  is_offered = all_new_orders(before, after, promises.has_nothing_left_out)
  kept_is_offered = tx.keeps_rule("a final order has no left-out dish", is_offered)
  proved require kept_is_offered

  feeds = all_new_orders(before, after, promises.feeds_everyone)
  kept_feeds = tx.keeps_rule("a final order gives everyone enough", feeds)
  proved require kept_feeds

  is_accepted = all_new_orders(before, after, promises.serves_only_accepted)
  kept_is_accepted = tx.keeps_rule("nobody is served a dish that she didn't accept", is_accepted)
  proved require kept_is_accepted

  is_safe = all_new_orders(before, after, promises.serves_nothing_avoided)
  kept_is_safe = tx.keeps_rule("nobody is served an ingredient that she avoids", is_safe)
  proved require kept_is_safe

  is_unnamed = all_new_orders(before, after, promises.serves_nothing_named)
  kept_is_unnamed = tx.keeps_rule("nobody is served a dish that names what she avoids", is_unnamed)
  proved require kept_is_unnamed

  is_promised_once =
    all_new_orders(before, after, (final, _) => promises.gives_each_portion_once(final))
  kept_is_promised_once = tx.keeps_rule("no portion is promised twice", is_promised_once)
  proved require kept_is_promised_once

  adds_up = all_new_orders(before, after, promises.shares_add_up)
  kept_adds_up = tx.keeps_rule("the shares add up to the cent", adds_up)
  proved require kept_adds_up
}

// An ingredient that the host adds to a dish protects nobody until it reaches the dinner's copy.
fn open_dinners_follow(db: State, owner: Str, restaurant_id: Str) -> Bool {
  restaurant = inside(db.restaurants.get(restaurant_id))
  for row in db.dinners.all_with_key(it => it.person, owner) {
    dinner = inside(some(row.value())) else never
    if dinner.restaurant_id != restaurant_id or dinner.is_final() { continue }
    if restaurant?.contact != dinner.contact or restaurant?.dishes != dinner.menu { return false }
  }

  true
}

// A final order's warnings go by what its dishes last listed. Only a dish that's still on the menu
// can be corrected, so for any other that mustn't change.
fn keeps_corrections_of(stored: Private<Restaurant>?, after: State, id: Str) -> Bool {
  (some(owner), some(was)) = (stored?.owner, inside(stored)) else return true
  current = inside(after.restaurants.get(id))
  on_menu = Set.of(current?.dishes.map(dish => dish.id) else [])
  gone = (was.dishes + was.removed).filter(dish => not on_menu.has(dish.id))
  if gone.is_empty() { return true }

  now = if current is none { inside(after.deleted_restaurants.get(id)) } else { current }
  for row in after.dinners.all_with_key(it => it.host, owner) {
    final = inside(some(row.value()))?.final_order else continue
    for line in final.lines {
      dish = gone.first_where(it => it.id == line.dish.id) else continue
      if (now?.ingredients_of(dish.id) else line.dish.ingredients) != dish.ingredients {
        return false
      }
    }
  }

  true
}

// Tests each order that this change makes final.
fn all_new_orders(before: State, after: State, is_kept: fn(Order, Dinner) -> Bool) -> Bool {
  all_dinner_changes(before, after, (was, now) => {
    dinner = now else return true
    final = dinner.final_order else return true
    (was is some(earlier) and earlier.is_final()) or is_kept(final, dinner)
  })
}

// Tests each dinner that has changed. One is none before it's opened, and after it's canceled.
fn all_dinner_changes(
  before: State,
  after: State,
  is_allowed: fn(Dinner?, Dinner?) -> Bool,
) -> Bool {
  after.dinners.all_changes(before.dinners, (_, was, now) => is_allowed(inside(was), inside(now)))
}

fn inside<T: Copy>(row: Private<T>?) -> T? {
  stored = try row
  try stored.read(private_rows.read_as(stored.owner))
}
