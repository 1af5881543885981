import calls { Edit, Seen }
import server/access_test { Customer }
import server/scenarios { TestClient, anonymous }
import server/two_worlds
import ./account { joined, signed_in }
import ./choices
import ./diner { Limit }
import ./dinner { Terms }
import ./dinners
import ./hosting
import ./main { play }
import ./menu { Contact, DishDetails }
import ./party { Party, avoid, invite_code, menu_of, sit_down, terms_with }
import ./payments
import ./people { invited }
import ./restaurants

// This fails if a user can see or change what's another's, or use what's only for staff. It finds
// each export by itself. If the app is meant to share something, list that here.
test "each route keeps users apart" with scenarios {
  set_time_limit(5m)
  access_test.run(play, set_up_users, [
    :shared("/_calls/account/join"),
    :shared("/_calls/reset/*"),
    // An invitation works for whoever has it.
    :shared_input("/_calls/seats/invitation", "code"),
    :shared_input("/_calls/seats/sit_down", "code"),
  ])
}

// The test above lets a `:shared` route send anything. This one plays a scene twice, changing only
// a secret, and fails if any route then sends an outsider something different.
test "only staff can tell what a member's email address is" with scenarios {
  set_time_limit(5m)
  two_worlds.run(play, worlds => {
    (admin, (bo, _)) = (signed_in("admin"), invited("bo"))
    _ = worlds.secretly_either(
      owner: admin,
      outsiders: [bo, anonymous()],
      () => admin.post_call(Server.people.invite("Ann", "ann@example.com", :member)),
      () => admin.post_call(Server.people.invite("Ann", "amy@example.com", :member)),
    )

    _ = host_dinner(bo, "bo")  // This makes the calls that the test can't make up.
  })
}

test "neither another diner nor an admin can tell what someone avoids" with scenarios {
  set_time_limit(5m)
  two_worlds.run(play, worlds => {
    Party { id, bo, cy, .. } = party.of_three()
    admin = signed_in("admin")
    _ = worlds.secretly_either(
      owner: cy,
      outsiders: [bo, admin],
      () => cy.post_call(Server.choices.change_avoids(id, ["egg"], [])),
      () => cy.post_call(Server.choices.change_avoids(id, ["pork", "milk"], [])),
    )

    // These make the calls that the test can't make up.
    _ = (host_dinner(bo, "bo"), host_dinner(admin, "admin"), invited("di"))
  })
}

test "neither another diner nor an admin can tell what someone's limit is" with scenarios {
  set_time_limit(5m)
  two_worlds.run(play, worlds => {
    Party { id, bo, cy, .. } = party.of_three()
    admin = signed_in("admin")
    _ = worlds.secretly(owner: cy, outsiders: [bo, admin], () => {
      cy.post_call(Server.choices.set_limit(id, Edit<Limit?>.of(none, 100)))
    })

    // These make the calls that the test can't make up.
    _ = (host_dinner(bo, "bo"), host_dinner(admin, "admin"), invited("di"))
  })
}

test "another diner can't tell that someone has been warned" with scenarios {
  set_time_limit(5m)
  two_worlds.run(play, worlds => {
    Party { id, ann, bo, cy } = party.of_three()
    avoid(cy, id, ["pork"])
    party.finalize(ann, id)
    lotus = menu_of(ann)
    (satay, was) = (lotus.entries[3].id, lotus.entries[3].details)  // Bo and Cy share it.
    _ = worlds.secretly(owner: ann, outsiders: [bo], () => {
      correction = Edit.of(was, DishDetails { ..was, ingredients: ["pork"] })
      ann.post_call(Server.restaurants.change_dish(lotus.id, satay, correction))
    })

    // These make the calls that the test can't make up.
    _ = (host_dinner(bo, "bo"), invited("di"))
  })
}

// The first test lets staff see everyone's data, so it wouldn't notice this.
test "staff and admins can't tell what's on a menu, even from an invitation" with scenarios {
  set_time_limit(5m)
  two_worlds.run(play, worlds => {
    (ann, admin, (clerk, _)) = (joined("ann"), signed_in("admin"), invited("clerk", :staff))
    _ = host_dinner(ann, "ann")
    grill = menu_of(ann).id
    _ = worlds.secretly_either(
      owner: ann,
      outsiders: [admin, clerk],
      () => ann.post_call(Server.restaurants.add_dish(grill, DishDetails {
        name: "Plum tart",
        price: 3,
        portions: 1,
      })),
      () => ann.post_call(Server.restaurants.add_dish(grill, DishDetails {
        name: "Fig roll",
        price: 5,
        portions: 2,
      })),
    )

    // These make the calls that the test can't make up.
    _ = (host_dinner(clerk, "clerk"), host_dinner(admin, "admin"), invited("di"))
  })
}

test "staff and admins are strangers to someone else's dinner" with scenarios {
  play(() => {
    id = host_dinner(joined("ann"), "ann")
    for outsider in [signed_in("admin"), invited("clerk", :staff).0] {
      expect outsider.send(Server.dinners.one(id)) fails e and e.message == no_dinner
      expect outsider.send(Server.dinners.list()).is_empty()
      expect outsider.send(Server.restaurants.list()).is_empty()
    }
  })
}

// List what a lower role may use after `except`, so that a route that's added later is refused too.
const only_for_admins = """
  /_calls/people/* except /_calls/people/list /_calls/people/invite /_calls/people/withdraw
  /_calls/people/set_disabled
  """

// This is called for each of two users, on one server. If the test can't make an export work, it
// prints a line to add here, and a release waits for that.
fn set_up_users(name: Str) -> Customer {
  (user, signed_out, admin) = (joined(name), joined("old-{name}"), signed_in("admin"))
  expect signed_out.post("/_calls/sign_out", "").status() == 204
  ((clerk, _), (leaver, leaver_id)) =
    (invited("clerk-{name}", :staff), invited("left-{name}", :staff))
  id = host_dinner(user, name)
  finalize_and_reopen(user, id, "{name} pie")
  sit_down(user, id, leaver)
  Customer {
    people: [user],
    staff: [copy admin, copy clerk],  // They may see every user's data.
    staff_only: ["/_calls/people/*"],
    refused: [(signed_out, "/_calls/account/my_name"), (clerk, only_for_admins)],
    leavers: [(leaver, admin.new_call(Server.people.set_disabled(leaver_id, true)))],
  }
}

// Each text has the host's name in it, which is how the test knows a leak.
fn host_dinner(host: TestClient, name: Str) -> Text {
  restaurant_id = host.send(Server.restaurants.add(Contact { name: "{name} grill", phone: "" }))
  pie = DishDetails { name: "{name} pie", price: 9, portions: 4 }
  host.send(Server.restaurants.add_dish(restaurant_id, pie))
  pie_id = host.send(Server.restaurants.one(restaurant_id)).entries[0].id
  repricing = Edit.of(pie, DishDetails { ..pie, price: 8 })
  _ = host.send(Server.restaurants.change_dish(restaurant_id, pie_id, repricing))
  opening = Server.hosting.open(restaurant_id, Terms { ..terms_with(60), title: "{name} night" }, 2)
  (last_id, id) = (host.send(opening), host.send(opening))
  party.accept(host, last_id, [pie.name])
  party.finalize(host, last_id)
  _ = host.send(Server.choices.repeat_last_time(id, last_id))
  id
}

// The test can't find these calls by itself, since each depends on the one before.
fn finalize_and_reopen(host: TestClient, id: Str, dish: Str) {
  host.send(Server.choices.answer(id, Seen.of(party.dish_named(host, id, dish)), :refused, [
    "nuts", "soy",
  ]))
  party.accept(host, id, [dish])
  party.finalize(host, id)
  seat = host.send(Server.dinners.one(id)).seats[0]
  for is_paid in [true, false] {
    host.send(Server.payments.set_paid(id, seat.id, Seen.of(seat.share), is_paid))
  }

  party.reopen(host, id)
}
