import calls { Edit }
import tasks
import test_tabs { css, open_tab }
import server/scenarios { becomes_true, wait }
import ./account { join_by_form, joined }
import ./hosting
import ./main { play }
import ./party { invite_code, open_dinner, seated, terms_with }

with scenarios

test "a friend follows the link, signs up and sits down, as the host watches" with test_tabs {
  play(() => {
    ann = joined("ann")
    id = open_dinner(ann)
    host = ann.open_tab("/dinners/{id}")
    host.click("Copy link")
    path: Text = "/join/{invite_code(ann, id)}"
    expect host.copied() is some(link) and link.ends_with(path)

    friend = open_tab(path, browser: "phone")
    join_by_form(friend, "bo")
    expect friend.is_visible("ann has invited you to")
    expect friend.is_visible("1 person is eating so far.")
    friend.type("How hungry are you?", "3 portions")
    friend.click("Take a seat")
    expect friend.texts(css(".guests b")) == ["ann", "bo (you)"]
    expect not friend.is_visible("Copy link") and not friend.is_visible("Remove ann")
    expect becomes_true(2s, () => host.has_text(css(".guests"), "3 portions"))
  })
}

test "someone who leaves or is removed no longer sees the dinner" with test_tabs {
  play(() => {
    ann = joined("ann")
    id = open_dinner(ann)
    (bo, cy) = (seated(ann, id, "bo"), seated(ann, id, "cy"))
    leaver = bo.open_tab("/dinners/{id}")
    leaver.click("Leave the table")
    leaver.click("Leave")
    expect leaver.is_visible("Nothing is on the table yet")

    host = ann.open_tab("/dinners/{id}")
    host.click("Remove cy")
    host.click("Remove")
    expect host.texts(css(".guests b")) == ["ann (you)"]
    expect cy.send(Server.dinners.one(id)) fails e and e.kind is :not_found
  })
}

test "a link that has been replaced says so" with test_tabs {
  play(() => {
    (ann, bo) = (joined("ann"), joined("bo"))
    id = open_dinner(ann)
    (old_code, host) = (invite_code(ann, id), ann.open_tab("/dinners/{id}"))
    host.click("Replace link")
    host.click("Replace it")
    expect bo.open_tab("/join/{old_code}").has_text(css("h1"), "Ask the host for a new one.")
    expect bo.send(Server.seats.sit_down(each(copy old_code, copy id), 2)) fails e
      and e.kind is :not_found
  })
}

test "a diner can't do what's for the host" {
  play(() => {
    ann = joined("ann")
    id = open_dinner(ann)
    bo = seated(ann, id, "bo")
    seen = bo.send(Server.dinners.one(id))
    expect seen.for_host is none
    expect bo.send(Server.seats.remove(id, seen.seats[0].id)) fails e and e.kind is :forbidden
    expect bo.send(Server.seats.renew_link(id)) fails e and e.kind is :forbidden
    raising = Server.hosting.change_terms(id, Edit.of(terms_with(60), terms_with(90)))
    expect bo.send(raising) fails e and e.message == "Only the host can do that."
  })
}

test "of three who race for the last seat, one gets it, and nobody gets two" {
  play(() => {
    ann = joined("ann")
    id = open_dinner(ann)
    for number in 2..=29 {
      _ = seated(ann, id, "guest{number}")
      wait(1m)  // The server limits how fast people can sign up.
    }

    sitting = Server.seats.sit_down(invite_code(ann, id), 2)
    expect ann.send(sitting) == id
    racers = ["bo", "cy", "di"].map(name => joined(name))
    replies = tasks.map_index(3, i => racers[i].post_call(sitting))
    expect replies.count(reply => reply.contains("This table is full")) == 2
    expect ann.send(Server.dinners.one(id)).seats.size == 30
  })
}
