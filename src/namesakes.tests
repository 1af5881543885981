// Diners who have the same name.
import test_tabs { css }
import server/scenarios { TestClient, wait }
import ./account { joined_as }
import ./choices
import ./main { play }
import ./party { accept }
import ./seats

with scenarios

fn seated_as(host: TestClient, id: Str, login: Str, name: Str) -> TestClient {
  friend = joined_as(login, name)
  _ = friend.send(Server.seats.sit_down(party.invite_code(host, id), 2))
  friend
}

test "two Sams are numbered on every screen, until one of them goes" with test_tabs {
  set_time_limit(2m)
  play(() => {
    (id, ann, bo) = party.for_bo()
    accept(bo, id, ["Curry"])
    (first, second) = (seated_as(ann, id, "first", "Sam"), seated_as(ann, id, "second", "sam"))
    first.send(Server.choices.change_avoids(id, ["peanuts"], []))
    accept(first, id, ["Rice"])
    accept(second, id, ["Satay"])
    party.finalize(ann, id)
    expect party.order_of(ann, id) == "1 Curry, 1 Satay, 1 Rice for 33.00"

    for at, reader in [copy bo, copy first, copy second, copy ann] {
      var names: List<Text> = ["bo", "Sam #1", "sam #2"]
      if at < 3 { names[at] += " (you)" }
      tab = reader.open_tab("/dinners/{id}")
      eats = names.map(name => "{name}: 2 portions")
      expect tab.texts(css(".servings p")).join("; ") == "{eats[0]}; 1 spare; {eats[2]}; {eats[1]}"
      expect tab.texts(css("td b")) == names and tab.texts(css(".guests b")) == names
      expect tab.texts(css("td strong")) == ["$15.00", "$8.00", "$10.00"]
    }

    host = ann.open_tab("/dinners/{id}")
    expect host.is_visible("Sam #1, $8.00") and host.is_visible("sam #2, $10.00")
    party.correct(ann, "Rice", ["rice", "peanuts"])
    wait(2s)
    expect host.texts(css(".unsafe b")) == ["Sam #1 is served Rice, but avoids its peanuts."]

    host.click("Reopen the dinner")
    host.click("Reopen")
    expect host.texts(css(".obstacles p")) == ["Sam #1 still needs to accept a dish."]
    wait(1s)
    host.click("Remove sam #2")
    host.click("Remove")
    expect host.texts(css(".guests b")) == ["bo", "Sam"]
  })
}
