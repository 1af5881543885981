// Diners who have the same name.
import test_tabs { css }
import server/scenarios { TestClient, wait }
import ./account { joined, joined_as }
import ./dinners
import ./main { play }
import ./party { Party, accept, avoid, edit_dish }
import ./seats

with scenarios

fn seated_as(host: TestClient, id: Str, login: Str, name: Str) -> TestClient {
  friend = joined_as(login, name)
  party.sit_down(host, id, friend)
  friend
}

test "two Sams are numbered on every screen, until one of them goes" with test_tabs {
  set_time_limit(2m)
  play(() => {
    Party { id, ann, bo, .. } = party.plain()
    accept(bo, id, ["Curry"])
    (first, second) = (seated_as(ann, id, "first", "Sam"), seated_as(ann, id, "second", "sam"))
    avoid(first, id, ["peanuts"])
    accept(first, id, ["Rice"])
    accept(second, id, ["Satay"])
    party.finalize(ann, id)
    expect party.order_of(ann, id) == "1 Curry, 1 Satay, 1 Rice for 33.00"

    for at, reader in [copy bo, copy first, copy second, copy ann] {
      var names: List<Text> = ["bo", "Sam #1", "sam #2"]
      if at < 3 { names[at] += " (you)" }
      tab = reader.open_tab("/dinners/{id}")
      eats = names.map(name => "{name}: 2 portions")
      expect tab.texts(css(".servings p")).join("; ") == "{eats[0]}; 1 spare; {eats[2]}; {eats[1]}"
      expect tab.texts(css("td b")) == names and tab.texts(css(".guests b")) == names
      expect tab.texts(css("td strong")) == ["$15.00", "$8.00", "$10.00"]
    }

    host = ann.open_tab("/dinners/{id}")
    expect host.is_visible("Sam #1, $8.00") and host.is_visible("sam #2, $10.00")
    edit_dish(ann, "Rice", it => { it.ingredients = ["rice", "peanuts"] })
    wait(2s)
    expect host.texts(css(".unsafe b")) == ["Sam #1 is served Rice, but avoids its peanuts."]

    host.click("Reopen the dinner")
    host.click("Reopen")
    expect host.texts(css(".obstacles p")) == ["Sam #1 still needs to accept a dish."]
    wait(1s)
    host.click("Remove sam #2")
    host.click("Remove")
    expect host.texts(css(".guests b")) == ["bo", "Sam"]
  })
}

test "a host who eats is numbered too, but not for someone who only has the link" with test_tabs {
  play(() => {
    host = joined_as("host", "Sam")
    id = party.open_dinner(host)
    guest = seated_as(host, id, "guest", "Sam")
    for eater in [copy host, copy guest] { accept(eater, id, ["Rice"]) }
    party.set_limit(guest, id, 8)
    expect host.send(Server.dinners.one(id)).obstacles == ["Sam #2 is $0.32 over their limit."]

    party.set_limit(guest, id, none)
    party.finalize(host, id)
    expect guest.open_tab("/dinners/{id}").is_visible("The order is final. You owe Sam #1 $8.32.")
    expect guest.send(Server.dinners.list())[0].host == "Sam #1"
    invitation = joined("cy").send(Server.seats.invitation(party.invite_code(host, id)))
    expect invitation.overview.host == "Sam"
  })
}

fn shown(names: Str) -> Text {
  numbered(names.split(',').list().map(name => Text(name))).join(",")
}

test shown {
  "Sam,Bo,SAM,bo,sam,Cy"       => "Sam #1,Bo #1,SAM #2,bo #2,sam #3,Cy"
  "Sam,Sam #2"                 => "Sam,Sam #2"
  "Sam,Sam,Sam #2"             => "Sam #1,Sam #3,Sam #2"
  "sam #1,Sam,Sam,Sam"         => "sam #1,Sam #2,Sam #3,Sam #4"
  "Sam,Sam,Sam #2,Sam #2"      => "Sam #1,Sam #3,Sam #2 #1,Sam #2 #2"
  "Jos\u{e9},JOSE\u{301},Jose" => "Jos\u{e9} #1,JOSE\u{301} #2,Jose"
  "Al Wu, al  wu,AlWu"         => "Al Wu #1, al  wu #2,AlWu"
  "Sam,S\u{200b}am,Sam (you)"  => "Sam #1,S\u{200b}am #2,Sam (you) #3"
}

test "a full table of one name is numbered from 1 to 30" {
  expect numbered(List.filled(30, "Sam")) == List.filled_by(30, seat => "Sam #{seat + 1}")
}
