// A name gets the same answers however its letters are encoded.
import test_tabs { css }
import server/scenarios { wait }
import ./choices
import ./main { play }
import ./menu { Ingredient }
import ./party { accept, order_of }

with scenarios

const peanuts: Ingredient = "\u{30d4}ーナッツ"
const peanuts_in_parts: Ingredient = "\u{30d2}\u{309a}ーナッツ"

const pairs: List<(Ingredient, Ingredient)> = [
  (peanuts, peanuts_in_parts),
  ("\u{b545}\u{cf69}", "\u{1104}\u{1161}\u{11bc}\u{110f}\u{1169}\u{11bc}"),
  ("प्या\u{95b}", "प्या\u{91c}\u{93c}"),
  ("エビ", "ｴﾋﾞ"),
  ("peanuts", "𝐩𝐞𝐚𝐧𝐮𝐭𝐬"),
  ("\u{1f336}", "\u{1f336}\u{fe0f}"),
]

test "what she avoids rules out a dish that lists it in another encoding" with test_tabs {
  set_time_limit(5m)
  play(() => {
    (one, other) = each(pairs)
    (avoided, listed) = each((one, other), (other, one))
    (id, _, bo) = party.for_bo(in_satay: listed)
    accept(bo, id, ["Satay"])
    tab = bo.open_tab("/dinners/{id}")
    tab.paste("Ingredients you avoid", avoided)
    tab.press("enter")
    expect tab.texts(css(".ruled-out p")) == ["Satay has {listed}"]
    expect tab.is_visible("Avoids {avoided}") and tab.count(css("[role=tabpanel] .warning")) == 0
    expect order_of(bo, id) == " for 0.00"
  })
}

test "a correction in another encoding warns her and the host" with test_tabs {
  play(() => {
    (id, ann, bo) = party.for_bo()
    bo.send(Server.choices.change_avoids(id, [peanuts], []))
    accept(bo, id, ["Rice"])
    party.finalize(ann, id)
    (host, friend) = (ann.open_tab("/dinners/{id}"), bo.open_tab("/dinners/{id}"))
    party.correct(ann, "Rice", ["rice", peanuts_in_parts])
    wait(1s)
    expect host.texts(css(".unsafe b")) == ["bo is served Rice, but avoids its {peanuts_in_parts}."]
    expect friend.texts(css(".unsafe b"))
      == ["You're served Rice, but you avoid its {peanuts_in_parts}."]
    expect order_of(bo, id) == "1 Rice for 8.00"
  })
}
