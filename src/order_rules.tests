// These tests break each rule on purpose, since the mutations never do.
import ../share/money { Money }
import ./dinner_rules { broken_by_edit, rice_dinner }
import ./party { terms_with }

// Finalizes the dinner with the order that it proposes, after `spoil` has edited that.
fn broken_by_order(dinner: Dinner, spoil: fn(edit Order)) -> Text {
  var spoiled = dinner.proposal().order
  spoil(edit spoiled)
  broken_by_edit("ann", dinner, it => { it.final_order = spoiled })
}

test "a final order fits the budget" {
  rule = "a final order fits the budget"
  expect broken_by_order(Dinner { ..rice_dinner(), terms: terms_with(15) }, _ => {}) == ""
  tight = Dinner { ..rice_dinner(), terms: terms_with(14.99) }
  expect broken_by_order(tight, _ => {}) == rule
  expect broken_by_order(tight, it => { it.bill.food = 1 }) == rule
}

// Bo's share is $2.50 of food, $0.25 of tax and tip and $2 of delivery.
test "a final order charges nobody over her limit" {
  var limited = rice_dinner()
  limited.diners[0].limit = 4.75
  expect broken_by_order(limited, _ => {}) == ""
  limited.diners[0].limit = 4.74
  expect broken_by_order(limited, _ => {}) == "a final order charges nobody over her limit"
}

test "a final order has the dinner's tax, tip and delivery" {
  (rule, slip) = ("a final order has the dinner's tax, tip and delivery", Money.units(each(-1, 1)))
  expect broken_by_order(rice_dinner(), it => {
    it.bill.tax_and_tip += slip
    it.shares[0].tax_and_tip += slip
  }) == rule

  expect broken_by_order(rice_dinner(), it => {
    it.bill.delivery += slip
    it.shares[0].delivery += slip
  }) == rule
}

test "a final order has no left-out dish" {
  no_rice = Dinner { ..rice_dinner(), left_out: ["rice"] }
  expect broken_by_order(no_rice, it => { it = rice_dinner().proposal().order })
    == "a final order has no left-out dish"
}

test "a final order gives everyone enough, and no portion twice" {
  expect broken_by_order(rice_dinner(), it => { it.lines[0].portions = [2, 2] })
    == "a final order gives everyone enough"
  expect broken_by_order(rice_dinner(), it => { it.lines[0].portions = [2, 3] })
    == "no portion is promised twice"
}

test "nobody is served a dish that she didn't accept, or an ingredient that she avoids" {
  var refused = rice_dinner(), allergic = rice_dinner()
  refused.diners[0].answers["rice"] = :refused
  expect broken_by_order(refused, it => { it = rice_dinner().proposal().order })
    == "nobody is served a dish that she didn't accept"
  allergic.diners[0].avoids = ["eggs"]
  expect broken_by_order(allergic, it => { it = rice_dinner().proposal().order })
    == "nobody is served an ingredient that she avoids"
}

test "an acceptance that was saved before its dish was ruled out feeds nobody" {
  var allergic = rice_dinner()
  allergic.diners[0].avoids = ["eggs…"]
  expect allergic.proposal().order.lines.map(line => line.portions) == [[0, 3]]
  expect allergic.passed_up(0, allergic.proposal()).is_empty()
}

test "the check of what's served has its own matching of names" {
  (avoided, is_safe) = each(("Eggs…", false), ("eggplant", true))
  var allergic = rice_dinner()
  allergic.diners[1].avoids = [avoided]
  expect promises.serves_nothing_named(rice_dinner().proposal().order, allergic) == is_safe
}

test "the shares add up to the cent" {
  rule = "the shares add up to the cent"
  expect broken_by_order(rice_dinner(), it => { it.shares[0].food += 0.01 }) == rule
  expect broken_by_order(rice_dinner(), it => {
    it.shares[0].food -= 50
    it.shares[1].food += 50
  }) == rule
}
