// Follows "A first dinner" in README.md step by step, so change the two together.
import test_tabs { css, open_tab }
import server/scenarios { wait }
import ./account { join_by_form }
import ./main { play }

test "two newcomers get from signing up to a final order" with scenarios, test_tabs {
  set_time_limit(2m)
  play(() => {
    ann = open_tab("/")
    join_by_form(ann, "Ann")
    ann.click("Host a dinner")
    ann.click("Use a sample menu")
    ann.type("Occasion", "Movie night")
    ann.type("Total budget ($)", "60")
    ann.type("Tax and tip (%)", "10")
    ann.type("Delivery fee ($)", "4")
    ann.type("Your appetite", "3 portions")
    ann.click("Open the dinner")
    ann.click("Accept Pad thai")
    ann.click("Copy link")

    code = ann.copied()?.cut_last('/').1 else panic("no link was copied")
    bo = open_tab("/join/{code}", browser: "private window")
    join_by_form(bo, "Bo")
    expect bo.value("How hungry are you?") == "2"
    bo.click("Take a seat")
    bo.type("Ingredients you avoid", "peanuts")
    bo.press("enter")
    expect bo.texts(css(".ruled-out b")) == ["Pad thai", "Massaman curry", "Chicken satay"]
    bo.click("Accept Spring rolls")
    bo.click("I'm done choosing")

    wait(2s)
    ann.click("Finalize the order")
    expect ann.is_visible("Finalize $29.30 for 2 people?")
    ann.click("Finalize")
    expect ann.texts(css(".line h3")) == ["1 × Pad thai", "1 × Spring rolls"]
    expect ann.texts(css("td strong")) == ["$19.05", "$10.25"]
    wait(2s)
    expect bo.is_visible("The order is final. You owe Ann $10.25.")
  })
}
