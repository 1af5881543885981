// On a control that can be set back and forth, the last press is what's saved.
import test_server { NetworkMode }
import test_tabs { BrowserTab, css, role }
import server/scenarios { TestClient, wait }
import ./account { signed_in }
import ./diner { Answer }
import ./dinners
import ./main { play }
import ./party { Party, accept, choice_named, edit_dish, order_of }
import ./people { invited }
import ./roles { Role }

with scenarios

fn answer_to_curry(eater: TestClient, id: Str) -> Answer? {
  choice_named(eater, id, "Curry").answer
}

test "her last answer is saved, on a slow network or after an outage" with test_tabs {
  set_time_limit(5m)
  play(() => {
    Party { id, bo, .. } = party.plain()
    tab = bo.open_tab("/dinners/{id}")
    (is_offline, ends_accepted) = (each(false, true), each(false, true))
    tab.set_network(if is_offline { :offline } else { :late_reply(1.5s) })
    for is_accepted in [ends_accepted, not ends_accepted, ends_accepted] {
      tab.click(if is_accepted { "Accept Curry" } else { "Refuse Curry" })
      wait(if is_offline { 3s } else { 600ms })
    }

    tab.set_network(:ok)
    wait(30s)
    if ends_accepted {
      expect answer_to_curry(bo, id) == :accepted and order_of(bo, id) == "1 Curry for 15.00"
      expect tab.texts(css(".accepted h3")) == ["Curry"]
    } else {
      expect answer_to_curry(bo, id) == :refused and order_of(bo, id) == " for 0.00"
      expect tab.texts(css(".refused h3")) == ["Curry"]
    }
  })
}

test "someone who is ticked and unticked on a slow network hasn't paid" with test_tabs {
  play(() => {
    Party { id, ann, bo, .. } = party.plain()
    accept(bo, id, ["Satay"])
    party.finalize(ann, id)
    tab = ann.open_tab("/dinners/{id}")
    tab.set_network(:late_request(1.9s))
    tab.click("bo, $10.00")
    wait(700ms)
    tab.click("bo, $10.00")
    wait(30s)
    expect not ann.send(Server.dinners.one(id)).seats[0].has_paid
    expect not tab.is_checked("bo, $10.00")

    tab.click("Reopen the dinner")
    tab.click("Reopen")
    expect not ann.send(Server.dinners.one(id)).overview.is_final
  })
}

test "a press shows at once, and goes back with a notice if its dish has changed" with test_tabs {
  play(() => {
    Party { id, ann, bo, .. } = party.plain()
    tab = bo.open_tab("/dinners/{id}")
    edit_dish(ann, "Curry", it => { it.ingredients = ["chicken", "lime"] })
    wait(2s)
    tab.click("Accept Curry")
    wait(2s)
    expect answer_to_curry(bo, id) is none and tab.count(role(:alert)) > 0
    expect tab.texts(css(".accepted h3")) == []

    tab.set_network(:late_request(1.9s))
    tab.click("Accept Curry")
    expect tab.texts(css(".accepted h3")) == ["Curry"] and answer_to_curry(bo, id) is none
    wait(5s)
    expect answer_to_curry(bo, id) == :accepted
  })
}

// ## Every such control

// Each has this many settings, which are numbered from 0.
table Control | settings: Int {
  answer      | 2
  appetite    | 3
  limit       | 3
  left_out    | 2
  paid        | 2
  role        | 3
  disabled    | 2
}

// `user` has the control on `tab`, and `id` is the dinner or the account that it's about.
data Panel { control: Control, user: TestClient, id: Text, tab: BrowserTab }

fn Panel.new(control: Control) -> Panel {
  if control is :role | :disabled {
    ((_, id), admin) = (invited("cy"), signed_in("admin"))
    return Panel { control, user: admin, id, tab: admin.open_tab("/people") }
  }

  Party { id, ann, bo, .. } = party.plain()
  accept(bo, id, ["Curry"])
  if control is :paid { party.finalize(ann, id) }
  user = if control is :left_out | :paid { ann } else { bo }
  Panel { control, user, id, tab: user.open_tab("/dinners/{id}") }
}

// Returns false if the screen has no way to ask for that setting just now.
fn Panel.press(self, setting: Int) -> Bool {
  button: Text = match @control {
    :answer => ["Refuse Curry", "Accept Curry"][setting]
    :left_out => ["Bring back Curry", "Leave out Curry"][setting]
    :role => "Make cy@example.com {Role.all[setting].name}"
    :disabled => ["Enable cy@example.com", "Disable cy@example.com"][setting]
    :paid => "bo, $15.00"  // Each press asks for the other setting.
    :appetite => {
      @tab.type("Your appetite", "{setting + 2} portions")
      return true
    }
    :limit => {
      @tab.type("Most you'll pay ($)", "{setting + 20}")
      @tab.press("enter")
      return true
    }
  }

  if not @tab.is_visible(button) { return false }
  @tab.click(button)
  true
}

fn Panel.saved(self) -> Int? {
  if @control is :role | :disabled {
    cy = @user.send(Server.people.list()).first_where(it => it.id == @id) else never
    return if @control is :role { Int(cy.role) } else if cy.is_disabled { 1 } else { 0 }
  }

  shown = @user.send(Server.dinners.one(@id))
  match @control {
    :answer => if answer_to_curry(@user, @id) == :accepted { 1 } else { 0 }
    :appetite => shown.seats[0].appetite - 2
    :limit => (try shown.seats[0].limit).units / 100 - 20
    :left_out => shown.left_out.size
    else => if shown.seats[0].has_paid { 1 } else { 0 }
  }
}

fn Panel.is_told(self) -> Bool { @tab.count(role(:alert)) > 0 }

// The limit is typed in a form, which quotes what it can't take while it's being sent.
fn Panel.has_quoted(self, setting: Int) -> Bool {
  if @control is not :limit or not @tab.has_text(role(:alert), "{setting + 20}”") { return false }
  @tab.reload()  // So that this quote excuses no later press.
  true
}

const networks: List<NetworkMode> = [
  :ok,
  :late_request(1.9s),
  :late_reply(1.5s),
  :lost_reply(1),
  :offline,
]

test "whatever the network does, each control saves its last press" with test_tabs {
  set_time_limit(10m)
  play(() => {
    (panel, pause) = (Panel(each(Control.all)), each(100ms, 700ms, 3s))
    for mode in networks {
      // There and back, and then there, back and there again.
      for count in 2..=3 {
        panel.tab.set_network(mode, optional: true)
        start = panel.saved() else 0
        var last = start
        for step in [1, 2, 1][..count] {
          setting = (start + step) % panel.control.settings
          if panel.press(setting) { last = setting }
          wait(pause)
        }

        panel.tab.set_network(:ok)
        wait(15s)
        expect panel.saved() == last or panel.has_quoted(last)
      }
    }
  })
}

test "each control says so if an outage has lost its press" with test_tabs {
  set_time_limit(5m)
  play(() => {
    panel = Panel(each(Control.all))
    before = panel.saved()
    expect not panel.is_told()
    panel.tab.set_network(:offline)
    expect panel.press(if before == 1 { 0 } else { 1 })
    wait(2m)
    panel.tab.set_network(:ok)
    wait(1m)
    expect panel.saved() == before and panel.is_told()
  })
}
