import test_tabs { css }
import server/scenarios { wait }
import ./main { play }
import ./people { id_of }
import ./roles { Role }
import ./village { busy_village, two_gardens, village }

const accept = css(".confirm button", text: "Confirm")

test "a steward is reminded, reads the proposal oldest seed first, and confirms it"
    with scenarios, test_tabs {
  play(() => {
    office = busy_village().steward.open_tab("/")
    expect office.has_text(
      css(".reminder"),
      "3 turns are proposed for 2027. The first starts on April 20, 2027",
    )
    office.click("Review the proposal")
    expect office.texts(css(".column-heading")) == ["To grant (3)", "Waiting on a clash (3)"]
    expect office.texts(css(".turn.proposed h3")) == ["Penca de Chaves", "Pigarro", "Tronchuda"]
    expect office.texts(css(".turn.clashing h3")) == ["Penca de Chaves", "Tronchuda", "Verdeal"]

    office.click("Confirm the 2027 season")
    expect office.is_visible("Confirm 3 turns for 2027?")
    office.click(accept)
    expect office.is_visible("There's nothing to confirm, unless days come free.")
    office.click("Calendar")
    expect office.texts(css(".stats dd")) == ["5", "0", "3", "4"]
      and office.count(css(".reminder")) == 0
  })
}

test "each season is confirmed by itself" with scenarios, test_tabs {
  play(() => {
    circle = village()
    next_year = circle.ask("Pigarro", "Eira", "2028-07-01", "2028-07-31")
    this_year = circle.ask("Verdeal", "Eira", "07-01", "07-31")
    office = circle.steward.open_tab("/proposal")
    expect office.texts(css("section h2")) == ["The 2027 season", "The 2028 season"]
    office.click("Confirm the 2028 season")
    office.click(accept)
    expect circle.turn(next_year).status is :confirmed
      and circle.turn(this_year).status is :proposed
  })
}

test "a request that arrives while the steward is deciding isn't confirmed unseen"
    with scenarios, test_tabs {
  play(() => {
    circle = village()
    _ = circle.ask("Couve-galega", "Eira", "04-01", "04-30")
    office = circle.steward.open_tab("/proposal")
    office.click("Confirm the 2027 season")
    penca = circle.ask("Penca de Chaves", "Lameiro", "04-01", "04-30")
    office.click(accept)
    expect office.has_text(css("body"), "has changed since")
      and circle.turn(penca).status is :proposed

    office.click("Confirm the 2027 season")
    office.click(accept)
    expect circle.turn(penca).status is :confirmed
  })
}

test "a grower reads the proposal, and isn't offered the confirmation" with scenarios, test_tabs {
  play(() => {
    circle = village()
    tab = circle.rui.open_tab("/proposal")
    expect tab.is_visible("No requests are waiting. Confirmed turns are on the calendar.")
    _ = circle.ask("Couve-galega", "Eira", "04-01", "04-30")
    tab.reload()
    expect tab.is_visible("To grant (1)") and tab.count(css("main button")) == 0
  })
}

test "a request whose grower is disabled is marked, and keeps its place in line"
    with scenarios, test_tabs {
  play(() => {
    circle = two_gardens()
    _ = circle.ask("Penca", "Eira", "04-01", "04-30")
    _ = circle.ask("Galega", "Lameiro", "04-01", "04-30")
    (office, ana_id) = (circle.steward.open_tab("/proposal"), id_of(circle.steward, "ana"))
    circle.steward.send(Server.people.set_disabled(ana_id, true))
    wait(10s)
    expect office.texts(css(".turn.proposed h3")) == ["Penca"]
    expect office.texts(css(".turn .no-grower")) == ["This garden has no grower left."]
    expect office.count(css(".turn.proposed .no-grower")) == 1

    if each(true, false) {
      circle.steward.send(Server.people.set_disabled(ana_id, false))
    } else {
      circle.set_growers("Eira", ["ana", "rui"])
    }

    wait(10s)
    expect office.texts(css(".turn.proposed h3")) == ["Penca"]
    expect office.count(css(".no-grower")) == 0
  })
}

data Account { is_listed: Bool, role: Role, is_disabled: Bool }

test "a garden's requests are marked just if none of its growers is let in and enabled" (
  ana: Account,
  ines: Account,
) with scenarios, test_tabs {
  play(() => {
    circle = two_gardens()
    _ = circle.ask("Penca", "Eira", "04-01", "04-30")
    _ = circle.ask("Galega", "Eira", "04-01", "04-30")
    _ = circle.ask("Nabo", "Lameiro", "04-01", "04-30")
    accounts = [("ana", ana), ("ines", ines)]
    circle.set_growers("Eira", accounts.filter(it => it.1.is_listed).map(it => it.0))
    for (name, account) in accounts {
      id = id_of(circle.steward, name)
      circle.steward.send(Server.people.set_role(id, account.role))
      circle.steward.send(Server.people.set_disabled(id, account.is_disabled))
    }

    has_grower =
      [ana, ines].any(it => it.is_listed and it.role is not :newcomer and not it.is_disabled)
    office = circle.steward.open_tab("/proposal")
    expect office.texts(css(".turn h3")) == ["Penca", "Nabo", "Galega"]
    expect office.texts(css(".turn:has(.no-grower) h3"))
      == if has_grower { [] } else { ["Penca", "Galega"] }
  })
}
