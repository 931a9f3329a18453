import test_tabs { css }
import server/scenarios { day, move_clock }
import ./outlook
import ./main { play }
import ./village { days, two_gardens }

test "a turn that's given back in flower keeps that day" with scenarios {
  play(() => {
    circle = two_gardens()
    penca = circle.ask("Penca", "Eira", "03-01", "03-30")
    circle.confirm(2027)
    move_clock(day * 9)
    circle.ana.send(Server.turns.give_back(circle.seen(penca)))

    galega = circle.turn(circle.ask("Galega", "Lameiro", "03-10", "03-29"))
    expect galega.clashes.map(it => it.other.id) == [penca]
    expect galega.free_period == days("03-11", "03-30")
  })
}

test "the days that it keeps are on the calendar, then and later" with scenarios, test_tabs {
  play(() => {
    var circle = two_gardens()
    penca = circle.ask("Penca", "Eira", "03-01", "03-30")
    circle.confirm(2027)
    circle.pass_days(9)
    circle.ana.send(Server.turns.give_back(circle.seen(penca)))
    _ = circle.ask("Galega", "Lameiro", "03-10", "03-29")
    expect circle.rui.open_tab("/turns").texts(css(".clashes p")) == [
      "Would cross with Penca in Eira (Ana), Mar 10. That turn was given back in flower, and keeps its days through today.",
    ]
    nearby = Server.outlook.nearby(circle.id("Lameiro"), circle.id("Galega"))
    expect circle.rui.send(nearby).map(it => it.status) == [:given_back, :clashing]

    circle.pass_days(each(1, 25))
    expect circle.rui.send(nearby).is_empty()
    tab = circle.rui.open_tab("/")
    expect tab.texts(css(".turn-line small")) == ["Eira · Given back"]
    expect tab.texts(css(".dates")) == ["Mar 1 – Mar 10"]
    expect tab.texts(css(".stats dd")) == ["0", "0", "0", "0"]
    tab.click(css(".turn-line"))
    expect tab.is_visible("It was given back in flower, so it keeps these days.")
  })
}

test "a turn that's given back the day before it starts holds no days" with scenarios, test_tabs {
  play(() => {
    var circle = two_gardens()
    penca = circle.ask("Penca", "Eira", "04-01", "04-30")
    circle.confirm(2027)
    circle.pass_days(30)
    circle.ana.send(Server.turns.give_back(circle.seen(penca)))
    expect circle.turn(circle.ask("Galega", "Lameiro", "04-01", "04-30")).status is :proposed
    expect circle.rui.open_tab("/").texts(css(".turn-line small")) == ["Lameiro · Proposed"]
  })
}

test "a turn that's given back on its first day keeps that one, and can be asked for again"
    with scenarios {
  play(() => {
    circle = two_gardens()
    penca = circle.ask("Penca", "Eira", "03-01", "03-30")
    _ = circle.ask("Galega", "Lameiro", "03-02", "03-02")
    circle.confirm(2027)
    circle.ana.send(Server.turns.give_back(circle.seen(penca)))
    circle.confirm(2027)
    expect circle.turn(penca).crop.period == days("03-01", "03-01")
    _ = circle.ask("Galega", "Lameiro", "03-03", "03-30")
    circle.confirm(2027)
    again = circle.ask("Penca", "Eira", "03-02", "03-02")
    expect circle.turn(again).free_period == days("03-01", "03-01")
  })
}
