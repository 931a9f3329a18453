import server/scenarios
import ./corrections { found_cabbage, found_close }
import ./main { play }
import ./turns
import ./village { Village, days, two_gardens }

fn crossings(circle: Village, id: Str) -> List<(Text, Period)> {
  circle.turn(id).crossings.map(it => ("{it.variety} in {it.garden}", it.days))
}

test "two turns have crossed from the first day that they share" with scenarios {
  play(() => {
    var (circle, penca, galega) = found_close()
    circle.go_to("04-14")
    expect crossings(circle, penca).is_empty() and crossings(circle, galega).is_empty()
    for (this_day, last) in [("04-15", "04-15"), ("07-10", "04-30")] {
      circle.go_to(this_day)
      expect crossings(circle, penca) == [("Galega in Lameiro", days("04-15", last))]
      expect crossings(circle, galega) == [("Penca in Eira", days("04-15", last))]
    }
  })
}

test "a turn that's given back in flower crosses only on the days that it kept" with scenarios {
  play(() => {
    var (circle, penca, galega) = found_close()
    this_day = each("04-14", "04-15")
    circle.go_to(this_day)
    circle.ana.send(Server.turns.give_back(circle.seen(penca)))
    circle.go_to("07-10")
    shared: List<Period> = if this_day == "04-15" { [days("04-15", "04-15")] } else { [] }
    for id in [penca, galega] { expect crossings(circle, id).map(it => it.1) == shared }
  })
}

test "a turn that never flowered crosses with nothing" with scenarios {
  play(() => {
    var (circle, penca, galega) = found_close()
    circle.rui.send(Server.turns.give_back(circle.seen(galega)))
    lapsed = circle.ask("Galega", "Lameiro", "04-01", "04-30")
    circle.go_to("07-10")
    for id in [penca, galega, lapsed] { expect crossings(circle, id).is_empty() }
  })
}

test "a species that's waiting makes turns crossed, until it's dropped" with scenarios {
  play(() => {
    var (circle, penca, _) = found_cabbage()
    circle.go_to("04-20")
    expect crossings(circle, penca) == [("Nabo in Lameiro", days("04-15", "04-20"))]
    circle.set_species("Nabo", "Turnips")
    expect crossings(circle, penca).is_empty()
  })
}

test "a turn names each that it crossed with, even in a past year, and not its own variety"
    with scenarios {
  play(() => {
    var circle = two_gardens(are_close: false)
    penca = circle.grant("Penca", "Eira", "04-01", "04-30")
    _ = circle.grant("Galega", "Lameiro", "03-20", "04-01")
    _ = circle.grant("Penca", "Lameiro", "04-10", "04-20")
    _ = circle.grant("Galega", "Lameiro", "04-25", "05-15")
    circle.go_to("2029-01-01")
    circle.set_close("Eira", "Lameiro")
    expect crossings(circle, penca).map(it => it.1)
      == [days("04-01", "04-01"), days("04-25", "04-30")]
  })
}
