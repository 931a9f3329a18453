// Giving a turn back.
import server/scenarios { day, move_clock }
import ./main { play }
import ./village { days, two_gardens }

test "a turn that's given back in flower keeps that day" with scenarios {
  play(() => {
    circle = two_gardens()
    penca = circle.ask("Penca", "Eira", "03-01", "03-30")
    circle.confirm(2027)
    move_clock(day * 9)
    circle.ana.send(Server.turns.give_back(circle.seen(penca)))

    galega = circle.turn(circle.ask("Galega", "Lameiro", "03-10", "03-29"))
    expect galega.clashes.map(it => it.other.id) == [penca]
    expect galega.free_period == days("03-11", "03-30")
  })
}
