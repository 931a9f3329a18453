import server/scenarios
import ./main { play }
import ./village { two_gardens }

test "gardens that a steward marks as close count as close, though confirmed turns would cross"
    with scenarios {
  play(() => {
    circle = two_gardens(are_close: false)
    _ = circle.grant("Penca", "Eira", "04-01", "04-30")
    _ = circle.grant("Galega", "Lameiro", "04-15", "05-15")
    _ = circle.set_close("Eira", "Lameiro") catch _ {}

    galega = circle.ask("Galega", "Eira", "06-01", "06-30")
    penca = circle.ask("Penca", "Lameiro", "06-10", "07-10")
    expect circle.turn(penca).status is :proposed
    expect circle.reasons(galega) == [(penca, :older_seed)]
  })
}

test "a variety counts as of the species that a steward gives it, though confirmed turns would cross"
    with scenarios {
  play(() => {
    circle = two_gardens()
    _ = circle.grant("Penca", "Eira", "04-01", "04-30")
    nabo = circle.grant("Nabo", "Lameiro", "04-15", "05-15")
    _ = circle.set_species("Nabo", "Cabbages") catch _ {}
    expect circle.reasons(circle.ask("Galega", "Eira", "05-05", "05-25")) == [(nabo, :confirmed)]
  })
}
