import calls { Edit }
import server/scenarios { checkpoint, kill, set_peer, start, wait }
import ./corrections
import ./helpers { mails_to }
import ./main { play }
import ./scenes { before_correction, both_harvested }
import ./species { add_species }
import ./varieties { VarietyDetails }
import ./village { two_gardens }

test "the growers of turns that hold up a correction get one mail each" with scenarios {
  play(() => {
    var (circle, _, _) = before_correction(:far_apart)
    since = checkpoint()
    circle.set_close("Eira", "Lameiro")
    wait(20s)

    // None of these is a reason for another.
    circle.set_close("Lameiro", "Eira")
    kill()
    start([])
    circle.pass_days(61)
    wait(20s)

    expect mails_to("ana", since) == [
      [
        "Afinal estão perto / These are close after all: Eira, Lameiro",
        "O seu turno / Your turn: Penca, Eira, 2027-04-01 – 2027-04-30",
        "  Cruzaria com / Would cross with: Galega, Lameiro, 2027-04-15 – 2027-05-15",
        "Os turnos confirmados mantêm-se, a menos que sejam devolvidos. / Confirmed turns stay unless they're given back.",
        "",
        "https://app.example/turns",
      ],
    ]
    expect mails_to("rui", since).map(lines => lines[1])
      == ["O seu turno / Your turn: Galega, Lameiro, 2027-04-15 – 2027-05-15"]
    expect since.outgoing_calls("MAIL").size == 2
  })
}

test "a correction to a species is mailed once, however many turns and later edits there are"
    with scenarios {
  play(() => {
    circle = two_gardens()
    _ = circle.grant("Penca", "Eira", "04-01", "04-20")
    _ = circle.grant("Galega", "Eira", "05-01", "05-20")
    _ = circle.grant("Nabo", "Lameiro", "04-15", "05-15")
    since = checkpoint()
    circle.set_species("Nabo", "Cabbages")
    was = circle.variety("Nabo").details
    noting = Edit.of(was, VarietyDetails { ..was, note: "From Ines" })
    _ = circle.steward.send(Server.varieties.update(circle.id("Nabo"), noting))
    wait(20s)

    expect mails_to("ana", since)
        .map(lines => lines[..5].map(line => Text(line.cut_text(" / ").1 else "")))
      == [
        [
          "This is of another species after all: Nabo, Brassica oleracea",
          "Your turn: Penca, Eira, 2027-04-01 – 2027-04-20",
          "Would cross with: Nabo, Lameiro, 2027-04-15 – 2027-05-15",
          "Your turn: Galega, Eira, 2027-05-01 – 2027-05-20",
          "Would cross with: Nabo, Lameiro, 2027-04-15 – 2027-05-15",
        ],
      ]
    expect mails_to("rui", since).size == 1 and since.outgoing_calls("MAIL").size == 2
  })
}

test "a third species that nothing holds up replaces the correction, and isn't mailed"
    with scenarios {
  play(() => {
    var (circle, _, _) = before_correction(:nabo_as_turnip)
    circle.ids["Maize"] = add_species(circle.steward, "Zea mays", "Maize")
    since = checkpoint()
    circle.set_species("Nabo", "Cabbages")
    wait(20s)
    expect circle.rui.send(Server.corrections.list()).size == 1
    expect since.outgoing_calls("MAIL").size == 2

    circle.set_species("Nabo", "Maize")
    wait(20s)
    expect circle.variety("Nabo").species == "Maize"
    expect circle.rui.send(Server.corrections.list()).is_empty()
    expect since.outgoing_calls("MAIL").size == 2
  })
}

// ## Turns that have crossed

test "the growers of turns that a correction makes crossed get one mail each, and none when it's undone"
    with scenarios {
  play(() => {
    (circle, _, _) = both_harvested(two_gardens(are_close: false))
    since = checkpoint()
    circle.set_close("Eira", "Lameiro")
    wait(20s)
    circle.set_close("Eira", "Lameiro", false)
    wait(20s)

    expect mails_to("ana", since) == [
      [
        "Afinal estão perto / These are close after all: Eira, Lameiro",
        "O seu turno / Your turn: Penca, Eira, 2027-04-01 – 2027-04-30",
        "  Cruzou com / Crossed with: Galega, Lameiro, 2027-04-15 – 2027-05-15",
        "  Dias em comum / Shared days: 2027-04-15 – 2027-04-30",
        "A semente cruzada não conta como colheita. / Crossed seed doesn't count as a harvest.",
        "",
        "https://app.example/turns",
      ],
    ]
    expect mails_to("rui", since).map(lines => lines[1])
      == ["O seu turno / Your turn: Galega, Lameiro, 2027-04-15 – 2027-05-15"]
    expect since.outgoing_calls("MAIL").size == 2
  })
}

test "one mail says both that a turn has crossed and that it holds up the correction"
    with scenarios {
  play(() => {
    var (circle, _, _) = before_correction(:nabo_as_turnip)
    circle.go_to("04-20")
    since = checkpoint()
    circle.set_species("Nabo", "Cabbages")
    wait(20s)
    circle.go_to("05-20")
    wait(20s)

    expect mails_to("ana", since)
        .map(lines => lines.filter_map(line => line.cut_text(" / ").1.map(it => Text(it))))
      == [
        [
          "This is of another species after all: Nabo, Brassica oleracea",
          "Your turn: Penca, Eira, 2027-04-01 – 2027-04-30",
          "Crossed with: Nabo, Lameiro, 2027-04-15 – 2027-05-15",
          "Shared days: 2027-04-15 – 2027-04-20",
          "Crossed seed doesn't count as a harvest.",
          "Your turn: Penca, Eira, 2027-04-01 – 2027-04-30",
          "Would cross with: Nabo, Lameiro, 2027-04-15 – 2027-05-15",
          "Confirmed turns stay unless they're given back.",
        ],
      ]
    expect mails_to("rui", since).size == 1 and since.outgoing_calls("MAIL").size == 2
  })
}

test "a turn that had already crossed isn't mailed about again" with scenarios {
  play(() => {
    apart = two_gardens(are_close: false)
    _ = apart.grant("Nabo", "Lameiro", "04-01", "04-10")
    (circle, _, _) = both_harvested(apart)
    circle.set_close("Eira", "Lameiro")
    wait(20s)
    since = checkpoint()
    circle.set_species("Nabo", "Cabbages")
    wait(20s)
    expect mails_to("ana", since).is_empty()
    expect mails_to("rui", since).map(lines => lines[1])
      == ["O seu turno / Your turn: Nabo, Lameiro, 2027-04-01 – 2027-04-10"]
  })
}

test "a correction that's undone before its mail can go isn't mailed" with scenarios {
  play(() => {
    (circle, _, _) = both_harvested(two_gardens(are_close: false))
    set_peer("smtp", :down)
    circle.set_close("Eira", "Lameiro")
    wait(5s)
    circle.set_close("Eira", "Lameiro", false)
    since = checkpoint()
    set_peer("smtp", :ok)
    wait(30m)
    expect since.outgoing_calls("MAIL").is_empty()
  })
}
