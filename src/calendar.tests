// Reads the calendar back, and compares it with answers that were worked out by hand.
import test_tabs { BrowserTab, css }
import server/scenarios
import ./account { joined }
import ./gardens { add_garden }
import ./main { play }
import ./people { first_steward, invited }
import ./species { add_species }
import ./varieties { add_variety }
import ./village { busy_village, village }

fn lines(tab: BrowserTab) -> List<Text> {
  (names, notes) = (tab.texts(css(".turn-line strong")), tab.texts(css(".turn-line small")))
  List.filled_by(names.size, i => "{names[i]}, {notes[i]}")
}

test "the calendar lists each standing turn by species and date, and adds them up"
    with scenarios, test_tabs {
  play(() => {
    tab = busy_village().ana.open_tab("/")
    expect tab.texts(css(".chart h2")) == ["Cabbages", "Maize"]
    expect lines(tab) == [
      "Couve-galega, Eira · In flower",
      "Couve-galega, Lameiro · Confirmed",
      "Penca de Chaves, Socalcos · Clashes",
      "Penca de Chaves, Fonte · Proposed",
      "Tronchuda, Moinho · Clashes",
      "Tronchuda, Eira · Proposed",
      "Verdeal, Eira · Clashes",
      "Pigarro, Lameiro · Proposed",
    ]
    expect tab.texts(css(".stats dd")) == ["2", "3", "3", "1"]
    expect tab.count(css(".turn-line.mine")) == 3

    tab.click("Only my gardens and their neighbors")
    expect tab.texts(css(".stats dd")) == ["2", "2", "1", "1"]
    expect tab.count(css(".turn-line")) == 5
  })
}

test "a bar covers its days, and its dark part the days that clash" with scenarios, test_tabs {
  play(() => {
    circle = village()
    _ = circle.ask("Pigarro", "Lameiro", "07-21", "08-31")
    _ = circle.ask("Verdeal", "Eira", "07-01", "07-25")
    tab = circle.ana.open_tab("/")

    // July 1 has 181 of the year's 365 days before it, and the last 5 of these 25 days clash.
    expect tab.attribute(css(".bar.clashing"), "style") == "left: 49.59%; width: 6.85%;"
    expect tab.attribute(css(".bar .overlap"), "style") == "left: 80%; width: 20%;"
    expect tab.attribute(css(".turn-line.mine .today"), "style") == "left: 16.16%;"
    expect tab.texts(css(".dates")) == ["Jul 1 – Jul 25", "Jul 21 – Aug 31"]
  })
}

test "a turn that runs past New Year is on both years' calendars" with scenarios, test_tabs {
  play(() => {
    tab = busy_village().ana.open_tab("/")
    tab.click("2028")
    expect lines(tab) == ["Tronchuda, Eira · Proposed"]

    // That's January's 31 days, of a leap year's 366.
    expect tab.attribute(css(".bar"), "style") == "left: 0%; width: 8.47%;"
    tab.visit("/?year={each(2026, -5, 99999)}")
    expect tab.is_visible("There are no turns or requests in this season.")
  })
}

test "choosing a line says what it clashes with, on which days, and why" with scenarios, test_tabs {
  play(() => {
    tab = busy_village().ana.open_tab("/")
    tab.click(css(".turn-line", showing: "Verdeal"))
    expect tab.texts(css("dialog .when > *"))
      == ["Jul 1 – Jul 25, 2027", "Eira (Ana)", "Maize, seed from 2026"]
    expect tab.texts(css("dialog .clashes p")) == [
      "Would cross with Pigarro in Lameiro (Rui), Jul 21 – Jul 25. Its seed is older, from 2022.",
    ]
  })
}

test "an open calendar follows what others do" with scenarios, test_tabs {
  play(() => {
    circle = village()
    tab = circle.ana.open_tab("/")
    _ = circle.ask("Pigarro", "Lameiro", "07-21", "08-31")
    circle.confirm(2027)
    expect test_tabs.becomes_true(10s, () => lines(tab) == ["Pigarro, Lameiro · Confirmed"])
  })
}

test "a new circle's steward is told what to do first, and who is waiting"
    with scenarios, test_tabs {
  play(() => {
    (steward, _) = (first_steward(), joined("rita"))
    _ = add_variety(steward, "Pigarro", add_species(steward, "Zea mays", "Maize"), 2020)
    office = steward.open_tab("/")
    expect office.texts(css(".first-steps .done a")) == ["Record the species and their varieties"]
    expect office.is_visible("1 person is waiting to be let in.")

    _ = add_garden(steward, "Eira", [invited("Ana").1])
    office.reload()
    expect not office.is_visible("Set up the circle")
  })
}

test "the page speaks Portuguese, even in the server's refusals" with scenarios, test_tabs {
  play(() => {
    circle = village()
    office = circle.steward.open_tab("/account")
    office.click("Português")
    office.click("Sementes")
    office.click("Editar Maize")
    office.type("Nome botânico", "B. oleracea")
    office.click("Guardar")
    expect office.has_text(css("body"), "Brassica oleracea já está registada")
  })
}
