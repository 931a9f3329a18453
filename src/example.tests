// The example in README.md, a step at a time. Change the two together.
import test_tabs { css, open_tab }
import server/scenarios
import ./account { sign_in_by_form }
import ./main { play }

test "the README's example runs as it's written" with scenarios, test_tabs {
  play(() => {
    tab = open_tab("/")
    sign_in_by_form(tab, "admin", "a-password")

    tab.click("Gardens")
    for garden in ["Eira", "Lameiro"] {
      tab.click("Add a garden")
      tab.type("Name", garden)
      tab.type("Village", "Soajo")
      tab.type("Who grows here", "Steward")
      tab.click(css("[role=option]", text: "Steward (admin@example.com)"))
      tab.click("Save")
    }

    tab.click("Close to Eira")

    tab.click("Seeds")
    tab.click("Add a species")
    tab.type("Botanical name", "Brassica oleracea")
    tab.type("Common name", "Cabbages")
    tab.click("Save")
    for (variety, year) in [("Penca", "2019"), ("Galega", "2024")] {
      tab.click("Add a variety")
      tab.type("Name", variety)
      tab.type("Its species", "Cabbages (Brassica oleracea)")
      tab.type("Year of the last harvest", year)
      tab.click("Save")
    }

    tab.click("My turns")
    for (garden, variety, first, last) in [
      ("Lameiro", "Galega (seed from 2024)", "2028-04-15", "2028-05-15"),
      ("Eira", "Penca (seed from 2019)", "2028-04-01", "2028-04-30"),
    ] {
      tab.click("Ask for a turn")
      tab.type("Garden", garden)
      tab.type("Variety", variety)
      tab.type("First flowers", first)
      tab.type("Last flowers", last)
      tab.click("Ask")
    }

    tab.click("Proposal")
    expect tab.texts(css(".column-heading")) == ["To grant (1)", "Waiting on a clash (1)"]
    expect tab.texts(css(".turn.proposed h3")) == ["Penca"]
    expect tab.texts(css(".turn.clashing h3")) == ["Galega"]
    expect tab.texts(css(".clashes p")) == [
      "Would cross with Penca in Eira (Steward), Apr 15 – Apr 30. Its seed is older, from 2019.",
    ]

    tab.click("Confirm the 2028 season")
    tab.click(css(".confirm button", text: "Confirm"))
    tab.click("My turns")
    expect tab.texts(css("section h2")) == ["Not granted", "Yours to flower"]
    expect tab.texts(css("section h3")) == ["Galega", "Penca"]
    expect tab.has_text(css(".turn.clashing"), "May 1 – May 31")
  })
}
