import test_tabs { BrowserTab, css, open_tab }
import server/scenarios { TestClient, anonymous, checkpoint, wait }
import ./account { joined, mailed_code, signed_in }
import ./main { play }
import ./people
import ./reset
import ./roles { Role }
import ./species

// The settings in `play` add this account.
pub fn first_steward() -> TestClient { signed_in("admin") }

// Returns someone whom the steward has invited, and their account's id.
pub fn invited(name: Str, role: Role = :grower) -> (TestClient, Text) {
  (first, since) = (first_steward(), checkpoint())
  first.send(Server.people.invite(name, "{name.lower_ascii()}@example.com"))
  anonymous().send(Server.reset.set_password(mailed_code(name, since), "a-password"))
  id = id_of(first, name.lower_ascii())
  if role is not :grower { first.send(Server.people.set_role(id, role)) }
  (signed_in(name.lower_ascii()), id)
}

pub fn id_of(staff: TestClient, name: Str) -> Text {
  everyone = staff.send(Server.people.list())
  copy (everyone.first_where(it => it.email == "{name}@example.com") else panic("not listed")).id
}

test "a newcomer sees nothing of the circle until a steward lets them in"
    with scenarios, test_tabs {
  play(() => {
    rui = joined("rui")
    tab = rui.open_tab("/seeds")
    expect tab.is_visible("A steward hasn't let you into the circle yet.")
    expect rui.send(Server.species.list()) fails e and e.kind is :forbidden

    first_steward().open_tab("/people").click("Let rui in")
    tab.click("Look again")
    expect tab.is_visible("The 2027 season")
  })
}

test "a steward invites someone, promotes and demotes them, and disables them"
    with scenarios, test_tabs {
  play(() => {
    (office, since) = (first_steward().open_tab("/people"), checkpoint())
    office.click("Invite a grower")
    office.type("Their name", "ann")
    office.type("Their email", "ann@example.com")
    office.click("Send the invitation")
    anonymous().send(Server.reset.set_password(mailed_code("ann", since), "a-password"))

    ann = signed_in("ann")
    expect ann.send(Server.account.me()).role is :grower
    office.click("Change ann")
    office.click("Make steward")
    expect ann.send(Server.people.list()).size == 2
    office.click("Change ann")
    office.click("Make grower")
    expect ann.send(Server.people.list()) fails e and e.kind is :forbidden
    office.click("Change ann")
    office.click("Disable")
    expect ann.send(Server.people.list()) fails e and e.kind is :signed_out
  })
}

test "a grower can't give a role, or disable anyone" with scenarios {
  play(() => {
    (ann, _) = invited("ann")
    expect ann.send(Server.people.invite("cy", "cy@example.com")) fails e and e.kind is :forbidden
    for person in first_steward().send(Server.people.list()) {
      expect ann.send(Server.people.set_role(person.id, :steward)) fails e and e.kind is :forbidden
      expect ann.send(Server.people.set_disabled(person.id, true)) fails e and e.kind is :forbidden
    }
  })
}

test "a steward can disable another, even the first, but not themselves" with scenarios {
  play(() => {
    ((ann, ann_id), first) = (invited("ann", :steward), first_steward())
    ann.send(Server.people.set_disabled(id_of(ann, "admin"), true))
    expect first.send(Server.people.list()) fails e and e.kind is :signed_out
    expect ann.send(Server.people.set_disabled(ann_id, true)) fails e and e.kind is :forbidden
  })
}

test "inviting someone again doesn't undo making them a steward" with scenarios {
  play(() => {
    steward = first_steward()
    steward.send(Server.people.invite("Rui", "rui@example.com"))
    steward.send(Server.people.set_role(id_of(steward, "rui"), :steward))
    steward.send(Server.people.invite("Rui", "rui@example.com"))
    expect steward.send(Server.people.list()).map(it => it.role) == [:steward, :steward]
  })
}

test "each way into the circle makes a newcomer a grower, and leaves any other role alone"
    with scenarios, test_tabs {
  play(() => {
    (steward, role) = (first_steward(), each(Role.all))
    if each("invited again", "let in") == "invited again" {
      steward.send(Server.people.invite("rui", "rui@example.com"))
      steward.send(Server.people.set_role(id_of(steward, "rui"), role))
      steward.send(Server.people.invite("rui", "rui@example.com"))
    } else {
      _ = joined("rui")
      office = steward.open_tab("/people")
      office.set_network(:late_request(5s))
      office.click("Let rui in")
      steward.send(Server.people.set_role(id_of(steward, "rui"), role))
      wait(10s)
    }

    expect steward.send(Server.people.list())[1].role
      == if role is :newcomer { :grower } else { role }
  })
}

// ## On a phone

fn people_on_a_phone(steward: TestClient, language: Str) -> BrowserTab {
  tab = steward.open_tab("/people?lang={language}")
  tab.resize(360, 740)
  tab
}

test "on a phone, someone who is invited or disabled can be read in full"
    with scenarios, test_tabs {
  play(() => {
    (steward, (_, ana_id)) = (first_steward(), invited("Ana"))
    steward.send(Server.people.invite("Rosa Lopes", "rosa.lopes@example.com"))
    steward.send(Server.people.set_disabled(ana_id, true))
    tab = people_on_a_phone(steward, each("pt", "en"))
    expect tab.texts(css(".list strong")) == ["Steward", "Rosa Lopes", "Ana"]
    for part in [".list strong", ".list small"] {
      lines = tab.bounding_boxes(css(part))
      expect lines.all(it => it.height == lines[0].height)
        and not tab.overflows_horizontally(css(part))
    }

    expect not tab.overflows_horizontally(css("html"))
  })
}

test "every kind of person can, however long their name and address" with scenarios, test_tabs {
  set_time_limit(2m)
  play(() => {
    steward = first_steward()
    long = "maria.da.conceicao.albuquerque.de.vasconcelos"
    for (number, role) in [(1, Role.newcomer), (2, Role.grower), (3, Role.steward)] {
      for (account, is_disabled) in [("{long}.{number}", false), ("{long}.{number}b", true)] {
        steward.send(
          Server.people.invite(
            "Maria da Conceição Albuquerque de Vasconcelos",
            "{account}@example.com",
          )
        )
        steward.send(Server.people.set_role(id_of(steward, account), role))
        steward.send(Server.people.set_disabled(id_of(steward, account), is_disabled))
      }
    }

    tab = people_on_a_phone(steward, each("pt", "en"))
    for width in [320, 360, 390, 600, 800] {
      tab.resize(width, 740)
      for part in ["html", ".list > li", ".list strong", ".list small", ".list button"] {
        expect (width, part, tab.overflows_horizontally(css(part))) == (width, part, false)
      }

      // That's room for any of those words.
      expect tab.bounding_boxes(css(".list > li > div:has(strong)")).all(it => it.width >= 150.0)
    }
  })
}
