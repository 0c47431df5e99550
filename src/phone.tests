// Long text on a phone's screen.
import calls { Seen }
import email { Email }
import test_tabs { BrowserTab, css }
import server/scenarios { TestClient }
import ../share/terms { Terms }
import ./account { joined, joined_at, signed_in }
import ./children { enrolled }
import ./family { accepting }
import ./main { play }
import ./planning { listed }
import ./samples { climbing, ivy }
import ./siblings { form_of }
import ./skips

fn on_a_phone(person: TestClient, address: Str) -> BrowserTab {
  tab = person.open_tab(address)
  tab.resize(390, 844)
  tab
}

// Each match is within the screen's width, and nothing in it is cut off.
fn shows_in_full(tab: BrowserTab, selector: Str) -> Bool {
  tab.bounding_boxes(css(selector)).all(box => box.x >= 0.0 and box.x + box.width <= 390.0)
    and not tab.overflows_horizontally(css(selector))
}

// Makes the next move for the session that's at this position in the person's form.
fn move_for(name: Str, child_id: Str, title: Str, at: Int) {
  form = form_of(name, child_id, title)
  signed_in(name).send(Server.skips.make(form.activity.id, child_id, Seen.of(form.plans[at])))
}

test "a link, an address and the record all fit a phone" with scenarios, test_tabs {
  play(() => {
    (cy, title, address) =
      (joined("cy"), "Wednesday climbing club", "ivy.robinson@students.example.com")
    id = enrolled(cy, ivy())
    place =
      "https://maps.example.com/place/Outdoor+Centre/@54.4609,-3.0886,17z/data=3m14b14m63m51s0x487c"
    _ = listed(Terms { ..climbing(), title, place })
    cy.send(Server.family.invite(id, :young_person, Email.read(address) else never))
    own = joined_at("students.example.com", "ivy.robinson")
    own.send(accepting(own))
    for _ in 0..2 { move_for("cy", id, title, 1) }

    home = on_a_phone(cy, "/")
    expect shows_in_full(home, ".periods .badge, .choice-yes, .choice-no")
    expect not home.overflows_horizontally(css("html"))

    page = on_a_phone(signed_in("admin"), "/children/{id}")
    expect page.texts(css(".family small")).has("Young person · {address}")
    expect page.texts(css(".history .status")).map(it => it.ends_with("Mar 10, 2027"))
      == [true, true]
    expect shows_in_full(page, ".family small, .history .status")
    expect not page.overflows_horizontally(css("html"))
  })
}
