// Long text on a phone's screen.
import calls { Edit }
import email { Email }
import test_tabs { BrowserTab, css }
import server/scenarios { TestClient }
import ../share/child { Details }
import ../share/terms { AgeRange, Terms }
import ./account { joined, joined_at, signed_in }
import ./club { Settings }
import ./family
import ./helpers/actions {
  accepting, enrolled, inviting, linked, listed, registered, say, skip, undo, unlinking,
}
import ./helpers/samples { climbing, ivy, maya }
import ./main { play }
import ./people { invited }
import ./planning

fn on_a_phone(person: TestClient, address: Str) -> BrowserTab {
  tab = person.open_tab(address)
  tab.resize(390, 844)
  tab
}

// Each match is within the screen's width, and nothing in it is cut off.
fn shows_in_full(tab: BrowserTab, selector: Str) -> Bool {
  tab.bounding_boxes(css(selector)).all(box => box.x >= 0.0 and box.x + box.width <= 390.0)
    and not tab.overflows_horizontally(css(selector))
}

test "a link, an address and the record all fit a phone" with scenarios, test_tabs {
  play(() => {
    (cy, title, address) =
      (joined("cy"), "Wednesday climbing club", "ivy.robinson@students.example.com")
    id = enrolled(cy, ivy())
    place =
      "https://maps.example.com/place/Outdoor+Centre/@54.4609,-3.0886,17z/data=3m14b14m63m51s0x487c"
    _ = listed(Terms { ..climbing(), title, place })
    cy.send(Server.family.invite(id, :young_person, Email.read(address) else never))
    own = joined_at("students.example.com", "ivy.robinson")
    own.send(accepting(own))
    skip("cy", id, 10, title)
    undo("cy", id, 10, title)

    home = on_a_phone(cy, "/")
    expect shows_in_full(home, ".periods .badge, .choice-yes, .choice-no")
    expect not home.overflows_horizontally(css("html"))

    page = on_a_phone(signed_in("admin"), "/children/{id}")
    expect page.texts(css(".family small")).has("Young person · {address}")
    expect page.texts(css(".history .status")).map(it => it.ends_with("Mar 10, 2027"))
      == [true, true]
    expect shows_in_full(page, ".family small, .history .status")
    expect not page.overflows_horizontally(css("html"))
  })
}

// ## Every screen and dialog, with each text far wider than the screen

// Notes this screen if it scrolls sideways, or if anything on it is cut off or off the screen. A
// field scrolls by itself, and what's `sr-only` is meant to be cut off.
fn inspect(edit faults: List<Text>, tab: BrowserTab, screen: Str) {
  shown = ":is(main, dialog, li, li > div, td, h1, h2, h3, p, a, b, span, small, label, button, .toast):not(.sr-only)"
  if tab.overflows_horizontally(css("html")) or not shows_in_full(tab, shown) {
    faults.push(screen)
  }
}

test "no screen scrolls sideways or cuts text off, whatever the app has accepted"
    with scenarios, test_tabs {
  set_time_limit(5m)
  play(() => {
    // One word with nowhere to break, or else many that have to be wrapped.
    unit = each("W", "Wwwww ")
    (title, name, admin) =
      (unit.repeat(80).first_bytes(80), unit.repeat(80).first_bytes(80), signed_in("admin"))
    (parent, own, guest, other) = ("w".repeat(64), "m".repeat(64), "g".repeat(64), "o".repeat(64))
    saved = admin.send(Server.club.settings())
    _ = admin.send(Server.club.update(Edit.of(saved, Settings {
      ..saved,
      name: name.first_bytes(60),
    })))

    // The child's birthday will end a permission, and they have a reserve's number and two skips.
    id = enrolled(joined(parent), Details { ..maya(), name })
    (place, paragraph) = (unit.repeat(120).first_bytes(120), unit.repeat(2000).first_bytes(2000))
    activity_id = listed(
      Terms {
        ..climbing(),
        title,
        place,
        description: paragraph,
        age_range: AgeRange { oldest: 11 },
      },
      places: 1,
    )
    _ = admin.send(Server.planning.set_notice(activity_id, Edit.of(Text(""), paragraph)))
    unanswered_id = listed(Terms { ..climbing(), title: title.lower_ascii(), place })
    _ = listed(Terms { ..climbing(), title: title.replace("W", "M"), place })
    say("cy", enrolled(joined("cy"), ivy()), :yes, title: title)
    for it in [copy title, title.replace("W", "M")] { say(parent, id, :yes, title: it) }
    _ = linked(signed_in(parent), id, :parent, other)
    for it in [parent, other] { skip(it, id, 10, title) }
    admin.send(unlinking(id, other))
    _ = (joined(own), joined(guest), invited("i".repeat(64)))
    signed_in(parent).send(inviting(id, :parent, guest))
    pending_id = registered(signed_in(own), Details { ..maya(), name }).id

    var faults = List<Text>()
    shared: List<Text> = [
      "/",
      "/calendar?date=2027-03-03",
      "/calendar?date=2027-03-10",
      "/activities",
      "/activities/{activity_id}",
      "/birthdays",
      "/children",
      "/children/{id}",
      "/account",
    ]
    leaders_only: List<Text> = [
      "/club",
      "/club/people",
      "/activities/new",
      "/activities/{unanswered_id}/edit",
      "/children/{pending_id}",
    ]
    tours: List<(Text, List<Text>)> = [
      (guest, ["/"]),
      (own, ["/"]),
      (parent, shared),
      ("admin", shared + leaders_only),
    ]
    for (person, addresses) in tours {
      tab = on_a_phone(signed_in(person), "/")
      for address in addresses {
        tab.visit(address)
        inspect(edit faults, tab, "{person.first_bytes(5)} at {address}")
      }
    }

    (home, office) = (on_a_phone(signed_in(parent), "/"), on_a_phone(admin, "/"))
    dialogs: List<(BrowserTab, Text, List<Text>)> = [
      (home, "/children/{id}", ["Invite {name}"]),
      (home, "/children/{id}", ["Invite a parent"]),
      (home, "/", ["Skip a session of {title} for {name}"]),
      (home, "/", ["Skip a session of {title} for {name}", "Skip Mar 3"]),
      (office, "/children/{id}", ["Unlink {parent}"]),
      (office, "/children/{id}", ["Manage", "Mark as having left"]),
      (office, "/children/{pending_id}", ["Manage", "Remove registration"]),
      (office, "/activities/{unanswered_id}", ["Manage", "Delete activity"]),
    ]

    for (tab, address, presses) in dialogs {
      tab.visit(address)
      for target in presses { tab.click(target) }
      inspect(edit faults, tab, presses.join(", "))
    }

    expect faults == []
    (bar, club_name) = (home.bounding_box(css(".shell > header")), home.bounding_box(css(".brand")))
    expect bar.y <= club_name.y and club_name.y + club_name.height <= bar.y + bar.height
  })
}
