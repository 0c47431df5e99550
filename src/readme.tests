// The steps under "Try it" in README.md.
import test_tabs { css, open_tab }
import server/scenarios { wait }
import ./account { join_by_form, sign_in_by_form }
import ./helpers/readings { rows_on }
import ./main { play }

test "the example in README.md runs as it's shown" with scenarios, test_tabs {
  set_time_limit(2m)
  play(() => {
    office = open_tab("/")
    sign_in_by_form(office, "admin", "a-password")
    office.click("Club")
    office.type("Time zone", "Europe/London")
    office.click("Save")
    expect office.is_visible("The club's settings are saved.")

    office.click("Activities")
    office.click("New activity")
    office.type("Title", "Climbing")
    office.type("Place", "The hall")
    office.type("Starts at", "18:30")
    office.type("Repeats", "Every week")
    office.type("First day", "2032-03-10")
    office.type("Last day", "2032-03-24")
    office.click("Add activity")

    home = open_tab("/", browser: "private")
    join_by_form(home, "Ann")
    home.click("Register a child")
    home.type("Child's name", "Maya")
    home.type("Birth date", "2020-03-17")
    home.click("Register")

    office.click("Children")
    office.click("Maya")
    office.click("Confirm registration")
    wait(5s)
    home.click("Home")
    home.click("Say yes to Climbing for Maya")

    expect rows_on(office, "2032-03-10")
      == ["Maya | May take part | Ann said yes | Parent decides | 11"]
    expect rows_on(office, "2032-03-17")
      == ["Maya | Answer missing | Waiting for Maya, who has no account yet | Both agree | 12"]
    office.click("Birthdays")
    expect office.texts(css(".lapsing h3")) == ["Maya turns 12"]
    home.visit("/children")
    home.click("Maya")
    expect home.is_visible("Invite Maya")
  })
}
