// What scenes read back: forms, registers, invitations and mail.
import test_tabs { BrowserTab, css }
import server/scenarios { Checkpoint, TestClient, checkpoint, wait }
import ../../share/child { Child }
import ../../share/standing { Standing }
import ../account { signed_in }
import ../answers { Form }
import ../children
import ../family
import ../registers { Entry }
import ./samples { march }

// ## A family's children and forms

pub fn own_child(parent: TestClient, id: Str) -> Child {
  copy (parent.send(Server.children.mine()).first_where(it => it.id == id) else never)
}

pub fn form_of(name: Str, child_id: Str, title: Str = "Climbing") -> Form {
  forms = signed_in(name).send(Server.answers.of_child(child_id))
  copy (forms.first_where(it => it.activity.terms.title == title) else panic("there's no form"))
}

// All that's shown in each row of sessions, on a screen that has one form.
pub fn periods(tab: BrowserTab) -> List<Text> {
  List.filled_by(tab.count(css(".periods li")), at => {
    tab.texts(css(".periods li:nth-child({at + 1}) :is(b, small, .reason, .badge)")).join(" | ")
  })
}

// The names in the addresses of a child's open invitations, or of those that are shown as ended.
pub fn invitees_of(child_id: Str, is_open: Bool) -> Text {
  invitees = signed_in("admin").send(Server.family.of_child(child_id)).invitees
  invitees.filter(it => it.is_open == is_open).map(it => Text(it.email.cut('@').0)).join(" ")
}

// ## The registers, as a leader sees them

pub fn entries_on_march(day: Int) -> List<Entry> {
  signed_in("admin").send(Server.registers.of_day(march(day))).registers.flat_map(it => it.entries)
}

// If two activities run that day, this is for the one that was listed later.
pub fn on_march(day: Int, child_id: Str) -> Standing {
  entries = entries_on_march(day)
  copy (entries.last_where(it => it.child_id == child_id) else panic("not listed")).standing
}

// Those who may take part, by name, and then the reserves with their numbers.
pub fn line_on_march(number: Int) -> Text {
  var placed = List<Text>(), reserves = List<Text>()
  for entry in entries_on_march(number) {
    if entry.standing.may_take_part() { placed.push(entry.name) }
    if entry.standing.spot is :reserve(turn) { reserves.push("{turn}: {entry.name}") }
  }

  (placed + reserves.sorted()).join(", ")
}

// What the register says of a child on each of the five Wednesdays.
pub fn month_of(child_id: Str) -> Text {
  words = [3, 10, 17, 24, 31].map(day => {
    standing = on_march(day, child_id)
    if standing.may_take_part() { return "in" }
    if standing.spot is :reserve(number) { return "reserve {number}" }
    if standing.is_not_coming() {
      "not coming ({standing.skipped_by else never})"
    } else {
      Text(standing.status.name)
    }
  })

  words.join(", ")
}

// Opens a day's register on the page, and returns its rows.
pub fn rows_on(tab: BrowserTab, date: Str) -> List<Text> {
  tab.visit("/calendar?date={date}")
  tab.texts(css("tbody tr > *")).chunks(5).map(row => row.join(" | "))
}

// ## Mail about places

// Returns each mail that the change causes, as its recipient, the child and the dates in March.
pub fn mail_from(change: fn()) -> List<Text> {
  wait(1m)  // Earlier mail goes out first.
  since = checkpoint()
  change()
  wait(1m)
  mail_since(since)
}

pub fn mail_since(since: Checkpoint) -> List<Text> {
  ["ann", "bo", "maya", "theo", "cy", "di", "admin"].flat_map(name => {
    mails =
      since.outgoing_calls("MAIL {name}@example.com").filter(it => it.contains("reserve list"))
    mails.map(it => "{name}: {gist_of(it.body)}").sorted()
  })
}

fn gist_of(body: Str) -> Text {
  days = body.lines().filter_map(line => line.strip_prefix("March ")?.strip_suffix(", 2027"))
  "{body.cut(' ').0} {days.join(" ")}"
}
