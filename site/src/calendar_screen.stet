// Who may take part on any one date, and whose answer is missing.
import fields
import icons { Icon }
import locale
import router
import time { Date }
import extra/data_table { column }
import ../../share/consent { Status }
import ../../share/standing { Standing }
import ../../share/terms { AgeRange }
import ../../src/account
import ../../src/activities
import ../../src/registers { Entry, Register }
import ./shell { Shell }
import ./stages { stage_name }
import ./status { StatusBadge, TallyBar }
import ./summary { limits_of }
import ./week_strip { WeekStrip }

view CalendarScreen(date: Date? = none) at "/calendar" in Shell {
  live me = await Server.account.me()
  live day = await Server.registers.of_day(date)
  live all = await Server.activities.list()
  live sessions = @all.flat_map(it => it.sessions_from(it.terms.schedule.first_day))

  <title>"Register for {locale.date(@day.date)}"</title>
  <header>
    <hgroup><h1>"Who may take part"</h1><p>{locale.date(@day.date, :full)}</p></hgroup>
    <div class="row screen-only">
      <DatePicker shown={@day.date} key={@day.date.day_number()}/>
      <a class="button" href="/calendar">"Today"</a>
      <button class="wide-only" on.click={Window.print()}>
        <Icon name={icons.printer}/>"Print"
      </button>
    </div>
  </header>
  <WeekStrip chosen={@day.date} today={@me.today} sessions={@sessions}/>
  if not @me.may_see_activities {
    <p class="empty">"You'll see the calendar once your family has a child in the club."</p>
  } else if @day.registers.is_empty() {
    <div class="empty">
      <p>"There's no activity on this day."</p>
      if @sessions.filter(it => it > @day.date).min() is some(next) {
        <a class="button" href="/calendar?date={next}">
          "Go to the next one, on {locale.date(next)}"
        </a>
      }
    </div>
  } else if @day.date < @me.today {
    <p class="alert">"This day has passed, so it shows the answers that it ended with."</p>
  }
  for register in @day.registers key register.activity.id {
    <RegisterTable register={register} day={@day.date}/>
  }
}

// This waits for a press, since a date that's half typed is still a valid one.
view DatePicker(shown: Date) {
  fn go_to(date: Date) { router.push("/calendar?date={date}") }

  <form class="row date-picker" data-never-store="" on.submit={go_to(form)}>
    <input type="date" name="date" aria-label="Go to a date" value={shown} required/>
    <button>"Go"</button>
  </form>
}

data Row { id: Text, name: Text, age: Int, stage: Text, status: Status, reason: Text }

Row is fields.Fields

fn row_for(entry: Entry) -> Row {
  Standing { age, stage, status, reason, .. } = entry.standing
  Row { id: entry.child_id, name: entry.name, age, stage: stage_name(stage), status, reason }
}

view RegisterTable(register: Register, day: Date) {
  live terms = register.activity.terms
  live columns = [
    column("name", "Child"),
    column("status", "Status", cell_class: "card-top"),
    column("reason", "Why", sortable: false, cell_class: "wrap"),
    column("stage", "Stage", cell_class: "wide-only"),
    column("age", "Age that day", cell_class: "wide-only"),
  ]
  live rows = register.entries.map(row_for)

  // One page holds everyone, so that nobody is left off a printed register.
  var query = data_table.Query { page_size: 10_000 }
  live table = data_table.table(@rows, row => row.id, @columns, @query, on.query: @query = value)

  <section>
    <header>
      <hgroup>
        <h2><a class="quiet" href="/activities/{register.activity.id}">{@terms.title}</a></h2>
        <p>"{locale.time(@terms.schedule.starts)} · {@terms.place}{limits_of(@terms.age_range)}"</p>
      </hgroup>
      <TallyBar tally={register.tally}/>
    </header>
    if register.activity.canceled.has(day) {
      <p class="alert warning">"This session is canceled."</p>
    } else {
      <data_table.Table
        table={@table}
        label={@terms.title}
        empty={
          if @terms.age_range == (AgeRange {}) {
            "No children are in the club on this day."
          } else {
            "No children are in the age range on this day."
          }
        }
      >
        view cell(row, field) {
          match field {
            "name" => <a class="row-link" href="/children/{row.id}">{row.name}</a>
            "status" => <StatusBadge status={row.status}/>
            else => "{@table.cell_text(row, field)}"
          }
        }
      </data_table.Table>
    }
  </section>
}
