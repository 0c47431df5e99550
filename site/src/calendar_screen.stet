// Who may take part on any one date, and whose answer is missing.
import fields
import icons { Icon }
import locale
import router
import time { Date }
import extra/data_table { column }
import ../../share/consent { Status }
import ../../share/standing { Standing }
import ../../share/terms { AgeRange }
import ../../src/account
import ../../src/activities
import ../../src/registers { Entry, Register }
import ./shell { Shell }
import ./stages { stage_name }
import ./status { Group, NotComingBadge, StatusBadge, TallyBar, group_of }
import ./summary { limits_of }
import ./week_strip { WeekStrip }

view CalendarScreen(date: Date? = none) at "/calendar" in Shell {
  live me = await Server.account.me()
  live day = await Server.registers.of_day(date)
  live all = await Server.activities.list()
  live sessions = @all.flat_map(it => it.sessions_from(it.terms.schedule.first_day))

  <title>"Register for {locale.date(@day.date)}"</title>
  <header>
    <hgroup><h1>"Who may take part"</h1><p>{locale.date(@day.date, :full)}</p></hgroup>
    <div class="row screen-only">
      <DatePicker shown={@day.date} key={@day.date.day_number()}/>
      <a class="button" href="/calendar">"Today"</a>
      <button class="wide-only" on.click={Window.print()}>
        <Icon name={icons.printer}/>"Print"
      </button>
    </div>
  </header>
  <WeekStrip chosen={@day.date} today={@me.today} sessions={@sessions}/>
  if not @me.may_see_activities {
    <p class="empty">"You'll see the calendar once your family has a child in the club."</p>
  } else if @day.registers.is_empty() {
    <div class="empty">
      <p>"There's no activity on this day."</p>
      if @sessions.filter(it => it > @day.date).min() is some(next) {
        <a class="button" href="/calendar?date={next}">
          "Go to the next one, on {locale.date(next)}"
        </a>
      }
    </div>
  } else if @day.date < @me.today {
    <p class="alert">"This day has passed, so it shows the answers that it ended with."</p>
  }
  for register in @day.registers key register.activity.id {
    <RegisterSection register={register} day={@day.date}/>
  }
}

// This waits for a press, since a date that's half typed is still a valid one.
view DatePicker(shown: Date) {
  fn go_to(date: Date) { router.push("/calendar?date={date}") }

  <form class="row date-picker" data-never-store="" on.submit={go_to(form)}>
    <input type="date" name="date" aria-label="Go to a date" value={shown} required/>
    <button>"Go"</button>
  </form>
}

data Row {
  id: Text,
  name: Text,
  age: Int,
  stage: Text,
  status: Status,
  group: Group,
  reason: Text,
  reserve: Int?,
}

Row is fields.Fields

fn row_for(entry: Entry) -> Row {
  Standing { age, stage, status, reason, skipped_by, .. } = entry.standing
  reserve = entry.standing.spot.reserve_number()
  Row {
    id: entry.child_id,
    name: entry.name,
    age,
    stage: stage_name(stage),
    status,
    group: group_of(entry.standing),
    reason: if entry.standing.is_not_coming() and skipped_by is some(names) {
      "Skipped by {names}"
    } else {
      reason
    },
    reserve,
  }
}

fn reserves_in_order(rows: [Row]) -> List<Row> {
  numbered = rows.filter_map(row => some((try row.reserve, copy row)))
  numbered.sorted_by(((number, _)) => number).map(((_, row)) => row)
}

view RegisterSection(register: Register, day: Date) {
  live terms = register.activity.terms
  live rows = register.entries.map(row_for)
  live others = @rows.filter(row => row.reserve is none)
  live reserves = reserves_in_order(@rows)
  live empty = if @terms.age_range == (AgeRange {}) {
    "No children are in the club on this day."
  } else {
    "No children are in the age range on this day."
  }

  <section>
    <header>
      <hgroup>
        <h2><a class="quiet" href="/activities/{register.activity.id}">{@terms.title}</a></h2>
        <p>
          "{locale.time(@terms.schedule.starts)} · {@terms.place}{limits_of(@terms.age_range, register.places)}"
        </p>
      </hgroup>
      <TallyBar tally={register.tally}/>
    </header>
    if register.activity.canceled.has(day) {
      <p class="alert warning">"This session is canceled."</p>
    } else if @reserves.is_empty() or not @others.is_empty() {
      <RegisterTable rows={@others} label={@terms.title} empty={@empty}/>
    }

    // These can't be sorted, so that they're always in order, in print too.
    if not @reserves.is_empty() {
      <h3>"Reserves"</h3>
      <RegisterTable rows={@reserves} label="Reserves for {@terms.title}" sortable={false}/>
    }
  </section>
}

view RegisterTable(rows: List<Row>, label: Str, empty: Str = "", sortable: Bool = true) {
  live columns = [
    column("name", "Child", sortable: sortable),
    column("group", "Status", sortable: sortable, cell_class: "card-top"),
    column("reason", "Why", sortable: false, cell_class: "wrap"),
    column("stage", "Stage", sortable: sortable, cell_class: "wide-only"),
    column("age", "Age that day", sortable: sortable, cell_class: "wide-only"),
  ]

  // One page holds everyone, so that nobody is left off a printed register.
  var query = data_table.Query { page_size: 10_000 }
  live table = data_table.table(rows, row => row.id, @columns, @query, on.query: @query = value)

  <data_table.Table table={@table} label={label} empty={empty}>
    view cell(row, field) {
      match field {
        "name" => <a class="row-link" href="/children/{row.id}">{row.name}</a>
        "group" if row.group is :not_coming => <NotComingBadge/>
        "group" => <StatusBadge status={row.status} reserve={row.reserve}/>
        else => "{@table.cell_text(row, field)}"
      }
    }
  </data_table.Table>
}
