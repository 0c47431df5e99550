// The children that the user may see: all of them for a leader, and otherwise their own.
import fields
import locale
import time { Date }
import extra/data_table { DataTable, column }
import ../../share/ages { age_on }
import ../../share/child { Child, Membership }
import ../../src/account { Me }
import ../../src/children
import ./child_forms { RegisterButton }
import ./shell { Shell }
import ./stages { stage_name }

data ChildRow { id: Text, name: Text, age: Int, born: Date, stage: Text, membership: Text }

ChildRow is fields.Fields

table membership_name(membership: Membership) -> Str {
  :pending    => "Not yet confirmed"
  :member(_)  => "In the club"
  :left(_, _) => "Has left"
}

fn row_for(saved: Child, me: Me) -> ChildRow {
  age = age_on(saved.details.born, me.today)
  ChildRow {
    id: saved.id,
    name: saved.details.name,
    age,
    born: saved.details.born,
    stage: stage_name(me.ages.stage_at(age)),
    membership: membership_name(saved.membership),
  }
}

view ChildrenScreen() at "/children" in Shell {
  live me = await Server.account.me()
  live everyone = await Server.children.list()
  live columns = [
    column("name", "Name"),
    column("age", "Age"),
    column("born", "Born"),
    column("stage", "Stage today", filter: true),
    column("membership", "Registration", filter: true),
  ]
  live rows = @everyone.map(saved => row_for(saved, @me))
  live table = data_table.table(@rows, row => row.id, @columns)
  live heading = if @me.is_leader { "Children" } else { "Family" }

  <title>{@heading}</title>
  <header>
    <h1>{@heading}</h1>
    if @me.may_register { <RegisterButton/> }
  </header>
  if @me.is_leader {
    <DataTable
      table={@table}
      label="Children"
      cell={Cell}
      empty="No children yet. Send parents this site's address, and they'll register their own."
    />
  } else {
    <data_table.Table
      table={@table}
      label="Children"
      cell={Cell}
      empty="You haven't registered a child yet."
    />
  }
}

view Cell(row: ChildRow, field: Text) {
  match field {
    "name" => <a class="row-link" href="/children/{row.id}">{row.name}</a>
    "age" => "{row.age}"
    "born" => "{locale.date(row.born)}"
    "stage" => "{row.stage}"
    else => <span class="badge" class.warning={row.membership == membership_name(:pending)}>
      {row.membership}
    </span>
  }
}
