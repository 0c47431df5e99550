// One activity, with each of its sessions.
import locale
import time { Date }
import ../../share/listing { Listing }
import ../../src/account { Me }
import ../../src/activities
import ../../src/planning
import ./activity_menu { ActivityMenu }
import ./dates { DateLeaf }
import ./shell { Shell }

view ActivityScreen(id: Text) at "/activities/{id}" in Shell {
  live me = await Server.account.me()
  live activity = await Server.activities.one(id)
  live terms = @activity.terms

  <title>{@terms.title}</title>
  <header>
    <hgroup>
      <h1>{@terms.title}</h1>
      <p>"{dates.describe(@terms.schedule)} · {@terms.place}"</p>
    </hgroup>
    if @me.is_leader { <ActivityMenu activity={@activity} today={@me.today}/> }
  </header>
  if not @terms.description.is_blank() { <p class="prose">{@terms.description}</p> }
  if not @activity.notice.is_blank() { <p class="alert prose">{@activity.notice}</p> }
  <section>
    <h2>"Sessions"</h2>
    <ul class="list sessions">
      for day in @terms.schedule.days() key day.day_number() {
        <SessionRow activity={@activity} day={day} me={@me}/>
      }
    </ul>
  </section>
}

view SessionRow(activity: Listing, day: Date, me: Me) {
  is_canceled = activity.canceled.has(day)
  verb = if is_canceled { "Restore" } else { "Cancel" }

  <li>
    <DateLeaf day={day}/>
    <div>{locale.date(day, :weekday)}<small>{locale.relative_date(day, me.today)}</small></div>
    if is_canceled { <span class="badge">"Canceled"</span> }
    if me.is_leader and day >= me.today {
      <button
        class="ghost small"
        aria-label="{verb} {locale.date(day)}"
        on.click={await Server.planning.set_canceled(activity.id, [day], not is_canceled)}
      >
        {verb}
      </button>
    }
  </li>
}
