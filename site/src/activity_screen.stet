// One activity, with each of its sessions.
import locale
import ../../share/listing { Listing }
import ../../src/account { Me }
import ../../src/activities
import ../../src/answers
import ../../src/planning
import ../../src/registers { SessionTally }
import ./activity_menu { ActivityMenu }
import ./consent_form { ConsentForm }
import ./dates { DateLeaf }
import ./shell { Shell }
import ./status { TallyBar }
import ./summary { summary_of }

view ActivityScreen(id: Text) at "/activities/{id}" in Shell {
  live me = await Server.account.me()
  live activity = await Server.activities.one(id)
  live sessions = await Server.registers.of_activity(id)
  live forms = await Server.answers.mine()
  live own_forms = @forms.filter(it => it.activity.id == id)
  live terms = @activity.terms

  <title>{@terms.title}</title>
  <header>
    <hgroup>
      <h1>{@terms.title}</h1>
      <p>{summary_of(@activity)}</p>
    </hgroup>
    if @me.is_leader { <ActivityMenu activity={@activity} today={@me.today}/> }
  </header>
  for form in @own_forms key form.child_id { <ConsentForm form={form}/> }

  // A consent form already has the description and the notice.
  if @own_forms.is_empty() {
    if not @terms.description.is_blank() { <p class="prose">{@terms.description}</p> }
    if not @activity.notice.is_blank() { <p class="alert prose">{@activity.notice}</p> }
  }
  <section>
    <h2>"Sessions"</h2>
    <ul class="list sessions">
      for session in @sessions key session.day.day_number() {
        <SessionRow activity={@activity} session={session} me={@me}/>
      }
    </ul>
  </section>
}

view SessionRow(activity: Listing, session: SessionTally, me: Me) {
  day = session.day
  is_canceled = activity.canceled.has(day)
  verb = if is_canceled { "Restore" } else { "Cancel" }

  <li>
    <DateLeaf day={day}/>
    <div>
      <a class="title" href="/calendar?date={day}">{locale.date(day, :weekday)}</a>
      <small>{locale.relative_date(day, me.today)}</small>
    </div>
    <TallyBar tally={session.tally}/>
    if is_canceled { <span class="badge">"Canceled"</span> }
    if me.is_leader and day >= me.today {
      <button
        class="ghost small"
        aria-label="{verb} {locale.date(day)}"
        on.click={await Server.planning.set_canceled(activity.id, [day], not is_canceled)}
      >
        {verb}
      </button>
    }
  </li>
}
