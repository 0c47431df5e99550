// The list of the club's activities.
import icons { Icon }
import time { Date }
import ../../share/listing { Listing }
import ../../src/account
import ../../src/activities
import ./dates { DateLeaf }
import ./shell { Shell }
import ./summary { summary_of }

view ActivitiesScreen() at "/activities" in Shell {
  live me = await Server.account.me()
  live all = await Server.activities.list()
  live coming = @all.filter(it => not it.sessions_from(@me.today).is_empty())
  live over = @all.filter(it => it.sessions_from(@me.today).is_empty())

  <title>"Activities"</title>
  <header>
    <h1>"Activities"</h1>
    if @me.is_leader {
      <a class="button primary" href="/activities/new"><Icon name={icons.plus}/>"New activity"</a>
    }
  </header>
  if not @me.may_see_activities {
    <p class="empty">"You'll see the activities once your family has a child in the club."</p>
  } else if @coming.is_empty() {
    <p class="empty">"Nothing is coming up."</p>
  }
  <ul class="list">
    for activity in @coming.sorted_by(it => next_day(it, @me.today)) {
      <ActivityRow activity={activity} today={@me.today}/>
    }
  </ul>
  if not @over.is_empty() {
    <section>
      <h2>"Finished or canceled"</h2>
      <ul class="list">
        for activity in @over.reversed() { <ActivityRow activity={activity} today={@me.today}/> }
      </ul>
    </section>
  }
}

fn next_day(activity: Listing, today: Date) -> Date {
  activity.sessions_from(today).first() else activity.terms.schedule.first_day
}

view ActivityRow(activity: Listing, today: Date) {
  left = activity.sessions_from(today).size

  <li>
    <DateLeaf day={next_day(activity, today)}/>
    <div>
      <a class="title" href="/activities/{activity.id}">{activity.terms.title}</a>
      <small>{summary_of(activity)}</small>
    </div>
    if left > 0 and activity.terms.schedule.repeat is not :once {
      <span class="badge wide-only">"{left.with_noun("session", "sessions")} left"</span>
    }
  </li>
}
