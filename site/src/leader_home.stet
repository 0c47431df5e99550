// The part of the home screen that's for a leader.
import avatar { Avatar }
import locale
import ../../share/child { Child }
import ../../src/registers { NextSession }
import ./dates { DateLeaf }
import ./status { TallyBar }

pub view ToConfirm(everyone: List<Child>) {
  pending = everyone.filter(it => it.membership is :pending)

  if pending.is_empty() { return }
  <section class="to-confirm">
    <h2>"Registrations to confirm"</h2>
    <ul class="list">
      for saved in pending {
        <li>
          <Avatar name={saved.details.name}/>
          <div>
            <b>{saved.details.name}</b><small>"Born {locale.date(saved.details.born)}"</small>
          </div>
          <a class="button" href="/children/{saved.id}" aria-label="Review {saved.details.name}">
            "Review"
          </a>
        </li>
      }
    </ul>
  </section>
}

pub view NextSessions(sessions: List<NextSession>) {
  <section>
    <h2>"Next sessions"</h2>
    if sessions.is_empty() {
      <div class="empty">
        <p>
          "Nothing is planned. Check the club's two ages, list an activity, and send parents this site's address."
        </p>
        <div class="row">
          <a class="button" href="/club">"Set the ages"</a>
          <a class="button primary" href="/activities/new">"New activity"</a>
        </div>
      </div>
    }
    <ul class="list sessions">
      for session in sessions {
        <li>
          <DateLeaf day={session.day}/>
          <div>
            <a class="title" href="/calendar?date={session.day}">{session.terms.title}</a>
            <small>
              "{locale.date(session.day, :weekday)} at {locale.time(session.terms.schedule.starts)} · {session.terms.place}"
            </small>
          </div>
          <TallyBar tally={session.tally}/>
        </li>
      }
    </ul>
  </section>
}
