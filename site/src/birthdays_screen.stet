// The coming birthdays that change whose answers count.
import icons { Icon }
import locale
import time { Date }
import ../../src/account
import ../../src/birthdays { Birthday, Effect }
import ./dates { DateLeaf }
import ./shell { Shell }
import ./status { ConsentBadge }

view BirthdaysScreen() at "/birthdays" in Shell {
  live me = await Server.account.me()
  live all = await Server.birthdays.coming()
  live others = @all.filter(it => not it.ends_a_permission)

  <title>"Birthdays"</title>
  <hgroup>
    <h1>"Birthdays"</h1>
    <p>"These are the ones that change whose answer counts."</p>
  </hgroup>
  <LapsingPermissions all={@all} today={@me.today}/>
  <section class="others">
    <h2>"Other birthdays that move a child on"</h2>
    <BirthdayList shown={@others} today={@me.today} empty="There are none in the next year."/>
  </section>
}

pub view LapsingPermissions(all: List<Birthday>, today: Date) {
  <section class="lapsing">
    <h2>"Birthdays that will leave a permission incomplete"</h2>
    <BirthdayList
      shown={all.filter(it => it.ends_a_permission)}
      today={today}
      empty="No birthday will interrupt a permission that stands today."
    />
  </section>
}

view BirthdayList(shown: List<Birthday>, today: Date, empty: Str) {
  if shown.is_empty() { <p class="empty">{empty}</p> }
  for birthday in shown key "{birthday.child_id} {birthday.age}" {
    <BirthdayCard birthday={birthday} today={today}/>
  }
}

view BirthdayCard(birthday: Birthday, today: Date) {
  <div class="card birthday">
    <DateLeaf day={birthday.day}/>
    <div>
      <h3>
        <a class="quiet" href="/children/{birthday.child_id}">
          "{birthday.name} turns {birthday.age}"
        </a>
      </h3>
      <p class="muted">
        "{locale.date(birthday.day)}, {locale.relative_date(birthday.day, today)}. "
        if birthday.stage is :both_agree {
          "From then, they have to agree too."
        } else {
          "From then, a parent's answer stops counting."
        }
        if not birthday.has_account {
          " " <a href="/children/{birthday.child_id}">"They'll need an account."</a>
        }
      </p>
    </div>
    if not birthday.effects.is_empty() {
      <ul class="effects">
        for effect in birthday.effects { <EffectRow effect={effect}/> }
      </ul>
    }
  </div>
}

view EffectRow(effect: Effect) {
  has_limit = effect.becomes.spot is not :unlimited

  <li>
    <div>
      <a class="quiet" href="/calendar?date={effect.becomes.day}"><b>{effect.title}</b></a>
      <small>"From {locale.date(effect.becomes.day)}: {effect.becomes.reason}"</small>
    </div>
    <div class="change">
      <ConsentBadge status={effect.was} has_limit={has_limit}/>
      <Icon name={icons.arrow_right}/>
      <span class="sr-only">"becomes"</span>
      <ConsentBadge status={effect.becomes.status} has_limit={has_limit}/>
    </div>
  </li>
}
