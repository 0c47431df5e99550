// One child's page, for their family and the leaders.
import locale
import time { Date }
import ../../share/ages { Ages, Stage, age_on, birthday_in }
import ../../src/account
import ../../src/answers
import ../../src/children
import ../../src/family
import ../../src/history
import ./family_home { FormList }
import ./family_section { FamilySection }
import ./history_section { HistorySection }
import ./registration { DuplicateWarning, RegistrationMenu, RegistrationNotice }
import ./shell { Shell }
import ./stages { StagePath }

view ChildScreen(id: Text) at "/children/{id}" in Shell {
  live me = await Server.account.me()
  live profile = await Server.children.profile(id)
  live members = await Server.family.of_child(id)
  live forms = await Server.answers.of_child(id)
  live events = await Server.history.of_child(id)
  live details = @profile.child.details
  live age = age_on(@details.born, @me.today)

  <title>{@details.name}</title>
  <header>
    <hgroup>
      <h1>{@details.name}</h1>
      <p>"Age {@age}, born {locale.date(@details.born, :long)}"</p>
    </hgroup>
    <RegistrationMenu profile={@profile}/>
  </header>
  if @me.is_leader and @profile.child.membership is :pending {
    for other in @profile.lookalikes { <DuplicateWarning other={other}/> }
  }
  <RegistrationNotice saved={@profile.child} may_admit={@me.is_leader and @profile.may_amend}/>
  <StagePath club_ages={@me.ages} current={@me.ages.stage_at(@age)}>
    view note(stage) {
      if stage == @me.ages.stage_at(@age) {
        <b class="stage-date">"Now"</b>
      } else if start_of(stage, @me.ages, @details.born) is some(day) and day > @me.today {
        <span class="stage-date">"From {locale.date(day)}"</span>
      }
    }
  </StagePath>
  <FamilySection saved={@profile.child} members={@members}/>
  <FormList forms={@forms}/>
  <HistorySection events={@events}/>
}

fn start_of(stage: Stage, club_ages: Ages, born: Date) -> Date? {
  match stage {
    :parent_decides => born
    :both_agree => birthday_in(born, Int(born.year) + club_ages.agree)
    :decides_alone => birthday_in(born, Int(born.year) + club_ages.alone)
  }
}
