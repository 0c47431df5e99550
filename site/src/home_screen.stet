// The first screen, which shows each person whatever is waiting for them.
import locale
import ../../src/account
import ../../src/answers
import ../../src/birthdays
import ../../src/children
import ../../src/family
import ../../src/registers
import ./birthdays_screen { LapsingPermissions }
import ./family_home { ChildTiles, FirstSteps, FormList }
import ./leader_home { NextSessions, ToConfirm }
import ./offer_notice { OfferNotice }
import ./shell { Shell }
import ./stages { StagePath }

view HomeScreen() at "/" in Shell {
  live me = await Server.account.me()
  live offers = await Server.family.offers()
  live own = await Server.children.mine()
  live forms = await Server.answers.mine()
  live everyone = await Server.children.list()
  live sessions = await Server.registers.next_sessions()
  live milestones = await Server.birthdays.coming()

  <title>{@me.club_name}</title>
  <header>
    <hgroup><h1>"Hello, {@me.name}"</h1><p>{locale.date(@me.today, :full)}</p></hgroup>
  </header>
  for offer in @offers { <OfferNotice offer={offer}/> }
  if not @own.is_empty() { <ChildTiles own={@own} me={@me}/> }
  if @me.is_leader {
    <ToConfirm everyone={@everyone}/>
    <NextSessions sessions={@sessions}/>
  }
  if not @own.is_empty() {
    <FormList forms={@forms}/>
  } else if not @me.is_leader and @offers.is_empty() {
    <FirstSteps/>
  }

  // This comes and goes as people answer, so above the forms it would move their buttons.
  if @milestones.any(it => it.ends_a_permission) {
    <LapsingPermissions all={@milestones} today={@me.today}/>
  }
  <section>
    <h2>"How consent grows up here"</h2>
    <StagePath club_ages={@me.ages}/>
    <p class="muted">
      "Each session goes by the child's age on its date. A no from anyone whose answer is needed blocks it."
    </p>
  </section>
}
