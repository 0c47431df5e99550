// Where a leader names the club and sets its two ages.
import editing { Draft }
import icons { Icon }
import locale
import text_search
import widgets/combobox { Combobox }
import widgets/toasts
import ../../src/club
import ./layout { Field }
import ./shell { Shell }
import ./stages { StagePath }

view ClubScreen() at "/club" in Shell {
  live saved = await Server.club.settings()
  var draft = Draft.of(@saved)

  <title>"Club"</title>
  <header>
    <h1>"Club"</h1>
    <a class="button" href="/club/people"><Icon name={icons.key_round}/>"People"</a>
  </header>
  <form
    class="full"
    edits={edit @draft}
    key={1}
    on.submit={
      await Server.club.update(form)
      toasts.show("The club's settings are saved.", kind: :success)
    }
  >
    <div class="card stack">
      <hgroup>
        <h2>"The two ages"</h2>
        <p>"A change applies to every session from today on. Earlier days stay as they were."</p>
      </hgroup>
      <div class="columns">
        <Field
          label="A child must also agree from age"
          type="number"
          value={edit @draft.ages.agree}
          required
        />
        <Field
          label="A young person decides alone from age"
          type="number"
          value={edit @draft.ages.alone}
          required
        />
      </div>
      if @draft.ages.value() is some(typed) { <StagePath club_ages={typed}/> }
    </div>
    <div class="card stack">
      <hgroup>
        <h2>"About the club"</h2>
        <p>"The time zone decides when each day begins."</p>
      </hgroup>
      <div class="columns">
        <Field label="Club name" value={edit @draft.name} required/>
        <TimeZoneField zone={edit @draft.time_zone}/>
      </div>
    </div>
    <footer><button class="primary">"Save"</button></footer>
  </form>
}

view TimeZoneField(edit zone: Draft<Text>) {
  live zones = Server.club.time_zones()
  live matches = (@zones else []).filter(name => text_search.contains(name, @zone.text()))

  <div>
    <label>
      "Time zone"
      <Combobox
        aria-label="Time zone"
        form-part={edit @zone}
        text={@zone.text()}
        options={@matches[..min(@matches.size, 50)]}
        on.input={@zone.set(value)}
        on.pick={@zone.set(value)}
      >
        view row(name) { {name} }
      </Combobox>
    </label>
    if locale.zone_name() is some(here) and here != @zone.text() {
      <button type="button" class="link" on.click={@zone.set(here)}>"Use {here}"</button>
    }
  </div>
}
