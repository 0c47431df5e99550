// The screens on which a leader adds an activity, and edits one.
import editing { Draft }
import router
import ../../share/terms { Terms }
import ../../src/activities
import ../../src/club
import ../../src/planning
import ./layout { Field }
import ./shell { Shell }

view NewActivity() at "/activities/new" in Shell {
  live settings = await Server.club.settings()
  var draft = Draft<Terms>.blank()

  <title>"New activity"</title>
  <hgroup>
    <h1>"New activity"</h1>
    <p>"Every family in {@settings.name} with a child of the right age will be asked about it."</p>
  </hgroup>
  <form
    class="card"
    edits={edit @draft}
    key={1}
    on.submit={
      id = await Server.planning.add(form)
      form.reset()
      router.push("/activities/{id}")
    }
  >
    <TermsFields draft={edit @draft}/>
    <div class="field-pair">
      <Field
        label="Places in each session"
        name="places"
        inputmode="numeric"
        placeholder="No limit"
      />
    </div>
    <footer>
      <button class="primary">"Add activity"</button>
      <button type="button" on.click={router.push("/activities")}>"Cancel"</button>
    </footer>
  </form>
}

view EditActivity(id: Text) at "/activities/{id}/edit" in Shell {
  live activity = await Server.planning.to_edit(id)
  var draft = Draft.of(@activity.terms)

  <title>"Edit activity"</title>
  <h1>"Edit activity"</h1>
  <form
    class="card"
    edits={edit @draft}
    key={id}
    on.submit={
      await Server.planning.update(id, form)
      router.push("/activities/{id}")
    }
  >
    <TermsFields draft={edit @draft}/>
    <footer>
      <button class="primary">"Save"</button>
      <button type="button" on.click={router.push("/activities/{id}")}>"Cancel"</button>
    </footer>
  </form>
}

view TermsFields(edit draft: Draft<Terms>) {
  live is_once = @draft.schedule.repeat.value() is some(:once)

  <Field label="Title" value={edit @draft.title} required/>
  <Field label="Place" value={edit @draft.place} required/>
  <label>
    "What families are agreeing to"
    <textarea
      rows="4"
      placeholder="What will happen, who supervises, and any risks"
      value={edit @draft.description}
    ></textarea>
  </label>
  <div class="field-pair">
    <Field
      label={if @is_once { "Date" } else { "First day" }}
      type="date"
      value={edit @draft.schedule.first_day}
      required
    />
    <Field label="Starts at" type="time" value={edit @draft.schedule.starts} required/>
    <label>
      "Repeats"
      <select value={edit @draft.schedule.repeat}>
        <option value="once">"Never"</option>
        <option value="daily">"Every day"</option>
        <option value="weekly">"Every week"</option>
      </select>
    </label>
    if not @is_once {
      <Field label="Last day" type="date" value={edit @draft.schedule.until} required/>
    }
  </div>
  <div class="field-pair">
    <Field
      label="Youngest age"
      inputmode="numeric"
      placeholder="Any"
      value={edit @draft.age_range.youngest}
    />
    <Field
      label="Oldest age"
      inputmode="numeric"
      placeholder="Any"
      value={edit @draft.age_range.oldest}
    />
  </div>
  <p class="muted">
    "Once anyone has answered, these details are fixed. You can still post a notice, change the number of places, or cancel sessions."
  </p>
}
