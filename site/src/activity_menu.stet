// What a leader can do to one activity.
import calls
import editing { Draft }
import icons { Icon }
import router
import time { Date }
import widgets/dialog { Dialog }
import widgets/menus { Menu, MenuItem, MenuLink }
import widgets/toasts
import ../../share/listing { Listing }
import ../../src/planning
import ../../src/reminders
import ./layout { Field }

pub view ActivityMenu(activity: Listing, today: Date) {
  live decision = calls.deciding_on(activity)
  live remaining = activity.sessions_from(today)
  var is_writing_notice = false
  var is_setting_places = false

  action cancel_remaining() {
    skip if running

    question = "Cancel {@remaining.size.with_noun("session", "sessions")}?"
    if await dialog.confirm(question, accept: "Yes, cancel", decline: "No", is_destructive: true) {
      await Server.planning.set_canceled(activity.id, @remaining, true)
    }
  }

  action remove() {
    skip if running

    if await dialog.confirm(
      "Delete {activity.terms.title}?",
      accept: "Delete",
      is_destructive: true,
    ) {
      await Server.planning.remove(@decision.seen)
      router.push("/activities")
    }
  }

  action remind() {
    skip if running

    sent = await Server.reminders.send(activity.id)
    if sent == 0 {
      toasts.show("Nobody who has an account is holding this up.")
    } else {
      toasts.show(
        "A reminder is on its way to {sent.with_noun("person", "people")}.",
        kind: :success,
      )
    }
  }

  if not @remaining.is_empty() {
    <button on.click={remind()}><Icon name={icons.mail}/>"Send reminders"</button>
  }
  <Menu>
    view label() { "Manage" <Icon name={icons.chevron_down}/> }
    <MenuItem on.click={@is_writing_notice = true}>"Post a notice"</MenuItem>
    <MenuItem on.click={@is_setting_places = true}>"Set the places"</MenuItem>
    if not @remaining.is_empty() {
      <MenuItem on.click={cancel_remaining()}>"Cancel what's left"</MenuItem>
    }
    if activity.may_edit {
      <MenuLink href="/activities/{activity.id}/edit">"Edit details"</MenuLink>
      <MenuItem on.click={remove()}>"Delete activity"</MenuItem>
    }
  </Menu>
  if @is_writing_notice {
    <NoticeDialog activity={activity} on.close={@is_writing_notice = false}/>
  }
  if @is_setting_places {
    <PlacesDialog activity={activity} on.close={@is_setting_places = false}/>
  }
}

view PlacesDialog(activity: Listing, on.close) {
  var draft = Draft.of(activity.places)

  <Dialog aria-label="Limit on places" on.close={on.close()}>
    <form
      edits={edit @draft}
      key={activity.id}
      on.submit={
        await Server.planning.set_places(activity.id, form)
        on.close()
      }
    >
      <hgroup>
        <h2>"Limit on places"</h2>
        <p>
          "This applies from today, and can't take a place from a child who has one. Leave it blank for no limit."
        </p>
      </hgroup>
      <Field
        label="Places in each session"
        inputmode="numeric"
        placeholder="No limit"
        value={edit @draft}
      />
      <footer>
        <button class="primary">"Save"</button>
        <button type="button" on.click={on.close()}>"Cancel"</button>
      </footer>
    </form>
  </Dialog>
}

view NoticeDialog(activity: Listing, on.close) {
  var draft = Draft.of(activity.notice)

  <Dialog aria-label="Notice for families" on.close={on.close()}>
    <form
      edits={edit @draft}
      key={activity.id}
      on.submit={
        await Server.planning.set_notice(activity.id, form)
        on.close()
      }
    >
      <hgroup>
        <h2>"Notice for families"</h2>
        <p>
          "This is for practical news, such as what to bring. If the activity itself changes, list a new one, so that everyone is asked again."
        </p>
      </hgroup>
      <textarea aria-label="Notice" rows="3" value={edit @draft}></textarea>
      <footer>
        <button class="primary">"Save"</button>
        <button type="button" on.click={on.close()}>"Cancel"</button>
      </footer>
    </form>
  </Dialog>
}
