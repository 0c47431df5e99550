// The controls for a child's place in the club.
import calls
import icons { Icon }
import locale
import router
import widgets/dialog
import widgets/menus { Menu, MenuItem }
import ../../share/child { Child }
import ../../src/children { Profile }
import ./child_forms { CorrectionDialog }

pub view DuplicateWarning(other: Child) {
  <div class="alert danger">
    <p>
      "Is this the same child as "
      <a href="/children/{other.id}">
        "{other.details.name}, born {locale.date(other.details.born)}"
      </a>
      "? If so, remove this registration and invite the parent to that one, so that every parent's no counts."
    </p>
  </div>
}

pub view RegistrationNotice(saved: Child, is_leader: Bool) {
  live decision = calls.deciding_on(saved)

  if saved.membership is :member(_) { return }
  <div class="alert warning">
    <div class="row">
      if saved.membership is :left(_, until) {
        <p>"{saved.details.name} left the club on {locale.date(until)}."</p>
      } else if is_leader {
        <p>"Confirm this only if you know the parent, and the birth date is right."</p>
      } else {
        <p>
          "A leader has to confirm this registration. Then you can answer for activities, and invite the rest of the family."
        </p>
      }
      if is_leader {
        <button class="primary end" on.click={await Server.children.admit(@decision.seen)}>
          if saved.membership is :pending {
            "Confirm registration"
          } else {
            "Take back into the club"
          }
        </button>
      }
    </div>
  </div>
}

pub view RegistrationMenu(profile: Profile, is_leader: Bool) {
  live saved = profile.child
  live decision = calls.deciding_on(@saved)
  live may_mark_as_left = is_leader and @saved.membership is :member(_)
  var is_correcting = false

  action remove() {
    skip if running

    question = "Remove the registration of {@saved.details.name}?"
    if await dialog.confirm(question, accept: "Remove", is_destructive: true) {
      await Server.children.remove(@decision.seen)
      router.push("/children")
    }
  }

  action mark_as_left() {
    skip if running

    detail = "They come off every register from today. Their record and answers are kept."
    if await dialog.confirm("Has {@saved.details.name} left?", detail, accept: "They've left") {
      await Server.children.mark_as_left(@decision.seen)
    }
  }

  if profile.may_amend or @may_mark_as_left {
    <Menu>
      view label() { "Manage" <Icon name={icons.chevron_down}/> }
      if profile.may_amend {
        <MenuItem on.click={@is_correcting = true}>"Correct name or birth date"</MenuItem>
        if @saved.membership is :pending {
          <MenuItem on.click={remove()}>"Remove registration"</MenuItem>
        }
      }
      if @may_mark_as_left {
        <MenuItem on.click={mark_as_left()}>"Mark as having left"</MenuItem>
      }
    </Menu>
  }
  if @is_correcting {
    <CorrectionDialog saved={@saved} on.close={@is_correcting = false}/>
  }
}
