// The controls for a child's place in the club.
import calls
import icons { Icon }
import locale
import router
import widgets/dialog
import widgets/menus { Menu, MenuItem }
import ../../share/child { Child }
import ../../src/children { Profile }
import ./child_forms { CorrectionDialog }

pub view DuplicateWarning(other: Child) {
  <div class="alert danger">
    <p>
      "Is this the same child as "
      <a href="/children/{other.id}">
        "{other.details.name}, born {locale.date(other.details.born)}"
      </a>
      "? If so, remove this registration and invite the parent to that one, so that every parent's no counts."
    </p>
  </div>
}

pub view RegistrationNotice(saved: Child, may_admit: Bool) {
  live decision = calls.deciding_on(saved)

  if saved.membership is :member(_) { return }
  <div class="alert warning">
    <div class="row">
      if saved.membership is :left(_, until) {
        <p>"{saved.details.name} left the club on {locale.date(until)}."</p>
      } else if may_admit {
        <p>"Confirm this only if you know the parent, and the birth date is right."</p>
      } else {
        <p>
          "A leader has to confirm this registration. Then you can answer for activities, and invite the rest of the family."
        </p>
      }
      if may_admit {
        <button class="primary end" on.click={await Server.children.admit(@decision.seen)}>
          if saved.membership is :pending {
            "Confirm registration"
          } else {
            "Take back into the club"
          }
        </button>
      }
    </div>
  </div>
}

pub view RegistrationMenu(profile: Profile) {
  live saved = profile.child
  live decision = calls.deciding_on(@saved)
  var is_correcting = false

  action remove() {
    skip if running

    question = "Remove the registration of {@saved.details.name}?"
    if await dialog.confirm(question, accept: "Remove", is_destructive: true) {
      await Server.children.remove(@decision.seen)
      router.push("/children")
    }
  }

  action mark_as_left() {
    skip if running

    detail = "They come off every register from today, and each yes for them ends. Their record and answers are kept."
    if await dialog.confirm("Has {@saved.details.name} left?", detail, accept: "They've left") {
      await Server.children.mark_as_left(@decision.seen)
    }
  }

  if profile.may_amend {
    <Menu>
      view label() { "Manage" <Icon name={icons.chevron_down}/> }
      <MenuItem on.click={@is_correcting = true}>"Correct name or birth date"</MenuItem>
      match @saved.membership {
        :pending => <MenuItem on.click={remove()}>"Remove registration"</MenuItem>
        :member(_) => <MenuItem on.click={mark_as_left()}>"Mark as having left"</MenuItem>
        :left(_, _) => {}
      }
    </Menu>
  }
  if @is_correcting {
    <CorrectionDialog saved={@saved} on.close={@is_correcting = false}/>
  }
}
