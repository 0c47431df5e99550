// Whose accounts are tied to a child, and the way to invite more.
import avatar { Avatar }
import icons { Icon }
import widgets/dialog { Dialog }
import ../../share/child { Child }
import ../../share/consent { Seat }
import ../../src/family { Family, Invitee, Relative }
import ./layout { Field }

table seat_name(seat: Seat) -> Str {
  :parent       => "Parent"
  :young_person => "Young person"
}

pub view FamilySection(saved: Child, members: Family) {
  live has_own_seat = members.relatives.any(it => it.seat is :young_person)
    or members.invitees.any(it => it.is_open and it.seat is :young_person)
  var inviting: Seat? = none

  <section class="family">
    <h2>"Family"</h2>
    <ul class="list">
      for relative in members.relatives {
        <RelativeRow saved={saved} relative={relative} may_unlink={members.may_unlink}/>
      }
      for invitee in members.invitees { <InviteeRow child_id={saved.id} invitee={invitee}/> }
    </ul>
    if members.may_invite {
      <div class="row">
        if not @has_own_seat {
          <button on.click={@inviting = :young_person}>"Invite {saved.details.name}"</button>
        }
        <button on.click={@inviting = :parent}>"Invite a parent"</button>
      </div>
    }
    if @inviting is some(seat) {
      <InviteDialog saved={saved} seat={seat} on.close={@inviting = none}/>
    }
  </section>
}

view RelativeRow(saved: Child, relative: Relative, may_unlink: Bool) {
  action unlink() {
    skip if running

    detail = "They'll no longer see {saved.details.name}, and their answers will stop counting, including any no or skip."
    if await dialog.confirm(
      "Unlink {relative.name}?",
      detail,
      accept: "Unlink",
      is_destructive: true,
    ) {
      await Server.family.unlink(saved.id, relative.id)
    }
  }

  <li>
    <Avatar name={relative.name}/>
    <div>{relative.name}<small>"{seat_name(relative.seat)} · {relative.email}"</small></div>
    if may_unlink {
      <button class="ghost small" aria-label="Unlink {relative.name}" on.click={unlink()}>
        "Unlink"
      </button>
    }
  </li>
}

view InviteeRow(child_id: Str, invitee: Invitee) {
  <li>
    <span class="avatar"><Icon name={icons.mail}/></span>
    <div>
      {invitee.email}
      <small>
        "{seat_name(invitee.seat)} · "
        if invitee.is_open { "invited" } else { "needs a new invitation" }
      </small>
    </div>
    if invitee.may_cancel {
      <button
        class="ghost small"
        aria-label="Cancel the invitation to {invitee.email}"
        on.click={await Server.family.cancel_invitation(child_id, invitee.email)}
      >
        "Cancel"
      </button>
    }
  </li>
}

view InviteDialog(saved: Child, seat: Seat, on.close) {
  live name = saved.details.name

  <Dialog aria-label="Send an invitation" on.close={on.close()}>
    <form
      on.submit={
        await Server.family.invite(saved.id, seat, form)
        form.reset()
        on.close()
      }
    >
      <hgroup>
        if seat is :young_person {
          <h2>"An account for {@name}"</h2>
          <p>
            "Use an address that only {@name} reads. They'll choose their own password, and nobody else can answer for them."
          </p>
        } else {
          <h2>"Another parent or guardian"</h2>
          <p>
            "They'll see {@name}'s forms and answer for themselves. One parent's yes is enough, but any parent's no blocks. Only a leader can undo this once they accept."
          </p>
        }
      </hgroup>
      <Field label="Their email" name="address" type="email" required autocomplete="off"/>
      <footer>
        <button class="primary">"Send invitation"</button>
        <button type="button" on.click={on.close()}>"Cancel"</button>
      </footer>
    </form>
  </Dialog>
}
