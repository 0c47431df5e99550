// What staff and admins do to other people's accounts. Each can change those of a lower rank, and
// admins can also demote or disable each other. Nobody can change their own, so an admin is always
// left, and nobody can disable a relative.
//
// Nothing here sets a password or an address, since whoever can do that can sign in as anyone, and
// read what's private to them. People choose their own passwords, by a link that's mailed to them.
import calls
import server/backend { After, Now, Staff, Tx }
import server/members
import server/password_reset
import ./access
import ./account { UserName }
import ./account_mail
import ./roles
import ./roles { Role }
import ./state { database, Ending, State }

// If the role went to whoever joined first, a stranger could take over a new server. If no admin
// can sign in, a new ADMIN_EMAIL adds another, who can then disable the old ones.
pub fn add_first_admin() {
  members.add_admin_from_env_with(
    "ADMIN_EMAIL",
    "ADMIN_PASSWORD",
    database,
    Role.admin.rank(),
    (draft, admin) => { draft.state.put_account(admin.id, "Admin", admin.name) },
  )
}

pub data Person {
  key id: Text,
  name: Text,
  email: Text,
  role: Role,
  is_invited: Bool,
  is_disabled: Bool,
  may_change: Bool,
  is_relative: Bool,  // If so, they can't be disabled by whoever is looking.
}

export query list(staff: Staff, now: Now) -> List<Person> {
  database.members().list().items.map(member => Person {
    id: member.id,
    name: database.state().name_of(member.id),
    email: member.name,
    role: roles.with_rank(member.role),
    is_invited: member.invited,
    is_disabled: member.disabled,
    may_change: member.role < staff.role
      or (member.role == staff.role and staff.role >= Role.admin.rank() and member.id != staff.id),
    is_relative: not access.may_disable(database.state().value, staff.id, member.id, now),
  })
}

// Adds a member, and mails them a link. Until they've used it, inviting them again sends a new one.
// Checking the mail settings needs a port, which a transaction can't use. So this returns `After`,
// and NewAccount's `save` is the transaction.
export mutation invite(_: Staff, name: UserName, email: Text, role: Role) -> After<NewAccount, ()> {
  account_mail.check_can_send()
  After(NewAccount { name, email, role })
}

data NewAccount { name: UserName, email: Text, role: Role }

NewAccount is backend.Change {
  fn save(self, staff: Staff, edit db: State, edit tx: Tx) {
    if @role is not :member { roles.check_at_least(staff.role, :admin) }
    member = password_reset.invite(edit tx, @email, members.as_staff(staff), database)
    members.set_role(edit tx, member.id, @role.rank(), members.as_staff(staff), database)
    db.put_account(member.id, @name, member.name)
  }
}

// Removes someone who hasn't accepted, which ends their link and frees their address.
export mutation withdraw(staff: Staff, edit db: State, edit tx: Tx, id: Text) {
  members.withdraw_invitation(edit tx, id, members.as_staff(staff), database)
  db.accounts.remove(id)
}

export mutation set_role(staff: Staff, edit _db: State, edit tx: Tx, id: Text, role: Role) {
  roles.check_at_least(staff.role, :admin)
  members.set_role(edit tx, id, role.rank(), members.as_staff(staff), database)
}

// For someone who has left. They're signed out and can't sign in, so their yeses end.
export mutation set_disabled(
  staff: Staff,
  edit db: State,
  edit tx: Tx,
  id: Text,
  is_disabled: Bool,
) {
  if is_disabled {
    disable(staff, edit db, edit tx, id)
  } else {
    members.enable(edit tx, id, members.as_staff(staff), database)
  }
}

// A claim in main.stet keeps this the only way to disable anyone.
fn disable(staff: Staff, edit db: State, edit tx: Tx, id: Str) {
  // Nobody disables an account that's tied to the same child as their own.
  claim before members.disable(_, disabled_id, _, _) {
    every child_id: Text {
      not ((old db).ties.has((child_id, old tx.user_id))
        and (old db).ties.has((child_id, disabled_id)))
    }
  }

  claim if succeeds { has_ended_yeses_of(id, old db, db) }

  if not access.may_disable(db, tx.user_id, id, tx.now) {
    fail calls.forbidden("Only a leader from outside the family can disable this account.")
  }

  members.disable(edit tx, id, members.as_staff(staff), database)
  end_yeses_of(edit db, edit tx, id)
}

pub fn disabling_of(id: Str) -> Ending { Ending { cause: :account_disabled, account_id: id } }

pub fn end_yeses_of(edit db: State, edit tx: Tx, id: Str) {
  claim tx.now == old tx.now and db.only_adds_amendments_to(old db, (old db).today(tx.now))
  claim has_ended_yeses_of(id, old db, db)

  keys = db.ties.all_with_key(it => it.account, id).keys()
  for done, (child_id, _) in keys {
    invariant tx.now == old tx.now and db.only_adds_amendments_to(old db, (old db).today(tx.now))
    invariant every key in keys[..done] { db.has_new_amendment(old db, key.0, disabling_of(id)) }

    db.record_amendment(edit tx, child_id, disabling_of(id))
  }
}

spec fn has_ended_yeses_of(id: Str, before: State, after: State) -> Bool {
  every child_id: Text {
    if before.ties.has((child_id, id)) {
      after.has_new_amendment(before, child_id, Ending { cause: :account_disabled, account_id: id })
    }
  }
}
