// Joining, signing in, and a user's own account.
import calls
import time { Date }
import server/backend { Now, Password, Session, User }
import ../share/ages { Ages }
import ../share/joining { anyone_may_join }
import ./access
import ./account_mail
import ./roles { Role }
import ./state { database, State }

pub type UserName = state.UserName

// What every screen needs to know about the user and their club.
pub data Me {
  name: Text,
  is_leader: Bool,
  is_admin: Bool,
  may_register: Bool,
  may_see_activities: Bool,
  club_name: Text,
  ages: Ages,
  today: Date,
}

export query me(user: User, db: State, now: Now) -> Me {
  viewer = access.viewer(db, user, now)
  Me {
    name: db.name_of(user.id),
    is_leader: viewer.is_leader,
    is_admin: user.role >= Role.admin.rank(),
    may_register: access.may_register(db, viewer),
    may_see_activities: access.may_see_activities(db, viewer),
    club_name: db.club.name,
    ages: db.ages_on(viewer.today),
    today: viewer.today,
  }
}

// The page calls this twice: the first call mails a code, and the second brings it. Without that, a
// stranger could take someone's address, and be given their records by staff who go by it. The
// function that's passed last runs in the transaction that adds the user. It can refuse them or
// save rows.
export mutation join(
  edit session: Session,
  name: UserName,
  email: Text,
  password: Password,
  code: Text?,
) by anyone {
  safe to repeat

  if not anyone_may_join { fail calls.forbidden("You need an invitation to join.") }
  account_mail.check_can_send()
  backend.sign_up_with_code(edit session, email, password, code, database, (draft, user) => {
    draft.state.put_account(user.id, name, user.name)
  })
}

export mutation sign_in(edit session: Session, email: Text, password: Password) by anyone {
  safe to repeat

  backend.sign_in(edit session, email, password, database)
}

export mutation change_password(
  edit session: Session,
  user: User,
  old_password: Password,
  new_password: Password,
) {
  backend.change_password(edit session, user, old_password, new_password, database, (_, _) => {})
}
