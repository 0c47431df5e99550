// What the server saves, and the rules that it follows. Rows are held in memory, and each change is
// synced to a log on disk before the reply is sent.
import time { Date }
import tzdata
import server/members
import server/private_rows { Private }
import server/saved_state
import server/store
import ../share/ages { Ages }
import ../share/child { Details, Membership }
import ../share/consent { Choice, Seat }
import ../share/terms { Paragraph, Terms }
import ./roles { Role }

// A form shows the message that follows each `where`.
pub type UserName = Text
  where not it.is_blank() and it.char_count() <= 100, "Enter a name of up to 100 characters."

// The address is one that they've shown is theirs, in lower case.
pub data Account { name: UserName, email: Text }

pub type ClubName = Text
  where not it.is_blank() and it.char_count() <= 60, "Enter a name of up to 60 characters."

pub data Club { name: ClubName = "Our youth club", time_zone: Text = "UTC" }

// The ages are kept as a history, so that changing them doesn't rewrite the days that have passed.
pub data AgeChange { since: Date, ages: Ages }

pub data Activity { terms: Terms, notice: Paragraph = "", canceled: List<Date> = [] }

pub data Registration { details: Details, membership: Membership }

// A tie says that an account belongs to a child's parent, or to the child. Its key is the child's
// id and the account's.
pub data TieIndexes {
  account: store.Index<Text>,
  young_person: store.Index<Text>,
  has_own_account: store.Index<Text>,
}

pub TieIndexes is store.Indexes<(Text, Text), Seat> {
  fn add_keys(edit self, key: (Text, Text), seat: Seat) {
    (child_id, account_id) = key
    @account.add(account_id)

    // An account is at most one young person, and a child has at most one account.
    if seat is :young_person {
      @young_person.add_unique(account_id)
      @has_own_account.add_unique(child_id)
    }
  }
}

// Its key is the child's id and the address. It has a copy of the child's name, which is all that
// the invitee may know of them until they accept.
pub data Invitation { child_name: Text, seat: Seat, sender_id: Text, expires: Moment }

pub data InvitationIndexes { email: store.Index<Text> }

pub InvitationIndexes is store.Indexes<(Text, Text), Invitation> {
  fn add_keys(edit self, key: (Text, Text), _invitation: Invitation) { @email.add(key.1) }
}

// Its key is the activity's id, the child's and its own, which sorts after those of earlier
// answers. `day` is the club's date at the moment `at`.
pub data Answer { account_id: Text, seat: Seat, choice: Choice, at: Moment, day: Date }

// The owner of each private row is a child's id.
pub type State {
  pub accounts: store.Table<Text, Account> = store.Table(),  // by id
  pub club: Club = Club {},
  pub age_changes: store.Table<Text, AgeChange> = store.Table(),  // by id, so the oldest is first
  pub activities: store.Table<Text, Activity> = store.Table(),  // by id
  pub children: store.Table<Text, Private<Registration>> = store.Table(),  // by id
  pub ties: store.Table<(Text, Text), Seat, store.InMemory, TieIndexes> = store.Table(),
  pub invitations: store.Table<(Text, Text), Invitation, store.InMemory, InvitationIndexes> =
    store.Table(),
  pub answers: store.Table<(Text, Text, Text), Private<Answer>> = store.Table(),
}

pub State is store.Tables

// The date at the club.
pub fn State.today(self, now: Moment) -> Date {
  // A zone is checked when it's saved, but a later release of the zone database may drop it.
  tzdata.load(@club.time_zone)?.to_local(now).date else time.date(now)
}

pub fn State.ages_on(self, day: Date) -> Ages {
  for row in @age_changes.all().reversed() {
    if row.value().since <= day { return row.value().ages }
  }

  Ages { agree: 12, alone: 16 }
}

pub fn State.name_of(self, account_id: Str) -> Text { @accounts.get(account_id)?.name else "" }
pub fn State.email_of(self, account_id: Str) -> Text { @accounts.get(account_id)?.email else "" }

pub fn State.put_account(edit self, id: Str, name: UserName, email: Str) {
  @accounts.put(id, Account { name, email: email.lower_ascii() })
}

// The id and the seat of each account that's tied to a child, with the parents first.
pub fn State.family_of(self, child_id: Str) -> List<(Text, Seat)> {
  family = @ties.all().under(child_id).map(row => (row.key().1, row.value()))
  family.sorted_by(((id, seat)) => (Int(seat), @name_of(id)))
}

pub fn State.has_own_account(self, child_id: Str) -> Bool {
  @ties.count_by(it => it.has_own_account, child_id) > 0
}

pub fn State.is_young_person(self, account_id: Str) -> Bool {
  @ties.count_by(it => it.young_person, account_id) > 0
}

pub fn State.is_answered(self, activity_id: Str) -> Bool { @answers.count_under(activity_id) > 0 }

pub fn State.seat_of(self, child_id: Str, account_id: Str) -> Seat? {
  @ties.get((child_id, account_id))
}

pub fn State.put_child(edit self, id: Str, details: Details, membership: Membership) {
  @children.put(id, Private(id, Registration { details, membership }))
}

pub const database = saved_state.Database<State>.new()

// Users sign in with an email address that they've shown is theirs. Their session is in a cookie.
pub const store_options: saved_state.Options = saved_state.Options {
  members: members.Options {
    token_transport: :cookie,
    names: :confirmed_emails,
    // So that an admin who leaves can be removed by another. Any admin can then demote or disable
    // the rest, so say that in your README.
    top_role: Role.admin.rank(),
  },
}

pub State is saved_state.Stored {
  keeps_members = true
  keeps_jobs = true
  staff_role = Role.leader.rank()  // The lowest rank for an export that takes `Staff`.

  // This runs after every change, whichever mutation, job or sign-up made it. If a rule is broken,
  // nothing is saved. A rule that's followed by `proved require` is also proved of every mutation.
  fn rules(before: State, after: State, edit tx: saved_state.Tx) {
    State { accounts, club, age_changes, activities, children, ties, invitations, answers } = after
    is_leader = tx.role >= Role.leader.rank()

    only_own_name =
      accounts.all_changes(before.accounts, (member_id, _, _) => member_id == tx.user_id)
    tx.guard_rule("only a leader can set someone else's name", only_own_name or is_leader)

    is_club_unchanged = club == before.club
      and age_changes.all_changes(before.age_changes, (_, _, _) => false)
      and activities.all_changes(before.activities, (_, _, _) => false)
    kept_leaders = tx.keeps_rule("only a leader runs the club", is_leader or is_club_unchanged)
    proved require kept_leaders

    only_leaders_admit = children.all_changes(before.children, (_, _, new_row) => {
      row = new_row else return true
      is_leader or row.read(private_rows.read_as(row.owner))?.membership is some(:pending)
    })

    kept_admissions = tx.keeps_rule("only a leader confirms a registration", only_leaders_admit)
    proved require kept_admissions

    details_are_safe = children.all_changes(before.children, (id, old_row, new_row) => {
      row = old_row else return true
      was = row.read(private_rows.read_as(row.owner)) else return true
      was.membership is :pending
        or (is_leader and not before.ties.has((id, tx.user_id)))
        or (new_row is some(kept)
          and kept.read(private_rows.read_as(kept.owner)) is some(now)
          and now.details == was.details
          and now.membership is not :pending)
    })

    kept_details = tx.keeps_rule(
      "only a leader from outside the family corrects a confirmed child",
      details_are_safe,
    )
    proved require kept_details

    ties_are_safe = ties.all_changes(before.ties, (key, old_seat, new_seat) => {
      (child_id, account_id) = key
      if new_seat is none {
        not children.has(child_id) or (is_leader and not before.ties.has((child_id, tx.user_id)))
      } else {
        old_seat is none and account_id == tx.user_id
      }
    })

    kept_ties = tx.keeps_rule(
      "people join a family themselves, and only a leader from outside it unlinks them",
      ties_are_safe,
    )
    proved require kept_ties

    only_when_invited = ties.all_changes(before.ties, (key, _, new_seat) => {
      (child_id, account_id) = key
      new_seat is none
        or not before.children.has(child_id)
        or before.invitations.get((child_id, before.email_of(account_id)))?.seat == new_seat
    })

    only_parents_invite = invitations.all_changes(before.invitations, (key, _, invitation) => {
      invitation is none or is_leader or before.ties.get((key.0, tx.user_id)) is some(:parent)
    })

    kept_invitations = tx.keeps_rule(
      "joining a child's family takes an invitation from a parent or a leader",
      only_when_invited and only_parents_invite,
    )
    proved require kept_invitations

    only_own_answers = answers.all_changes(before.answers, (key, _, new_row) => {
      row = new_row else return true
      row.owner == key.1
        and row.read(private_rows.read_as(row.owner)) is some(answer)
        and answer.account_id == tx.user_id
        and before.ties.get((row.owner, tx.user_id)) == answer.seat
    })

    kept_own_answers =
      tx.keeps_rule("everyone answers for themselves, in their own seat", only_own_answers)
    proved require kept_own_answers

    answers_stay = answers.all_old_rows(before.answers, _ => false)
    kept_answers = tx.keeps_rule("an answer is never rewritten or erased", answers_stay)
    proved require kept_answers

    terms_stay = activities.all_changes(before.activities, (id, old_row, new_row) => {
      old_row is none or old_row?.terms == new_row?.terms or before.answers.count_under(id) == 0
    })

    kept_terms = tx.keeps_rule("an activity's terms are fixed once it has an answer", terms_stay)
    proved require kept_terms
  }
}
