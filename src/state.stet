// What the server saves, and what it does at every change. Rows are held in memory, and each change
// is synced to a log on disk before the reply is sent.
part state/amendments, state/lookups, state/readers
part rules/amendments, rules/answers, rules/club, rules/families, rules/invariants
part rules/invitations, rules/queues, rules/skips

import time { Date }
import tzdata
import server/members
import server/private_rows { Private }
import server/saved_state { Tx }
import server/store
import ../share/ages { Ages }
import ../share/child { Details, Membership }
import ../share/consent { Cause, Choice, Seat }
import ../share/queue { Places, Queue }
import ../share/skipping { Move }
import ../share/terms { Paragraph, Terms }
import ./facts
import ./family
import ./promotions
import ./proofs/past_days
import ./proofs/skips
import ./queues
import ./roles { Role }

// A form shows the message that follows each `where`.
pub type UserName = Text
  where not it.is_blank() and it.char_count() <= 100, "Enter a name of up to 100 characters."

// The address is one that they've shown is theirs, in lower case.
pub data Account { name: UserName, email: Text }

pub type ClubName = Text
  where not it.is_blank() and it.char_count() <= 60, "Enter a name of up to 60 characters."

pub data Club { name: ClubName = "Our youth club", time_zone: Text = "UTC" }

pub Club is store.Row { removed = ["date_reached"] }

// The ages are kept as a history, so that changing them doesn't rewrite the days that have passed.
// Every change of the club's settings saves one, even with the same ages, for `last_change_by`.
pub data AgeChange { since: Date, ages: Ages }

// `places` is the limit from today on. Each session's queue has the limit that applies to it.
pub data Activity {
  terms: Terms,
  notice: Paragraph = "",
  canceled: List<Date> = [],
  places: Places? = none,
}

pub data Registration { details: Details, membership: Membership }

// A change to a child's record, with the record as it was just before, which is what earlier days
// go by. Its key is the child's id and its own, which sorts after those of earlier amendments.
pub data Amendment {
  day: Date,
  former_registration: Private<Registration>,
  former_family: List<(Text, Seat)>,
  ending: Ending?,
}

// The end of every earlier yes for one child, from this account or else from everyone.
pub data Ending { cause: Cause, account_id: Text? = none }

// A tie says that an account belongs to a child's parent, or to the child. Its key is the child's
// id and the account's.
pub data TieIndexes {
  account: store.Index<Text>,
  young_person: store.Index<Text>,
  has_own_account: store.Index<Text>,
}

pub TieIndexes is store.Indexes<(Text, Text), Seat> {
  fn add_keys(edit self, key: (Text, Text), seat: Seat) {
    (child_id, account_id) = key
    @account.add(account_id)

    // An account is at most one young person, and a child has at most one account.
    if seat is :young_person {
      @young_person.add_unique(account_id)
      @has_own_account.add_unique(child_id)
    }
  }
}

// Its key is the child's id and the address. It has a copy of the child's name, which is all that
// the invitee may know of them until they accept. It `has_ended` once its sender couldn't send it.
pub data Invitation {
  child_name: Text,
  seat: Seat,
  sender_id: Text,
  expires: Moment,
  has_ended: Bool = false,
}

pub fn Invitation.is_open(self, now: Moment) -> Bool { not @has_ended and now < @expires }

pub data InvitationIndexes { email: store.Index<Text> }

pub InvitationIndexes is store.Indexes<(Text, Text), Invitation> {
  fn add_keys(edit self, key: (Text, Text), _invitation: Invitation) { @email.add(key.1) }
}

// Its key is the activity's id, the child's and its own, which sorts after those of earlier
// answers. `day` is the club's date at the moment `at`.
pub data Answer { account_id: Text, seat: Seat, choice: Choice, at: Moment, day: Date }

// A skip, or the undoing of one. It has a copy of the activity's title, since one that nobody has
// answered can still be deleted.
pub data SkipEntry { account_id: Text, seat: Seat, move: Move, at: Moment, title: Text }

// All those for one child and one session, with the oldest first. Its key is the child's id, the
// activity's and the session's date. A log has no `skippers` if it's from a release in which a
// session had one skip, which anyone with a say could undo.
pub data SkipLog { entries: List<SkipEntry> = [], skippers: List<(Text, Seat)>? = none }

// The id and the seat of each account whose skip stands, in the order that they were made.
pub fn SkipLog.standing_skips(self) -> List<(Text, Seat)> {
  if @skippers is some(skippers) { return skippers }
  if @entries.last() is some(last) and last.move is :skip {
    [(last.account_id, last.seat)]
  } else {
    []
  }
}

// Those of them that keep the child out, which takes a say in the session. Under that earlier
// release it didn't, and the days that passed then stay as it showed them.
pub fn SkipLog.skips_that_count(self, has_a_say: fn(Text, Seat) -> Bool) -> List<(Text, Seat)> {
  @standing_skips().filter(((id, seat)) => @skippers is none or has_a_say(id, seat))
}

pub fn SkipLog.plus(self, entry: SkipEntry) -> SkipLog {
  claim identical(result.entries, @entries + [entry]) and result.skippers is not none
  claim every it: (Text, Seat) {
    result.standing_skips().has(it)
      == if it == (entry.account_id, entry.seat) {
        entry.move is :skip
      } else {
        @standing_skips().has(it)
      }
  }

  maker = (entry.account_id, entry.seat)
  var skippers = @standing_skips().filter(it => it != maker)
  if entry.move is :skip { skippers.push(maker) }
  SkipLog { entries: @entries + [entry], skippers }
}

// The owner of each private row is a child's id.
pub type State {
  pub accounts: store.Table<Text, Account> = store.Table(),  // by id
  pub club: Club = Club {},
  pub age_changes: store.Table<Text, AgeChange> = store.Table(),  // by id, so the oldest is first
  pub activities: store.Table<Text, Activity> = store.Table(),  // by id
  pub children: store.Table<Text, Private<Registration>> = store.Table(),  // by id
  pub ties: store.Table<(Text, Text), Seat, store.InMemory, TieIndexes> = store.Table(),
  pub amendments: store.Table<(Text, Text), Amendment> = store.Table(),
  pub invitations: store.Table<(Text, Text), Invitation, store.InMemory, InvitationIndexes> =
    store.Table(),
  pub answers: store.Table<(Text, Text, Text), Private<Answer>> = store.Table(),
  pub skips: store.Table<(Text, Text, Date), Private<SkipLog>> = store.Table(),
  pub reminded_on: store.Table<Text, Date> = store.Table(),  // by activity id

  // By activity id and date. A session that has no limit has no row.
  pub queues: store.Table<(Text, Date), Queue> = store.Table(),
}

pub State is store.Tables

pub const database = saved_state.Database<State>.new()

// Users sign in with an email address that they've shown is theirs. Their session is in a cookie.
pub const store_options: saved_state.Options = saved_state.Options {
  members: members.Options {
    token_transport: :cookie,
    names: :confirmed_emails,
    // So that an admin who leaves can be removed by another. Any admin can then demote or disable
    // the rest.
    top_role: Role.admin.rank(),
  },
}

pub State is saved_state.Stored {
  keeps_members = true
  keeps_jobs = true
  staff_role = Role.leader.rank()  // The lowest rank for an export that takes `Staff`.

  // This is part of every change, and comes just before the rules.
  fn add_to_change(before: State, edit after: State, edit tx: Tx) {
    after.invitations = family.settled_invitations(after, tx)
    after.queues = queues.settled(before, after, tx.now)
    promotions.announce(before, after, edit tx)
  }

  // This runs after every change, whichever mutation, job or sign-up made it. If a rule is broken,
  // nothing is saved. A rule that's followed by `proved require` is also proved of every mutation.
  // Each group is a file in rules/. A row there is none before it's added, and after it's removed.
  fn rules(before: State, after: State, edit tx: Tx) {
    keep_club_rules(before, after, edit tx)
    keep_family_rules(before, after, edit tx)
    keep_invitation_rules(before, after, edit tx)
    keep_amendment_rules(before, after, edit tx)
    keep_answer_rules(before, after, edit tx)
    keep_skip_rules(before, after, edit tx)
    keep_queue_rules(before, after, edit tx)

    // These eight are proved of every mutation, and aren't checked as it runs.
    if not tx.skips_proof {
      today = before.today(tx.now)
      proved require lifts_no_own_block_or_skip(before, after, tx)
      proved require stranded_yeses_end(before, after)
      proved require lapsed_invitations_end(after, tx)
      proved require past_days.keeps_past_sessions(today, before, after)
      proved require before.activities.size() == 0 or past_days.only_adds_from(today, before, after)
      proved require queues.keeps_turns(after.queues, before.queues)
      proved require skips.come_alone(before, after)
      new_today = after.today(tx.now)
      proved require queues.stay_settled(before, after, new_today)
    }
  }

  fn invariants(before: State, after: State, edit checks: saved_state.Checks) {
    kept_accounts = checks.keeps_rule(
      "a child has at most one account, and it's nobody else's",
      own_accounts_are_not_shared(before, after),
    )
    proved require kept_accounts

    kept_filing = checks.keeps_rule(
      "a child's details, answers and skips are filed under that child",
      rows_are_filed_under_their_child(before, after),
    )
    proved require kept_filing
  }
}
