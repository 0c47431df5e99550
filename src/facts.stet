// What the saved rows say, for the claims about queries. None of this is built. It reads the tables
// row by row, so that it shares no mistake with the code that walks them.
import time { Date }
import server/private_rows { Private }
import ../share/ages { Ages, age_on }
import ../share/child { Child }
import ../share/consent { Choice, Seat, Status }
import ../share/listing { Listing }
import ../share/queue { Spot }
import ../share/standing { Facts, Standing, joint_answer }
import ../share/terms { AgeRange }
import ./access { FormerRecord, Viewer }
import ./state { Answer, Ending, SkipLog, State }

spec fn inside<T: Copy>(row: Private<T>?) -> T? {
  stored = row else return none
  if stored.read(private_rows.read_as(stored.owner)) is some(found) {
    some(copy found)
  } else {
    none
  }
}

pub spec fn may_see(db: State, viewer: Viewer, child_id: Str) -> Bool {
  viewer.is_leader or db.ties.row((child_id, viewer.id)) is not none
}

// ## Children and activities

pub spec fn saved_child(db: State, id: Str) -> Child? {
  found = inside(db.children.row(id)) else return none
  Child { id, details: found.details, membership: found.membership }
}

// Whether these are all the children that the viewer may see, and each is there once.
pub spec fn are_visible_children(children: [Child], db: State, viewer: Viewer) -> Bool {
  (every it in children { saved_child(db, it.id) == it and may_see(db, viewer, it.id) })
    and (every id: Text {
      if may_see(db, viewer, id) and saved_child(db, id) is some(it) { children.has(it) }
    })
    and children.all_distinct(it => it.id)
}

pub spec fn is_saved_activity(db: State, activity: Listing) -> Bool {
  db.activities.row(activity.id) is some(saved)
    and saved.terms == activity.terms
    and saved.canceled == activity.canceled
    and saved.places == activity.places
}

// Whether the activity has a session on this day, which isn't canceled.
pub spec fn goes_ahead(db: State, activity_id: Str, day: Date) -> Bool {
  db.activities.row(activity_id) is some(saved)
    and saved.terms.schedule.runs_on(day)
    and not saved.canceled.has(day)
}

// Whether these are saved activities, and include each that has a session today or later.
pub spec fn has_coming_activities(activities: [Listing], db: State, today: Date) -> Bool {
  (every it in activities { is_saved_activity(db, it) }) and every id: Text {
    every day: Date {
      if day >= today and goes_ahead(db, id, day) {
        any it in activities { it.id == id }
      }
    }
  }
}

pub spec fn may_see_activities(db: State, viewer: Viewer) -> Bool {
  viewer.is_leader or any id: Text {
    may_see(db, viewer, id) and saved_child(db, id)?.membership is some(:member(_))
  }
}

// ## A child's record on one day, as it's seen today

// Whether the answer or the amendment with this id came before `day` had ended. One that has a
// later date did if a change of settings shows that the date was put back afterward.
pub spec fn is_in_time(db: State, id: Text, made_on: Date, day: Date, today: Date) -> Bool {
  day >= today
    or made_on <= day
    or any change_id: Text { db.is_change_by(change_id, day) and id < change_id }
}

pub spec fn former_record(db: State, key: (Text, Text)) -> FormerRecord? {
  amendment = db.amendments.row(key) else return none
  found = inside(some(amendment.former_registration)) else return none
  subject = Child { id: key.0, details: found.details, membership: found.membership }
  FormerRecord {
    id: key.1,
    day: amendment.day,
    child: subject,
    family: amendment.former_family,
    ending: amendment.ending,
  }
}

// Whether these are all of one child's former records, in the order of their ids.
pub spec fn are_former_records(records: [FormerRecord], db: State, child_id: Str) -> Bool {
  (every it in records { former_record(db, (child_id, it.id)) == it })
    and (every id: Text {
      if db.amendments.row((child_id, id)) is not none {
        any it in records { it.id == id }
      }
    })
    and (every j in 0..records.size {
      every i in 0..j { records[i].id < records[j].id }
    })
}

// The record that the day ended with, or none if it hasn't been amended since.
pub spec fn record_on(db: State, child_id: Str, day: Date, today: Date) -> FormerRecord? {
  first = db.amendments.entries().first_where(((key, amendment)) => {
    key.0 == child_id and not is_in_time(db, key.1, amendment.day, day, today)
  })

  if first is some((key, _)) { former_record(db, key) } else { none }
}

pub spec fn child_on(db: State, subject: Child, day: Date, today: Date) -> Child {
  if record_on(db, subject.id, day, today) is some(former) { former.child } else { subject }
}

// A child is in the club from the day that they're confirmed until the day before they leave.
pub spec fn is_in_club(db: State, subject: Child, day: Date, today: Date) -> Bool {
  membership = child_on(db, subject, day, today).membership
  (membership is :member(since) and day >= since)
    or (membership is :left(first, until) and day >= first and day < until)
}

pub spec fn is_in_range(range: AgeRange, born: Date, day: Date) -> Bool {
  not (range.youngest is some(youngest) and age_on(born, day) < youngest)
    and not (range.oldest is some(oldest) and age_on(born, day) > oldest)
}

// A child is on a session's register if they're in the club and in its age range that day.
pub spec fn is_on_register(
  db: State,
  range: AgeRange,
  subject: Child,
  day: Date,
  today: Date,
) -> Bool {
  is_in_club(db, subject, day, today)
    and is_in_range(range, child_on(db, subject, day, today).details.born, day)
}

// ## Answers and skips

pub spec fn saved_answer(db: State, key: (Text, Text, Text)) -> Answer? {
  inside(db.answers.row(key))
}

// Whether these are all of the answers about one child and one activity, in the order of their ids.
pub spec fn are_saved_answers(
  answers: [(Text, Answer)],
  db: State,
  activity_id: Str,
  child_id: Str,
) -> Bool {
  (every (id, answer) in answers { saved_answer(db, (activity_id, child_id, id)) == answer })
    and (every id: Text {
      if saved_answer(db, (activity_id, child_id, id)) is some(answer) { answers.has((id, answer)) }
    })
    and (every j in 0..answers.size {
      every i in 0..j { answers[i].0 < answers[j].0 }
    })
}

pub spec fn saved_skips(db: State, key: (Text, Text, Date)) -> SkipLog? {
  inside(db.skips.row(key))
}

pub spec fn are_saved_skips(
  logs: Map<Date, SkipLog>,
  db: State,
  activity_id: Str,
  child_id: Str,
) -> Bool {
  every day: Date {
    logs.get(day) == saved_skips(db, (child_id, activity_id, day))
  }
}

// One child and one activity on one `day`, as they're seen `today`.
pub data Occasion { activity_id: Text, child: Child, day: Date, today: Date }

// The answer with this id, unless it came after the day had ended.
pub spec fn Occasion.answer(self, db: State, id: Text) -> Answer? {
  answer = saved_answer(db, (@activity_id, @child.id, id)) else return none
  if is_in_time(db, id, answer.day, @day, @today) { some(answer) } else { none }
}

// Whether this account's yeses were ended after the answer with this id, and by the end of the day.
pub spec fn Occasion.has_ended(self, db: State, account_id: Text, answer_id: Text) -> Bool {
  any id: Text {
    db.amendments.row((@child.id, id)) is some(amendment)
      and amendment.ending is some(ending)
      and (ending.account_id is none or ending.account_id == account_id)
      and answer_id < id
      and is_in_time(db, id, amendment.day, @day, @today)
  }
}

// Whether this is what the account said last, in this seat, and isn't a yes that has ended.
pub spec fn Occasion.is_last_word(
  self,
  db: State,
  account_id: Text,
  seat: Seat,
  choice: Choice,
) -> Bool {
  any id: Text {
    @answer(db, id) is some(answer)
      and answer.account_id == account_id
      and answer.seat == seat
      and answer.choice == choice
      and (choice is :no or not @has_ended(db, account_id, id))
      and every other_id: Text {
        if @answer(db, other_id) is some(other)
            and other.account_id == account_id
            and other.seat == seat {
          other_id <= id
        }
      }
  }
}

pub spec fn Occasion.has_seat(self, db: State, account_id: Text, seat: Seat) -> Bool {
  if record_on(db, @child.id, @day, @today) is some(former) {
    former.family.has((account_id, seat))
  } else {
    db.ties.row((@child.id, account_id)) == seat
  }
}

// Whether it's the last word of anyone who has that seat in the child's family on the day.
pub spec fn Occasion.has_said(self, db: State, seat: Seat, choice: Choice) -> Bool {
  any account_id: Text {
    @has_seat(db, account_id, seat) and @is_last_word(db, account_id, seat, choice)
  }
}

pub spec fn Occasion.facts(self, db: State) -> Facts {
  opaque

  Facts {
    club_ages: db.ages_in_force(@day),
    born: child_on(db, @child, @day, @today).details.born,
    day: @day,
    parents: joint_answer(@has_said(db, :parent, :no), @has_said(db, :parent, :yes)),
    own: joint_answer(@has_said(db, :young_person, :no), @has_said(db, :young_person, :yes)),
  }
}

// A session is skipped exactly when someone whose no would block it has a standing skip. Only a log
// that an earlier release saved has no `skippers`, and its day stays as that release showed it.
pub spec fn Occasion.is_skipped_under(self, db: State, club_ages: Ages) -> Bool {
  log = saved_skips(db, (@child.id, @activity_id, @day)) else return false
  any (account_id, seat) in log.standing_skips() {
    log.skippers is none
      or (@has_seat(db, account_id, seat)
        and Facts { ..@facts(db), club_ages }.would_be_blocked_by(seat))
  }
}

pub spec fn Occasion.is_skipped(self, db: State) -> Bool {
  @is_skipped_under(db, db.ages_in_force(@day))
}

// A child with complete consent and no skip has their turn in the session's queue, and any other is
// shown how many places are left.
pub spec fn Occasion.spot(self, db: State, status: Status) -> Spot {
  queue = db.queues.row((@activity_id, @day)) else return :unlimited
  if status is :allowed and not @is_skipped(db) { return queue.spot_of(@child.id) }
  :outside(if queue.children.size < queue.places { queue.places - queue.children.size } else { 0 })
}

pub spec fn Occasion.has_standing(self, db: State, shown: Standing) -> Bool {
  shown.follows_from(@facts(db))
    and shown.spot == @spot(db, shown.status)
    and (shown.skipped_by is not none) == @is_skipped(db)
}

// ## A change of the ages

// Whether a session that's blocked for this child wouldn't be under these ages.
pub spec fn Occasion.is_unblocked_by(self, db: State, club_ages: Ages) -> Bool {
  opaque

  @facts(db).status() is :blocked and Facts { ..@facts(db), club_ages }.status() is not :blocked
}

// The same for one that's skipped.
pub spec fn Occasion.is_unskipped_by(self, db: State, club_ages: Ages) -> Bool {
  opaque

  @is_skipped(db) and not @is_skipped_under(db, club_ages)
}

// Whether these ages keep every block on this account's own children, from today on.
pub spec fn keeps_own_blocks(db: State, account_id: Str, club_ages: Ages, today: Date) -> Bool {
  every it: Occasion {
    if it.is_coming_for(db, account_id, today) { not it.is_unblocked_by(db, club_ages) }
  }
}

pub spec fn keeps_own_skips(db: State, account_id: Str, club_ages: Ages, today: Date) -> Bool {
  every it: Occasion {
    if it.is_coming_for(db, account_id, today) { not it.is_unskipped_by(db, club_ages) }
  }
}

// Whether it's a session that's today or later, for a child in this account's family. It makes no
// difference whether it's canceled, or the child is in the club.
pub spec fn Occasion.is_coming_for(self, db: State, account_id: Str, today: Date) -> Bool {
  db.ties.has((@child.id, account_id))
    and saved_child(db, @child.id) == @child
    and db.activities.row(@activity_id) is some(activity)
    and activity.terms.schedule.runs_on(@day)
    and @today == today
    and @day >= today
}

// ## An ended yes

// From the day of an ending, a child only takes part on a yes that's newer, or that it didn't
// cover.
pub proof fn an_ended_yes_lets_nobody_in(
  db: State,
  occasion: Occasion,
  amendment_id: Text,
  ending: Ending,
) {
  require db.amendments.row((occasion.child.id, amendment_id)) is some(amendment)
    and amendment.ending == ending
    and amendment.day <= occasion.day
  require occasion.facts(db).status() is :allowed
  claim any id: Text {
    saved_answer(db, (occasion.activity_id, occasion.child.id, id)) is some(answer)
      and answer.choice is :yes
      and (id >= amendment_id or (ending.account_id is some(ended) and ended != answer.account_id))
  }
}
