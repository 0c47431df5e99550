// Skipping one session, and undoing that.
import calls { Seen }
import time { Date }
import server/backend { Tx }
import server/private_rows { Private }
import ../share/ages { age_on }
import ../share/consent { Seat, is_needed }
import ../share/skipping { Plan, Stake }
import ../share/standing { Standing }
import ./access
import ./children
import ./facts { Occasion }
import ./planning
import ./sheet { Sheet }
import ./state { SkipEntry, SkipLog, State }

// One for each of these sessions that this account has a say in.
pub fn plans_for(sheet: Sheet, account_id: Str, seat: Seat, sessions: [Standing]) -> List<Plan> {
  sessions.filter(it => is_needed(seat, it.stage)).map(it => plan_for(sheet, account_id, seat, it))
}

fn plan_for(sheet: Sheet, account_id: Text, seat: Seat, session: Standing) -> Plan {
  log = sheet.log_on(session.day)
  Plan {
    day: session.day,
    next_move: if log.standing_skips().has((account_id, seat)) { :undo } else { :skip },
    stake: match session.spot {
      :placed => Stake.place
      :reserve(_) => :reserve_number
      :unlimited | :outside(_) => :nothing
    },
    moves_made: log.entries.size,
  }
}

// Makes the plan's next move, in the name of whoever is signed in.
export mutation make(
  edit db: State,
  edit tx: Tx,
  activity_id: Text,
  child_id: Text,
  seen: Seen<Plan>,
) {
  spec session_key = (child_id, activity_id, seen.value.day)
  spec today = (old db).today(old tx.now)

  // The move that was shown is saved, for that child and session and no other.
  claim db.skips.differs_only_at((old db).skips, session_key)
  claim if succeeds {
    facts.saved_skips(db, session_key) is some(log)
      and log.skippers is not none
      and log.entries.last() is some(entry)
      and entry.move == seen.value.next_move
      and entry.account_id == old tx.user_id
      and (old db).ties.row((child_id, entry.account_id)) == entry.seat
      and entry.at == old tx.now
      and log.entries[..log.entries.size - 1]
        == state.skip_entries_in((old db).skips.row(session_key))
  }

  // It settles whether the sender's skip stands, and nobody else's.
  claim if succeeds {
    every it: (Text, Seat) {
      state.standing_skips_in(db.skips.row(session_key)).has(it)
        == if it.0 == old tx.user_id and (old db).ties.row((child_id, it.0)) == it.1 {
          seen.value.next_move is :skip
        } else {
          state.standing_skips_in((old db).skips.row(session_key)).has(it)
        }
    }
  }

  claim if succeeds { may_move(old db, old tx.user_id, session_key, today) }

  (viewer, day) = (access.writer(db, tx), seen.value.day)
  sheet =
    Sheet(db, viewer, access.child(db, viewer, child_id), access.activity(db, viewer, activity_id))
  seat = access.seat_to_answer_in(db, viewer, child_id)
  check_is_expected_on(db, sheet, day)
  session = sheet.standing_on(db, day)
  check_has_a_say(seat, session, sheet.child.details.name)
  plan = plan_for(sheet, tx.user_id, seat, session)
  if seen.value.next_move is :undo and plan.next_move is :skip and session.skipped_by is not none {
    fail calls.forbidden("Only the person who made a skip can undo it.")
  }

  seen.check_unchanged(plan)

  entry = SkipEntry {
    account_id: tx.user_id,
    seat,
    move: seen.value.next_move,
    at: tx.now,
    title: sheet.activity.terms.title,
  }

  earlier = sheet.log_on(day)
  log = earlier.plus(entry)
  spec (entries, standing) = (log.entries, log.standing_skips())
  prove identical(entries[..entries.size - 1], earlier.entries)
  db.skips.put((child_id, activity_id, day), Private(child_id, log))
  prove identical(state.skip_entries_in((old db).skips.row(session_key)), earlier.entries)
  prove identical(state.skip_entries_in(db.skips.row(session_key)), entries)
  prove identical(
    state.standing_skips_in((old db).skips.row(session_key)),
    earlier.standing_skips(),
  )
  prove identical(state.standing_skips_in(db.skips.row(session_key)), standing)
}

// The session is one of the child's, today or later, and this account's answer is needed for it. So
// no parent keeps out someone who decides alone, and no young child overrules a parent.
spec fn may_move(db: State, account_id: Str, key: (Text, Text, Date), today: Date) -> Bool {
  (child_id, activity_id, day) = key
  subject = facts.saved_child(db, child_id) else return false
  activity = db.activities.row(activity_id) else return false
  known = Occasion { activity_id, child: subject, day, today }.facts(db)
  day >= today
    and activity.terms.schedule.runs_on(day)
    and facts.is_on_register(db, activity.terms.age_range, subject, day, today)
    and match db.ties.row((child_id, account_id)) {
      some(:parent) => age_on(known.born, day) < known.club_ages.alone
      some(:young_person) => age_on(known.born, day) >= known.club_ages.agree
      none => false
    }
}

fn check_is_expected_on(db: State, sheet: Sheet, day: Date) {
  planning.check_is_coming(day, sheet.activity.terms.schedule.days(), sheet.today)
  children.check_is_in_club(sheet.child)
  if not sheet.is_on_register(db, day) {
    name = sheet.child.details.name
    fail calls.invalid("{name} is outside this activity's age range on that date.")
  }
}

// A skip keeps a child out much as a no does, so it takes the same say.
fn check_has_a_say(seat: Seat, session: Standing, name: Str) {
  if is_needed(seat, session.stage) { return }
  fail calls.forbidden(match seat {
    :parent =>
      "{name} is old enough to decide alone on that date, so only they can skip it or undo that."
    :young_person =>
      "You aren't old enough to be asked on that date, so only a parent can skip it or undo that."
  })
}
