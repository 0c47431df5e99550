// Brings what an earlier release saved under today's rules. `upgrade` does most of that, and
// the two `missed_` endings wait for someone to come back. Two kinds of older data are never
// converted, and are allowed for where they're read:
// - A past session's skips, by `SkipLog`.
// - A day that a new time zone reopened, by `State.last_change_by`.
import time { Date }
import server/members { Members }
import server/private_rows { Private }
import server/rules
import ../share/consent { Seat }
import ./access
import ./family
import ./people
import ./state { database, Ending, Invitation, SkipLog, State }

// This runs at every start, since nothing records that it has been done. Each step looks for older
// rows first, and saves nothing if there are none.
pub fn upgrade() {
  // This reads the amendments for what they say of the past, so it goes before any are added.
  end_earlier_invitations()
  end_yeses_of_disabled_accounts()

  // This can bring children into queues, so it goes after the yeses that shouldn't count have
  // ended.
  upgrade_skips()
}

// ## Invitations

// An invitation's ending wasn't saved, so it reopened if its sender was restored.
fn end_earlier_invitations() {
  if unrecorded_endings(database.state().value, database.members(), Clock.now()).is_empty() {
    return
  }

  database.change(rules.no_caller(), (db, tx) => {
    keys = unrecorded_endings(db, tx.members, tx.now)
    family.end_invitations(edit db.invitations, keys)
  })
}

// Only the disabling of a parent left a record. Otherwise, all that shows a revival is that there's
// no room for an invitation beside those that were sent after it.
fn unrecorded_endings(db: State, everyone: Members, now: Moment) -> List<(Text, Text)> {
  var ended = List<(Text, Text)>(), kept = Map<Text, List<Seat>>()
  open = db.invitations.all().to_list().filter(((_, it)) => it.is_open(now))
  for (key, it) in open.sorted_by(((_, it)) => it.expires).reversed() {
    edit newer = kept.get_or_insert(key.0, [])
    has_room =
      newer.size < family.max_invitations and not (it.seat is :young_person and newer.has(it.seat))
    if has_room
        and not family.has_lapsed(db, everyone, key.0, it)
        and not was_sender_disabled_since(db, key.0, it) {
      newer.push(it.seat)
    } else {
      ended.push(key)
    }
  }

  ended
}

fn was_sender_disabled_since(db: State, child_id: Str, invitation: Invitation) -> Bool {
  // An id begins with the microsecond in which it was made.
  first_later_id = ((invitation.expires - family.invitation_life).ms() * 1000).hex(14)
  db.amendments.all().under(child_id).to_list().any(((key, amendment)) => {
    key.1 > first_later_id and amendment.ending == people.disabling_of(invitation.sender_id)
  })
}

// ## Yeses
// A yes used to outlast its account's disabling or unlinking, and its child's leaving.

fn end_yeses_of_disabled_accounts() {
  for member in database.members().list().items {
    if member.disabled and not is_disabling_recorded(database.state().value, member.id) {
      database.change(
        rules.no_caller(),
        (db, tx) => people.end_yeses_of(edit db, edit tx, member.id),
      )
    }
  }
}

fn is_disabling_recorded(db: State, id: Str) -> Bool {
  db.ties.all_with_key(it => it.account, id).keys().all(((child_id, _)) => {
    db.amendments.all().under(child_id).values().any(it => it.ending == people.disabling_of(id))
  })
}

// An unlinking left no record, so whoever is linked to a child may have such yeses. Every link is
// therefore saved with the ending that an unlinking would have had. For anyone else it ends
// nothing, since they've given no yes, or theirs have already ended.
pub fn missed_unlinking(account_id: Str) -> Ending {
  Ending { cause: :account_unlinked, account_id }
}

// The same for a child who is taken back.
pub fn missed_leaving() -> Ending { Ending { cause: :child_left } }

// ## Skips

// A session's one skip used to count whoever had made it. Past sessions stay that way, and each
// coming one's skip becomes its maker's own. It's one change, so that the queues take the children
// that it brings in by age.
pub fn upgrade_skips() {
  if older_logs(database.state().value, Clock.now()).is_empty() { return }
  database.change(rules.no_caller(), (db, tx) => give_skips_to_their_makers(edit db, tx.now))
}

// The keys of those for today or later.
fn older_logs(db: State, now: Moment) -> List<(Text, Text, Date)> {
  claim every key in result { key.2 >= db.today(now) }

  viewer = access.registrar(db, now)
  db.skips.all()
    .keys()
    .filter(key => key.2 >= viewer.today and access.skip_log_at(db, viewer, key).skippers is none)
}

fn give_skips_to_their_makers(edit db: State, now: Moment) {
  claim only_adds_skippers(old db, db, (old db).today(now))

  viewer = access.registrar(db, now)
  for key in older_logs(db, now) {
    invariant only_adds_skippers(old db, db, viewer.today)

    log = access.skip_log_at(db, viewer, key)
    db.skips.put(key, Private(key.0, SkipLog { ..log, skippers: log.standing_skips() }))
  }
}

// No past session changes, and no skip is made, undone or taken out of the record.
spec fn only_adds_skippers(before: State, after: State, today: Date) -> Bool {
  identical(after, State { ..before, skips: after.skips })
    and after.skips.has_same_origin(before.skips)
    and every key: (Text, Text, Date) {
      (was, now) = (before.skips.row(key), after.skips.row(key))
      identical(now, was)
        or (key.2 >= today
          and now?.owner == key.0
          and state.has_skippers(now)
          and identical(state.skip_entries_in(now), state.skip_entries_in(was))
          and identical(state.standing_skips_in(now), state.standing_skips_in(was)))
    }
}
