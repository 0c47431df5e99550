// How the store's rules read a row or a change. Claims and proof steps elsewhere use these too, to
// speak of the same things, but the code that they check never calls them.
part of state

// A rule has to see every family's rows. The claim in main.stet keeps this from any other use.
fn inside<T>(row: Private<T>) -> read T? {
  from row

  row.read(private_rows.read_as(row.owner))
}

// A child who has no row is on no register, just like one who is pending.
pub fn membership_in(row: Private<Registration>?) -> Membership {
  saved = row else return :pending
  inside(saved)?.membership else :pending
}

// ## Skips

pub fn has_skippers(row: Private<SkipLog>?) -> Bool {
  row is some(saved) and inside(saved) is some(log) and log.skippers is not none
}

pub fn skip_entries_in(row: Private<SkipLog>?) -> List<SkipEntry> {
  saved = row else return []
  inside(saved)?.entries else []
}

pub fn standing_skips_in(row: Private<SkipLog>?) -> List<(Text, Seat)> {
  saved = row else return []
  inside(saved)?.standing_skips() else []
}

// ## Invitations

pub fn is_ending(old_row: Invitation?, new_row: Invitation?) -> Bool {
  old_row is some(it) and new_row == Invitation { ..it, has_ended: true }
}

pub fn can_no_longer_invite(db: State, tx: Tx, child_id: Str, sender_id: Str) -> Bool {
  sender = tx.members.get(sender_id) else return false
  sender.disabled or match db.ties.get((child_id, sender_id)) {
    some(seat) => seat is :young_person
    none => sender.role < Role.leader.rank()
  }
}

// ## Who is making the change

fn is_leader(tx: Tx) -> Bool { tx.role >= Role.leader.rank() }

fn is_outside_leader(before: State, tx: Tx, child_id: Str) -> Bool {
  is_leader(tx) and not before.ties.has((child_id, tx.user_id))
}
