// The rules that `State.rules` holds every change to. Each compares the state before a change with
// the state after it. A row is none before it's added, and after it's removed.
part of state

fn is_leader(tx: Tx) -> Bool { tx.role >= Role.leader.rank() }

fn is_outside_leader(before: State, tx: Tx, child_id: Str) -> Bool {
  is_leader(tx) and not before.ties.has((child_id, tx.user_id))
}

// ## The club

fn only_own_account(before: State, after: State, tx: Tx) -> Bool {
  is_leader(tx) or after.accounts.all_changes(before.accounts, (id, _, _) => id == tx.user_id)
}

fn only_leaders_run_the_club(before: State, after: State, tx: Tx) -> Bool {
  is_leader(tx)
    or (after.club == before.club
      and after.age_changes.all_changes(before.age_changes, (_, _, _) => false)
      and after.activities.all_changes(before.activities, (_, _, _) => false))
}

fn date_stays(before: State, after: State, tx: Tx) -> Bool {
  before.activities.size() == 0 or after.today(tx.now) == before.today(tx.now)
}

fn ages_change_from_today(before: State, after: State, tx: Tx) -> Bool {
  after.age_changes.all_changes(before.age_changes, (_, old_row, new_row) => {
    old_row is none and new_row?.since == after.today(tx.now)
  })
}

// No leader's change of the ages lifts a block or a skip on a child in their own family.
spec fn lifts_no_own_block_or_skip(before: State, after: State, tx: Tx) -> Bool {
  every id: Text {
    if after.age_changes.row(id) is some(change) and not before.age_changes.has(id) {
      facts.keeps_own_blocks(before, tx.user_id, change.ages, before.today(tx.now))
        and facts.keeps_own_skips(before, tx.user_id, change.ages, before.today(tx.now))
    }
  }
}

// ## Families

fn only_leaders_admit(before: State, after: State, tx: Tx) -> Bool {
  after.children.all_changes(before.children, (_, _, new_row) => {
    row = new_row else return true
    is_leader(tx) or inside(row)?.membership is some(:pending)
  })
}

fn registrations_are_safe(before: State, after: State, tx: Tx) -> Bool {
  after.children.all_changes(before.children, (id, old_row, _) => {
    old_row is none or is_leader(tx) or before.ties.has((id, tx.user_id))
  })
}

fn confirmed_children_are_safe(before: State, after: State, tx: Tx) -> Bool {
  after.children.all_changes(before.children, (id, old_row, new_row) => {
    row = old_row else return true
    was = inside(row) else return false
    if was.membership is :pending or is_outside_leader(before, tx, id) { return true }
    kept = new_row else return false
    inside(kept) is some(now) and now == was
  })
}

// A child who is taken back keeps their first day.
fn memberships_change_from_today(before: State, after: State, tx: Tx) -> Bool {
  after.children.all_changes(before.children, (_, old_row, new_row) => {
    today = before.today(tx.now)
    match (membership_in(old_row), membership_in(new_row)) {
      (:pending, :member(since)) => since == today
      (:member(first_day), :left(since, until)) => since == first_day and until == today
      (:left(first_day, _), :member(since)) => since == first_day
      (was, now) => was == now
    }
  })
}

fn ties_are_safe(before: State, after: State, tx: Tx) -> Bool {
  after.ties.all_changes(before.ties, (key, old_seat, new_seat) => {
    (child_id, account_id) = key
    if new_seat is none {
      not after.children.has(child_id) or is_outside_leader(before, tx, child_id)
    } else {
      old_seat is none and account_id == tx.user_id
    }
  })
}

fn only_invitees_join(before: State, after: State, tx: Tx) -> Bool {
  after.ties.all_changes(before.ties, (key, _, new_seat) => {
    (child_id, account_id) = key
    if new_seat is none or not before.children.has(child_id) { return true }
    invitation = before.invitations.get((child_id, before.email_of(account_id))) else return false
    new_seat == invitation.seat and invitation.is_open(tx.now)
  })
}

// So one that has ended can only be replaced, by someone who sends a new one.
fn only_parents_and_leaders_invite(before: State, after: State, tx: Tx) -> Bool {
  after.invitations.all_changes(before.invitations, (key, old_row, new_row) => {
    invitation = new_row else return true
    if is_ending(old_row, new_row) { return true }
    is_parent = before.ties.get((key.0, tx.user_id)) is some(:parent)
    invitation.sender_id == tx.user_id and (is_parent or is_outside_leader(before, tx, key.0))
  })
}

// Until it expires, an invitation is only removed by its sender, its invitee or an outside leader.
// Others may only replace one that has stopped working. An upgrade, which has no caller, may end
// one.
fn open_invitations_are_safe(before: State, after: State, tx: Tx) -> Bool {
  after.invitations.all_changes(before.invitations, (key, old_row, new_row) => {
    (child_id, address) = key
    invitation = old_row else return true
    has_lapsed =
      invitation.has_ended or can_no_longer_invite(after, tx, child_id, invitation.sender_id)
    tx.now >= invitation.expires
      or invitation.sender_id == tx.user_id
      or address == before.email_of(tx.user_id)
      or is_outside_leader(before, tx, child_id)
      or (new_row is not none and has_lapsed)
      or (tx.user_id == "" and is_ending(old_row, new_row))
  })
}

// No change leaves an invitation open that its sender couldn't send.
spec fn lapsed_invitations_end(after: State, tx: Tx) -> Bool {
  every key: (Text, Text) {
    if after.invitations.row(key) is some(it) and it.is_open(tx.now) {
      not can_no_longer_invite(after, tx, key.0, it.sender_id)
    }
  }
}

fn few_invitations_are_open(before: State, after: State, tx: Tx) -> Bool {
  after.invitations.all_changes(before.invitations, (key, _, new_row) => {
    new_row?.is_open(tx.now) != true
      or after.invitations.all().under(key.0).values().count(it => it.is_open(tx.now)) <= 5
  })
}

// ## Amendments

fn changes_are_recorded(before: State, after: State) -> Bool {
  after.children.all_changes(before.children, (id, old_row, _) => {
    membership_in(old_row) is :pending or is_amended(before, after, id)
  })
    and after.ties.all_changes(before.ties, (key, _, _) => {
      not before.children.has(key.0)
        or not after.children.has(key.0)
        or is_amended(before, after, key.0)
    })
}

fn is_amended(before: State, after: State, child_id: Str) -> Bool {
  after.amendments.count_under(child_id) > before.amendments.count_under(child_id)
}

// An amendment only goes when a pending registration does.
fn amendments_are_true(before: State, after: State, tx: Tx) -> Bool {
  after.amendments.all_changes(before.amendments, (key, old_row, new_row) => {
    amendment = new_row else return not after.children.has(key.0)
    old_row is none
      and amendment.day == before.today(tx.now)
      and before.children.get(key.0) == amendment.former_registration
      and is_family_of(before, key.0, amendment.former_family)
  })
}

fn is_family_of(db: State, child_id: Str, family: [(Text, Seat)]) -> Bool {
  family.all(((id, seat)) => db.ties.get((child_id, id)) == seat)
    and db.family_of(child_id).all(member => family.has(member))
}

// Unlinking an account ends its yeses, and a child's leaving ends everyone's. `people.disable` has
// the same claim for a disabled account.
spec fn stranded_yeses_end(before: State, after: State) -> Bool {
  (every key: (Text, Text) {
    if before.ties.has(key) and not after.ties.has(key) and after.children.has(key.0) {
      after.has_new_amendment(before, key.0, Ending { cause: :account_unlinked, account_id: key.1 })
    }
  })
    and every id: Text {
      if facts.saved_child(before, id)?.membership is some(:member(_))
          and facts.saved_child(after, id)?.membership is not some(:member(_)) {
        after.has_new_amendment(before, id, Ending { cause: :child_left })
      }
    }
}

// ## Answers

fn only_own_answers(before: State, after: State, tx: Tx) -> Bool {
  after.answers.all_changes(before.answers, (key, _, new_row) => {
    (_, child_id, _) = key
    row = new_row else return true
    row.owner == child_id
      and inside(row) is some(answer)
      and answer.account_id == tx.user_id
      and before.ties.get((child_id, tx.user_id)) == answer.seat
  })
}

fn answers_are_dated_when_given(before: State, after: State, tx: Tx) -> Bool {
  after.answers.all_changes(before.answers, (_, _, new_row) => {
    row = new_row else return true
    inside(row) is some(answer) and answer.at == tx.now and answer.day == before.today(tx.now)
  })
}

// The latest answer, amendment or change of the ages is the one whose key comes last.
fn new_rows_come_last(before: State, after: State) -> Bool {
  after.answers.all_changes(before.answers, (key, _, _) => {
    before.answers.all().under((key.0, key.1)).after(key).count() == 0
  })
    and after.amendments.all_changes(before.amendments, (key, _, new_row) => {
      new_row is none or before.amendments.all().under(key.0).after(key).count() == 0
    })
    and after.age_changes.all_changes(before.age_changes, (id, _, _) => {
      before.age_changes.all().after(id).count() == 0
    })
}

fn answers_stay(before: State, after: State) -> Bool {
  after.answers.all_old_rows(before.answers, _ => false)
}

fn answered_terms_stay(before: State, after: State) -> Bool {
  after.activities.all_changes(before.activities, (id, old_row, new_row) => {
    old_row is none or old_row?.terms == new_row?.terms or before.answers.count_under(id) == 0
  })
}

// ## Skips

// A log only grows, by one entry that has its sender, their seat and the time. It can also be given
// the `skippers` that an earlier release didn't save, and is never saved without them.
fn only_adds_own_skips(before: State, after: State, tx: Tx) -> Bool {
  after.skips.all_changes(before.skips, (key, old_row, new_row) => {
    (earlier, entries) = (skip_entries_in(old_row), skip_entries_in(new_row))
    if not has_skippers(new_row) { return false }
    if entries == earlier {
      return standing_skips_in(new_row) == standing_skips_in(old_row)
    }

    entries.last() is some(added)
      and entries[..entries.size - 1] == earlier
      and added.account_id == tx.user_id
      and before.ties.get((key.0, tx.user_id)) == added.seat
      and added.at == tx.now
  })
}

fn others_skips_stay(before: State, after: State, tx: Tx) -> Bool {
  after.skips.all_changes(before.skips, (_, old_row, new_row) => {
    (was, now) = (standing_skips_in(old_row), standing_skips_in(new_row))
    was.all(it => it.0 == tx.user_id or now.has(it))
      and now.all(it => it.0 == tx.user_id or was.has(it))
  })
}

fn past_skips_stay(before: State, after: State, tx: Tx) -> Bool {
  after.skips.all_changes(before.skips, (key, _, _) => key.2 >= before.today(tx.now))
}

// ## Queues

// An activity's queues only go when it's deleted, which it can't be once anyone has answered.
fn past_queues_stay(before: State, after: State, tx: Tx) -> Bool {
  after.queues.all_changes(before.queues, (key, _, _) => {
    (activity_id, day) = key
    day >= after.today(tx.now) or not after.activities.has(activity_id)
  })
}

fn nobody_is_set_back(before: State, after: State) -> Bool {
  after.queues.all_changes(before.queues, (_, old_row, new_row) => {
    now = new_row else return true

    // Until a session has a limit, everyone with complete consent has a place.
    was = old_row else return now.children.size <= now.places
    queued = Set.of(now.children)
    now.children.starts_with(was.children.filter(id => queued.has(id)))
      and was.holders().count(id => queued.has(id)) <= now.places
  })
}

// ## True of all the rows
// `State.invariants` tests these after each change, and of the rows that a new release starts with.

fn rows_are_filed_under_their_child(before: State, after: State) -> Bool {
  after.children.all_changes(before.children, (id, _, row) => row is none or row?.owner == id)
    and after.answers.all_changes(
      before.answers,
      (key, _, row) => row is none or row?.owner == key.1,
    )
    and after.skips.all_changes(before.skips, (key, _, row) => row is none or row?.owner == key.0)
}

fn own_accounts_are_not_shared(before: State, after: State) -> Bool {
  after.ties.all_changes(before.ties, (key, _, seat) => {
    (child_id, account_id) = key
    match seat {
      none => true
      some(:parent) => after.ties.count_by(it => it.young_person, account_id) == 0
      some(:young_person) => after.ties.count_by(it => it.account, account_id) == 1
        and after.ties.count_by(it => it.has_own_account, child_id) == 1
    }
  })
}
