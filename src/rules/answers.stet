// The rules about answers.
part of state

fn keep_answer_rules(before: State, after: State, edit tx: Tx) {
  kept_own_answers = tx.keeps_rule(
    "everyone answers for themselves, in their own seat",
    only_own_answers(before, after, tx),
  )
  proved require kept_own_answers

  kept_dates = tx.keeps_rule(
    "an answer has the day and time when it was given",
    answers_are_dated_when_given(before, after, tx),
  )
  proved require kept_dates

  // A proof doesn't know that a new id sorts after the earlier ones.
  tx.guard_rule(
    "a new answer, amendment or change of ages is the latest",
    new_rows_come_last(before, after),
  )

  kept_answers =
    tx.keeps_rule("an answer is never rewritten or erased", answers_stay(before, after))
  proved require kept_answers

  kept_terms = tx.keeps_rule(
    "an activity's terms are fixed once it has an answer",
    answered_terms_stay(before, after),
  )
  proved require kept_terms
}

fn only_own_answers(before: State, after: State, tx: Tx) -> Bool {
  after.answers.all_changes(before.answers, (key, _, new_row) => {
    (_, child_id, _) = key
    row = new_row else return true
    row.owner == child_id
      and inside(row) is some(answer)
      and answer.account_id == tx.user_id
      and before.ties.get((child_id, tx.user_id)) == answer.seat
  })
}

fn answers_are_dated_when_given(before: State, after: State, tx: Tx) -> Bool {
  after.answers.all_changes(before.answers, (_, _, new_row) => {
    row = new_row else return true
    inside(row) is some(answer) and answer.at == tx.now and answer.day == before.today(tx.now)
  })
}

// The latest answer, amendment or change of the ages is the one whose key comes last.
fn new_rows_come_last(before: State, after: State) -> Bool {
  after.answers.all_changes(before.answers, (key, _, _) => {
    before.answers.all().under((key.0, key.1)).after(key).count() == 0
  })
    and after.amendments.all_changes(before.amendments, (key, _, new_row) => {
      new_row is none or before.amendments.all().under(key.0).after(key).count() == 0
    })
    and after.age_changes.all_changes(before.age_changes, (id, _, _) => {
      before.age_changes.all().after(id).count() == 0
    })
}

fn answers_stay(before: State, after: State) -> Bool {
  after.answers.all_old_rows(before.answers, _ => false)
}

fn answered_terms_stay(before: State, after: State) -> Bool {
  after.activities.all_changes(before.activities, (id, old_row, new_row) => {
    old_row is none or old_row?.terms == new_row?.terms or before.answers.count_under(id) == 0
  })
}
