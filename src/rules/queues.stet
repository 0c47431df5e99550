// The rules about a session's queue.
part of state

fn keep_queue_rules(before: State, after: State, edit tx: Tx) {
  kept_past_queues =
    tx.keeps_rule("a past day keeps its places and its queue", past_queues_stay(before, after, tx))
  proved require kept_past_queues

  tx.guard_rule(
    "nobody who stays in a queue loses their place or is passed",
    nobody_is_set_back(before, after),
  )
}

// An activity's queues only go when it's deleted, which it can't be once anyone has answered.
fn past_queues_stay(before: State, after: State, tx: Tx) -> Bool {
  after.queues.all_changes(before.queues, (key, _, _) => {
    (activity_id, day) = key
    day >= after.today(tx.now) or not after.activities.has(activity_id)
  })
}

fn nobody_is_set_back(before: State, after: State) -> Bool {
  after.queues.all_changes(before.queues, (_, old_row, new_row) => {
    now = new_row else return true

    // Until a session has a limit, everyone with complete consent has a place.
    was = old_row else return now.children.size <= now.places
    queued = Set.of(now.children)
    now.children.starts_with(was.children.filter(id => queued.has(id)))
      and was.holders().count(id => queued.has(id)) <= now.places
  })
}
