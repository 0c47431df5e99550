// These tests break each rule in `State.rules` on purpose. The mutations never do, so nothing else
// would notice if a rule were weakened or removed.
import ./helpers/samples { climbing, day, maya }

// Every change is made at this moment.
fn now() -> Moment { day("2027-03-01").start_of_day() + 9h }

// Maya is in the club, and her parents are Ann and Bo. Cy has been invited as a third. Bo has said
// no to climbing.
fn sample_state() -> State {
  var db = State {}
  db.age_changes.insert("1", ages_since("2027-02-01"))
  db.activities.insert("climbing", Activity { terms: climbing() })
  db.put_child("maya", maya(), :member(day("2027-02-01")))
  for parent in ["ann", "bo"] { db.ties.insert(("maya", parent), :parent) }
  db.put_account("cy", "Cy", "cy@example.com")
  db.invitations.insert(("maya", "cy@example.com"), invitation())
  db.answers.insert(("climbing", "maya", "1"), answer_from("bo", :parent, :no))
  db
}

fn ages_since(date: Str) -> AgeChange {
  AgeChange { since: day(date), ages: Ages { agree: 5, alone: 6 } }
}

fn answer_from(account_id: Str, seat: Seat, choice: Choice) -> Private<Answer> {
  Private("maya", Answer { account_id, seat, choice, at: now(), day: day("2027-03-01") })
}

fn invitation() -> Invitation {
  Invitation { child_name: "Maya", seat: :parent, sender_id: "ann", expires: now() + 1h }
}

// Returns whether the rules let this user make this edit to the sample.
fn is_allowed(user_id: Str, role: Role, make_edit: fn(edit State)) -> Bool {
  is_allowed_from(sample_state(), user_id, role, make_edit)
}

// Each child's record is kept first, as a mutation that amends it would.
fn is_allowed_from(before: State, user_id: Str, role: Role, make_edit: fn(edit State)) -> Bool {
  var after = copy before, tx = saved_state.fake_tx(user_id, now(), role.rank())
  for id in before.children.all().keys() { after.record_amendment(edit tx, id) }
  make_edit(edit after)
  saved_state.run_rules(before, after, edit tx)
  tx.broken_rule is none
}

test "only a leader can set someone else's name" {
  expect is_allowed("ann", :member, db => db.put_account("ann", "Ann", "ann@example.com"))
  expect not is_allowed("bo", :member, db => db.put_account("ann", "Ann", "ann@example.com"))
  expect is_allowed("bo", :leader, db => db.put_account("ann", "Ann", "ann@example.com"))
}

test "only a leader runs the club" {
  role: Role = each(:member, :leader)
  is_leader = role is :leader
  change = ages_since("2027-03-01")
  expect is_allowed("lee", role, db => db.age_changes.put("2", change)) == is_leader
  expect is_allowed("lee", role, db => { db.club.name = "Otters" }) == is_leader
  expect is_allowed("lee", role, db => db.activities.put("new", Activity { terms: climbing() }))
    == is_leader
}

test "once there's an activity, no change moves the club's date" {
  (has_activity, zone) = (each(true, false), each("Pacific/Honolulu", "Asia/Tokyo"))
  before = if has_activity { sample_state() } else { State {} }
  expect is_allowed_from(before, "lee", :admin, db => { db.club.time_zone = zone })
    == (not has_activity or zone == "Asia/Tokyo")
}

test "the ages change from today, and their history is never rewritten" {
  date = each("2027-02-28", "2027-03-01", "2027-03-02")
  expect is_allowed("lee", :admin, db => db.age_changes.put("2", ages_since(date)))
    == (date == "2027-03-01")
  expect not is_allowed("lee", :admin, db => db.age_changes.put("1", ages_since(date)))
  expect not is_allowed("lee", :admin, db => db.age_changes.remove("1"))
}

fn may_set_membership(child_id: Str, membership: Membership) -> Bool {
  is_allowed("lee", :admin, db => db.put_child(child_id, maya(), membership))
}

test "a child joins or leaves from today, and is never erased once confirmed" {
  date = day(each("2027-02-28", "2027-03-01", "2027-03-02"))
  is_today = date == day("2027-03-01")
  expect may_set_membership("new", :member(date)) == is_today
  expect may_set_membership("maya", :left(day("2027-02-01"), date)) == is_today
  expect not may_set_membership("maya", each(:pending, :member(date), :left(date, date)))
  expect not is_allowed("lee", :admin, db => db.children.remove("maya"))
}

test "only a leader confirms a registration" {
  member = Membership.member(day("2027-03-01"))
  expect is_allowed("cy", :member, db => db.put_child("new", maya(), :pending))
  expect not is_allowed("cy", :member, db => db.put_child("new", maya(), member))
  expect is_allowed("lee", :leader, db => db.put_child("new", maya(), member))
}

test "only its family or a leader changes or removes a pending registration" {
  var before = sample_state()
  before.put_child("pip", maya(), :pending)
  before.ties.put(("pip", "ann"), :parent)
  (user, role, renamed) =
    (each("ann", "bo", ""), each(Role.member, Role.leader), Details { ..maya(), name: "Pip" })
  may = user == "ann" or role is :leader
  expect is_allowed_from(before, user, role, db => db.put_child("pip", renamed, :pending)) == may
  expect is_allowed_from(before, user, role, db => db.children.remove("pip")) == may
}

test "only a leader from outside the family changes a confirmed child's record" {
  (younger, member) =
    (Details { ..maya(), born: day("2019-01-01") }, Membership.member(day("2027-02-01")))
  expect is_allowed("lee", :leader, db => db.put_child("maya", younger, member))
  expect not is_allowed("ann", :leader, db => db.put_child("maya", younger, member))
  expect not is_allowed("ann", :member, db => db.put_child("maya", maya(), :pending))
  expect not is_allowed("ann", :member, db => db.children.remove("maya"))

  (leader, left) = (each("lee", "ann"), Membership.left(day("2027-02-01"), day("2027-03-01")))
  expect is_allowed(leader, :admin, db => db.put_child("maya", maya(), left)) == (leader == "lee")
  var gone = sample_state()
  gone.put_child("maya", maya(), left)
  expect is_allowed_from(gone, leader, :admin, db => db.put_child("maya", maya(), member))
    == (leader == "lee")
}

test "people join a family themselves, and only a leader from outside it unlinks them" {
  expect not is_allowed("ann", :leader, db => db.ties.put(("maya", "cy"), :parent))
  expect not is_allowed("ann", :member, db => db.ties.put(("maya", "ann"), :young_person))
  expect not is_allowed("ann", each(:member, :leader), db => db.ties.remove(("maya", "bo")))
  expect not is_allowed("cy", :member, db => db.ties.remove(("maya", "bo")))
  expect is_allowed("lee", :leader, db => db.ties.remove(("maya", "bo")))
}

test "joining a child's family takes an open invitation from a parent or an outside leader" {
  expect is_allowed("cy", :member, db => db.ties.put(("maya", "cy"), :parent))
  expect not is_allowed("cy", :member, db => db.ties.put(("maya", "cy"), :young_person))
  expect not is_allowed("mal", each(:member, :leader), db => db.ties.put(("maya", "mal"), :parent))
  expect is_allowed(
    "ann",
    :member,
    db => db.invitations.put(("maya", "mal@example.com"), invitation()),
  )
  expect not is_allowed(
    "mal",
    :member,
    db => db.invitations.put(("maya", "mal@example.com"), invitation()),
  )
}

test "an invitation that has ended or expired lets nobody in, and nobody else reopens it" {
  var before = sample_state()
  key: (Text, Text) = ("maya", "cy@example.com")
  before.invitations.put(
    key,
    each(
      Invitation { ..invitation(), has_ended: true },
      Invitation { ..invitation(), expires: now() },
    ),
  )
  expect not is_allowed_from(before, "cy", :member, db => db.ties.put(("maya", "cy"), :parent))
  expect not is_allowed_from(
    before,
    each("bo", "lee"),
    :admin,
    db => db.invitations.put(key, invitation()),
  )
}

test "a child has at most five open invitations" {
  count = each(4, 5)
  expect (count == 4) == is_allowed("ann", :member, db => {
    for number in 0..count {
      db.invitations.put(("maya", "{number}@example.com"), invitation())
    }
  })
}

test "a young person invites nobody, and an invitation names its real sender" {
  var before = sample_state()
  before.ties.put(("maya", "own"), :young_person)
  (user, sender_id) = (each("ann", "own", "lee"), each("ann", "own", "lee"))
  (role, row) = (each(Role.member, Role.admin), Invitation { ..invitation(), sender_id })
  expect is_allowed_from(
    before,
    user,
    role,
    db => db.invitations.put(("maya", "di@example.com"), row),
  ) == (sender_id == user and (user == "ann" or (user == "lee" and role is :admin)))
}

test "only a parent's account can be tied to a second child" {
  (first, second) = (each(Seat.all), each(Seat.all))
  var before = sample_state()
  before.ties.put(("theo", "cy"), first)
  before.invitations.put(("maya", "cy@example.com"), Invitation { ..invitation(), seat: second })
  expect is_allowed_from(before, "cy", :admin, db => db.ties.put(("maya", "cy"), second))
    == (first is :parent and second is :parent)
}

test "a child can't have a second account" {
  var before = sample_state()
  before.invitations.put(("maya", "cy@example.com"), Invitation {
    ..invitation(),
    seat: :young_person,
  })

  has_account = each(true, false)
  if has_account { before.ties.put(("maya", "own"), :young_person) }
  expect is_allowed_from(before, "cy", :admin, db => db.ties.put(("maya", "cy"), :young_person))
    != has_account
}

test "a child's details are filed under that child" {
  owner = each("new", "maya")
  row = Private(owner, Registration { details: maya(), membership: :pending })
  expect is_allowed("cy", :admin, db => db.children.put("new", row)) == (owner == "new")
}

test "nobody in a family cancels an invitation that someone else sent" {
  key: (Text, Text) = ("maya", "cy@example.com")
  expect is_allowed(each("ann", "cy"), :member, db => db.invitations.remove(key))
  expect is_allowed("lee", :leader, db => db.invitations.remove(key))
  expect not is_allowed("bo", each(:member, :admin), db => db.invitations.remove(key))
  expired = Invitation { ..invitation(), expires: Moment.epoch() }
  expect not is_allowed("bo", :member, db => db.invitations.put(key, expired))
}

fn newest_amendment(db: State) -> (Text, Text) {
  copy (db.amendments.all().keys().last() else never)
}

test "a confirmed child's record isn't changed without an amendment" {
  (change, is_recorded) = (each("correct", "leave", "unlink", "link"), each(true, false))
  (since, today) = (day("2027-02-01"), day("2027-03-01"))
  expect is_recorded == is_allowed("cy", :leader, db => {
    if not is_recorded { db.amendments.remove(newest_amendment(db)) }
    match change {
      "correct" => db.put_child("maya", Details { ..maya(), born: since }, :member(since))
      "leave" => db.put_child("maya", maya(), :left(since, today))
      "unlink" => db.ties.remove(("maya", "bo"))
      else => db.ties.put(("maya", "cy"), :parent)
    }
  })
}

test "an amendment has today's date, and the record as it was" {
  fault = each("date", "registration", "too few", "too many")
  expect not is_allowed("lee", :admin, db => {
    _ = db.amendments.update(newest_amendment(db), it => match fault {
      "date" => it.day = day("2027-02-28")
      "registration" => it.former_registration =
        Private("maya", Registration { details: maya(), membership: :pending })
      "too few" => it.former_family.truncate(1)
      else => it.former_family.push(("cy", :parent))
    })
  })
}

test "an amendment is never rewritten or erased, and a new one is the latest" {
  var before = sample_state(), tx = saved_state.fake_tx("lee", now() - 1h, Role.leader.rank())
  before.record_amendment(edit tx, "maya")
  key = newest_amendment(before)
  saved = before.amendments.get(key) else never
  reordered = Amendment { ..saved, former_family: saved.former_family.reversed() }
  expect not is_allowed_from(before, "lee", :admin, db => db.amendments.remove(key))
  expect not is_allowed_from(before, "lee", :admin, db => db.amendments.put(key, reordered))
  id = each("0", "z")
  expect is_allowed_from(before, "lee", :admin, db => db.amendments.put(("maya", id), saved))
    == (id == "z")
}

fn may_answer(user_id: Str, role: Role, account_id: Str, seat: Seat) -> Bool {
  is_allowed(
    user_id,
    role,
    db => db.answers.put(("climbing", "maya", "2"), answer_from(account_id, seat, :yes)),
  )
}

test "everyone answers for themselves, in their own seat" {
  role: Role = each(:member, :admin)
  expect may_answer("ann", role, "ann", :parent)
  expect not may_answer("ann", role, "bo", :parent)
  expect not may_answer("ann", role, "ann", :young_person)
  expect not may_answer("mal", role, "mal", :parent)
}

test "an answer has the day and time when it was given, by the club's clock" {
  var before = sample_state()
  before.club.time_zone = "Pacific/Honolulu"
  (at, date) =
    (each(now() - 1ms, now(), now() + 1ms), each("2027-02-27", "2027-02-28", "2027-03-01"))
  row = Private("maya", Answer {
    account_id: "ann",
    seat: :parent,
    choice: :yes,
    at,
    day: day(date),
  })

  expect is_allowed_from(
    before,
    "ann",
    :admin,
    db => db.answers.put(("climbing", "maya", "2"), row),
  ) == (at == now() and date == "2027-02-28")
}

test "a new answer or change of ages is the latest" {
  id = each("0", "2")
  (answer, change) = (answer_from("bo", :parent, :yes), ages_since("2027-03-01"))
  expect is_allowed("bo", :member, db => db.answers.put(("climbing", "maya", id), answer))
    == (id == "2")
  expect is_allowed("lee", :leader, db => db.age_changes.put(id, change)) == (id == "2")
}

test "an answer is never rewritten or erased" {
  expect not is_allowed("bo", :admin, db => db.answers.remove(("climbing", "maya", "1")))
  expect not is_allowed(
    "bo",
    :admin,
    db => db.answers.put(("climbing", "maya", "1"), answer_from("bo", :parent, :yes)),
  )
}

test "an activity's terms are fixed once it has an answer" {
  moved = Activity { terms: Terms { ..climbing(), place: "A cliff" } }
  expect not is_allowed("lee", :admin, db => db.activities.put("climbing", moved))
  expect not is_allowed("lee", :admin, db => db.activities.remove("climbing"))
  with_notice = Activity { terms: climbing(), notice: "Bring socks." }
  expect is_allowed("lee", :leader, db => db.activities.put("climbing", with_notice))
}

fn skip_by(account_id: Str) -> SkipEntry {
  SkipEntry { account_id, seat: :parent, move: :skip, at: now(), title: "Climbing" }
}

// Bo has skipped Maya's session on this date. Returns whether the rules let this user replace its
// log, with the skips of these parents standing, or remove it.
fn may_log(
  user_id: Str,
  date: Str,
  entries: List<SkipEntry>?,
  parents: Str = "bo",
  owner: Str = "maya",
) -> Bool {
  skippers = parents.words().list().map(id => (Text(id), Seat.parent))
  var before = sample_state()
  key: (Text, Text, Date) = ("maya", "climbing", day(date))
  before.skips.put(key, Private("maya", SkipLog { entries: [skip_by("bo")] }))
  is_allowed_from(before, user_id, :admin, db => {
    if entries is some(wanted) {
      db.skips.put(key, Private(owner, SkipLog { entries: wanted, skippers }))
    } else {
      db.skips.remove(key)
    }
  })
}

test "everyone skips or undoes in their own name, and the earlier ones are kept" {
  (date, first, undo) = ("2027-03-03", skip_by("bo"), SkipEntry { ..skip_by("ann"), move: :undo })
  expect may_log("ann", date, [first, undo])
  expect not may_log("bo", date, [first, undo])
  expect not may_log("mal", date, [first, skip_by("mal")], parents: "bo mal")
  expect not may_log("ann", date, [first, SkipEntry { ..undo, seat: :young_person }])
  expect not may_log("ann", date, [first, SkipEntry { ..undo, at: now() - 1ms }])
  expect not may_log("ann", date, [first, undo], owner: "theo")
  expect not may_log("ann", date, [undo])
  expect not may_log("ann", date, [skip_by("ann"), undo])
  expect not may_log("ann", date, [first, skip_by("bo"), undo])
  expect not may_log("bo", date, none)
}

test "nobody undoes another person's skip, or makes one stand" {
  (move, standing) = each((Move.skip, "ann"), (Move.undo, ""))
  (entries, others) =
    ([skip_by("bo"), SkipEntry { ..skip_by("ann"), move }], each("", "bo", "cy", "bo cy"))
  expect may_log("ann", "2027-03-03", entries, parents: "{others} {standing}") == (others == "bo")
  expect may_log(
    "bo",
    "2027-03-03",
    [skip_by("bo"), SkipEntry { ..skip_by("bo"), move: :undo }],
    parents: "",
  )
}

test "an earlier release's log can be given its skippers, and nothing else" {
  var before = sample_state()
  key: (Text, Text, Date) = ("maya", "climbing", day("2027-03-03"))
  (entries, own) = ([skip_by("bo")], SkipLog {}.plus(skip_by("bo")))
  before.skips.put(key, Private("maya", SkipLog { entries }))
  log = each(own, SkipLog { entries, skippers: [] }, SkipLog { entries: entries[..] + entries })
  expect is_allowed_from(before, "bo", :admin, db => db.skips.put(key, Private("maya", log)))
    == (log == own)
}

test "a past session's skips never change" {
  date = each("2027-02-28", "2027-03-01")
  expect may_log("ann", date, [skip_by("bo"), skip_by("ann")], parents: "bo ann")
    == (date == "2027-03-01")
}

fn queue_of(places: Int, names: Str) -> Queue {
  Queue { places, children: names.words().list().map(name => Text(name)) }
}

// Returns whether the rules let one session's queue go from `was` to `wanted`.
fn may_requeue(date: Str, was: Queue?, wanted: Queue?) -> Bool {
  var before = sample_state()
  for id in ["ivy", "jon", "theo", "abe"] {
    before.put_child(id, maya(), :member(day("2027-02-01")))
  }

  key: (Text, Date) = ("climbing", day(date))
  if was is some(queue) { before.queues.put(key, queue) }
  is_allowed_from(before, "lee", :admin, db => {
    if wanted is some(queue) { db.queues.put(key, queue) } else { db.queues.remove(key) }
  })
}

test "a past day keeps its places and its queue" {
  date = each("2027-02-28", "2027-03-01")
  wanted = each(none, some(queue_of(2, "ivy jon")), some(queue_of(1, "jon")))
  expect may_requeue(date, queue_of(1, "ivy jon"), wanted) == (date == "2027-03-01")
}

test "nobody who stays in a queue loses their place or is passed" {
  (date, was) = ("2027-03-03", queue_of(2, "ivy jon maya theo"))
  expect may_requeue(date, was, queue_of(2, "jon theo abe"))
  expect may_requeue(date, was, queue_of(1, "jon maya theo"))
  expect not may_requeue(date, was, queue_of(1, "ivy jon maya theo"))
  expect not may_requeue(date, was, queue_of(2, "ivy jon theo maya"))
  expect not may_requeue(date, was, queue_of(2, "ivy jon abe maya"))
  expect may_requeue(date, none, queue_of(2, "ivy jon"))
  expect not may_requeue(date, none, queue_of(1, "ivy jon"))
}
