// The consent form for one child and one activity.
import calls
import icons { Icon }
import locale
import time { Date }
import ../../share/consent { Cause, Choice, Seat, is_needed }
import ../../share/queue { Spot }
import ../../share/standing { Standing }
import ../../src/answers { Form, Question }
import ./dates { DateLeaf, short_date }
import ./skip_buttons { SkipButton, UndoButton }
import ./stages { stage_name }
import ./status { NotComingBadge, StatusBadge }
import ./summary { summary_of }

pub fn needs_my_answer(form: Form) -> Bool {
  seat = form.seat else return false
  form.sessions.any(session => session.waits_for(seat))
}

pub view ConsentForm(form: Form) {
  live terms = form.activity.terms

  <article class="card consent-form" class.needs-me={needs_my_answer(form)}>
    <header>
      if (form.sessions.first()?.day else form.canceled_sessions.first()?.day) is some(next) {
        <DateLeaf day={next}/>
      }
      <div>
        <h3>
          <a class="quiet" href="/activities/{form.activity.id}">{@terms.title}</a>
          <span class="muted">" for {form.child_name}"</span>
        </h3>
        <p class="muted">{summary_of(form.activity)}</p>
      </div>
      if form.sessions.is_empty() { <span class="badge">"Canceled"</span> }
    </header>
    if not @terms.description.is_blank() { <p class="prose">{@terms.description}</p> }
    if not form.activity.notice.is_blank() {
      <p class="prose"><b>"Notice: "</b>{form.activity.notice}</p>
    }
    if not form.activity.canceled.is_empty() {
      <p><b>"Canceled: "</b>{form.activity.canceled.map(short_date).join(", ")}</p>
    }
    if form.enters_range is some(day) {
      <p class="range-birthday">
        <Icon name={icons.cake}/>
        "{form.child_name}'s birthday on {locale.date(day)} brings them into the age range."
      </p>
    }
    if form.leaves_range is some(day) {
      <p class="range-birthday">
        <Icon name={icons.cake}/>
        "{form.child_name}'s birthday on {locale.date(day)} takes them out of the age range."
      </p>
    }
    <PeriodList sessions={form.sessions}/>
    <SkippedList form={form}/>
    <SkipButton form={form}/>
    if form.activity.places is not none and not form.canceled_sessions.is_empty() {
      <p class="if-restored">
        <b>"If restored: "</b>
        {form.canceled_sessions.map(if_restored).join("; ")}
      </p>
    }
    if form.needs_account {
      <p>
        "{form.child_name} needs an account to answer. "
        <a href="/children/{form.child_id}">"Invite them"</a>
      </p>
    }
    match (form.seat, form.question) {
      (some(seat), some(question)) => <AnswerButtons form={form} seat={seat} question={question}/>
      (some(:parent), none) => <footer class="muted">
        "{form.child_name} decides this one alone."
      </footer>
      (some(:young_person), none) => <footer class="muted">"A parent decides this one."</footer>
      (none, _) => {}
    }
  </article>
}

// A run of sessions that need the same answers, and so have the same status. Where places are
// limited, the child has the same spot in each too.
data Period { first: Standing, last: Standing, follows_birthday: Bool }

fn periods_of(sessions: [Standing]) -> List<Period> {
  var periods = List<Period>()
  for session in sessions {
    follows_birthday = periods.last() is some(period) and period.last.stage != session.stage
    if not follows_birthday and periods.last()?.first.spot == session.spot {
      periods[periods.size - 1].last = session
    } else {
      periods.push(Period { first: session, last: session, follows_birthday })
    }
  }

  periods
}

fn if_restored(session: Standing) -> Text {
  "{short_date(session.day)}, "
    + if session.is_not_coming() { "Not coming" } else { prospect(session.spot) }
}

fn prospect(spot: Spot) -> Text {
  match spot {
    :unlimited => "No limit"
    :placed => "Has a place"
    :reserve(number) => "Reserve {number}"
    :outside(0) => "Full"
    :outside(left) => "{left.with_noun("place", "places")} left"
  }
}

// A list's later rows are folded away until they're asked for, or printed.
const shown_at_first = 5

view FoldButton(folded: Int, noun: Str, edit shows_all: Bool) {
  if folded <= 0 { return }
  <button
    class="fold link screen-only"
    aria-expanded={@shows_all}
    on.click={@shows_all = not @shows_all}
  >
    if @shows_all {
      "Show fewer {noun}s"
    } else {
      "Show {folded.with_noun("more {noun}", "more {noun}s")}"
    }
  </button>
}

// The skipped sessions are listed apart, so that they don't cut a series into many rows. Other
// families' skips still can, by changing the child's spot from one date to the next.
view PeriodList(sessions: List<Standing>) {
  live periods = periods_of(sessions.filter(it => not it.is_not_coming()))
  live skipped = sessions.filter(it => it.is_not_coming()).map(it => it.day)
  live folded = @periods[min(shown_at_first, @periods.size)..].count(it => not it.follows_birthday)
  var shows_all = false

  if @periods.is_empty() { return }
  <ol class="periods">
    for i, period in @periods key i {
      <PeriodRow
        period={period}
        skipped={@skipped}
        is_folded={not @shows_all and i >= shown_at_first and not period.follows_birthday}
      />
    }
  </ol>
  <FoldButton folded={@folded} noun="row" shows_all={edit @shows_all}/>
}

view PeriodRow(period: Period, skipped: List<Date>, is_folded: Bool) {
  Period { first, last, follows_birthday } = period
  gaps = skipped.filter(day => first.day < day and day < last.day)

  <li class.folded={is_folded}>
    <span>
      <b>
        if first.day == last.day {
          "{short_date(first.day)}"
        } else {
          "{short_date(first.day)} to {short_date(last.day)}"
        }
      </b>
      match gaps {
        [] => {}
        [day] => <small>"Except {short_date(day)}"</small>
        else => <small>"Except {gaps.size} skipped dates"</small>
      }
      <small class.birthday={follows_birthday}>
        if follows_birthday { <Icon name={icons.cake}/> }
        "Age {first.age} · {stage_name(first.stage)}"
      </small>
    </span>
    <span class="reason">{first.reason}</span>
    <span class="outcome">
      <StatusBadge status={first.status} reserve={first.spot.reserve_number()}/>
      if first.spot is :outside(_) { <span class="badge">{prospect(first.spot)}</span> }
    </span>
  </li>
}

// This has a skip that a no has overtaken too, so that it can still be undone.
view SkippedList(form: Form) {
  live skipped = (form.sessions + form.canceled_sessions)
    .filter(it => it.skipped_by is not none)
    .sorted_by(it => it.day)
  var shows_all = false

  if @skipped.is_empty() { return }
  <ol class="skipped">
    for i, session in @skipped key session.day.day_number() {
      <SkippedRow form={form} session={session} is_folded={not @shows_all and i >= shown_at_first}/>
    }
  </ol>
  <FoldButton folded={@skipped.size - shown_at_first} noun="skip" shows_all={edit @shows_all}/>
}

view SkippedRow(form: Form, session: Standing, is_folded: Bool) {
  names = session.skipped_by else return

  <li class.folded={is_folded}>
    <b>{short_date(session.day)}</b>
    <small>
      "Skipped by {names}"
      if form.activity.canceled.has(session.day) { " · Canceled" }
      if session.spot is :outside(_) { " · {prospect(session.spot)}" }
    </small>
    if session.is_not_coming() {
      <NotComingBadge/>
    } else {
      <StatusBadge status={session.status} reserve={none}/>
    }
    if form.plans.first_where(it => it.day == session.day and it.next_move is :undo) is some(plan) {
      <UndoButton form={form} plan={plan}/>
    }
  </li>
}

view AnswerButtons(form: Form, seat: Seat, question: Question) {
  live decision = calls.deciding_on(question)
  var last_pressed: Choice? = none

  // A change of mind is sent once the press before it is saved, with the form as that left it.
  action send() {
    skip if running

    var seen = @decision.seen
    while @last_pressed is some(choice) {
      await Server.answers.give(seen, choice)
      if @last_pressed == choice { return }
      times_answered = seen.value.times_answered + 1

      // allow(unchecked-edit): this is still the form that they read, and not a refreshed one.
      seen = calls.Seen.of(Question { ..seen.value, my_choice: choice, times_answered })
    }
  }

  <footer>
    <p>
      <b>
        if question.my_choice is some(choice) {
          "You said {choice.name}."
        } else {
          "What's your answer?"
        }
      </b>
      if form.ended_by is some(cause) {
        " Your earlier yes ended when {describe(cause, form.child_name)}."
      }
      if reach_of(seat, form.sessions) is some(note) { <span class="muted">" {note}"</span> }
    </p>
    // A button is faded if it has `aria-busy` at all, so an idle one mustn't have it as false.
    <div class="choices">
      for choice in Choice.all {
        <button
          class="choice-{choice.name}"
          aria-label="Say {choice.name} to {question.terms.title} for {form.child_name}"
          aria-pressed={question.my_choice == choice}
          aria-busy={if send.running and @last_pressed == choice { true }}
          on.click={
            @last_pressed = choice
            send()
          }
        >
          if choice is :yes {
            <Icon name={icons.check}/> "Yes"
          } else {
            <Icon name={icons.x}/> "No"
          }
        </button>
      }
    </div>
  </footer>
}

fn describe(cause: Cause, child_name: Str) -> Text {
  match cause {
    :account_disabled => "your account was disabled"
    :account_unlinked => "your account was unlinked"
    :child_left => "{child_name} left the club"
  }
}

// Says which sessions an answer counts for, unless that's all of them.
fn reach_of(seat: Seat, sessions: [Standing]) -> Text? {
  counted = sessions.filter(session => is_needed(seat, session.stage))
  if counted.is_empty() { return "It counts if a canceled session is restored." }
  if counted.size == sessions.size { return none }
  match seat {
    :parent => "It counts up to {short_date((try counted.last()).day)}."
    :young_person => "It counts from {short_date((try counted.first()).day)}."
  }
}
