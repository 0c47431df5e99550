// Skipping one of a form's sessions, and undoing that.
import calls
import icons { Icon }
import locale
import time { Date }
import widgets/dialog { Dialog }
import widgets/toasts
import ../../share/skipping { Plan, Stake }
import ../../src/answers { Form }
import ../../src/skips
import ./dates { short_date }

pub view SkipButton(form: Form) {
  live plans = form.plans.filter(it => it.next_move is :skip)
  var is_open = false

  if not @plans.is_empty() {
    <button
      class="skip-button small screen-only"
      aria-label="Skip a session of {form.activity.terms.title} for {form.child_name}"
      on.click={@is_open = true}
    >
      <Icon name={icons.calendar_off}/>"Skip a session"
    </button>
  }
  if @is_open {
    <SkipDialog form={form} plans={@plans} on.close={@is_open = false}/>
  }
}

view SkipDialog(form: Form, plans: List<Plan>, on.close) {
  var chosen: Date? = plans.first()?.day
  live plan = plans.first_where(it => it.day == @chosen)

  <Dialog aria-label="Skip a session" on.close={on.close()}>
    <div class="stack">
      <hgroup>
        <h2>"Skip a session"</h2>
        <p>
          "This says that {form.child_name} isn't coming to {form.activity.terms.title} on one date. The other dates stay as they are."
        </p>
      </hgroup>
      <label>
        "Session"
        <select value={@plan?.day} on.change={@chosen = value}>
          if @plan is none { <option value="">"Choose a date"</option> }
          for it in plans key it.day.day_number() {
            <option value="{it.day}">
              {locale.date(it.day, :full)}
              if form.activity.canceled.has(it.day) { " (canceled)" }
            </option>
          }
        </select>
        if form.plans.size < form.sessions.size + form.canceled_sessions.size {
          <small>"You can only skip the dates on which your answer counts."</small>
        }
      </label>
      if @plan is some(plan) {
        <SkipDecision form={form} plan={plan} key={plan.day.day_number()} on.close={on.close()}/>
      } else {
        // They've just skipped the chosen date on another screen, or it has passed.
        <div><button on.click={on.close()}>"Cancel"</button></div>
      }
    </div>
  </Dialog>
}

view SkipDecision(form: Form, plan: Plan, on.close) {
  live decision = calls.deciding_on(plan)

  if loss_of(plan.stake) is some(loss) {
    <p class="alert warning" role="alert">
      "{form.child_name} would give up their {loss} on {short_date(plan.day)}. If you undo the skip, they join the back of the queue."
    </p>
  }
  <div class="row">
    <button
      class="primary"
      on.click={
        await Server.skips.make(form.activity.id, form.child_id, @decision.seen)
        toasts.show("{locale.date(plan.day)} is skipped for {form.child_name}.")
        await on.close()
      }
    >
      "Skip {short_date(plan.day)}"
    </button>
    <button on.click={on.close()}>"Cancel"</button>
  </div>
}

table loss_of(stake: Stake) -> Str? {
  :nothing        => none
  :place          => "place"
  :reserve_number => "reserve number"
}

pub view UndoButton(form: Form, plan: Plan) {
  live decision = calls.deciding_on(plan)

  <button
    class="undo-button small screen-only"
    aria-label="Undo the skip of {form.activity.terms.title} on {locale.date(plan.day)} for {form.child_name}"
    on.click={await Server.skips.make(form.activity.id, form.child_id, @decision.seen)}
  >
    "Undo"
  </button>
}
