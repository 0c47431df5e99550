// The part of the home screen that's for a parent or a young person.
import avatar { Avatar }
import ../../share/ages { age_on }
import ../../share/child { Child }
import ../../src/account { Me }
import ../../src/answers { Form }
import ./child_forms { RegisterButton }
import ./consent_form { ConsentForm, needs_my_answer }
import ./stages { stage_name }

pub view ChildTiles(own: List<Child>, me: Me) {
  <div class="tiles">
    for saved in own {
      age = age_on(saved.details.born, me.today)
      <a class="card child-tile" href="/children/{saved.id}">
        <Avatar name={saved.details.name}/>
        <span>
          <b>{saved.details.name}</b>
          <small>
            match saved.membership {
              :pending => "Waiting for a leader to confirm"
              :member(_) => "Age {age} · {stage_name(me.ages.stage_at(age))}"
              :left(_, _) => "Has left the club"
            }
          </small>
        </span>
      </a>
    }
  </div>
}

// A form stays in its place once it's answered, so that a double click can't answer the next one.
pub view FormList(forms: List<Form>) {
  live to_do = forms.count(needs_my_answer)

  <section>
    <header>
      <h2>"Consent forms"</h2>
      if @to_do > 0 {
        <span class="badge primary to-do">"{@to_do.with_noun("needs", "need")} your answer"</span>
      }
    </header>
    if forms.is_empty() {
      <p class="empty">"There's nothing to answer at the moment."</p>
    }
    for form in forms key "{form.activity.id} {form.child_id}" { <ConsentForm form={form}/> }
  </section>
}

pub view FirstSteps() {
  <div class="columns">
    <div class="card stack">
      <h2>"Are you a parent?"</h2>
      <p>
        "Register your child. Once a leader has confirmed that, their forms will be here. If another parent has already registered them, ask for an invitation instead."
      </p>
      <div><RegisterButton class="primary"/></div>
    </div>
    <div class="card stack">
      <h2>"Are you a young person?"</h2>
      <p>
        "Ask your parent or a leader to invite the email address that you signed in with. Your invitation will show up here."
      </p>
    </div>
  </div>
}
