// The dialogs that register a child and correct their details.
import editing { Draft }
import icons { Icon }
import router
import widgets/dialog { Dialog }
import ../../share/child { Child, Details }
import ../../src/children
import ./layout { Field }

pub view RegisterButton(...button) {
  var is_open = false

  <button on.click={@is_open = true} ...><Icon name={icons.plus}/>"Register a child"</button>
  if @is_open { <RegisterDialog on.close={@is_open = false}/> }
}

view RegisterDialog(on.close) {
  var draft = Draft<Details>.blank()

  <Dialog aria-label="Register your child" on.close={on.close()}>
    <form
      edits={edit @draft}
      key={1}
      on.submit={
        id = await Server.children.register(form)
        form.reset()
        router.push("/children/{id}")
      }
    >
      <hgroup>
        <h2>"Register your child"</h2>
        <p>"A leader will confirm these details. After that, only a leader can change them."</p>
      </hgroup>
      <DetailsFields details={edit @draft}/>
      <footer>
        <button class="primary">"Register"</button>
        <button type="button" on.click={on.close()}>"Cancel"</button>
      </footer>
    </form>
  </Dialog>
}

pub view CorrectionDialog(saved: Child, on.close) {
  var draft = Draft.of(saved.details)

  <Dialog aria-label="Correct the details" on.close={on.close()}>
    <form
      edits={edit @draft}
      key={saved.id}
      on.submit={
        await Server.children.correct(saved.id, form)
        on.close()
      }
    >
      <hgroup>
        <h2>"Correct the details"</h2>
        <p>
          "The birth date decides whose answers count from today. Earlier days stay as they were."
        </p>
      </hgroup>
      <DetailsFields details={edit @draft}/>
      <footer>
        <button class="primary">"Save"</button>
        <button type="button" on.click={on.close()}>"Cancel"</button>
      </footer>
    </form>
  </Dialog>
}

view DetailsFields(edit details: Draft<Details>) {
  <Field label="Child's name" value={edit @details.name} required autocomplete="off"/>
  <Field label="Birth date" type="date" value={edit @details.born} required/>
}
