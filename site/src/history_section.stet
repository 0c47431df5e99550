// The record of a child's answers, skips and undos.
import locale
import ../../src/history { Event }

const shown_at_first = 8

pub view HistorySection(events: List<Event>) {
  var shows_all = false

  if events.is_empty() { return }
  <section class="history">
    <h2>"Record of answers"</h2>
    <ul class="list">
      for i, entry in events if @shows_all or i < shown_at_first key i {
        <li>
          <div>
            <span
              class="status"
              class.success={entry.act is :said(:yes)}
              class.danger={entry.act is :said(:no)}
            >
              {describe(entry)}
            </span>
            <small>{locale.date_time(entry.at)}</small>
          </div>
          if entry.is_unlinked { <span class="badge">"Account unlinked"</span> }
        </li>
      }
    </ul>
    if not @shows_all and events.size > shown_at_first {
      <div><button on.click={@shows_all = true}>"Show all {events.size}"</button></div>
    }
  </section>
}

fn describe(entry: Event) -> Text {
  match entry.act {
    :said(choice) => "{entry.name} said {choice.name} to {entry.title}"
    :moved(:skip, day) => "{entry.name} skipped {entry.title} on {locale.date(day)}"
    :moved(:undo, day) => "{entry.name} undid the skip of {entry.title} on {locale.date(day)}"
  }
}
