// The frame around every screen that needs an account.
import avatar { Avatar }
import icons { Icon }
import router
import widgets/dialog
import widgets/toasts
import ../../src/account
import ./layout { Layout }

pub view Shell(children: view()) in Layout {
  live me = await Server.account.me()

  // An answer that someone else gives shows up without a reload.
  task live { await Server.follow_changes() }

  <div class="shell side">
    <header>
      <a class="brand" href="/"><Icon name={icons.sprout}/>{@me.club_name}</a>
      <nav>
        <NavLink section=""><Icon name={icons.house}/>"Home"</NavLink>
        <NavLink section="calendar"><Icon name={icons.calendar_check}/>"Calendar"</NavLink>
        <NavLink section="activities"><Icon name={icons.tent}/>"Activities"</NavLink>
        <NavLink section="birthdays"><Icon name={icons.cake}/>"Birthdays"</NavLink>
        <NavLink section="children">
          <Icon name={icons.users}/>if @me.is_leader { "Children" } else { "Family" }
        </NavLink>
        if @me.is_leader {
          <NavLink section="club"><Icon name={icons.settings}/>"Club"</NavLink>
        }
      </nav>
      <div class="row whoami">
        <a href="/account" aria-label="Your account">
          <Avatar name={@me.name}/>
          <span class="wide-only">{@me.name}</span>
        </a>
        <button
          class="ghost icon end"
          aria-label="Sign out"
          title="Sign out"
          on.click={Server.sign_out("/")}
        >
          <Icon name={icons.log_out}/>
        </button>
      </div>
    </header>
    <main class="flow">children()</main>
  </div>
  <dialog.ConfirmDialog/>
  <toasts.ToastList/>
}

view NavLink(section: Str, children: view()) {
  is_current = (router.segments().first() else "") == section

  <a
    href={if section.is_empty() { "/" } else { "/{section}" }}
    aria-current={if is_current { "page" }}
  >
    children()
  </a>
}
