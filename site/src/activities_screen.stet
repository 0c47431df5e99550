// The list of the club's activities.
import ../../src/account
import ../../src/activities
import ./layout { Layout }

view ActivitiesScreen() at "/" in Layout {
  live is_leader = await Server.account.is_leader()

  <header>
    <h1>"Activities"</h1>
    <button on.click={Server.sign_out("/")}>"Sign out"</button>
  </header>
  if @is_leader { <Listings/> }
}

view Listings() {
  live listings = Server.activities.list()

  <ul class="list">
    for listing in @listings else [] { <li>{listing.terms.title}</li> }
  </ul>
}
