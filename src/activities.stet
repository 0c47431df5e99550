// Reading the club's activities. Leaders change them through planning.stet.
import server/backend { Now, User }
import ../share/listing { Listing }
import ./access
import ./state { State }

export query list(user: User, db: State, now: Now) -> List<Listing> {
  access.activities(db, access.viewer(db, user, now))
}

export query one(user: User, db: State, now: Now, id: Text) -> Listing {
  access.activity(db, access.viewer(db, user, now), id)
}
