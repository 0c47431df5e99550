// The club's activities.
import server/backend { Staff, Tx }
import ../share/terms { Terms }
import ./state { Activity, State }

pub data Listing { key id: Text, terms: Terms }

export query list(_: Staff, db: State) -> List<Listing> {
  db.activities.all().map(row => Listing { id: row.key(), terms: row.value().terms })
}

export mutation add(_: Staff, edit db: State, edit tx: Tx, terms: Terms) -> Text {
  id = tx.new_id()
  db.activities.insert(id, Activity { terms })
  id
}
