// The committee's list of possible outings, from which each ballot is made.
import server/backend { Staff, Tx }
import ../share/outing { Details }
import ./state { State }

pub data Outing { key id: Text, details: Details }

export query list(_: Staff, db: State) -> List<Outing> {
  db.outings.all().map(row => Outing { id: row.key(), details: row.value().details })
}

export mutation add(_: Staff, edit db: State, edit tx: Tx, details: Details) -> Text {
  id = tx.new_id()
  db.outings.insert(id, state.Outing { details })
  id
}
