// The committee's list of possible outings, from which each ballot is made.
import calls { Edit, Seen }
import server/backend { Staff, Tx }
import ../share/outing { Details }
import ./state { State }

// `last_turn` is none if it has never been chosen, or was canceled each time.
pub data Outing { key id: Text, details: Details, last_turn: Moment? = none }

export query list(_: Staff, db: State) -> List<Outing> {
  last_turns = db.last_turns()
  db.outings.all()
    .to_list()
    .map(((id, saved)) => Outing { id, details: saved.details, last_turn: last_turns.get(id) })
}

export query details_of(_: Staff, db: State, id: Text) -> Details { saved_details(db, id) }

export mutation add(_: Staff, edit db: State, edit tx: Tx, details: Details) -> Text {
  id = tx.new_id()
  db.outings.insert(id, state.Outing { details })
  id
}

export mutation update(_: Staff, edit db: State, id: Text, change: Edit<Details>) -> Details {
  details = change.over(saved_details(db, id))
  db.outings.put(id, state.Outing { details })
  details
}

// Each ballot has its own copy of its outings, so this changes no vote.
export mutation remove(_: Staff, edit db: State, seen: Seen<Outing>) {
  id = seen.value.id
  seen.check_unchanged(Outing { ..seen.value, details: saved_details(db, id) })
  db.outings.remove(id)
}

fn saved_details(db: State, id: Str) -> Details {
  db.outings.get(id)?.details else fail calls.not_found("That outing is no longer on the list.")
}
