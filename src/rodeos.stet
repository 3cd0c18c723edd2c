// Setting up rodeos, and listing them.
import server/backend { Staff, Tx, User }
import ./access
import ./rodeo { Details, Rodeo }
import ./state { State }

pub data Listed { key id: Text, details: Details }

// The latest day comes first.
export query list(user: User, db: State) -> List<Listed> {
  listed = access.rodeos(db, user).map(((id, saved)) => Listed { id, details: saved.details })
  listed.sorted_by(it => it.details.day).reversed()
}

export mutation create(_: Staff, edit db: State, edit tx: Tx, details: Details) -> Text {
  id = tx.new_id()
  db.rodeos.insert(id, Rodeo { details })
  id
}
