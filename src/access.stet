// Who may see and do what. Queries and mutations get their rows from these functions, and don't
// test the user themselves. An export that only supervisors may call takes `Staff`.
import calls
import server/backend { User }
import ./rodeo { Rodeo }
import ./roles { Role }
import ./state { State }

pub fn is_supervisor(user: User) -> Bool { user.role >= Role.supervisor.rank() }

// Everyone who is signed in may see every rodeo.
pub fn rodeos(db: State) -> List<(Text, Rodeo)> { db.rodeos.all().to_list() }

pub fn rodeo(db: State, id: Str) -> Rodeo {
  db.rodeos.get(id) else fail calls.not_found("There's no such rodeo. It may have been deleted.")
}
