// Who may see and do what. Queries and mutations get their rows from these functions, and don't
// test the user themselves.
import server/backend { User }
import ./rodeo { Rodeo }
import ./state { State }

// Everyone who is signed in may see every rodeo.
pub fn rodeos(db: State, _user: User) -> List<(Text, Rodeo)> { db.rodeos.all().to_list() }
