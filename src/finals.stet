// Declaring a final's result official, which ends its rodeo.
import calls { Seen }
import server/backend { Tx, User }
import ../share/bracket
import ../share/heat { Heat }
import ./access
import ./refusals
import ./roles { Role }
import ./state { State }

// What a supervisor sees when they declare. Each ruling gives its run a new revision, so a final
// that was changed and changed back is different.
pub data Final { rodeo_id: Text, run_offs: Int, heat: Heat }

export mutation declare(user: User, edit db: State, edit tx: Tx, seen: Seen<Final>) {
  // What's declared is the very result that the supervisor saw.
  spec id = seen.value.rodeo_id
  claim succeeds
    == ((old db).begun_duel(id, 1) is some(was)
      and was.run_offs == seen.value.run_offs
      and was.heat == seen.value.heat
      and was.winner() is not none
      and was.open_protests.is_empty()
      and not (old db).is_official(id, 1)
      and user.role >= Role.supervisor.rank()
      and user.id != was.upper
      and user.id != was.lower)
  claim if succeeds {
    db.is_official(id, 1) and db.duels.row((id, 1))?.heat == seen.value.heat
  }

  rodeo_id = seen.value.rodeo_id
  var duel = access.final_to_declare(db, user, rodeo_id)
  seen.check_unchanged(
    Final { rodeo_id, run_offs: duel.run_offs, heat: duel.heat },
    message: "The final has changed since you saw it. Check it again.",
  )
  refusals.check(refusals.of_declaration(duel))
  duel.declare(user.id, tx.now)
  db.duels.put((rodeo_id, bracket.final), duel)
}
