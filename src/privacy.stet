// Proves that a duel's screen gives nothing away about why someone else asked for a review, or
// protested. It's the only query that can read a reason, as main.stet claims. Nothing calls this
// code.
import server/backend { User }
import server/private_rows { Private }
import ../share/bracket { DuelNumber }
import ./duels
import ./roles { Role }
import ./state { Objection, State }

type Reply<T, E> = sent(T) | refused(E)

fn reply_to<T, E>(ask: fn() -> T fails E) -> Reply<T, E> {
  :sent(ask() catch refusal { return :refused(refusal) })
}

// Had the driver written anything else, the reply or the refusal would be just the same, for all
// but its writer and the supervisors who aren't driving in that duel.
pub fn reason_changes_no_reply(
  edit db: State,
  user: User,
  rodeo_id: Text,
  number: DuelNumber,
  key: (Text, Int, Int),
  other_words: Objection,
) -> ProofOnly<Bool> fails nothing {
  claim result

  stored = db.objections.get(key) else return proof_only(true)
  is_driving =
    db.duels.get((key.0, key.1)) is some(duel) and (user.id == duel.upper or user.id == duel.lower)
  if user.id == stored.owner or (user.role >= Role.supervisor.rank() and not is_driving) {
    return proof_only(true)
  }

  before = reply_to(() => duels.get(user, db, rodeo_id, number))
  db.objections.put(key, Private(stored.owner, other_words))
  after = reply_to(() => duels.get(user, db, rodeo_id, number))
  proof_only(identical(before, after))
}
