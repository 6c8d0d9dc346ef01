// How authors answer a proposed order.
import server/backend { Now, User }
import ./access
import ./paper { Paper }
import ./round { PastRound, Reason }
import ./rounds
import ./state { State }

export mutation accept(user: User, edit db: State, now: Now, id: Text, number: Int) {
  (paper, round) = access.round(db, user, id, number, :answer)
  db.papers.put(id, Paper { ..paper, round: round.accepted_by(user.id, now) })
}

export mutation ask_for_another(
  user: User,
  edit db: State,
  now: Now,
  id: Text,
  number: Int,
  reason: Reason,
) {
  (paper, round) = access.round(db, user, id, number, :answer)
  rounds.end(edit db, id, paper, PastRound { round, ended_by: user.id, ended: now, reason })
}
