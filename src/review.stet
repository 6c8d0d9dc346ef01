// How authors answer a proposed order.
import calls { Seen }
import server/backend { Tx, User }
import ./access
import ./news
import ./paper { Paper }
import ./round { Reason, Round }
import ./rounds
import ./state { State }

// What an author agrees to by accepting. Nothing else about a round's order can change.
pub data Terms { id: Text, number: Int, equal_billing: List<Int> }

pub fn terms(id: Str, round: Round) -> Terms {
  Terms { id, number: round.number, equal_billing: round.proposal?.equal_billing else [] }
}

const billing_changed = "Someone has changed the equal billing since you saw it. Take another look."

export mutation accept(user: User, edit db: State, edit tx: Tx, seen: Seen<Terms>) {
  id = seen.value.id
  (paper, round) = access.round(db, user, id, seen.value.number, :answer)
  seen.check_unchanged(terms(id, round), billing_changed)
  updated = round.accepted_by(user.id, tx.now)
  db.papers.put(id, Paper { ..paper, round: updated })
  if updated.is_final() { news.tell_others(db, edit tx, id, paper, :settled) }
}

export mutation set_billing(
  user: User,
  edit db: State,
  edit tx: Tx,
  seen: Seen<Terms>,
  place: Int,
  is_equal: Bool,
) {
  id = seen.value.id
  (paper, round) = access.round(db, user, id, seen.value.number, :answer)
  proposal = round.proposal else panic("a round that can be answered has a proposal")
  if not proposal.ranking.near_ties.has(place) {
    fail calls.invalid("Equal billing is only for authors in a near tie.")
  }

  if proposal.equal_billing.has(place) == is_equal { return }
  seen.check_unchanged(terms(id, round), billing_changed)
  updated = Round { ..round, proposal: proposal.with_billing(user.id, place, is_equal) }
  db.papers.put(id, Paper { ..paper, round: updated })
  for author, _ in proposal.accepted {
    if author != user.id { news.tell(edit tx, id, db.email_of(author), :rebilled) }
  }
}

export mutation ask_for_another(
  user: User,
  edit db: State,
  edit tx: Tx,
  id: Text,
  number: Int,
  reason: Reason,
) {
  (paper, round) = access.round(db, user, id, number, :answer)
  rounds.end(edit db, edit tx, id, paper, round, reason)
}
