// How authors answer a proposed order.
import calls { Seen }
import server/backend { Now, User }
import ./access
import ./paper { Paper }
import ./round { PastRound, Reason, Round }
import ./rounds
import ./state { State }

// What an author agrees to by accepting. Nothing else about a round's order can change.
pub data Terms { id: Text, number: Int, equal_billing: List<Int> }

pub fn terms(id: Str, round: Round) -> Terms {
  Terms { id, number: round.number, equal_billing: round.proposal?.equal_billing else [] }
}

const billing_changed = "Someone has changed the equal billing since you saw it. Take another look."

export mutation accept(user: User, edit db: State, now: Now, seen: Seen<Terms>) {
  id = seen.value.id
  (paper, round) = access.round(db, user, id, seen.value.number, :answer)
  seen.check_unchanged(terms(id, round), billing_changed)
  db.papers.put(id, Paper { ..paper, round: round.accepted_by(user.id, now) })
}

export mutation set_billing(
  user: User,
  edit db: State,
  seen: Seen<Terms>,
  place: Int,
  is_equal: Bool,
) {
  id = seen.value.id
  (paper, round) = access.round(db, user, id, seen.value.number, :answer)
  proposal = round.proposal else panic("a round that can be answered has a proposal")
  if not proposal.ranking.near_ties.has(place) {
    fail calls.invalid("Equal billing is only for authors in a near tie.")
  }

  if proposal.equal_billing.has(place) == is_equal { return }
  seen.check_unchanged(terms(id, round), billing_changed)
  updated = Round { ..round, proposal: proposal.with_billing(user.id, place, is_equal) }
  db.papers.put(id, Paper { ..paper, round: updated })
}

export mutation ask_for_another(
  user: User,
  edit db: State,
  now: Now,
  id: Text,
  number: Int,
  reason: Reason,
) {
  (paper, round) = access.round(db, user, id, number, :answer)
  rounds.end(edit db, id, paper, PastRound { round, ended_by: user.id, ended: now, reason })
}
