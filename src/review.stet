// How authors answer a proposed order.
import calls { Seen }
import server/backend { Tx, User }
import ./access
import ./news
import ./paper { Paper }
import ./round { Proposal, Reason, Round }
import ./rounds
import ./state { State }
import ./suggestions

// What an author agrees to by accepting the proposed order. Nothing else about it can change.
pub data Terms { id: Text, number: Int, equal_billing: List<Int> }

pub fn terms(id: Str, round: Round) -> Terms {
  Terms { id, number: round.number, equal_billing: round.proposal?.equal_billing else [] }
}

const billing_changed = "Someone has changed the equal billing since you saw it. Take another look."

spec fn saved_proposal(db: State, id: Str) -> Proposal? { db.papers.row(id)?.round?.proposal }

// The user may answer the round on their screen, and its billing is still what they saw.
spec fn are_current(seen: Terms, db: State, user: User) -> Bool {
  access.may_in_round(db, user.id, seen.id, seen.number, :answer)
    and saved_proposal(db, seen.id)?.equal_billing == seen.equal_billing
}

export mutation accept(user: User, edit db: State, edit tx: Tx, seen: Seen<Terms>) {
  spec shown = seen.value
  claim succeeds == are_current(shown, old db, user)
  claim if succeeds {
    db.papers.differs_only_at((old db).papers, shown.id)
      and db.papers.row(shown.id)?.round?.number == shown.number
      and saved_proposal(db, shown.id) is some(proposal)
      and proposal.equal_billing == shown.equal_billing
      and proposal.accepted.has(user.id)
      and saved_proposal(old db, shown.id)?.suggestions == proposal.suggestions
  }

  id = seen.value.id
  (paper, round) = access.round(db, user, id, seen.value.number, :answer)
  seen.check_unchanged(terms(id, round), billing_changed)
  updated = round.accepted_by(user.id, tx.now)
  db.papers.put(id, Paper { ..paper, round: updated })
  if updated.is_final() { news.tell_others(db, edit tx, id, paper.authors, :settled) }
}

export mutation set_billing(
  user: User,
  edit db: State,
  edit tx: Tx,
  seen: Seen<Terms>,
  place: Int,
  is_equal: Bool,
) {
  spec shown = seen.value
  claim if are_current(shown, old db, user) and saved_proposal(old db, shown.id) is some(was) {
    is_change = was.equal_billing.has(place) != is_equal
    undoes_acceptance = is_change and was.accepted.size > 0
    wanted = was.with_billing(user.id, place, is_equal).order()
    succeeds
      == (was.ranking.near_ties.has(place)
        and (not is_change or every _, suggestion in was.suggestions { suggestion.order != wanted })
        and (not undoes_acceptance or (old db).usage_on(user.id, old tx.now).rebillings < 50))
  }

  // Only that tie changes, and only if the rest of the billing is what the user saw.
  claim if succeeds {
    saved_proposal(db, shown.id) is some(proposal)
      and proposal.equal_billing.has(place) == is_equal
      and (identical(db, old db)
        or (are_current(shown, old db, user) and every other: Int {
          other == place or proposal.equal_billing.has(other) == shown.equal_billing.has(other)
        }))
  }

  id = seen.value.id
  (paper, round) = access.round(db, user, id, seen.value.number, :answer)
  proposal = round.proposal else panic("a round that can be answered has a proposal")
  if not proposal.ranking.near_ties.has(place) {
    fail calls.invalid("Equal billing is only for authors in a near tie.")
  }

  if proposal.equal_billing.has(place) == is_equal { return }
  seen.check_unchanged(terms(id, round), billing_changed)
  rebilled = proposal.with_billing(user.id, place, is_equal)
  if proposal.maker_of(rebilled.order()) is some(maker) {
    fail suggestions.duplicate(db, round, maker)
  }

  if proposal.accepted.size > 0 { db.spend(user.id, tx.now, :rebillings) }
  db.papers.put(id, Paper { ..paper, round: Round { ..round, proposal: rebilled } })
  news.tell_others(db, edit tx, id, proposal.accepted.keys(), :rebilled)
}

export mutation ask_for_another(
  user: User,
  edit db: State,
  edit tx: Tx,
  id: Text,
  number: Int,
  reason: Reason,
) {
  claim succeeds == access.may_in_round(old db, user.id, id, number, :answer)
  claim if succeeds { rounds.has_ended(db, id, number, reason) }

  (paper, round) = access.round(db, user, id, number, :answer)
  rounds.end(edit db, edit tx, id, paper, round, reason)
}
