// Orders that authors suggest beside the proposed one.
import calls
import server/backend { Tx, User }
import ./access
import ./authors
import ./news
import ./paper { Paper }
import ./round { Order, Reason, Round, Suggestion }
import ./rules
import ./state { State }

// Names a suggestion for good, since none is edited and no number is used twice. `id` is a paper's.
pub data SuggestionKey { id: Text, round: Int, number: Int }

spec fn saved(db: State, key: SuggestionKey) -> Suggestion? {
  round = try db.papers.row(key.id)?.round
  if round.number == key.round { round.proposal?.suggestions.get(key.number) } else { none }
}

export mutation suggest(
  user: User,
  edit db: State,
  edit tx: Tx,
  id: Text,
  number: Int,
  order: Order,
  reason: Reason,
) {
  claim succeeds
    == (access.may_in_round(old db, user.id, id, number, :answer)
      and (old db).papers.row(id)?.round is some(round)
      and round.proposal is some(was)
      and rules.may_be_offered(order, round)
      and order != was.order()
      and every _, other in was.suggestions { other.maker != user.id and other.order != order }
      and (old db).usage_on(user.id, old tx.now).suggestions < 50)

  // What's saved is what was sent.
  claim if succeeds {
    db.papers.row(id)?.round?.proposal is some(proposal)
      and proposal.suggestions.get(proposal.suggestions_made) is some(made)
      and (made.maker == user.id and made.order == order and made.reason == reason)
  }

  (paper, round) = access.round(db, user, id, number, :answer)
  proposal = round.proposal else panic("a round that can be answered has a proposal")
  if proposal.suggestions.any((_, other) => other.maker == user.id) {
    fail calls.invalid("You already have a suggestion. Withdraw it before you make another.")
  }

  check_order(order, round)
  if order == proposal.order() {
    fail calls.invalid("That's the proposed order, with the same billing.")
  }

  if proposal.maker_of(order) is some(maker) { fail duplicate(db, round, maker) }
  db.spend(user.id, tx.now, :suggestions)
  updated = Round { ..round, proposal: proposal.with_suggestion(user.id, order, reason, tx.now) }
  db.papers.put(id, Paper { ..paper, round: updated })
  news.tell_others(db, edit tx, id, paper.authors, :suggested)
}

fn check_order(order: Order, round: Round) {
  claim succeeds == rules.may_be_offered(order, round)

  listed = order.authors
  if listed.size != round.authors.size
      or listed.any(author => not round.authors.has(author))
      or round.authors.any(author => listed.count(other => other == author) != 1) {
    fail calls.invalid("List each of this round's authors exactly once, and nobody else.")
  }

  last = listed.size - 1
  if order.equal_billing.any(place => place < 0 or place >= last) {
    fail calls.invalid("Equal billing is only for two neighbors in the order.")
  }

  senior = round.senior else return
  if listed[last] != senior { fail calls.invalid("The senior author has to stay last.") }
  if order.equal_billing.has(last - 1) {
    fail calls.invalid("The senior author can't be billed equally with anyone.")
  }
}

// The refusal for an order that `maker` has already suggested.
pub fn duplicate(db: State, round: Round, maker: Str) -> calls.CallError {
  label = authors.label(db.profiles, maker, round.names)
  calls.invalid("That would be the same as {label}'s suggestion, with the same billing.")
}

export mutation accept(user: User, edit db: State, edit tx: Tx, key: SuggestionKey) {
  claim succeeds
    == (access.may_in_round(old db, user.id, key.id, key.round, :answer)
      and saved(old db, key) is not none)
  claim if succeeds {
    saved(db, key)?.accepted.has(user.id) == true and leaves_other_orders(old db, db, key)
  }

  (paper, round) = access.round(db, user, key.id, key.round, :answer)
  _ = access.suggestion(round, key.number)
  updated = round.with_suggestion_accepted(key.number, user.id, tx.now)
  db.papers.put(key.id, Paper { ..paper, round: updated })
  if updated.is_final() {
    news.tell_others(db, edit tx, key.id, paper.authors, :settled)
  }
}

export mutation withdraw(user: User, edit db: State, edit tx: Tx, key: SuggestionKey) {
  claim succeeds
    == (access.may_in_round(old db, user.id, key.id, key.round, :answer)
      and saved(old db, key)?.maker == user.id)
  claim if succeeds {
    saved(db, key) is none and leaves_other_orders(old db, db, key)
  }

  (paper, round) = access.round(db, user, key.id, key.round, :answer)
  withdrawn = access.own_suggestion(user, round, key.number)
  db.papers.put(key.id, Paper { ..paper, round: round.without_suggestion(key.number) })
  news.tell_others(db, edit tx, key.id, withdrawn.accepted.keys(), :withdrawn)
}

// Every other order on offer is as it was, with the same acceptances.
spec fn leaves_other_orders(before: State, after: State, key: SuggestionKey) -> Bool {
  after.papers.differs_only_at(before.papers, key.id)
    and before.papers.row(key.id)?.round?.proposal is some(was)
    and after.papers.row(key.id)?.round?.proposal is some(now)
    and (now.equal_billing, now.accepted) == (was.equal_billing, was.accepted)
    and every number: Int {
      number == key.number or now.suggestions.get(number) == was.suggestions.get(number)
    }
}
