// The orders on offer, and the one that becomes final.
part of rules

// ## The proposed order

// Every acceptance was already there, or is the user's own and is made now. Either way it's of the
// billing that stood before this change, so a new order or a new billing starts with none.
pub fn accepts_for_self(user: Str, at: Moment, before: State, after: State) -> Bool {
  after.papers.all_changes(before.papers, (_, was, now) => {
    later = now?.round?.proposal else return true
    later.accepted.all((author, when) => {
      was?.round?.proposal is some(earlier)
        and earlier.equal_billing == later.equal_billing
        and (earlier.accepted.get(author) == when or (author == user and when == at))
    })
  })
}

// Otherwise one author could keep an order from becoming final, without saying so.
pub fn acceptances_stand(before: State, after: State) -> Bool {
  after.papers.all_changes(before.papers, (_, was, now) => {
    (some(earlier), some(later)) = (was?.round?.proposal, now?.round?.proposal) else return true
    earlier.equal_billing != later.equal_billing
      or earlier.accepted.all((author, when) => later.accepted.get(author) == when)
  })
}

pub fn billing_is_own(user: Str, before: State, after: State) -> Bool {
  after.papers.all_changes(before.papers, (_, was, now) => {
    later = now?.round?.proposal else return true
    earlier = was?.round?.proposal else return has_first_billing(later)
    if later.equal_billing == earlier.equal_billing {
      later.billed_by == earlier.billed_by
    } else {
      later.billed_by == user
    }
  })
}

// Until someone changes it, equal billing is for just the ties that are exact.
fn has_first_billing(proposal: Proposal) -> Bool {
  standings = proposal.ranking.standings
  proposal.billed_by is none and proposal.ranking.near_ties.all(place => {
    proposal.equal_billing.has(place) == (standings[place].total == standings[place + 1].total)
  })
}

// ## Suggestions

// A suggestion is made in the user's own name, under a number that its round has never used, and
// is never edited. Each of its acceptances was already there, or is the user's own and is made now.
pub fn suggestions_are_own(user: Str, at: Moment, before: State, after: State) -> Bool {
  after.papers.all_changes(before.papers, (_, was, now) => {
    later = now?.round?.proposal else return true
    earlier = was?.round?.proposal else return later.suggestions.is_empty()
    earlier.suggestions_made <= later.suggestions_made and later.suggestions.all((number, it) => {
      if earlier.suggestions.get(number) is some(kept) { return is_kept(kept, it, user, at) }
      earlier.suggestions_made < number <= later.suggestions_made and is_just_made(it, user, at)
    })
  })
}

fn is_just_made(suggestion: Suggestion, user: Str, at: Moment) -> Bool {
  suggestion.maker == user
    and suggestion.accepted.get(user) == at
    and suggestion.accepted.all((author, _) => author == user)
}

fn is_kept(was: Suggestion, now: Suggestion, user: Str, at: Moment) -> Bool {
  now == Suggestion { ..was, accepted: now.accepted } and now.accepted.all((author, when) => {
    was.accepted.get(author) == when or (author == user and when == at)
  })
}

// Only its maker can take a suggestion away, and until then it loses no acceptance.
pub fn suggestions_stand(user: Str, before: State, after: State) -> Bool {
  after.papers.all_changes(before.papers, (_, was, now) => {
    (some(earlier), some(later)) = (was?.round?.proposal, now?.round?.proposal) else return true
    earlier.suggestions.all((number, suggestion) => {
      kept = later.suggestions.get(number) else return suggestion.maker == user
      suggestion.accepted.all((author, when) => kept.accepted.get(author) == when)
    })
  })
}

// A new suggestion lists its round's authors. Other rules keep both from changing.
pub fn suggestions_are_valid(before: State, after: State) -> Bool {
  after.papers.all_changes(before.papers, (_, was, now) => {
    round = now?.round else return true
    later = round.proposal else return true
    later.suggestions.all((number, suggestion) => {
      was?.round?.proposal?.suggestions.has(number) == true
        or may_be_offered(suggestion.order, round)
    })
  })
}

pub fn may_be_offered(order: Order, round: Round) -> Bool {
  // The places of these authors can share their billing.
  sharing = if round.senior is none { order.authors.size } else { order.authors.size - 1 }
  order.authors.size == round.authors.size
    and round.authors.all(author => order.authors.count(other => other == author) == 1)
    and order.authors.all(author => round.authors.has(author))
    and (round.senior is none or order.authors.last() == round.senior)
    and order.equal_billing.all(place => 0 <= place < sharing - 1)
}

pub fn offers_stay_distinct(before: State, after: State) -> Bool {
  after.papers.all_changes(before.papers, (_, was, now) => {
    later = now?.round?.proposal else return true
    are_distinct(later) or (was?.round?.proposal is some(earlier) and not are_distinct(earlier))
  })
}

// No two orders on offer are the same, and nobody has two suggestions.
fn are_distinct(proposal: Proposal) -> Bool {
  proposed = proposal.order()
  proposal.suggestions.all((number, one) => {
    one.order != proposed and proposal.suggestions.all((other_number, other) => {
      number == other_number or (one.order != other.order and one.maker != other.maker)
    })
  })
}

// ## The final order

// A paper that's already final is left to `final_stays`.
pub fn one_order_is_final(before: State, after: State) -> Bool {
  after.papers.all_changes(before.papers, (_, was, now) => {
    round = now?.round else return true
    was?.stage() == :final or has_at_most_one_final(round)
  })
}

pub fn has_at_most_one_final(round: Round) -> Bool {
  proposal = round.proposal else return true
  proposal.suggestions.all((number, one) => {
    if not has_everyone(one.accepted, round) { return true }
    not has_everyone(proposal.accepted, round)
      and proposal.suggestions.all((other_number, other) => {
        number == other_number or not has_everyone(other.accepted, round)
      })
  })
}

fn has_everyone(accepted: Map<Text, Moment>, round: Round) -> Bool {
  round.authors.all(author => accepted.has(author))
}

pub fn final_stays(before: State, after: State) -> Bool {
  after.papers.all_changes(before.papers, (_, was, now) => was?.stage() != :final or now == was)
}
