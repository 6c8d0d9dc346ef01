// The daily limits.
part of rules

pub fn usage_is_limited(user: Str, at: Moment, before: State, after: State) -> Bool {
  earlier = before.usage_on(user, at)
  after.usage.all_changes(before.usage, (id, _, now) => {
    later = now else return false
    id == user and later.day == time.date(at) and Allowance.all.all(kind => {
      later.spent(kind) == earlier.spent(kind)
        or earlier.spent(kind) < later.spent(kind) <= kind.limit
    })
  })
}

// A paper's other rows and mail all come from one of these. A round, for one, has a sheet for each
// author, and mails them as it opens, gets its totals and ends.
pub fn growth_is_counted(user: Str, at: Moment, before: State, after: State) -> Bool {
  (counted, total) = (before.usage_on(user, at), after.usage_on(user, at))
  after.papers.all_changes(before.papers, (_, was, now) => {
    later = now else return true
    (was is not none or total.papers > counted.papers)
      and later.rounds_opened - (was?.rounds_opened else 0) <= total.rounds - counted.rounds
      and later.invited.size - (was?.invited.size else 0) <= total.invitations - counted.invitations
      and (not undoes_acceptance(was, later) or total.rebillings > counted.rebillings)
      and (not adds_suggestion(was, later) or total.suggestions > counted.suggestions)
  })
}

fn adds_suggestion(was: Paper?, now: Paper) -> Bool {
  later = now.round?.proposal else return false
  later.suggestions.any((number, _) => was?.round?.proposal?.suggestions.has(number) != true)
}

fn undoes_acceptance(was: Paper?, now: Paper) -> Bool {
  (some(earlier), some(later)) = (was?.round?.proposal, now.round?.proposal) else return false
  earlier.equal_billing != later.equal_billing and earlier.accepted.size > 0
}
