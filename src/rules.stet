// How the saved data may change. `State.rules` holds every change to these, whatever made it. `was`
// is none for a row that's being added, and `now` is none for one that's being deleted.
import time
import server/private_rows
import ../share/sheet { Sheet }
import ./allowance { Allowance }
import ./paper { Paper }
import ./ranking { are_complete, rank, Ranking }
import ./round { Order, PastRound, Proposal, Round, Suggestion }
import ./state { State }

// Someone who is invited isn't a stranger, since they have to be able to answer.
pub fn only_authors_act(user: Str, before: State, after: State) -> Bool {
  address = before.email_of(user)
  after.papers.all_changes(before.papers, (_, was, now) => {
    earlier = was else return now?.authors == [user]
    earlier.authors.has(user) or earlier.invited.has(address)
  })
}

pub fn joins_by_invitation(user: Str, before: State, after: State) -> Bool {
  address = before.email_of(user)
  after.papers.all_changes(before.papers, (_, was, now) => {
    (some(earlier), some(later)) = (was, now) else return true
    later.authors.all(author => {
      earlier.authors.has(author) or (author == user and earlier.invited.has(address))
    })
  })
}

// With two seats, an author could give points to themselves from one to the other.
pub fn nobody_has_two_seats(before: State, after: State) -> Bool {
  after.papers.all_changes(before.papers, (_, was, now) => {
    later = now else return true
    later.authors.all(author => {
      seats_before = was?.authors.count(other => other == author) else 0
      later.authors.count(other => other == author) <= max(1, seats_before)
    })
  })
}

// Anyone else can only answer their own invitation, or stop being the senior author by leaving.
pub fn only_lead_decides(user: Str, before: State, after: State) -> Bool {
  own_address = before.email_of(user)
  after.papers.all_changes(before.papers, (_, was, now) => {
    earlier = was else return true
    if earlier.lead == user { return true }
    later = now else return false
    left_as_senior = earlier.senior == user and later.senior is none and not later.authors.has(user)
    later.plan == earlier.plan
      and later.lead == earlier.lead
      and (later.senior == earlier.senior or left_as_senior)
      and later.rounds_opened == earlier.rounds_opened
      and later.invited.all(address => earlier.invited.has(address))
      and earlier.invited.all(address => address == own_address or later.invited.has(address))
  })
}

// Any author may end a round by leaving, or once its totals are out.
pub fn only_lead_calls_off(user: Str, before: State, after: State) -> Bool {
  after.papers.all_changes(before.papers, (_, was, now) => {
    earlier = was else return true
    round = earlier.round else return true
    earlier.lead == user
      or round.proposal is not none
      or now?.round is not none
      or now?.authors.has(user) == false
  })
}

// Otherwise those who remain could get totals without someone's sheet, or a final order without
// their acceptance. The round that ends is filed as it stood (`rounds_stay_on_record`).
pub fn leaving_settles_nothing(before: State, after: State) -> Bool {
  after.papers.all_changes(before.papers, (_, was, now) => {
    (some(earlier), some(later)) = (was, now) else return true
    later.round is none or earlier.authors.all(author => later.authors.has(author))
  })
}

// Deleting a paper takes every author off it.
pub fn nobody_is_pushed_out(user: Str, before: State, after: State) -> Bool {
  after.papers.all_changes(before.papers, (_, was, now) => {
    earlier = was else return true
    (earlier.lead == user and earlier.rounds_opened == 0)
      or earlier.authors.all(
        author => author == user or (now is some(later) and later.authors.has(author))
      )
  })
}

// A round that appears has the next number, so no number is used twice.
pub fn round_is_fixed(before: State, after: State) -> Bool {
  after.papers.all_changes(before.papers, (_, was, now) => {
    later = now else return true
    opened_before = was?.rounds_opened else 0
    match (was?.round, later.round) {
      (some(earlier), some(round)) => round.number == earlier.number
        and round.plan == earlier.plan
        and round.authors == earlier.authors
        and round.senior == earlier.senior
      (none, some(round)) => round.number == opened_before + 1
      (_, none) => later.rounds_opened == opened_before
    }
  })
}

// So the names in a final byline are the ones that each author saw when they accepted it.
pub fn names_are_kept(before: State, after: State) -> Bool {
  after.papers.all_changes(before.papers, (_, was, now) => {
    round = now?.round else return true
    if was?.round is some(earlier) { return round.names == earlier.names }
    has_current_names(round, before)
  })
}

fn has_current_names(round: Round, db: State) -> Bool {
  round.authors.all(author => round.names.get(author) == (db.profiles.get(author)?.name else ""))
}

// Whether all that this change does is to give their authors' names to rounds that have none.
pub fn only_names_old_rounds(before: State, after: State) -> Bool {
  State { profiles, usage, papers, past_rounds, times_enabled, sheets } = after
  papers.all_changes(before.papers, (_, was, now) => {
    (some(earlier), some(later)) = (was, now) else return false
    (some(unnamed), some(named)) = (earlier.round, later.round) else return false
    gains_names(unnamed, named, before) and later == Paper { ..earlier, round: named }
  })
    and past_rounds.all_changes(before.past_rounds, (_, was, now) => {
      (some(earlier), some(later)) = (was, now) else return false
      gains_names(earlier.round, later.round, before)
        and later == PastRound { ..earlier, round: later.round }
    })
    and profiles.all_changes(before.profiles, (_, _, _) => false)
    and usage.all_changes(before.usage, (_, _, _) => false)
    and times_enabled.all_changes(before.times_enabled, (_, _, _) => false)
    and sheets.all_changes(before.sheets, (_, _, _) => false)
}

fn gains_names(was: Round, now: Round, db: State) -> Bool {
  was.names.is_empty() and now == Round { ..was, names: now.names } and has_current_names(now, db)
}

// A round is filed just as it ends, and stays until its paper is deleted.
pub fn rounds_stay_on_record(before: State, after: State) -> Bool {
  is_filed = after.papers.all_changes(before.papers, (id, was, now) => {
    round = was?.round else return true
    now is none
      or now?.round is not none
      or after.past_rounds.get((id, round.number))?.round == round
  })

  is_filed and after.past_rounds.all_changes(before.past_rounds, ((id, number), was, now) => {
    past = now else return not after.papers.has(id)
    was is none
      and past.round.number == number
      and before.papers.get(id)?.round == past.round
      and after.papers.get(id)?.round is none
  })
}

pub fn endings_are_own(user: Str, at: Moment, before: State, after: State) -> Bool {
  after.past_rounds.all_changes(before.past_rounds, ((id, _), _, now) => {
    past = now else return true
    has_left = after.papers.get(id)?.authors.has(user) == false
    past.ended_by == user and past.ended == at and (past.reason is none) == has_left
  })
}

// A sheet is only saved by its author, while its round is collecting, and only goes with its paper.
pub fn sheets_are_own(user: Str, before: State, after: State) -> Bool {
  after.sheets.all_changes(before.sheets, ((id, number, author), _, now) => {
    stored = now else return not after.papers.has(id)
    author == user and stored.owner == user and is_collecting(before.papers.get(id), number)
  })
}

fn is_collecting(paper: Paper?, number: Int) -> Bool {
  paper?.round is some(round) and round.number == number and round.proposal is none
}

// A round lists an author as having handed in from the change that saves their sheet, and not
// before.
pub fn handed_in_means_saved(before: State, after: State) -> Bool {
  are_listed = after.sheets.all_changes(before.sheets, ((id, _, author), _, now) => {
    now is none or (after.papers.get(id)?.round is some(round) and round.handed_in.has(author))
  })

  are_listed and after.papers.all_changes(before.papers, (id, was, now) => {
    round = now?.round else return true
    earlier = was?.round else return round.handed_in.is_empty()
    earlier.handed_in.all(author => round.handed_in.has(author)) and round.handed_in.all(author => {
      earlier.handed_in.has(author) or after.sheets.has((id, round.number, author))
    })
  })
}

pub fn sheets_are_valid(before: State, after: State) -> Bool {
  after.sheets.all_changes(before.sheets, ((id, _, author), _, now) => {
    stored = now else return true
    stored.read(private_rows.read_as(stored.owner)) is some(saved)
      and gives_all_to_others(saved.sheet, author, before.papers.get(id))
  })
}

fn gives_all_to_others(sheet: Sheet, author: Str, paper: Paper?) -> Bool {
  round = paper?.round else return false
  seat = round.authors.find(author) else return false
  sheet.is_valid(round.plan.parts.size, round.authors.size, seat)
}

pub fn totals_wait_for_all(before: State, after: State) -> Bool {
  after.papers.all_changes(before.papers, (id, was, now) => {
    round = now?.round else return true
    if was?.round?.proposal is some(earlier) { return round.proposal?.ranking == earlier.ranking }
    round.proposal is none
      or round.authors.all(author => after.sheets.has((id, round.number, author)))
  })
}

// A proposal starts as the ranking of its own round's saved sheets, weights and senior author, so
// all that `rank` claims is true of what the authors accept. Other rules keep those from changing.
pub fn ranking_is_of_sheets(before: State, after: State) -> Bool {
  after.papers.all_changes(before.papers, (id, was, now) => {
    round = now?.round else return true
    proposal = round.proposal else return true
    was?.round?.proposal is not none
      or is_ranking_of(proposal.ranking, round, saved_sheets(after, id, round))
  })
}

pub fn is_ranking_of(ranking: Ranking, round: Round, sheets: [Sheet]) -> Bool {
  are_complete(round.plan.parts, round.authors.size, sheets)
    and ranking == rank(round.plan, round.authors, sheets, senior: round.senior)
}

// The sheet for each seat. One that's missing is empty, and so isn't valid. Only the rules and the
// claims can call this (main.stet).
pub fn saved_sheets(db: State, id: Str, round: Round) -> List<Sheet> {
  round.authors.map(author => {
    stored = db.sheets.get((id, round.number, author))
    stored?.read(private_rows.read_as(author))?.sheet else Sheet { points: [] }
  })
}

// Every acceptance was already there, or is the user's own and is made now. Either way it's of the
// billing that stood before this change, so a new order or a new billing starts with none.
pub fn accepts_for_self(user: Str, at: Moment, before: State, after: State) -> Bool {
  after.papers.all_changes(before.papers, (_, was, now) => {
    later = now?.round?.proposal else return true
    later.accepted.all((author, when) => {
      was?.round?.proposal is some(earlier)
        and earlier.equal_billing == later.equal_billing
        and (earlier.accepted.get(author) == when or (author == user and when == at))
    })
  })
}

// Otherwise one author could keep an order from becoming final, without saying so.
pub fn acceptances_stand(before: State, after: State) -> Bool {
  after.papers.all_changes(before.papers, (_, was, now) => {
    (some(earlier), some(later)) = (was?.round?.proposal, now?.round?.proposal) else return true
    earlier.equal_billing != later.equal_billing
      or earlier.accepted.all((author, when) => later.accepted.get(author) == when)
  })
}

pub fn billing_is_own(user: Str, before: State, after: State) -> Bool {
  after.papers.all_changes(before.papers, (_, was, now) => {
    later = now?.round?.proposal else return true
    earlier = was?.round?.proposal else return has_first_billing(later)
    if later.equal_billing == earlier.equal_billing {
      later.billed_by == earlier.billed_by
    } else {
      later.billed_by == user
    }
  })
}

// Until someone changes it, equal billing is for just the ties that are exact.
fn has_first_billing(proposal: Proposal) -> Bool {
  standings = proposal.ranking.standings
  proposal.billed_by is none and proposal.ranking.near_ties.all(place => {
    proposal.equal_billing.has(place) == (standings[place].total == standings[place + 1].total)
  })
}

// A suggestion is made in the user's own name, under a number that its round has never used, and
// is never edited. Each of its acceptances was already there, or is the user's own and is made now.
pub fn suggestions_are_own(user: Str, at: Moment, before: State, after: State) -> Bool {
  after.papers.all_changes(before.papers, (_, was, now) => {
    later = now?.round?.proposal else return true
    earlier = was?.round?.proposal else return later.suggestions.is_empty()
    earlier.suggestions_made <= later.suggestions_made and later.suggestions.all((number, it) => {
      if earlier.suggestions.get(number) is some(kept) { return is_kept(kept, it, user, at) }
      earlier.suggestions_made < number <= later.suggestions_made and is_just_made(it, user, at)
    })
  })
}

fn is_just_made(suggestion: Suggestion, user: Str, at: Moment) -> Bool {
  suggestion.maker == user
    and suggestion.accepted.get(user) == at
    and suggestion.accepted.all((author, _) => author == user)
}

fn is_kept(was: Suggestion, now: Suggestion, user: Str, at: Moment) -> Bool {
  now == Suggestion { ..was, accepted: now.accepted } and now.accepted.all((author, when) => {
    was.accepted.get(author) == when or (author == user and when == at)
  })
}

// Only its maker can take a suggestion away, and until then it loses no acceptance.
pub fn suggestions_stand(user: Str, before: State, after: State) -> Bool {
  after.papers.all_changes(before.papers, (_, was, now) => {
    (some(earlier), some(later)) = (was?.round?.proposal, now?.round?.proposal) else return true
    earlier.suggestions.all((number, suggestion) => {
      kept = later.suggestions.get(number) else return suggestion.maker == user
      suggestion.accepted.all((author, when) => kept.accepted.get(author) == when)
    })
  })
}

// A new suggestion lists its round's authors. Other rules keep both from changing.
pub fn suggestions_are_valid(before: State, after: State) -> Bool {
  after.papers.all_changes(before.papers, (_, was, now) => {
    round = now?.round else return true
    later = round.proposal else return true
    later.suggestions.all((number, suggestion) => {
      was?.round?.proposal?.suggestions.has(number) == true
        or may_be_offered(suggestion.order, round)
    })
  })
}

pub fn may_be_offered(order: Order, round: Round) -> Bool {
  // The places of these authors can share their billing.
  sharing = if round.senior is none { order.authors.size } else { order.authors.size - 1 }
  order.authors.size == round.authors.size
    and round.authors.all(author => order.authors.count(other => other == author) == 1)
    and order.authors.all(author => round.authors.has(author))
    and (round.senior is none or order.authors.last() == round.senior)
    and order.equal_billing.all(place => 0 <= place < sharing - 1)
}

pub fn offers_stay_distinct(before: State, after: State) -> Bool {
  after.papers.all_changes(before.papers, (_, was, now) => {
    later = now?.round?.proposal else return true
    are_distinct(later) or (was?.round?.proposal is some(earlier) and not are_distinct(earlier))
  })
}

// No two orders on offer are the same, and nobody has two suggestions.
fn are_distinct(proposal: Proposal) -> Bool {
  proposed = proposal.order()
  proposal.suggestions.all((number, one) => {
    one.order != proposed and proposal.suggestions.all((other_number, other) => {
      number == other_number or (one.order != other.order and one.maker != other.maker)
    })
  })
}

// A paper that's already final is left to `final_stays`.
pub fn one_order_is_final(before: State, after: State) -> Bool {
  after.papers.all_changes(before.papers, (_, was, now) => {
    round = now?.round else return true
    was?.stage() == :final or has_at_most_one_final(round)
  })
}

pub fn has_at_most_one_final(round: Round) -> Bool {
  proposal = round.proposal else return true
  proposal.suggestions.all((number, one) => {
    if not has_everyone(one.accepted, round) { return true }
    not has_everyone(proposal.accepted, round)
      and proposal.suggestions.all((other_number, other) => {
        number == other_number or not has_everyone(other.accepted, round)
      })
  })
}

fn has_everyone(accepted: Map<Text, Moment>, round: Round) -> Bool {
  round.authors.all(author => accepted.has(author))
}

pub fn final_stays(before: State, after: State) -> Bool {
  after.papers.all_changes(before.papers, (_, was, now) => was?.stage() != :final or now == was)
}

pub fn usage_is_limited(user: Str, at: Moment, before: State, after: State) -> Bool {
  earlier = before.usage_on(user, at)
  after.usage.all_changes(before.usage, (id, _, now) => {
    later = now else return false
    id == user and later.day == time.date(at) and Allowance.all.all(kind => {
      later.spent(kind) == earlier.spent(kind)
        or earlier.spent(kind) < later.spent(kind) <= kind.limit
    })
  })
}

// A paper's other rows and mail all come from one of these. A round, for one, has a sheet for each
// author, and mails them as it opens, gets its totals and ends.
pub fn growth_is_counted(user: Str, at: Moment, before: State, after: State) -> Bool {
  (counted, total) = (before.usage_on(user, at), after.usage_on(user, at))
  after.papers.all_changes(before.papers, (_, was, now) => {
    later = now else return true
    (was is not none or total.papers > counted.papers)
      and later.rounds_opened - (was?.rounds_opened else 0) <= total.rounds - counted.rounds
      and later.invited.size - (was?.invited.size else 0) <= total.invitations - counted.invitations
      and (not undoes_acceptance(was, later) or total.rebillings > counted.rebillings)
      and (not adds_suggestion(was, later) or total.suggestions > counted.suggestions)
  })
}

fn adds_suggestion(was: Paper?, now: Paper) -> Bool {
  later = now.round?.proposal else return false
  later.suggestions.any((number, _) => was?.round?.proposal?.suggestions.has(number) != true)
}

fn undoes_acceptance(was: Paper?, now: Paper) -> Bool {
  (some(earlier), some(later)) = (was?.round?.proposal, now.round?.proposal) else return false
  earlier.equal_billing != later.equal_billing and earlier.accepted.size > 0
}
