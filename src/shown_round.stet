// A round as its paper's authors see it. Nothing here reads a sheet.
import server/backend { User }
import ../share/plan { Plan }
import ../share/sheet { points_per_part }
import ./account
import ./authors { Author }
import ./ranking { Ranking, Standing }
import ./round { PastRound, Proposal, Round }
import ./state { State }

pub data Seat { author: Author, has_handed_in: Bool, accepted: Moment? }

// `senior` is that author's name.
pub data ShownRound {
  number: Int,
  plan: Plan,
  senior: Text?,
  seats: List<Seat>,
  proposal: ShownProposal?,
}

pub data ShownProposal { places: List<Place>, equal_billing: List<Int>, billed_by: Text? }

pub type Tie = near | exact

// Shares are in thousandths. `part_shares` is empty if it would give away the sheets.
pub data Place { author: Author, share: Int, part_shares: List<Int>, tie_with_next: Tie? }

pub fn show(db: State, user: User, round: Round) -> ShownRound {
  ShownRound {
    number: round.number,
    plan: round.plan,
    senior: round.senior.map(id => account.name_of(db, id)),
    seats: round.authors.map(id => Seat {
      author: authors.shown(db, user, id),
      has_handed_in: round.handed_in.has(id),
      accepted: round.proposal?.accepted.get(id),
    }),
    proposal: round.proposal.map(proposal => show_proposal(db, user, proposal)),
  }
}

fn show_proposal(db: State, user: User, proposal: Proposal) -> ShownProposal {
  standings = proposal.ranking.standings
  whole = standings.sum(standing => standing.total)
  places = List.filled_by(standings.size, at => Place {
    author: authors.shown(db, user, standings[at].author),
    share: thousandths(standings[at].total, whole),
    part_shares: part_shares(standings[at], standings.size),
    tie_with_next: tie_at(proposal.ranking, at),
  })

  ShownProposal {
    places,
    equal_billing: proposal.equal_billing,
    billed_by: proposal.billed_by.map(id => account.name_of(db, id)),
  }
}

// Among three authors, what one got for a part, less what you gave, is what the third gave.
fn part_shares(standing: Standing, author_count: Int) -> List<Int> {
  claim if author_count <= 3 { result.is_empty() }

  if author_count <= 3 { return [] }
  standing.points.map(points => thousandths(points, author_count * points_per_part))
}

fn tie_at(ranking: Ranking, at: Int) -> Tie? {
  if not ranking.near_ties.has(at) { return none }
  if ranking.is_exact_tie(at) { :exact } else { :near }
}

// Exact totals aren't sent, since with weights such as 1 and 100 their digits would spell out the
// points for each part.
fn thousandths(amount: Int, whole: Int) -> Int { (2000 * amount + whole) / (2 * whole) }

pub data Ending { key number: Int, by: Text, at: Moment, reason: Text, had_totals: Bool }

pub fn ending(db: State, past: PastRound) -> Ending {
  Ending {
    number: past.round.number,
    by: account.name_of(db, past.ended_by),
    at: past.ended,
    reason: past.reason,
    had_totals: past.round.proposal is not none,
  }
}
