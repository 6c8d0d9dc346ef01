// A round as its paper's authors see it. Nothing here reads a sheet.
import server/backend { User }
import ../share/plan { Plan }
import ../share/sheet { points_per_part }
import ./authors { Author }
import ./paper { Paper }
import ./ranking { Ranking, Standing }
import ./round { Names, Order, PastRound, Proposal, Round, Suggestion }
import ./state { State }

// `accepted` is when this author accepted the proposed order. Each suggestion has its own.
pub data Seat { author: Author, has_handed_in: Bool, accepted: Moment? }

// `senior` is that author's label, and so are `rebilled_by` and an Ending's `by`.
// `final_suggestion` is the number of the one that every author has accepted.
pub data ShownRound {
  number: Int,
  plan: Plan,
  senior: Text?,
  seats: List<Seat>,
  proposal: ShownProposal?,
  final_suggestion: Int?,
}

pub data ShownProposal {
  places: List<Place>,
  equal_billing: List<Int>,
  rebilled_by: Text?,
  suggestions: List<ShownSuggestion>,
}

// `order` and `accepted` have user ids, each of which has a seat in the round.
pub data ShownSuggestion {
  key number: Int,
  maker: Author,
  order: Order,
  reason: Text,
  accepted: Map<Text, Moment>,
}

pub type Tie = near | exact

// Shares are in thousandths. `part_shares` is empty if it would give away the sheets.
pub data Place { author: Author, share: Int, part_shares: List<Int>, tie_with_next: Tie? }

pub fn show(db: State, user: User, round: Round) -> ShownRound {
  claim is_picture_of(result, db, user, round)

  ShownRound {
    number: round.number,
    plan: round.plan,
    senior: round.senior.map(id => authors.label(db.profiles, id, round.names)),
    seats: round.authors.map(id => Seat {
      author: authors.shown(db, user, id, round.names),
      has_handed_in: round.handed_in.has(id),
      accepted: round.proposal?.accepted.get(id),
    }),
    proposal: round.proposal.map(proposal => show_proposal(db, user, proposal, round.names)),
    final_suggestion: round.final_suggestion(),
  }
}

fn show_proposal(db: State, user: User, proposal: Proposal, names: Names) -> ShownProposal {
  claim shows_proposal(result, db, proposal, names)

  standings = proposal.ranking.standings
  whole = standings.sum(standing => standing.total)
  places = List.filled_by(standings.size, at => Place {
    author: authors.shown(db, user, standings[at].author, names),
    share: thousandths(standings[at].total, whole),
    part_shares: part_shares(standings[at], standings.size),
    tie_with_next: tie_at(proposal.ranking, at),
  })

  ShownProposal {
    places,
    equal_billing: proposal.equal_billing,
    rebilled_by: proposal.billed_by.map(id => authors.label(db.profiles, id, names)),
    suggestions: proposal.suggestions.map((number, suggestion) => ShownSuggestion {
      number,
      maker: authors.shown(db, user, suggestion.maker, names),
      order: suggestion.order,
      reason: suggestion.reason,
      accepted: suggestion.accepted,
    }),
  }
}

// Among three authors, what one got for a part, less what you gave, is what the third gave.
pub fn parts_give_away_sheets(author_count: Int) -> Bool { author_count <= 3 }

fn part_shares(standing: Standing, author_count: Int) -> List<Int> {
  claim shows_parts(result, standing, author_count)

  if parts_give_away_sheets(author_count) { return [] }
  standing.points.map(points => thousandths(points, author_count * points_per_part))
}

fn tie_at(ranking: Ranking, at: Int) -> Tie? {
  if not ranking.near_ties.has(at) { return none }
  if ranking.is_exact_tie(at) { :exact } else { :near }
}

// Exact totals aren't sent, since with weights such as 1 and 100 their digits would spell out the
// points for each part.
pub fn thousandths(amount: Int, whole: Int) -> Int {
  require amount >= 0 and whole > 0
  claim is_rounded(result, amount, whole)

  (2000 * amount + whole) / (2 * whole)
}

// `reason` is none if the round ended because `by` left the paper.
pub data Ending { key number: Int, by: Text, at: Moment, reason: Text?, had_totals: Bool }

pub fn ending(db: State, past: PastRound, beside: Names = Map()) -> Ending {
  claim result.number == past.round.number
  claim result.by == authors.label(db.profiles, past.ended_by, past.round.names, beside: beside)
  claim result.at == past.ended and result.reason == past.reason
  claim result.had_totals == (past.round.proposal is not none)

  Ending {
    number: past.round.number,
    by: authors.label(db.profiles, past.ended_by, past.round.names, beside: beside),
    at: past.ended,
    reason: past.reason,
    had_totals: past.round.proposal is not none,
  }
}

// ## What the claims mean

pub spec fn is_picture_of(shown: ShownRound, db: State, user: User, round: Round) -> Bool {
  opaque
  shown.number == round.number
    and shown.plan == round.plan
    and shown.senior == round.senior.map(id => authors.label(db.profiles, id, round.names))
    and shown.final_suggestion == round.final_suggestion()
    and shown.seats.size == round.authors.size
    and every at, seat in shown.seats { shows_seat(seat, db, round, round.authors[at]) }
    and every seat in shown.seats { seat.author.is_you == (seat.author.id == user.id) }
    and match (shown.proposal, round.proposal) {
      (some(picture), some(proposal)) => shows_proposal(picture, db, proposal, round.names)
      (none, none) => true
      else => false
    }
}

spec fn shows_seat(seat: Seat, db: State, round: Round, id: Text) -> Bool {
  shows_author(seat.author, db, id, round.names)
    and seat.has_handed_in == round.handed_in.has(id)
    and seat.accepted == round.proposal?.accepted.get(id)
}

spec fn shows_proposal(shown: ShownProposal, db: State, proposal: Proposal, names: Names) -> Bool {
  shown.equal_billing == proposal.equal_billing
    and shown.rebilled_by == proposal.billed_by.map(id => authors.label(db.profiles, id, names))
    and shown.places.size == proposal.ranking.standings.size
    and every at, place in shown.places { shows_place(place, db, proposal.ranking, at, names) }
    and shown.suggestions.map(it => it.number) == proposal.suggestions.keys()
    and every it in shown.suggestions {
      proposal.suggestions.get(it.number) is some(saved) and shows_suggestion(it, db, saved, names)
    }
}

spec fn shows_suggestion(
  shown: ShownSuggestion,
  db: State,
  saved: Suggestion,
  names: Names,
) -> Bool {
  shows_author(shown.maker, db, saved.maker, names)
    and (shown.order, shown.accepted) == (saved.order, saved.accepted)
    and shown.reason == saved.reason
}

spec fn shows_place(place: Place, db: State, ranking: Ranking, at: Int, names: Names) -> Bool {
  require 0 <= at < ranking.standings.size

  standing = ranking.standings[at]
  is_level = ranking.standings.get(at + 1)?.total == standing.total
  shows_author(place.author, db, standing.author, names)
    and is_rounded(place.share, standing.total, ranking.standings.sum(it => it.total))
    and shows_parts(place.part_shares, standing, ranking.standings.size)
    and match place.tie_with_next {
      some(tie) => ranking.near_ties.has(at) and (tie is :exact) == is_level
      none => not ranking.near_ties.has(at)
    }
}

spec fn shows_parts(shares: [Int], standing: Standing, author_count: Int) -> Bool {
  if author_count <= 3 { return shares.size == 0 }
  shares.size == standing.points.size
    and every at, share in shares { is_rounded(share, standing.points[at], 100 * author_count) }
}

// `share` is the nearest number of thousandths, and a half goes up.
pub spec fn is_rounded(share: Int, amount: Int, whole: Int) -> Bool {
  (2 * share - 1) * whole <= 2000 * amount < (2 * share + 1) * whole
}

spec fn shows_author(author: Author, db: State, id: Text, names: Names) -> Bool {
  author.id == id
    and names.get(id) == author.name
    and author.email == db.email_of(id)
    and author.label == authors.label(db.profiles, id, names)
}

pub spec fn saved_name(db: State, id: Str) -> Text { db.profiles.row(id)?.name else "" }

pub spec fn name_on(db: State, paper: Paper, id: Str) -> Text? {
  if paper.round is some(round) { round.names.get(id) } else { some(saved_name(db, id)) }
}

// Rounding never makes an author seem to have less than someone whom they're ahead of.
pub proof fn rounding_keeps_order(
  less: Int,
  more: Int,
  whole: Int,
  shown_less: Int,
  shown_more: Int,
) {
  require less <= more and whole > 0
  require is_rounded(shown_less, less, whole) and is_rounded(shown_more, more, whole)
  claim shown_less <= shown_more
}
