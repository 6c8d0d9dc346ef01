// Totals the credit on a round's sheets, puts the authors in order and finds the near ties.
// `sheets[seat]` is always the sheet of the author in that seat.
part ranking_proofs

import ../share/plan { Margin, Part, Plan }
import ../share/sheet { Sheet }

// `points` is what they got for each part, and `total` adds those up by weight.
pub data Standing { author: Text, points: List<Int>, total: Int }

// A near tie is named by its higher place, so 0 is a tie between the first two standings.
pub data Ranking { standings: List<Standing>, near_ties: List<Int> }

pub fn Ranking.is_exact_tie(self, place: Int) -> Bool {
  @standings[place].total == @standings[place + 1].total
}

// A `senior` author is listed last, whatever their credit.
pub fn rank(plan: Plan, authors: [Text], sheets: [Sheet], senior: Text? = none) -> Ranking {
  require are_complete(plan.parts, authors.size, sheets)

  // Every author has a place, with points and a total that leave out their own sheet, and every
  // place is one of those.
  claim result.standings.size == authors.size
  claim every seat in 0..authors.size {
    any standing in result.standings { is_earned(standing, plan.parts, authors, sheets, seat) }
  }

  claim every standing in result.standings {
    any seat in 0..authors.size { is_earned(standing, plan.parts, authors, sheets, seat) }
  }

  // The totals always add up to the same, so no sheet changes its author's share either.
  claim result.standings.sum(it => it.total) == authors.size * 100 * plan.parts.sum(it => it.weight)

  // Only the senior author follows the senior author, or someone who has less credit.
  claim every place in 1..authors.size {
    may_follow(result.standings[place - 1], result.standings[place], senior)
  }

  // Authors whose totals are equal stay in the order of their seats.
  claim every place in 1..authors.size {
    keeps_seats(result.standings[place - 1], result.standings[place], authors, senior)
  }

  claim every place: Int {
    result.near_ties.has(place) == is_near_tie(result.standings, plan.margin, senior, place)
  }

  // Each author is listed as often as they have a seat, which the rules keep to once.
  claim is_permutation(result.standings.map(it => it.author), authors)

  standings = in_order(tally(plan.parts, authors, sheets), senior)
  Ranking { near_ties: near_ties(standings, plan.margin, senior), standings }
}

pub fn are_complete(parts: [Part], authors: Int, sheets: [Sheet]) -> Bool {
  sheets.size == authors
    and every seat in 0..sheets.size { sheets[seat].is_valid(parts.size, authors, seat) }
}

// Returns a standing for each seat.
fn tally(parts: [Part], authors: [Text], sheets: [Sheet]) -> List<Standing> {
  require are_complete(parts, authors.size, sheets)
  claim result.size == authors.size
  claim every seat in 0..authors.size { is_earned(result[seat], parts, authors, sheets, seat) }

  claim result.sum(it => it.total) == authors.size * 100 * parts.sum(it => it.weight)

  var standings = List<Standing>()
  for seat, author in authors {
    invariant standings.sum(it => it.total)
      == range_list(0, seat).sum(earlier => credit_from_all(parts, sheets, earlier))

    proof own_sheet_counts_for_nothing(parts, sheets, seat)
    standings.push(Standing {
      author,
      points: points_for(parts, sheets, seat),
      total: total_for(parts, sheets, seat),
    })
  }

  proof no_credit_is_lost(parts, sheets)
  standings
}

fn points_for(parts: [Part], sheets: [Sheet], seat: Int) -> List<Int> {
  require are_complete(parts, sheets.size, sheets) and 0 <= seat < sheets.size
  claim result.size == parts.size
  claim every at in 0..parts.size { result[at] == points_from_others(sheets, at, seat) }

  List.filled_by(parts.size, at => sheets.sum(sheet => sheet.points[at][seat]))
}

fn total_for(parts: [Part], sheets: [Sheet], seat: Int) -> Int {
  claim result == credit_from_all(parts, sheets, seat)

  var total = 0
  for sheet in sheets { total += credit_from(parts, sheet, seat) }
  total
}

fn credit_from(parts: [Part], sheet: Sheet, seat: Int) -> Int {
  claim result == weighted(parts, sheet, seat)

  var credit = 0
  for at, part in parts { credit += part.weight * sheet.points[at][seat] }
  credit
}

// The sort is stable, so authors whose totals are equal stay in the order of their seats.
fn in_order(take standings: List<Standing>, senior: Text?) -> List<Standing> {
  standings.sort_by(standing => (standing.author == senior, -standing.total))
  standings
}

fn near_ties(standings: [Standing], margin: Margin, senior: Text?) -> List<Int> {
  claim every place: Int {
    result.has(place) == is_near_tie(standings, margin, senior, place)
  }

  whole = standings.sum(standing => standing.total)
  var places = List<Int>()
  for place in 0..standings.size - 1 {
    if standings[place + 1].author == senior { continue }
    gap = standings[place].total - standings[place + 1].total
    if gap * 1000 <= margin * whole { places.push(place) }
  }

  places
}
