// Who did what on a final paper. It's worked out here because it goes by the exact points, which
// the page isn't sent. Nothing here reads a sheet.
import ../share/sheet { points_per_part }
import ./authors { name_in }
import ./paper { Paper }
import ./round { Round }
import ./shown_round { parts_give_away_sheets, thousandths }

// The last two are the reasons why a final paper may have none.
pub type Statement = given(Contributions) | single_part | three_authors

// `others` has those who are named for no part.
pub data Contributions { parts: List<PartLine>, others: List<Contributor> }

pub data PartLine { part: Text, named: List<PartShare> }

// `share` is in thousandths of the part's points.
pub data PartShare { author: Contributor, share: Int }

pub data Contributor { key id: Text, name: Text }

// Each author gives out this many points for a part, so it's also what each gets on average.
const even_share = points_per_part

// Returns none until the paper is final.
pub fn of(paper: Paper) -> Statement? {
  round = try paper.round
  if not round.is_final() { return none }
  if round.plan.parts.size == 1 { return :single_part }
  if parts_give_away_sheets(round.authors.size) { return :three_authors }

  order = round.order_so_far() else never
  parts = List.filled_by(round.plan.parts.size, at => line_for(round, order, at))
  others = order.filter(id => points_of(round, id).all(points => points < even_share))
  :given(Contributions { parts, others: others.map(id => contributor(round, id)) })
}

// The sort is stable, so authors whose points are equal stay in the final order.
fn line_for(round: Round, order: [Text], at: Int) -> PartLine {
  var ids = order.filter(id => points_of(round, id)[at] >= even_share)
  ids.sort_by(id => -points_of(round, id)[at])
  named = ids.map(id => PartShare {
    author: contributor(round, id),
    share: thousandths(points_of(round, id)[at], round.authors.size * points_per_part),
  })

  PartLine { part: round.plan.parts[at].name, named }
}

fn points_of(round: Round, id: Str) -> [Int] {
  round.proposal?.ranking.standings.first_where(standing => standing.author == id)?.points
    else panic("every author has a standing")
}

fn contributor(round: Round, id: Str) -> Contributor {
  Contributor { id, name: name_in(round.names, id) }
}
