// Who did what on a final paper. It's worked out here because it goes by the exact points, which
// the page isn't sent. Nothing here reads a sheet.
import ../share/sheet { points_per_part }
import ./authors { name_in }
import ./paper { Paper }
import ./round { Round }
import ./shown_round { is_rounded, parts_give_away_sheets, thousandths }

// The last two are the reasons why a final paper may have none.
pub type Statement = given(Contributions) | single_part | three_authors

// `others` has those who are named for no part.
pub data Contributions { parts: List<PartLine>, others: List<Contributor> }

pub data PartLine { part: Text, named: List<PartShare> }

// `share` is in thousandths of the part's points.
pub data PartShare { author: Contributor, share: Int }

pub data Contributor { key id: Text, name: Text }

// Each author gives out this many points for a part, so it's also what each gets on average.
const even_share = points_per_part

// Returns none until the paper is final.
pub fn of(paper: Paper) -> Statement? {
  claim (result is none) == (paper.stage() is not :final)
  claim if result is some(statement) and paper.round is some(round) {
    match statement {
      :single_part => round.plan.parts.size == 1
      :three_authors => round.plan.parts.size > 1 and round.authors.size == 3
      :given(given) => round.plan.parts.size > 1
        and round.order_so_far() is some(order)
        and follows_rules(given, round, order)
    }
  }

  // Nobody is left out, and nobody is added.
  claim if result is some(:given(given)) and paper.round?.order_so_far() is some(order) {
    every id: Text {
      order.has(id) == (is_named(given, id) or given.others.any(it => it.id == id))
    }
  }

  // No one of three authors is sent what would let them work out the others' sheets.
  claim if paper.authors.size <= 3 { result is not some(:given(_)) }

  round = try paper.round
  if not round.is_final() { return none }
  if round.plan.parts.size == 1 { return :single_part }
  if parts_give_away_sheets(round.authors.size) { return :three_authors }

  order = round.order_so_far() else never
  parts = List.filled_by(round.plan.parts.size, at => line_for(round, order, at))
  others = order.filter(id => parts.all(line => line.named.all(it => it.author.id != id)))
  :given(Contributions { parts, others: others.map(id => contributor(round, id)) })
}

fn line_for(round: Round, order: [Text], at: Int) -> PartLine {
  claim is_line_for(result, round, order, at)

  named = named_for(round, order, at).map(id => PartShare {
    author: contributor(round, id),
    share: thousandths(points_of(round, id, at), round.authors.size * points_per_part),
  })

  PartLine { part: round.plan.parts[at].name, named }
}

// The sort is stable, so authors whose points are equal stay in the final order.
fn named_for(round: Round, order: [Text], at: Int) -> List<Text> {
  claim are_named_for(result, round, order, at)

  var ids = order.filter(id => points_of(round, id, at) >= even_share)
  ids.sort_by(id => -points_of(round, id, at))
  ids
}

fn points_of(round: Round, id: Str, at: Int) -> Int {
  claim result == got(round, id, at)

  standing = round.proposal?.ranking.standings.first_where(it => it.author == id)
    else panic("every author has a standing")
  standing.points[at]
}

fn contributor(round: Round, id: Str) -> Contributor {
  Contributor { id, name: name_in(round.names, id) }
}

// ## What the claims mean

spec fn follows_rules(given: Contributions, round: Round, order: [Text]) -> Bool {
  given.parts.size == round.plan.parts.size
    and every at, line in given.parts { is_line_for(line, round, order, at) }
    and given.others.map(it => it.id) == order.filter(id => not is_named(given, id))
    and every it in given.others { round.names.get(it.id) == it.name }
}

spec fn is_named(given: Contributions, id: Str) -> Bool {
  any line in given.parts { line.named.any(it => it.author.id == id) }
}

spec fn is_line_for(line: PartLine, round: Round, order: [Text], at: Int) -> Bool {
  require 0 <= at < round.plan.parts.size

  line.part == round.plan.parts[at].name
    and are_named_for(line.named.map(it => it.author.id), round, order, at)
    and every it in line.named {
      round.names.get(it.author.id) == it.author.name
        and is_rounded(it.share, got(round, it.author.id, at), 100 * round.authors.size)
    }
}

// A part has a hundred points for each author, so an even share is a hundred.
spec fn are_named_for(ids: [Text], round: Round, order: [Text], at: Int) -> Bool {
  is_permutation(ids, order.filter(id => got(round, id, at) >= 100))
    and every place in 1..ids.size { may_follow(ids[place - 1], ids[place], round, order, at) }
}

// The points that the round's saved ranking has for this author and part.
spec fn got(round: Round, id: Str, at: Int) -> Int {
  round.proposal?.ranking.standings.first_where(it => it.author == id)?.points.get(at) else 0
}

spec fn may_follow(first: Text, second: Text, round: Round, order: [Text], at: Int) -> Bool {
  (ahead, behind) = (got(round, first, at), got(round, second, at))
  ahead > behind
    or (ahead == behind and any i in 0..order.size {
      order[i] == first and any j in i + 1..order.size { order[j] == second }
    })
}
