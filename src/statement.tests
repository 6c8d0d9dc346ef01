import random
import ../share/plan { Part, Plan }
import ../share/sheet { Points, Sheet }
import ./ranking { rank }
import ./round { Proposal }

// ## Against a plain model

type AuthorCount = Int where 3 <= it <= 30
type PartCount = Int where 1 <= it <= 12

// Each author gives a part's points in two lots, often of 50, so ties and even shares are common.
fn random_sheet(edit rng: random.Rng, authors: Int, parts: Int, seat: Int) -> Sheet {
  var rows = List<List<Points>>()
  for _ in 0..parts {
    var row = List.filled(authors, Points(0))
    first = [50, 50, 49, 1][rng.below(4)]
    for lot in [first, 100 - first] { row[(seat + 1 + rng.below(authors - 1)) % authors] += lot }
    rows.push(row)
  }

  Sheet { points: rows }
}

// This counts down through every number of points that an author could have.
fn model(round: Round, sheets: [Sheet], order: [Text]) -> Contributions {
  var parts = List<PartLine>(), mentioned = Set<Text>()
  for at, part in round.plan.parts {
    whole = sheets.sum(sheet => sheet.points[at].sum(points => Int(points)))
    got = order.map(id => sheets.sum(it => Int(it.points[at][round.authors.find(id) else never])))
    var named = List<PartShare>()
    for points in reverse 0..=(got.max() else never) {
      for place, id in order {
        if got[place] != points or points * order.size < whole { continue }
        share = (10_000 * points / whole + 5) / 10
        named.push(PartShare { author: Contributor { id, name: "Dr {id}" }, share })
        mentioned.add(id)
      }
    }

    parts.push(PartLine { part: part.name, named })
  }

  others = order.filter(id => not mentioned.has(id)).map(id => Contributor { id, name: "Dr {id}" })
  Contributions { parts, others }
}

test "whatever the sheets and the final order, the statement follows the rules" (
  author_count: AuthorCount,
  part_count: PartCount,
  seed: u32,
  has_senior: Bool,
  is_suggested: Bool,
) {
  var rng = random.new(seed), sheets = List<Sheet>()
  ids = List.filled_by(author_count, seat => Text("a{seat}"))
  for seat in 0..ids.size {
    sheets.push(random_sheet(edit rng, ids.size, part_count, seat))
  }

  parts = List.filled_by(part_count, at => Part { id: -at, name: "Part {at}", weight: 1 + at })
  plan = Plan { title: "Moss on Mars", parts, margin: 10 }
  senior = if has_senior { some(ids[0]) } else { none }
  now = Clock.now()

  var proposal = Proposal { ranking: rank(plan, ids, sheets, senior: senior) }
  var order = proposal.order()
  if is_suggested {
    rng.shuffle(edit order.authors[..ids.size - if has_senior { 1 } else { 0 }])
    proposal = proposal.with_suggestion(ids[0], order, "Why not", now)
  }

  names = Map.of(ids, id => (id, Text("Dr {id}")))
  var round = Round { number: 1, plan, authors: ids, senior, opened: now, proposal, names }
  for id in ids {
    expect of(paper_with(round)) is none
    round = if is_suggested {
      round.with_suggestion_accepted(1, id, now)
    } else {
      round.accepted_by(id, now)
    }
  }

  expect of(paper_with(round))
    == if part_count == 1 {
      Statement.single_part
    } else if author_count == 3 {
      Statement.three_authors
    } else {
      Statement.given(model(round, sheets, order.authors))
    }
}

fn paper_with(round: Round) -> Paper {
  Round { plan, authors, senior, .. } = round
  Paper { plan, lead: authors[0], authors, senior, rounds_opened: 1, round }
}
