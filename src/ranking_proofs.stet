// What the claims in ranking.stet mean, and the lemmas that prove them. None of this is built.
part of ranking

spec fn weight_of(parts: [Part], at: Int) -> Int { parts.get(at)?.weight else 0 }

spec fn given(sheet: Sheet, part: Int, seat: Int) -> Int {
  sheet.points.get(part)?.get(seat) else 0
}

spec fn weighted(parts: [Part], sheet: Sheet, seat: Int) -> Int {
  range_list(0, parts.size).sum(at => weight_of(parts, at) * given(sheet, at, seat))
}

spec fn credit_from_all(parts: [Part], sheets: [Sheet], seat: Int) -> Int {
  sheets.sum(sheet => weighted(parts, sheet, seat))
}

spec fn credit_from_others(parts: [Part], sheets: [Sheet], seat: Int) -> Int {
  require 0 <= seat < sheets.size

  sheets.without(seat).sum(sheet => weighted(parts, sheet, seat))
}

spec fn points_from_others(sheets: [Sheet], part: Int, seat: Int) -> Int {
  require 0 <= seat < sheets.size

  sheets.without(seat).sum(sheet => given(sheet, part, seat))
}

// The standing is what the other authors' sheets give to the one in `seat`.
spec fn is_earned(
  standing: Standing,
  parts: [Part],
  authors: [Text],
  sheets: [Sheet],
  seat: Int,
) -> Bool {
  require 0 <= seat < authors.size and authors.size == sheets.size

  standing.author == authors[seat]
    and standing.total == credit_from_others(parts, sheets, seat)
    and standing.points.size == parts.size
    and every at in 0..parts.size { standing.points[at] == points_from_others(sheets, at, seat) }
}

spec fn may_follow(above: Standing, below: Standing, senior: Text?) -> Bool {
  below.author == senior or (above.author != senior and above.total >= below.total)
}

spec fn keeps_seats(above: Standing, below: Standing, authors: [Text], senior: Text?) -> Bool {
  above.total != below.total or below.author == senior or any later in 0..authors.size {
    authors[later] == below.author and any earlier in 0..later { authors[earlier] == above.author }
  }
}

// The two shares differ by no more than `margin` thousandths.
spec fn is_near_tie(standings: [Standing], margin: Margin, senior: Text?, place: Int) -> Bool {
  0 <= place < standings.size - 1
    and standings[place + 1].author != senior
    and 1000 * (standings[place].total - standings[place + 1].total)
      <= margin * standings.sum(standing => standing.total)
}

// The brief's main rule, from the author's side: whatever else they'd put on their sheet, they'd
// have had the same points and the same total, out of the same whole.
pub proof fn own_sheet_gains_nothing(
  plan: Plan,
  authors: [Text],
  senior: Text?,
  sheets: [Sheet],
  other_sheets: [Sheet],
  seat: Int,
) {
  require are_complete(plan.parts, authors.size, sheets)
  require are_complete(plan.parts, authors.size, other_sheets)
  require 0 <= seat < authors.size and sheets.without(seat) == other_sheets.without(seat)
  require every other in 0..authors.size { other == seat or authors[other] != authors[seat] }

  spec first = rank(plan, authors, sheets, senior: senior).standings
  spec second = rank(plan, authors, other_sheets, senior: senior).standings
  claim first.sum(it => it.total) == second.sum(it => it.total)
  claim every one in first {
    every other in second {
      if one.author == authors[seat] and other.author == authors[seat] { one == other }
    }
  }
}

proof fn own_sheet_counts_for_nothing(parts: [Part], sheets: [Sheet], seat: Int) {
  require are_complete(parts, sheets.size, sheets) and 0 <= seat < sheets.size
  claim credit_from_all(parts, sheets, seat) == credit_from_others(parts, sheets, seat)

  prove every at in 0..parts.size { given(sheets[seat], at, seat) == 0 }
}

proof fn no_credit_is_lost(parts: [Part], sheets: [Sheet]) {
  require are_complete(parts, sheets.size, sheets)
  claim range_list(0, sheets.size).sum(seat => credit_from_all(parts, sheets, seat))
    == sheets.size * 100 * parts.sum(it => it.weight)

  seats = range_list(0, sheets.size)
  each_gives = 100 * parts.sum(it => it.weight)
  prove every own in 0..sheets.size {
    seats.sum(seat => weighted(parts, sheets[own], seat)) == each_gives
  } by {
    sheet_gives_all(parts, sheets[own], sheets.size, own)
  }

  // Adding up what each author gets is the same as adding up what each sheet gives.
  proof sum_by_rows_or_columns(
    sheets,
    seats,
    (sheet, seat) => weighted(parts, sheet, seat),
    _ => each_gives,
    seat => credit_from_all(parts, sheets, seat),
  )
  proof sum_bounds(sheets, _ => each_gives, each_gives, each_gives)
}

proof fn sheet_gives_all(parts: [Part], sheet: Sheet, authors: Int, own: Int) {
  require sheet.is_valid(parts.size, authors, own)
  claim range_list(0, authors).sum(seat => weighted(parts, sheet, seat))
    == 100 * parts.sum(it => it.weight)

  seats = range_list(0, authors)
  prove every at in 0..parts.size {
    seats.sum(seat => weight_of(parts, at) * given(sheet, at, seat)) == 100 * weight_of(parts, at)
  } by {
    prove seats.sum(seat => given(sheet, at, seat)) == 100
  }

  proof sum_by_rows_or_columns(
    range_list(0, parts.size),
    seats,
    (at, seat) => weight_of(parts, at) * given(sheet, at, seat),
    at => 100 * weight_of(parts, at),
    seat => weighted(parts, sheet, seat),
  )
}
