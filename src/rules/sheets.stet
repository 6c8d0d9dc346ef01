// Sheets, and the totals that come from them.
part of rules

// A sheet is only saved by its author, while its round is collecting, and only goes with its paper.
pub fn sheets_are_own(user: Str, before: State, after: State) -> Bool {
  after.sheets.all_changes(before.sheets, ((id, number, author), _, now) => {
    stored = now else return not after.papers.has(id)
    author == user and stored.owner == user and is_collecting(before.papers.get(id), number)
  })
}

fn is_collecting(paper: Paper?, number: Int) -> Bool {
  paper?.round is some(round) and round.number == number and round.proposal is none
}

pub fn sheets_are_valid(before: State, after: State) -> Bool {
  after.sheets.all_changes(before.sheets, ((id, _, author), _, now) => {
    stored = now else return true
    stored.read(private_rows.read_as(stored.owner)) is some(saved)
      and gives_all_to_others(saved.sheet, author, before.papers.get(id))
  })
}

fn gives_all_to_others(sheet: Sheet, author: Str, paper: Paper?) -> Bool {
  round = paper?.round else return false
  seat = round.authors.find(author) else return false
  sheet.is_valid(round.plan.parts.size, round.authors.size, seat)
}

// A round lists an author as having handed in from the change that saves their sheet, and not
// before.
pub fn handed_in_means_saved(before: State, after: State) -> Bool {
  are_listed = after.sheets.all_changes(before.sheets, ((id, _, author), _, now) => {
    now is none or (after.papers.get(id)?.round is some(round) and round.handed_in.has(author))
  })

  are_listed and after.papers.all_changes(before.papers, (id, was, now) => {
    round = now?.round else return true
    earlier = was?.round else return round.handed_in.is_empty()
    earlier.handed_in.all(author => round.handed_in.has(author)) and round.handed_in.all(author => {
      earlier.handed_in.has(author) or after.sheets.has((id, round.number, author))
    })
  })
}

pub fn totals_wait_for_all(before: State, after: State) -> Bool {
  after.papers.all_changes(before.papers, (id, was, now) => {
    round = now?.round else return true
    if was?.round?.proposal is some(earlier) { return round.proposal?.ranking == earlier.ranking }
    round.proposal is none
      or round.authors.all(author => after.sheets.has((id, round.number, author)))
  })
}

// A proposal starts as the ranking of its own round's saved sheets, weights and senior author, so
// all that `rank` claims is true of what the authors accept. Other rules keep those from changing.
pub fn ranking_is_of_sheets(before: State, after: State) -> Bool {
  after.papers.all_changes(before.papers, (id, was, now) => {
    round = now?.round else return true
    proposal = round.proposal else return true
    was?.round?.proposal is not none
      or is_ranking_of(proposal.ranking, round, saved_sheets(after, id, round))
  })
}

pub fn is_ranking_of(ranking: Ranking, round: Round, sheets: [Sheet]) -> Bool {
  are_complete(round.plan.parts, round.authors.size, sheets)
    and ranking == rank(round.plan, round.authors, sheets, senior: round.senior)
}

// The sheet for each seat. One that's missing is empty, and so isn't valid. Only the rules and the
// claims can call this (main.stet).
pub fn saved_sheets(db: State, id: Str, round: Round) -> List<Sheet> {
  round.authors.map(author => {
    stored = db.sheets.get((id, round.number, author))
    stored?.read(private_rows.read_as(author))?.sheet else Sheet { points: [] }
  })
}
