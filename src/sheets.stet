// An author's own sheet. Handing in the last one works out the totals.
import calls { Edit }
import server/backend { Tx, User }
import server/private_rows { Private }
import ../share/sheet { Points, points_per_part, Sheet }
import ./access
import ./news
import ./paper { Paper }
import ./round { Round }
import ./shown_round { ShownRound }
import ./state { SavedSheet, State }

// Until it's handed in, `sheet` is what the form starts from.
pub data OwnSheet { round: ShownRound, seat: Int, sheet: Sheet, is_handed_in: Bool, is_open: Bool }

export query mine(user: User, db: State, id: Text, number: Int) -> OwnSheet {
  // The rules file each round under its own number.
  claim if succeeds and (db.past_rounds.row((id, number))?.round.number else number) == number {
    result.round.number == number
  }

  claim if succeeds and db.sheets.row((id, result.round.number, user.id)) is some(stored) {
    stored.owner != user.id or stored == Private(user.id, SavedSheet { sheet: result.sheet })
  }

  // The names beside the fields are in the order of the seats that the points will go to.
  claim if succeeds and db.papers.row(id)?.round is some(current) and current.number == number {
    shown_round.is_picture_of(result.round, db, user, current)
      and current.authors.get(result.seat) == user.id
  }

  paper = access.paper(db, user, id, :see)
  round = access.any_round(db, user, id, number)
  OwnSheet {
    round: shown_round.show(db, user, round),
    seat: seat_of(round, user),
    sheet: current_sheet(db, user, id, round),
    is_handed_in: round.handed_in.has(user.id),
    is_open: paper.round?.number == number and access.allowed(user, paper).has(:hand_in),
  }
}

export mutation hand_in(
  user: User,
  edit db: State,
  edit tx: Tx,
  id: Text,
  number: Int,
  change: Edit<Sheet>,
) -> Sheet {
  // The sheet that was sent is the one that's saved, for the round that it was meant for.
  claim if succeeds {
    any was: Sheet { change.over(was) returns sent and sent == result }
      and db.sheets.row((id, number, user.id)) == Private(user.id, SavedSheet { sheet: result })
  }

  // The totals come with the last sheet.
  claim if succeeds {
    db.papers.row(id)?.round is some(round)
      and round.number == number
      and (round.proposal is not none)
        == every author in round.authors { db.sheets.has((id, number, author)) }
  }

  // Even the last sheet leaves no trace in other rows but the proposal.
  claim if succeeds { changes_only_progress(old db, db, id, number, user.id) }

  // A valid sheet is taken, unless it's an edit of one that has changed since.
  claim if access.may_in_round(old db, user.id, id, number, :hand_in)
      and (old db).papers.row(id)?.round is some(round)
      and round.authors.find(user.id) is some(seat)
      and current_sheet(old db, user, id, round) returns current
      and change.over(current) returns sent {
    succeeds == sent.is_valid(round.plan.parts.size, round.authors.size, seat)
  }

  // The reply tells no more than the check does, and a refusal changes nothing (secrecy.stet).
  claim if checked(old db, user, id, number, change) returns passed {
    succeeds and result == passed.2
  }

  claim if checked(old db, user, id, number, change) fails refusal {
    fails calls.CallError(given) and identical(given, refusal) and identical(db, old db)
  }

  (paper, round, sheet) = checked(db, user, id, number, change)
  db.sheets.put((id, number, user.id), Private(user.id, SavedSheet { sheet }))
  updated = round.with_sheet_from(user.id, access.totals(db, id, round))
  db.papers.put(id, Paper { ..paper, round: updated })
  if updated.proposal is not none { news.tell_others(db, edit tx, id, paper.authors, :proposed) }
  sheet
}

// The rules keep the rest of the paper and its round from changing, and say what the proposal is.
spec fn changes_only_progress(was: State, now: State, id: Text, number: Int, author: Text) -> Bool {
  opaque
  State { profiles, usage, papers, past_rounds, times_enabled, sheets } = now
  identical(profiles, was.profiles)
    and identical(usage, was.usage)
    and identical(past_rounds, was.past_rounds)
    and identical(times_enabled, was.times_enabled)
    and sheets.differs_only_at(was.sheets, (id, number, author))
    and papers.differs_only_at(was.papers, id)
    and was.papers.row(id) is some(paper)
    and paper.round is some(round)
    and papers.row(id) is some(updated)
    and (updated.lead, updated.rounds_opened) == (paper.lead, paper.rounds_opened)
    and updated.round is some(later)
    and later.opened == round.opened
    and later.handed_in
      == if round.handed_in.has(author) { round.handed_in } else { round.handed_in + [author] }
}

// Returns the paper, its round and the sheet to save, if the user may hand this in.
pub fn checked(
  db: State,
  user: User,
  id: Str,
  number: Int,
  change: Edit<Sheet>,
) -> (Paper, Round, Sheet) {
  (paper, round) = access.round(db, user, id, number, :hand_in)
  sheet = change.over(current_sheet(db, user, id, round))
  check_sheet(sheet, round, seat_of(round, user))
  (paper, round, sheet)
}

fn seat_of(round: Round, user: User) -> Int {
  round.authors.find(user.id) else fail calls.not_found("You weren't an author in that round.")
}

fn check_sheet(sheet: Sheet, round: Round, seat: Int) {
  claim succeeds == sheet.is_valid(round.plan.parts.size, round.authors.size, seat)

  if not sheet.is_valid(round.plan.parts.size, round.authors.size, seat) {
    fail calls.invalid(mistake_on(sheet, round, seat))
  }
}

fn mistake_on(sheet: Sheet, round: Round, seat: Int) -> Text {
  for at, part in round.plan.parts {
    row = sheet.points.get(at) else break
    if (row.get(seat) else 0) > 0 { return "You can't give points to yourself." }
    if row.sum() != points_per_part {
      return "The points for “{part.name}” add up to {row.sum()}, and have to add up to 100."
    }
  }

  "That sheet doesn't have this round's parts and authors."
}

// Returns what the user has handed in, or else their last sheet for these authors, or a blank one.
fn current_sheet(db: State, user: User, id: Str, round: Round) -> Sheet {
  if access.own_sheet(db, user, id, round.number) is some(sheet) { return sheet }
  earlier = access.past_rounds(db, user, id).map(past => copy past.round)
  own_sheets = earlier.map(past => access.own_sheet(db, user, id, past.number))
  starting_sheet(round, earlier, own_sheets)
}

// `earlier` is newest first, and `sheets` has the author's sheet for each, if they handed one in.
fn starting_sheet(round: Round, earlier: [Round], sheets: [Sheet?]) -> Sheet {
  for at, past in earlier {
    if past.number > round.number or past.authors.sorted() != round.authors.sorted() { continue }
    if sheets[at] is some(sheet) { return carried_over(sheet, past, round) }
  }

  Sheet { points: round.plan.parts.map(_ => blank_row(round)) }
}

// Both rounds have the same authors, though a change of name may have moved their seats.
fn carried_over(sheet: Sheet, from: Round, to: Round) -> Sheet {
  seats = to.authors.filter_map(author => from.authors.find(author))
  points = to.plan.parts.map(part => {
    at = from.plan.parts.find_where(it => it.id == part.id) else return blank_row(to)
    seats.map(seat => sheet.points[at][seat])
  })

  Sheet { points }
}

fn blank_row(round: Round) -> List<Points> { List.filled(round.authors.size, Points(0)) }
