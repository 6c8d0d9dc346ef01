// Who may see and do what. Queries and mutations get their rows from these functions, and don't
// test the user themselves.
import calls
import server/backend { User }
import server/private_rows
import ../share/sheet { Sheet }
import ./paper { Paper, Stage }
import ./ranking { rank, Ranking }
import ./round { is_agreed, PastRound, Round, Suggestion }
import ./rules
import ./state { State }

// To prepare is to do the lead's work before a round, on the plan and the list of authors. To
// answer is to do any of what an author can about the orders on offer.
pub type Action = see | prepare | remove_author | leave | delete | call_off | hand_in | answer

// The rules in NOTES.md, written without the tables below, which are proved to agree with it.
pub spec fn may(user_id: Str, action: Action, saved: Paper) -> Bool {
  (is_lead, is_between_rounds) = (saved.lead == user_id, saved.round is none)
  is_collecting = saved.round is some(current) and current.proposal is none
  is_final = saved.round?.proposal is some(proposal) and is_agreed(proposal, saved.authors)
  saved.authors.has(user_id) and match action {
    :see => true
    :prepare => is_lead and is_between_rounds
    :remove_author | :delete =>
      is_lead and is_between_rounds and (saved.rounds_opened == 0 or saved.authors.size == 1)
    :leave => not is_lead and not is_final
    :call_off => is_lead and is_collecting
    :hand_in => is_collecting
    :answer => saved.round?.proposal is not none and not is_final
  }
}

// The same, for something that's done to the round with this number.
pub spec fn may_in_round(db: State, user_id: Str, id: Str, number: Int, action: Action) -> Bool {
  db.papers.row(id) is some(saved) and saved.round?.number == number and may(user_id, action, saved)
}

// Returns why an author may not do this, or none if they may.
fn refusal(user: User, saved: Paper, action: Action) -> Str? {
  claim if saved.authors.has(user.id) { (result is none) == may(user.id, action, saved) }

  if role_refusal(action, is_lead: saved.lead == user.id) is some(reason) { return reason }
  if stage_refusal(action, saved.stage()) is some(reason) { return reason }

  // Otherwise a lead could settle the order by dropping whoever objects to it.
  if action is :remove_author | :delete and saved.rounds_opened > 0 and saved.authors.size > 1 {
    return "After the first round has opened, only authors can take themselves off the paper."
  }

  none
}

// In these tables, the first row that matches wins.
table role_refusal(action: Action, is_lead: Bool) -> Str? {
  :prepare or :remove_author or :delete or :call_off | false => "Only the paper's lead can do that."
  :leave | true => "Make another author the lead before you leave."
  _      | _    => none
}

table stage_refusal(action: Action, stage: Stage) -> Str? {
  :see                  | _       => none
  _                     | :final  => "Every author has accepted the order, so it's final and nothing can change."
  :leave                | _       => none
  :answer               | :review => none
  :answer               | _       => "There's no order to answer until every sheet is in."
  :call_off or :hand_in | :sheets => none
  :call_off or :hand_in | :setup  => "No round is open."
  :call_off or :hand_in | :review => "Every sheet is in and the totals are out, so it's too late for that."
  _                     | :setup  => none
  _                     | _       => "A round is under way, so that has to wait until it has ended."
}

// The page asks this, so that it offers only what the server would allow.
pub fn allowed(user: User, saved: Paper) -> List<Action> {
  Action.all.filter(action => refusal(user, saved, action) is none)
}

pub proof fn offers_what_is_allowed(user: User, saved: Paper, action: Action) {
  require saved.authors.has(user.id)
  claim allowed(user, saved).has(action) == may(user.id, action, saved)
}

// Returns the paper if the user may do `action` to it. A stranger can't tell that it exists.
pub fn paper(db: State, user: User, id: Str, action: Action) -> Paper {
  claim succeeds == (db.papers.row(id) is some(row) and may(user.id, action, row))
  claim if succeeds {
    result.authors.has(user.id) and identical(db.papers.row(id), some(result))
  }

  saved = db.papers.get(id) else fail no_such_paper()
  if not saved.authors.has(user.id) { fail no_such_paper() }
  if refusal(user, saved, action) is some(reason) { fail calls.forbidden(reason) }
  saved
}

// The same, for something that's done to a round. `number` is the round on the user's screen, so
// that what was meant for one round never lands on the next.
pub fn round(db: State, user: User, id: Str, number: Int, action: Action) -> (Paper, Round) {
  claim succeeds == may_in_round(db, user.id, id, number, action)

  saved = paper(db, user, id, :see)
  if saved.round is some(current) and current.number == number {
    if refusal(user, saved, action) is some(reason) { fail calls.forbidden(reason) }
    return (copy saved, current)
  }

  fail calls.invalid("Round {number} has ended, so nothing was saved.")
}

// Returns a suggestion that's standing in this round, to accept.
pub fn suggestion(current: Round, number: Int) -> Suggestion {
  current.proposal?.suggestions.get(number)
    else fail calls.invalid("That suggestion has been withdrawn, so nothing was saved.")
}

// The same, to withdraw.
pub fn own_suggestion(user: User, current: Round, number: Int) -> Suggestion {
  standing = suggestion(current, number)
  if standing.maker != user.id {
    fail calls.forbidden("Only the author who made a suggestion can withdraw it.")
  }

  standing
}

// Returns the current round or an earlier one, to look at.
pub fn any_round(db: State, user: User, id: Str, number: Int) -> Round {
  if paper(db, user, id, :see).round is some(current) and current.number == number {
    return current
  }

  db.past_rounds.get((id, number))?.round else fail calls.not_found("There's no such round.")
}

pub fn past_round(db: State, user: User, id: Str, number: Int) -> PastRound {
  _ = paper(db, user, id, :see)
  db.past_rounds.get((id, number)) else fail calls.not_found("There's no such earlier round.")
}

// A paper's earlier rounds, newest first.
pub fn past_rounds(db: State, user: User, id: Str) -> List<PastRound> {
  _ = paper(db, user, id, :see)
  db.past_rounds.all().under(id).reversed().values()
}

fn no_such_paper() -> calls.CallError {
  calls.not_found("There's no such paper, or you aren't one of its authors.")
}

// The papers that the user is an author of, with their ids, newest first.
pub fn own_papers(db: State, user: User) -> List<(Text, Paper)> {
  claim every found in result {
    identical(db.papers.row(found.0), some(found.1)) and found.1.authors.has(user.id)
  }

  db.papers.all_with_key(it => it.author, user.id).reversed().map(row => (row.key(), row.value()))
}

// The papers that have invited the user, with their ids.
pub fn invitations(db: State, user: User) -> List<(Text, Paper)> {
  claim every found in result {
    identical(db.papers.row(found.0), some(found.1)) and found.1.invited.has(db.email_of(user.id))
  }

  inviting = db.papers.all_with_key(it => it.invited, db.email_of(user.id))
  inviting.map(row => (row.key(), row.value()))
}

pub fn inviting_paper(db: State, user: User, id: Str) -> Paper {
  if db.papers.get(id) is some(saved) and saved.invited.has(db.email_of(user.id)) { return saved }
  fail calls.not_found("That invitation is no longer open.")
}

// ## Sheets
// Apart from the rules, only these two functions can look inside a saved sheet (main.stet).

pub fn own_sheet(db: State, user: User, id: Str, number: Int) -> Sheet? {
  claim if result is not none { db.sheets.row((id, number, user.id))?.owner == user.id }

  stored = try db.sheets.get((id, number, user.id))
  stored.read(private_rows.read_as(user.id))?.sheet
}

// Totals a round's sheets, or returns none while any is missing.
pub fn totals(db: State, id: Str, current: Round) -> Ranking? {
  claim (result is not none)
    == current.authors.all(author => db.sheets.has((id, current.number, author)))
  claim if result is some(ranking) {
    rules.is_ranking_of(ranking, current, rules.saved_sheets(db, id, current))
  }

  var sheets = List<Sheet>()
  for author in current.authors {
    stored = try db.sheets.get((id, current.number, author))
    sheets.push(
      stored.read(private_rows.read_as(author))?.sheet else panic("a sheet is its author's")
    )
  }

  prove sheets == rules.saved_sheets(db, id, current)
  rank(current.plan, current.authors, sheets, senior: current.senior)
}
