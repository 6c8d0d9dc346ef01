// Who may see and do what. Queries and mutations get their rows from these functions, and don't
// test the user themselves.
import calls
import server/backend { User }
import ./paper { Paper }
import ./state { State }

// To prepare is to do the lead's work before a round, on the plan and the list of authors.
pub type Action = see | prepare | remove_author | leave | delete

// Returns why an author may not do this, or none if they may. The first row that matches wins.
table refusal(action: Action, is_lead: Bool) -> Str? {
  :prepare or :remove_author or :delete | false => "Only the paper's lead can do that."
  :leave                                | true  => "Make another author the lead before you leave."
  _                                     | _     => none
}

// The page asks this, so that it offers only what the server would allow.
pub fn allowed(user: User, saved: Paper) -> List<Action> {
  Action.all.filter(action => refusal(action, saved.lead == user.id) is none)
}

// Returns the paper if the user may do `action` to it. A stranger can't tell that it exists.
pub fn paper(db: State, user: User, id: Str, action: Action) -> Paper {
  claim if succeeds { result.authors.has(user.id) }

  saved = db.papers.get(id) else fail no_such_paper()
  if not saved.authors.has(user.id) { fail no_such_paper() }
  if refusal(action, saved.lead == user.id) is some(reason) { fail calls.forbidden(reason) }
  saved
}

fn no_such_paper() -> calls.CallError {
  calls.not_found("There's no such paper, or you aren't one of its authors.")
}

// The papers that the user is an author of, with their ids, newest first.
pub fn own_papers(db: State, user: User) -> List<(Text, Paper)> {
  db.papers.all_with_key(it => it.author, user.id).reversed().map(row => (row.key(), row.value()))
}

// The papers that have invited the user, with their ids.
pub fn invitations(db: State, user: User) -> List<(Text, Paper)> {
  inviting = db.papers.all_with_key(it => it.invited, db.email_of(user.id))
  inviting.map(row => (row.key(), row.value()))
}

pub fn inviting_paper(db: State, user: User, id: Str) -> Paper {
  if db.papers.get(id) is some(saved) and saved.invited.has(db.email_of(user.id)) { return saved }
  fail calls.not_found("That invitation is no longer open.")
}
