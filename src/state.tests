// These tests break each rule in `State.rules` on purpose. The mutations never do, so nothing else
// would notice if a rule were weakened or removed.
import ../share/sheet { Points }
import ./papers { sample_plan }
import ./ranking { Ranking, sheet_of }
import ./round { Proposal, Round }

// Returns whether the rules let `user_id` make this edit.
fn is_allowed(before: State, user_id: Str, role: Int = 0, make_edit: fn(edit State)) -> Bool {
  var after = copy before, tx = saved_state.fake_tx(user_id, Moment.epoch(), role)
  make_edit(edit after)
  saved_state.run_rules(before, after, edit tx)
  tx.broken_rule is none
}

fn profile_of(id: Str) -> Profile { Profile { name: "Someone", email: "{id}@example.com" } }

test "only staff can set someone else's profile" {
  expect is_allowed(State {}, "ann", db => db.profiles.put("ann", profile_of("ann")))
  expect not is_allowed(State {}, "bo", db => db.profiles.put("ann", profile_of("ann")))
  expect is_allowed(
    State {},
    "bo",
    Role.staff.rank(),
    db => db.profiles.put("ann", profile_of("ann")),
  )
}

test "a profile's address never changes" {
  var before = State {}
  before.profiles.put("ann", profile_of("ann"))
  renamed = Profile { ..profile_of("ann"), name: "Ann Lee" }
  expect is_allowed(before, "ann", db => db.profiles.put("ann", renamed))
  expect not is_allowed(before, "ann", db => db.profiles.put("ann", profile_of("bo")))
}

test "whoever starts a paper is its only author" {
  alone = Paper { plan: sample_plan(), lead: "ann", authors: ["ann"] }
  with_bo = Paper { ..alone, authors: ["ann", "bo"] }
  expect is_allowed(State {}, "ann", db => db.papers.put("p", alone))
  expect not is_allowed(State {}, "bo", db => db.papers.put("p", alone))
  expect not is_allowed(State {}, "ann", db => db.papers.put("p", with_bo))
}

// Ann leads the paper "p", and Bo and Cy are its other authors.
fn in_setup() -> State {
  var db = State {}
  db.papers.insert("p", Paper { plan: sample_plan(), lead: "ann", authors: ["ann", "bo", "cy"] })
  db
}

fn open_round(edit paper: Paper) {
  number = paper.rounds_opened + 1
  round = Round { number, plan: paper.plan, authors: paper.authors, opened: Moment.epoch() }
  paper = Paper { ..paper, rounds_opened: number, round }
}

fn in_round() -> State {
  var db = in_setup()
  _ = db.papers.update("p", paper => open_round(edit paper))
  db
}

fn end_round(edit db: State) {
  paper = db.papers.get("p") else never
  round = copy (paper.round else never)
  past = PastRound { round, ended_by: "ann", ended: Moment.epoch(), reason: "Why not" }
  db.past_rounds.put(("p", 1), past)
  db.papers.put("p", Paper { ..paper, round: none })
}

fn between_rounds() -> State {
  var db = in_round()
  end_round(edit db)
  db
}

fn may_edit(before: State, user_id: Str, make_edit: fn(edit Paper)) -> Bool {
  is_allowed(before, user_id, db => { _ = db.papers.update("p", make_edit) })
}

test "only the lead changes the plan, invites people or opens a round" {
  user = each("ann", "bo")
  expect may_edit(in_setup(), user, paper => { paper.plan = sample_plan("New") }) == (user == "ann")
  expect may_edit(in_setup(), user, paper => { paper.lead = "bo" }) == (user == "ann")
  expect may_edit(in_setup(), user, paper => paper.invited.push("x@example.com")) == (user == "ann")
  expect may_edit(in_setup(), user, paper => open_round(edit paper)) == (user == "ann")
  expect may_edit(in_setup(), user, paper => { paper.senior = "cy" }) == (user == "ann")
  expect is_allowed(in_setup(), user, db => db.papers.remove("p")) == (user == "ann")
}

test "nobody becomes an author without being invited and choosing to join" {
  var before = in_setup()
  for id in ["di", "mal"] { before.profiles.put(id, profile_of(id)) }
  _ = before.papers.update("p", paper => paper.invited.push("di@example.com"))
  expect may_edit(before, "di", paper => paper.authors.push("di"))
  expect not may_edit(before, "ann", paper => paper.authors.push("di"))
  expect not may_edit(before, "mal", paper => paper.authors.push("mal"))
}

test "after the first round has opened, nobody is taken off a paper" {
  user = each("ann", "bo", "cy")
  expect may_edit(in_setup(), user, paper => paper.drop("cy")) == (user != "bo")
  expect may_edit(between_rounds(), user, paper => paper.drop("cy")) == (user == "cy")
  expect not is_allowed(between_rounds(), user, db => db.papers.remove("p"))
}

test "a round's parts, weights and authors don't change" {
  expect not may_edit(in_round(), "ann", paper => {
    paper = Paper { ..paper, plan: sample_plan("New"), rounds_opened: 0, round: none }
    open_round(edit paper)
  })

  expect not may_edit(between_rounds(), "ann", paper => { paper.rounds_opened = 0 })
}

test "a stranger can't change a paper" {
  expect is_allowed(in_review(), "bo", db => end_round(edit db))
  expect not is_allowed(in_review(), "mal", db => end_round(edit db))
}

test "an earlier round stays on record as it ended" {
  expect is_allowed(in_round(), "ann", db => end_round(edit db))
  expect not may_edit(in_round(), "ann", paper => { paper.round = none })
  expect not is_allowed(between_rounds(), "ann", db => db.past_rounds.remove(("p", 1)))
  expect not is_allowed(between_rounds(), "ann", db => {
    _ = db.past_rounds.update(("p", 1), past => { past.reason = "Something else" })
  })
}

fn stored(owner: Str, sheet: Sheet) -> Private<SavedSheet> { Private(owner, SavedSheet { sheet }) }

// Saves an even sheet for the author in this seat, with none of the mutation's checks.
fn put_sheet(edit db: State, seat: Int) {
  author = copy ["ann", "bo", "cy"][seat]
  row = List.filled_by(3, other => Points(if other == seat { 0 } else { 50 }))
  db.sheets.put(("p", 1, author), stored(author, sheet_of(row, row)))
}

fn propose(edit db: State, near_ties: List<Int> = [0]) {
  _ = db.papers.update("p", paper => {
    if edit paper.round is some(round) {
      round.proposal = Proposal { ranking: Ranking { standings: [], near_ties } }
    }
  })
}

fn in_review() -> State {
  var db = in_round()
  for seat in 0..3 { put_sheet(edit db, seat) }
  propose(edit db)
  db
}

test "only its author changes a sheet, and only until the totals are out" {
  expect is_allowed(in_round(), "bo", db => put_sheet(edit db, 1))
  expect not is_allowed(in_round(), "ann", db => put_sheet(edit db, 1))
  expect not is_allowed(between_rounds(), "bo", db => put_sheet(edit db, 1))

  other = stored("bo", sheet_of([100, 0, 0], [100, 0, 0]))
  expect not is_allowed(in_review(), "bo", db => db.sheets.put(("p", 1, "bo"), other))
  expect not is_allowed(in_review(), "bo", db => db.sheets.remove(("p", 1, "bo")))
}

test "a sheet gives 100 points for each part, and none to its author" {
  bad = stored("bo", sheet_of([100, 0, 0], each([99, 1, 0], [99, 0, 0])))
  expect not is_allowed(in_round(), "bo", db => db.sheets.put(("p", 1, "bo"), bad))
}

test "totals appear only when every sheet is in, and then never change" {
  var two_in = in_round()
  for seat in 0..2 { put_sheet(edit two_in, seat) }
  expect not is_allowed(two_in, "cy", db => propose(edit db))
  expect is_allowed(two_in, "cy", db => {
    put_sheet(edit db, 2)
    propose(edit db)
  })

  expect not is_allowed(in_review(), "ann", db => propose(edit db, near_ties: [1]))
}

fn accept(edit db: State, author: Str) {
  _ = db.papers.update("p", paper => {
    paper.round = paper.round.map(round => round.accepted_by(author, Moment.epoch()))
  })
}

test "nobody accepts for someone else" {
  expect is_allowed(in_review(), "bo", db => accept(edit db, "bo"))
  expect not is_allowed(in_review(), "ann", db => accept(edit db, "bo"))
}

test "nobody is held to a billing that they didn't accept" {
  var before = in_review()
  accept(edit before, "bo")
  keeps_acceptances = each(true, false)
  is_saved = may_edit(before, "ann", paper => {
    if edit paper.round is some(round) and edit round.proposal is some(proposal) {
      proposal.equal_billing = [0]
      if not keeps_acceptances { proposal.accepted.clear() }
    }
  })

  expect is_saved != keeps_acceptances
}

test "a final order never changes" {
  var before = in_review()
  for author in ["ann", "bo"] { accept(edit before, author) }
  expect is_allowed(before, "ann", db => end_round(edit db))
  accept(edit before, "cy")
  expect not is_allowed(before, "ann", db => end_round(edit db))
}
