// These tests break each rule in `State.rules` on purpose. The mutations never do, so nothing else
// would notice if a rule were weakened or removed.
import ./papers { sample_plan }
import ./round { Round }

// Returns whether the rules let `user_id` make this edit.
fn is_allowed(before: State, user_id: Str, role: Int = 0, make_edit: fn(edit State)) -> Bool {
  var after = copy before, tx = saved_state.fake_tx(user_id, Moment.epoch(), role)
  make_edit(edit after)
  saved_state.run_rules(before, after, edit tx)
  tx.broken_rule is none
}

fn profile_of(id: Str) -> Profile { Profile { name: "Someone", email: "{id}@example.com" } }

test "only staff can set someone else's profile" {
  expect is_allowed(State {}, "ann", db => db.profiles.put("ann", profile_of("ann")))
  expect not is_allowed(State {}, "bo", db => db.profiles.put("ann", profile_of("ann")))
  expect is_allowed(
    State {},
    "bo",
    Role.staff.rank(),
    db => db.profiles.put("ann", profile_of("ann")),
  )
}

test "a profile's address never changes" {
  var before = State {}
  before.profiles.put("ann", profile_of("ann"))
  renamed = Profile { ..profile_of("ann"), name: "Ann Lee" }
  expect is_allowed(before, "ann", db => db.profiles.put("ann", renamed))
  expect not is_allowed(before, "ann", db => db.profiles.put("ann", profile_of("bo")))
}

test "whoever starts a paper is its only author" {
  alone = Paper { plan: sample_plan(), lead: "ann", authors: ["ann"] }
  with_bo = Paper { ..alone, authors: ["ann", "bo"] }
  expect is_allowed(State {}, "ann", db => db.papers.put("p", alone))
  expect not is_allowed(State {}, "bo", db => db.papers.put("p", alone))
  expect not is_allowed(State {}, "ann", db => db.papers.put("p", with_bo))
}

// Ann leads the paper "p", and Bo and Cy are its other authors.
fn in_setup() -> State {
  var db = State {}
  db.papers.insert("p", Paper { plan: sample_plan(), lead: "ann", authors: ["ann", "bo", "cy"] })
  db
}

fn open_round(edit paper: Paper) {
  number = paper.rounds_opened + 1
  round = Round { number, plan: paper.plan, authors: paper.authors, opened: Moment.epoch() }
  paper = Paper { ..paper, rounds_opened: number, round }
}

fn in_round() -> State {
  var db = in_setup()
  _ = db.papers.update("p", paper => open_round(edit paper))
  db
}

fn end_round(edit db: State) {
  paper = db.papers.get("p") else never
  round = copy (paper.round else never)
  past = PastRound { round, ended_by: "ann", ended: Moment.epoch(), reason: "Why not" }
  db.past_rounds.put(("p", 1), past)
  db.papers.put("p", Paper { ..paper, round: none })
}

fn between_rounds() -> State {
  var db = in_round()
  end_round(edit db)
  db
}

fn may_edit(before: State, user_id: Str, make_edit: fn(edit Paper)) -> Bool {
  is_allowed(before, user_id, db => { _ = db.papers.update("p", make_edit) })
}

test "only the lead changes the plan, invites people or opens a round" {
  user = each("ann", "bo")
  expect may_edit(in_setup(), user, paper => { paper.plan = sample_plan("New") }) == (user == "ann")
  expect may_edit(in_setup(), user, paper => { paper.lead = "bo" }) == (user == "ann")
  expect may_edit(in_setup(), user, paper => paper.invited.push("x@example.com")) == (user == "ann")
  expect may_edit(in_setup(), user, paper => open_round(edit paper)) == (user == "ann")
  expect is_allowed(in_setup(), user, db => db.papers.remove("p")) == (user == "ann")
}

test "nobody becomes an author without being invited and choosing to join" {
  var before = in_setup()
  for id in ["di", "mal"] { before.profiles.put(id, profile_of(id)) }
  _ = before.papers.update("p", paper => paper.invited.push("di@example.com"))
  expect may_edit(before, "di", paper => paper.authors.push("di"))
  expect not may_edit(before, "ann", paper => paper.authors.push("di"))
  expect not may_edit(before, "mal", paper => paper.authors.push("mal"))
}

test "after the first round has opened, nobody is taken off a paper" {
  user = each("ann", "bo", "cy")
  expect may_edit(in_setup(), user, paper => paper.drop("cy")) == (user != "bo")
  expect may_edit(between_rounds(), user, paper => paper.drop("cy")) == (user == "cy")
  expect not is_allowed(between_rounds(), user, db => db.papers.remove("p"))
}

test "a round's parts, weights and authors don't change" {
  expect not may_edit(in_round(), "ann", paper => {
    paper = Paper { ..paper, plan: sample_plan("New"), rounds_opened: 0, round: none }
    open_round(edit paper)
  })

  expect not may_edit(between_rounds(), "ann", paper => { paper.rounds_opened = 0 })
}

test "an earlier round stays on record as it ended" {
  expect is_allowed(in_round(), "ann", db => end_round(edit db))
  expect not is_allowed(between_rounds(), "ann", db => db.past_rounds.remove(("p", 1)))
  expect not is_allowed(between_rounds(), "ann", db => {
    _ = db.past_rounds.update(("p", 1), past => { past.reason = "Something else" })
  })
}
