// These tests break each rule in `State.rules` on purpose. The mutations never do, so nothing else
// would notice if a rule were weakened or removed. Each names the rule that has to refuse its edit,
// since another rule that refused it too would hide the loss.
import ../share/plan { Part, Plan }
import ../share/sheet { Points }
import ./ranking { rank }
import ./round { Order, Proposal, Reason, Round, Suggestion }
import ./testing/samples { sample_plan, sheet_of }

// Returns the first rule that `user_id` would break by this edit, or none if it's allowed. They
// spend one of each allowance on it.
fn broken_by(before: State, user_id: Str, role: Int = 0, make_edit: fn(edit State)) -> Text? {
  broken_by_only(before, user_id, role, db => {
    make_edit(edit db)
    for allowance in Allowance.all { db.spend(user_id, Moment.epoch(), allowance) }
  })
}

// The same, with nothing spent but what the edit spends.
fn broken_by_only(before: State, user_id: Str, role: Int = 0, make_edit: fn(edit State)) -> Text? {
  var after = copy before, tx = saved_state.fake_tx(user_id, Moment.epoch(), role)
  make_edit(edit after)
  saved_state.run_rules(before, after, edit tx)
  tx.broken_rule.map(rule => "{rule.text()}")
}

// The same, for an edit of the paper "p".
fn broken_by_edit(before: State, user_id: Str, make_edit: fn(edit Paper)) -> Text? {
  broken_by(before, user_id, db => { _ = db.papers.update("p", make_edit) })
}

fn unless(is_allowed: Bool, rule: Str) -> Text? {
  if is_allowed { none } else { rule }
}

fn profile_of(id: Str) -> Profile { Profile { name: "Someone", email: "{id}@example.com" } }

test "only staff can set someone else's profile" {
  (user, role) = each(("ann", Role.member), ("bo", Role.member), ("bo", Role.staff))
  expect broken_by(State {}, user, role.rank(), db => db.profiles.put("ann", profile_of("ann")))
    == unless(user == "ann" or role is :staff, "only staff can set someone else's profile")
}

test "a profile's address never changes" {
  var before = State {}
  before.profiles.put("ann", profile_of("ann"))
  renamed = Profile { ..profile_of("ann"), name: "Ann Lee" }
  expect broken_by(before, "ann", db => db.profiles.put("ann", renamed)) is none
  expect broken_by(before, "ann", db => db.profiles.put("ann", profile_of("bo")))
    == "a profile's address never changes"
}

test "whoever starts a paper is its only author" {
  rule = "a stranger can't change a paper"
  alone = Paper { plan: sample_plan(), lead: "ann", authors: ["ann"] }
  with_bo = Paper { ..alone, authors: ["ann", "bo"] }
  expect broken_by(State {}, "ann", db => db.papers.put("p", alone)) is none
  expect broken_by(State {}, "bo", db => db.papers.put("p", alone)) == rule
  expect broken_by(State {}, "ann", db => db.papers.put("p", with_bo)) == rule
}

const three: List<Text> = ["ann", "bo", "cy"]

// Ann leads the paper "p", and Bo and Cy are its other authors.
fn in_setup() -> State {
  var db = State {}
  for id in three { db.profiles.put(id, profile_of(id)) }
  db.papers.insert("p", Paper { plan: sample_plan(), lead: "ann", authors: three })
  db
}

fn open_round(edit paper: Paper) {
  number = paper.rounds_opened + 1
  names = Map.of(paper.authors, id => (id, Text(profile_of(id).name)))
  round = Round { number, plan: paper.plan, authors: paper.authors, names, opened: Moment.epoch() }
  paper = Paper { ..paper, rounds_opened: number, round }
}

fn in_round() -> State {
  var db = in_setup()
  _ = db.papers.update("p", paper => open_round(edit paper))
  db
}

fn end_round(
  edit db: State,
  by: Str = "ann",
  at: Moment = Moment.epoch(),
  reason: Reason? = "Why not",
) {
  paper = db.papers.get("p") else never
  round = copy (paper.round else never)
  past = PastRound { round, ended_by: by, ended: at, reason }
  db.past_rounds.put(("p", 1), past)
  db.papers.put("p", Paper { ..paper, round: none })
}

fn between_rounds() -> State {
  var db = in_round()
  end_round(edit db)
  db
}

test "only the lead changes the plan, invites people or opens a round" {
  user = each("ann", "bo")
  rule = unless(user == "ann", "only the lead prepares or opens a round")
  expect broken_by_edit(in_setup(), user, paper => { paper.plan = sample_plan("New") }) == rule
  expect broken_by_edit(in_setup(), user, paper => { paper.lead = "bo" }) == rule
  expect broken_by_edit(in_setup(), user, paper => paper.invited.push("x@example.com")) == rule
  expect broken_by_edit(in_setup(), user, paper => open_round(edit paper)) == rule
  expect broken_by_edit(in_setup(), user, paper => { paper.senior = "cy" }) == rule
}

test "a senior author can only give up that place by leaving" {
  var before = in_setup()
  _ = before.papers.update("p", paper => { paper.senior = "cy" })
  expect broken_by_edit(before, "cy", paper => paper.drop("cy")) is none
  expect broken_by_edit(before, "cy", paper => { paper.senior = none })
    == "only the lead prepares or opens a round"
}

// Di and Ed are invited, and Mal isn't.
fn with_invitations() -> State {
  var db = in_setup()
  for id in ["di", "ed", "mal"] { db.profiles.put(id, profile_of(id)) }
  _ = db.papers.update("p", paper => { paper.invited = ["di@example.com", "ed@example.com"] })
  db
}

test "only the lead withdraws someone else's invitation" {
  user = each("ann", "bo", "di", "ed")
  expect broken_by_edit(with_invitations(), user, paper => { paper.invited = ["ed@example.com"] })
    == unless(user == "ann" or user == "di", "only the lead prepares or opens a round")
}

test "only the lead ends a round that has no totals yet, and stays on the paper" {
  user = each("ann", "bo")
  expect broken_by(in_round(), user, db => end_round(edit db, by: user))
    == unless(user == "ann", "only the lead calls off a round")
  expect broken_by(in_review(), user, db => end_round(edit db, by: user)) is none
}

test "nobody becomes an author without being invited and choosing to join" {
  (before, rule) = (with_invitations(), "an author was invited, and chose to join")
  expect broken_by_edit(before, "di", paper => paper.authors.push("di")) is none
  expect broken_by_edit(before, "ann", paper => paper.authors.push("di")) == rule
  expect broken_by_edit(before, "di", paper => paper.authors.push("mal")) == rule
  expect broken_by_edit(before, "mal", paper => paper.authors.push("mal"))
    == "a stranger can't change a paper"
}

test "nobody is listed twice" {
  expect broken_by_edit(in_setup(), "bo", paper => paper.authors.push("bo"))
    == "nobody is listed twice"
}

test "after the first round has opened, nobody is taken off a paper" {
  (user, rule) = (each("ann", "bo", "cy"), "nobody is taken off a paper after a round")
  expect broken_by_edit(in_setup(), user, paper => paper.drop("cy")) == unless(user != "bo", rule)
  expect broken_by(in_setup(), user, db => db.papers.remove("p")) == unless(user == "ann", rule)
  expect broken_by_edit(between_rounds(), user, paper => paper.drop("cy"))
    == unless(user == "cy", rule)
  expect broken_by(between_rounds(), user, db => db.papers.remove("p")) == rule
}

test "a round's parts, weights and authors don't change" {
  rule = "a round's plan and authors don't change"
  reopened = broken_by_edit(in_round(), "ann", paper => {
    paper = Paper { ..paper, plan: sample_plan("New"), rounds_opened: 0, round: none }
    open_round(edit paper)
  })

  expect reopened == rule
  expect broken_by_edit(between_rounds(), "ann", paper => { paper.rounds_opened = 0 }) == rule
}

test "a round opens with each author's name, and nobody changes one, even their own" {
  rule = "a round keeps the names that it opened with"
  for is_left_out in [false, true] {
    opened = broken_by(in_setup(), "ann", db => {
      _ = db.papers.update("p", paper => open_round(edit paper))
      edit_round(edit db, round => {
        if is_left_out { _ = round.names.swap_remove("bo") } else { round.names["bo"] = "Bo*" }
      })
    })

    expect opened == rule
  }

  renamed = broken_by(in_review(), "bo", db => {
    db.profiles.put("bo", Profile { ..profile_of("bo"), name: "Bo*" })
    edit_round(edit db, round => { round.names["bo"] = "Bo*" })
  })

  expect renamed == rule
}

test "an upgrade can give an old round its authors' names, and do nothing else" {
  var named = in_review()
  for author in three { accept(edit named, author) }
  var unnamed = copy named
  edit_round(edit unnamed, round => round.names.clear())
  expect broken_by_only(unnamed, "", db => { db = copy named }) is none

  rule = "a stranger can't change a paper"
  var misnamed = copy named, unsettled = copy named, sheetless = copy named
  edit_round(edit misnamed, round => { round.names["bo"] = "Bo*" })
  edit_proposal(edit unsettled, proposal => proposal.accepted.clear())
  sheetless.sheets.remove(("p", 1, "bo"))
  for after in [copy misnamed, unsettled, sheetless] {
    expect broken_by_only(unnamed, "", db => { db = copy after }) == rule
  }

  expect broken_by_only(misnamed, "", db => { db = copy named }) == rule
}

test "an upgrade can name an earlier round too, but only once" {
  var named = between_rounds(), unnamed = between_rounds(), misnamed = between_rounds()
  _ = unnamed.past_rounds.update(("p", 1), past => past.round.names.clear())
  _ = misnamed.past_rounds.update(("p", 1), past => { past.round.names["bo"] = "Bo*" })
  expect broken_by_only(unnamed, "", db => { db = copy named }) is none

  rule = "an earlier round stays on record"
  expect broken_by_only(unnamed, "", db => { db = copy misnamed }) == rule
  expect broken_by_only(misnamed, "", db => { db = copy named }) == rule
  _ = named.past_rounds.update(("p", 1), past => { past.ended_by = "bo" })
  expect broken_by_only(unnamed, "", db => { db = copy named }) == rule
}

test "a stranger can't change a paper" {
  user = each("bo", "mal")
  expect broken_by(in_review(), user, db => end_round(edit db, by: user))
    == unless(user == "bo", "a stranger can't change a paper")
}

test "an earlier round stays on record as it ended" {
  rule = "an earlier round stays on record"
  expect broken_by(in_round(), "ann", db => end_round(edit db)) is none
  expect broken_by_edit(in_round(), "ann", paper => { paper.round = none }) == rule
  expect broken_by(between_rounds(), "ann", db => db.past_rounds.remove(("p", 1))) == rule
  reworded = broken_by(between_rounds(), "ann", db => {
    _ = db.past_rounds.update(("p", 1), past => { past.reason = "Something else" })
  })

  expect reworded == rule
}

test "a round is only filed as it ends, and under its own number" {
  rule = "an earlier round stays on record"
  past = between_rounds().past_rounds.get(("p", 1)) else never
  expect broken_by(in_round(), "ann", db => db.past_rounds.put(("p", 1), past)) == rule
  filed_twice = broken_by(in_round(), "ann", db => {
    end_round(edit db)
    db.past_rounds.put(("p", 2), past)
  })

  expect filed_twice == rule
}

test "nobody ends a round in someone else's name, or at another time" {
  rule = "the record says who ended a round, when and how"
  expect broken_by(in_review(), "bo", db => end_round(edit db, by: "cy")) == rule
  expect broken_by(in_review(), "ann", db => end_round(edit db, at: Moment.epoch() + 1h)) == rule
}

test "the record says that someone left just when they did" {
  (leaves, reason) = (each(true, false), each(none, some(Reason("Why not"))))
  broken = broken_by(in_review(), "bo", db => {
    end_round(edit db, by: "bo", reason: reason)
    if leaves { _ = db.papers.update("p", paper => paper.drop("bo")) }
  })

  expect broken
    == unless(leaves == (reason is none), "the record says who ended a round, when and how")
}

test "an author who leaves ends the round, and it doesn't go on without them" {
  var before = in_setup()
  before.profiles.put("di", profile_of("di"))
  _ = before.papers.update("p", paper => {
    paper.authors.push("di")
    open_round(edit paper)
  })

  left = broken_by(before, "di", db => {
    end_round(edit db, by: "di", reason: none)
    _ = db.papers.update("p", paper => paper.drop("di"))
  })

  went_on = broken_by_edit(before, "di", paper => {
    paper = Paper {
      ..paper,
      authors: three,
      round: paper.round.map(it => Round { ..it, authors: three }),
    }
  })

  expect left is none and went_on == "leaving ends the round, and settles nothing"
}

fn stored(owner: Str, sheet: Sheet) -> Private<SavedSheet> { Private(owner, SavedSheet { sheet }) }

// Cy has the most credit, and Ann and Bo tie exactly for the rest.
fn sheets_of_three() -> List<Sheet> {
  rows: List<List<Points>> = [[0, 20, 80], [20, 0, 80], [50, 50, 0]]
  rows.map(row => sheet_of(row, row))
}

// Saves the sheet of the author in this seat, with none of the mutation's checks.
fn put_sheet(edit db: State, seat: Int) {
  db.sheets.put(("p", 1, three[seat]), stored(three[seat], sheets_of_three()[seat]))
  edit_round(edit db, round => round.handed_in.push(three[seat]))
}

fn edit_round(edit db: State, make_edit: fn(edit Round)) {
  _ = db.papers.update("p", paper => {
    if edit paper.round is some(round) { make_edit(edit round) }
  })
}

fn right_proposal() -> Proposal {
  Proposal { ranking: rank(sample_plan(), three, sheets_of_three()), equal_billing: [1] }
}

fn propose(edit db: State, proposal: Proposal = right_proposal()) {
  edit_round(edit db, round => { round.proposal = proposal })
}

fn in_review() -> State {
  var db = in_round()
  for seat in 0..3 { put_sheet(edit db, seat) }
  propose(edit db)
  db
}

test "only its author changes a sheet, and only until the totals are out" {
  rule = "only its author changes a sheet, and only in time"
  expect broken_by(in_round(), "bo", db => put_sheet(edit db, 1)) is none
  expect broken_by(in_round(), "ann", db => put_sheet(edit db, 1)) == rule
  expect broken_by(between_rounds(), "bo", db => put_sheet(edit db, 1)) == rule

  other = stored("bo", sheet_of([100, 0, 0], [100, 0, 0]))
  expect broken_by(in_review(), "bo", db => db.sheets.put(("p", 1, "bo"), other)) == rule
  expect broken_by(in_review(), "bo", db => db.sheets.remove(("p", 1, "bo"))) == rule
}

test "a sheet gives 100 points for each part, and none to its author" {
  bad = stored("bo", sheet_of([100, 0, 0], each([99, 1, 0], [99, 0, 0])))
  expect broken_by(in_round(), "bo", db => db.sheets.put(("p", 1, "bo"), bad))
    == "a sheet gives every point to the others"
}

test "an author is listed as having handed in just when their sheet is saved" {
  rule = "a sheet counts as handed in just when it's saved"
  sheet = stored("bo", sheet_of([100, 0, 0], [100, 0, 0]))
  expect broken_by(in_round(), "bo", db => db.sheets.put(("p", 1, "bo"), sheet)) == rule
  expect broken_by(in_round(), "bo", db => edit_round(edit db, it => it.handed_in.push("bo")))
    == rule
  expect broken_by(in_review(), "bo", db => edit_round(edit db, it => it.handed_in.clear())) == rule
  opened_as_done = broken_by(in_setup(), "ann", db => {
    _ = db.papers.update("p", paper => open_round(edit paper))
    edit_round(edit db, round => round.handed_in.push("bo"))
  })

  expect opened_as_done == rule
}

fn two_in() -> State {
  var db = in_round()
  for seat in 0..2 { put_sheet(edit db, seat) }
  db
}

// Cy hands in the last sheet, and saves this proposal with it.
fn broken_by_proposing(proposal: Proposal) -> Text? {
  broken_by(two_in(), "cy", db => {
    put_sheet(edit db, 2)
    propose(edit db, proposal: proposal)
  })
}

test "totals appear only when every sheet is in, and then never change" {
  rule = "totals wait for every sheet, and then stay"
  expect broken_by(two_in(), "cy", db => propose(edit db)) == rule
  expect broken_by_proposing(right_proposal()) is none
  expect broken_by(
    in_review(),
    "ann",
    db => edit_proposal(edit db, it => it.ranking.near_ties.push(0)),
  ) == rule
}

test "a proposal can't rank other sheets, weights or seats, or have another senior author" {
  (plan, sheets) = (sample_plan(), sheets_of_three())
  var other_sheets = copy sheets, padded = right_proposal().ranking
  other_sheets[2] = sheet_of([100, 0, 0], [100, 0, 0])
  padded.standings[0].total += 1
  for ranking in [
    rank(plan, three, other_sheets),
    rank(Plan { ..plan, parts: plan.parts.map(part => Part { ..part, weight: 1 }) }, three, sheets),
    rank(plan, three.reversed(), sheets),
    rank(plan, three, sheets, senior: "cy"),
    padded,
  ] {
    expect broken_by_proposing(Proposal { ranking }) == "a proposal ranks its own round's sheets"
  }
}

test "a proposal starts with no acceptance, and with equal billing for its exact ties" {
  right = right_proposal()
  for wrong in [Proposal { ..right, equal_billing: [] }, Proposal { ..right, billed_by: "cy" }] {
    expect broken_by_proposing(wrong) == "a round says who last changed its billing"
  }

  var accepted = copy right
  accepted.accepted["cy"] = Moment.epoch()
  expect broken_by_proposing(accepted) == "an acceptance is its author's own, of this billing"
}

fn edit_proposal(edit db: State, make_edit: fn(edit Proposal)) {
  edit_round(edit db, round => {
    if edit round.proposal is some(proposal) { make_edit(edit proposal) }
  })
}

fn accept(edit db: State, author: Str, at: Moment = Moment.epoch()) {
  edit_proposal(edit db, proposal => { proposal.accepted[author] = at })
}

fn accepted_by_bo() -> State {
  var db = in_review()
  accept(edit db, "bo")
  db
}

test "nobody accepts for someone else, or at another time" {
  (user, rule) = (each("ann", "bo"), "an acceptance is its author's own, of this billing")
  expect broken_by(in_review(), user, db => accept(edit db, "bo")) == unless(user == "bo", rule)
  expect broken_by(in_review(), user, db => accept(edit db, "bo", at: Moment.epoch() + 1h)) == rule
}

fn bill_separately(edit proposal: Proposal, by: Str?) {
  (proposal.equal_billing, proposal.billed_by) = ([], by.map(name => Text(name)))
}

test "after a change of billing everyone accepts again, even whoever changed it" {
  (user, keeps_acceptances) = (each("ann", "bo"), each(true, false))
  broken = broken_by(accepted_by_bo(), user, db => edit_proposal(edit db, proposal => {
    bill_separately(edit proposal, by: user)
    if not keeps_acceptances { proposal.accepted.clear() }
  }))

  expect broken
    == unless(not keeps_acceptances, "an acceptance is its author's own, of this billing")
}

test "nobody drops an acceptance without changing the billing" {
  expect broken_by(accepted_by_bo(), "ann", db => edit_proposal(edit db, it => it.accepted.clear()))
    == "an acceptance stands until the billing changes"
}

test "nobody changes the billing in someone else's name, or in nobody's" {
  rule = "a round says who last changed its billing"
  by: Text? = each(none, some("ann"), some("bo"))
  expect broken_by(
    in_review(),
    "bo",
    db => edit_proposal(edit db, it => bill_separately(edit it, by)),
  ) == unless(by == "bo", rule)
  expect broken_by(in_review(), "bo", db => edit_proposal(edit db, it => { it.billed_by = by }))
    == unless(by is none, rule)
}

// The proposed order is Cy, Ann and Bo, with the last two billed equally.
fn suggest(edit db: State, maker: Str, authors: [Text] = three, equal_billing: [Int] = []) {
  order = Order { authors, equal_billing: Set.of(equal_billing) }
  edit_proposal(edit db, proposal => {
    proposal = proposal.with_suggestion(maker, order, "Why not", Moment.epoch())
  })
}

fn suggested_by_bo() -> State {
  var db = in_review()
  suggest(edit db, "bo")
  db
}

const whole_order = "a suggestion lists each author once, with any senior author last and apart"

test "a suggestion lists each author once, and only bills neighbors equally" {
  expect broken_by(in_review(), "bo", db => suggest(edit db, "bo", three, [0, 1])) is none
  for names in ["ann bo", "ann bo bo", "ann bo mal", "ann bo cy mal", "ann bo cy cy"] {
    authors = names.words().list().map(name => Text(name))
    expect broken_by(in_review(), "bo", db => suggest(edit db, "bo", authors)) == whole_order
  }

  for place in [-1, 2] {
    expect broken_by(in_review(), "bo", db => suggest(edit db, "bo", three, [place])) == whole_order
  }
}

test "a suggestion has the senior author last, and billed equally with nobody" {
  (senior, place) = (each("bo", "cy"), each(0, 1))
  var before = in_review()
  _ = before.papers.update("p", paper => {
    paper = Paper { ..paper, senior, round: paper.round.map(it => Round { ..it, senior }) }
  })

  expect broken_by(before, "bo", db => suggest(edit db, "bo", three, [place]))
    == unless(senior == "cy" and place == 0, whole_order)
}

test "no two orders on offer are the same, and nobody has two suggestions" {
  (before, rule) = (suggested_by_bo(), "no two orders on offer are the same, or by the same author")
  proposed: List<Text> = ["cy", "ann", "bo"]
  expect broken_by(before, "cy", db => suggest(edit db, "cy", three, [0])) is none
  expect broken_by(before, "bo", db => suggest(edit db, "bo", three, [0])) == rule
  expect broken_by(before, "cy", db => suggest(edit db, "cy")) == rule
  expect broken_by(before, "cy", db => suggest(edit db, "cy", proposed, [1])) == rule

  var unbilled = in_review()
  suggest(edit unbilled, "bo", proposed)
  expect broken_by(
    unbilled,
    "cy",
    db => edit_proposal(edit db, it => bill_separately(edit it, "cy")),
  ) == rule
}

fn edit_suggestion(edit db: State, make_edit: fn(edit Suggestion)) {
  edit_proposal(edit db, proposal => make_edit(edit proposal.suggestions[1]))
}

fn accept_suggestion(edit db: State, author: Str, at: Moment = Moment.epoch()) {
  edit_suggestion(edit db, suggestion => { suggestion.accepted[author] = at })
}

const own_suggestion =
  "a suggestion and its acceptances are their authors' own, and it's never edited"

test "a suggestion starts in its maker's name, with their acceptance alone" {
  expect broken_by(in_review(), "ann", db => suggest(edit db, "bo")) == own_suggestion
  for accepted in [List<Text>(), ["ann"], ["ann", "bo"]] {
    made = broken_by(in_review(), "bo", db => {
      suggest(edit db, "bo")
      edit_suggestion(edit db, it => { it.accepted = Map.of(accepted, id => (id, Moment.epoch())) })
    })

    expect made == own_suggestion
  }

  carried_over = copy (suggested_by_bo().papers.get("p")?.round?.proposal else never)
  expect broken_by_proposing(carried_over) == own_suggestion
}

test "a suggestion never takes the number of one that was withdrawn" {
  var before = suggested_by_bo()
  edit_proposal(edit before, proposal => proposal.suggestions.clear())
  expect broken_by(before, "bo", db => suggest(edit db, "bo")) is none
  expect broken_by(before, "bo", db => { db = suggested_by_bo() }) == own_suggestion
  expect broken_by(before, "bo", db => { db = in_review() }) == own_suggestion
}

test "nobody edits a suggestion, not even its maker" {
  part = each("order", "billing", "reason", "maker")
  edited = broken_by(suggested_by_bo(), "bo", db => edit_suggestion(edit db, it => match part {
    "order" => it.order.authors.reverse()
    "billing" => _ = it.order.equal_billing.add(0)
    "reason" => it.reason = "Something else"
    else => it.maker = "cy"
  }))

  expect edited == own_suggestion
}

test "nobody accepts a suggestion for someone else, or at another time" {
  (user, before) = (each("ann", "bo", "cy"), suggested_by_bo())
  expect broken_by(before, user, db => accept_suggestion(edit db, "cy"))
    == unless(user == "cy", own_suggestion)
  expect broken_by(before, user, db => accept_suggestion(edit db, "cy", at: Moment.epoch() + 1h))
    == own_suggestion
}

test "only its maker takes a suggestion away, and nobody drops one of its acceptances" {
  rule = "a suggestion and its acceptances stand until its maker withdraws it"
  (user, before) = (each("ann", "bo"), suggested_by_bo())
  expect broken_by(before, user, db => edit_proposal(edit db, it => it.suggestions.clear()))
    == unless(user == "bo", rule)
  expect broken_by(before, user, db => edit_suggestion(edit db, it => it.accepted.clear())) == rule
}

test "one change can't make two orders final" {
  var before = suggested_by_bo()
  suggest(edit before, "ann", three.reversed())
  for author in ["ann", "bo"] {
    accept(edit before, author)
    accept_suggestion(edit before, author)
    edit_proposal(edit before, it => { it.suggestions[2].accepted[author] = Moment.epoch() })
  }

  orders = [each(false, true), each(false, true), each(false, true)]
  broken = broken_by(before, "cy", db => edit_proposal(edit db, proposal => {
    if orders[0] { proposal.accepted["cy"] = Moment.epoch() }
    for number in 1..=2 {
      if orders[number] { proposal.suggestions[number].accepted["cy"] = Moment.epoch() }
    }
  }))

  expect broken == unless(orders.count(it => it) <= 1, "at most one order is final")
}

test "a final suggestion is never withdrawn" {
  var before = suggested_by_bo()
  for author in ["ann", "cy"] { accept_suggestion(edit before, author) }
  expect broken_by(before, "bo", db => edit_proposal(edit db, it => it.suggestions.clear()))
    == "a final order never changes"
}

test "a final order never changes" {
  var before = in_review()
  for author in ["ann", "bo"] { accept(edit before, author) }
  expect broken_by(before, "ann", db => end_round(edit db)) is none
  accept(edit before, "cy")
  expect broken_by(before, "ann", db => end_round(edit db)) == "a final order never changes"
}

test "a paper, a round, an invitation or an undone acceptance is counted as what it is" {
  (needed, spent) = (each(Allowance.all), each(Allowance.all))
  before = if needed is :rebillings | :suggestions { accepted_by_bo() } else { in_setup() }
  broken = broken_by_only(before, "ann", db => {
    db.spend("ann", Moment.epoch(), spent)
    match needed {
      :papers => db.papers.put("q", Paper { plan: sample_plan(), lead: "ann", authors: ["ann"] })
      :rounds => _ = db.papers.update("p", paper => open_round(edit paper))
      :invitations => _ = db.papers.update("p", paper => paper.invited.push("di@example.com"))
      :rebillings => edit_proposal(edit db, proposal => {
        bill_separately(edit proposal, "ann")
        proposal.accepted = Map()
      })
      :suggestions => suggest(edit db, "ann")
    }
  })

  expect broken == unless(spent == needed, "whatever adds a paper, a round or mail is counted")
}

test "nobody resets a count, passes a limit or spends someone else's allowance" {
  rule = "a day's counts only go up, and stay within their limits"
  var before = State {}
  before.spend("ann", Moment.epoch(), :papers, count: 10)
  usage = before.usage_on("ann", Moment.epoch())
  papers = each(9, 10, 50, 51)
  expect broken_by_only(before, "ann", db => db.usage.put("ann", Usage { ..usage, papers }))
    == unless(10 <= papers <= 50, rule)

  expect broken_by_only(before, "ann", db => { _ = db.usage.remove("ann") }) == rule
  expect broken_by_only(before, "bo", db => db.spend("ann", Moment.epoch(), :papers)) == rule
  expect broken_by_only(before, "ann", db => db.spend("ann", Moment.epoch() + 24h, :papers)) == rule
}
