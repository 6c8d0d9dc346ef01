// These tests break each rule in `State.rules` on purpose. The mutations never do, so nothing else
// would notice if a rule were weakened or removed.
import ./papers { sample_plan }

// Returns whether the rules let `user_id` make this edit.
fn is_allowed(before: State, user_id: Str, role: Int = 0, make_edit: fn(edit State)) -> Bool {
  var after = copy before, tx = saved_state.fake_tx(user_id, Moment.epoch(), role)
  make_edit(edit after)
  saved_state.run_rules(before, after, edit tx)
  tx.broken_rule is none
}

test "only staff can set someone else's name" {
  expect is_allowed(State {}, "ann", db => db.names.put("ann", "Ann"))
  expect not is_allowed(State {}, "bo", db => db.names.put("ann", "Ann"))
  expect is_allowed(State {}, "bo", Role.staff.rank(), db => db.names.put("ann", "Ann"))
}

test "whoever starts a paper is its only author" {
  alone = Paper { plan: sample_plan(), lead: "ann", authors: ["ann"] }
  with_bo = Paper { ..alone, authors: ["ann", "bo"] }
  expect is_allowed(State {}, "ann", db => db.papers.put("p", alone))
  expect not is_allowed(State {}, "bo", db => db.papers.put("p", alone))
  expect not is_allowed(State {}, "ann", db => db.papers.put("p", with_bo))
}
