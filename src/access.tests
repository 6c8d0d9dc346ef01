import calls { Edit, Seen }
import server/access_test { Customer }
import server/scenarios { Reply, TestClient, anonymous }
import server/two_worlds
import ./account { joined, signed_in }
import ./invitations
import ./main { play }
import ./papers
import ./people { invited }
import ./authors
import ./rounds
import ./review { Terms }
import ./sheets
import ./round { Order }
import ./suggestions { SuggestionKey }
import ./testing/group { gathered }
import ./testing/samples { even_sheet, sample_plan, sample_sheets, sheet_of }
import ./testing/secrets { hand_in_opposites, try_more_calls }
import ./testing/steps { bring_in, hand_in_call, opening_round, send_sheet }

// This fails if a user can see or change what's another's, or use what's only for staff. It finds
// each export by itself, so a new one is covered too. If the app is meant to share
// something, list that here.
test "each route keeps users apart" with scenarios {
  set_time_limit(5m)
  access_test.run(play, set_up_users, [
    :shared("/_calls/account/join"),
    :shared("/_calls/reset/*"),
  ])
}

// The test above lets a `:shared` route send anything. Each of these plays a scene twice, changing
// only a secret, and fails if any route then sends an outsider something different.
test "only staff can tell what a member's email address is" with scenarios {
  set_time_limit(5m)
  two_worlds.run(play, worlds => {
    (admin, (bo, _)) = (signed_in("admin"), invited("bo"))
    _ = worlds.secretly_either(
      owner: admin,
      outsiders: [bo, anonymous()],
      () => admin.post_call(Server.people.invite("Ann", "ann@example.com", :member)),
      () => admin.post_call(Server.people.invite("Ann", "amy@example.com", :member)),
    )

    // Inviting the address to a paper doesn't tell Bo whether it has an account.
    id = bo.send(Server.papers.start(sample_plan()))
    bo.send(Server.invitations.invite(id, ["ann@example.com"]))
    _ = bo.post_call(opening_round(bo, id))
    _ = bo.post_call(Server.rounds.call_off(id, 1, "No reason"))
    _ = bo.post_call(Server.sheets.hand_in(id, 1, Edit.of(sample_sheets()[0], sample_sheets()[0])))
    try_more_calls(bo, id, "ann@example.com")
  })
}

// Signing in is left out, since `two_worlds` would give Bo her password.
test "a lead can't tell that an address which they invite is disabled" with scenarios {
  set_time_limit(5m)
  two_worlds.run(
    play,
    worlds => {
      (admin, bo, (_, ann_id)) = (signed_in("admin"), joined("bo"), invited("ann"))
      _ = worlds.secretly(
        owner: admin,
        outsiders: [copy bo],
        () => admin.post_call(Server.people.set_disabled(ann_id, true)),
      )

      id = bo.send(Server.papers.start(sample_plan()))
      bo.send(Server.invitations.invite(id, ["ann@example.com"]))
      expect bo.send(Server.papers.get(id)).invited == ["ann@example.com"]
      _ = bo.post_call(Server.account.sign_in("ann@example.com", "a-wrong-guess"))
      try_more_calls(bo, id, "ann@example.com")
    },
    except: ["POST /_calls/account/sign_in"],
  )
}

test "a stranger can't tell that a paper exists, and nor can an admin" with scenarios {
  set_time_limit(5m)
  two_worlds.run(play, worlds => {
    (ann, outsiders) = (joined("ann"), [joined("mal"), signed_in("admin"), anonymous()])
    starting = Server.papers.start(sample_plan())
    reply = worlds.secretly(owner: ann, outsiders: outsiders, () => ann.post_call(starting))
    id = starting.result_in(reply.body) else never
    for outsider in outsiders { try_more_calls(outsider, id, "ann") }
  })
}

test "until the last sheet is in, nobody else can tell what's on one" with scenarios {
  set_time_limit(5m)
  is_called_off = each(false, true)
  two_worlds.run(play, worlds => {
    group = gathered()
    group.open_round()
    group.hand_in(2)
    (bo, outsiders) = (copy group.bo, [copy group.ann, copy group.cy, signed_in("admin")])
    _ = worlds.secretly_either(
      owner: bo,
      outsiders: outsiders,
      () => bo.post_call(hand_in_call(bo, group.id, 1, sample_sheets()[1])),
      () => bo.post_call(hand_in_call(bo, group.id, 1, sheet_of([100, 0, 0, 0], [0, 0, 0, 100]))),
    )

    group.hand_in(0)
    for outsider in outsiders { try_more_calls(outsider, group.id, group.id_of("bo")) }
    if is_called_off {
      group.ann.send(Server.rounds.call_off(group.id, 1, "Let's see what that shows"))
    }
  })
}

// Bo and Cy give the same points between them in both worlds, so the totals are the same.
test "once the totals are out, nobody can tell who gave which points" with scenarios {
  set_time_limit(5m)
  two_worlds.run(play, worlds => {
    group = gathered()
    group.open_round()
    group.hand_in_each([0, 3])
    _ = worlds.secretly_either(
      owner: group.bo,
      outsiders: [copy group.ann, copy group.di],
      () => hand_in_opposites(group, 80),
      () => hand_in_opposites(group, 10),
    )

    for seat in [3, 0] {
      try_more_calls(group.in_seat(seat), group.id, group.id_of("bo"))
    }
  })
}

// List what a lower role may use after `except`, so that a route that's added later is refused too.
const only_for_admins = """
  /_calls/people/* except /_calls/people/list /_calls/people/invite /_calls/people/withdraw
  /_calls/people/set_disabled
  """

// This is called for each of two users, on one server. If the test can't make an export work, it
// prints a line to add here, and a release waits for that.
fn set_up_users(name: Str) -> Customer {
  (user, signed_out, admin) = (joined(name), joined("old-{name}"), signed_in("admin"))
  expect signed_out.post("/_calls/sign_out", "").status() == 204
  ((clerk, _), (leaver, leaver_id)) =
    (invited("clerk-{name}", :staff), invited("left-{name}", :staff))
  coauthor = joined("second-{name}")
  set_up_drafts(name, user, coauthor, leaver)
  set_up_rounds(name, user, coauthor, leaver)
  Customer {
    people: [user, coauthor],
    staff: [copy admin, copy clerk],  // They may see every user's data.
    staff_only: ["/_calls/people/*"],
    refused: [(signed_out, "/_calls/account/my_name"), (clerk, only_for_admins)],
    leavers: [(leaver, admin.new_call(Server.people.set_disabled(leaver_id, true)))],
  }
}

// In these helpers, `name` is the customer's, and Ann leads a paper with Bo and Cy.
fn paper_of_three(name: Str, ann: TestClient, bo: TestClient, cy: TestClient) -> Text {
  id = ann.send(Server.papers.start(sample_plan("A paper by {name}")))
  bring_in(ann, id, "second-{name}", bo)
  bring_in(ann, id, "left-{name}", cy)
  id
}

fn set_up_drafts(name: Str, ann: TestClient, bo: TestClient, cy: TestClient) {
  id = paper_of_three(name, ann, bo, cy)
  ann.send(Server.authors.hand_over(id, ann.send(Server.papers.get(id)).authors[1].id))
  bo.send(Server.authors.hand_over(id, ann.send(Server.papers.get(id)).authors[0].id))
  ann.send(Server.invitations.invite(id, ["spare-{name}@example.com"]))
  ann.send(Server.invitations.withdraw(id, "spare-{name}@example.com"))
  inviting = bo.send(Server.papers.start(sample_plan("A draft by {name}")))
  bo.send(Server.invitations.invite(inviting, ["{name}@example.com"]))
}

fn set_up_rounds(name: Str, ann: TestClient, bo: TestClient, cy: TestClient) {
  id = paper_of_three(name, ann, bo, cy)
  ann.send(opening_round(ann, id))
  ann.send(Server.rounds.call_off(id, 1, "A reason from {name}"))
  ann.send(opening_round(ann, id))
  hand_in_evenly(id, 2, [ann, bo, cy])
  bo.send(Server.review.ask_for_another(id, 2, "A request from {name}"))
  ann.send(opening_round(ann, id))
  hand_in_evenly(id, 3, [ann, bo, cy])
  ann.send(
    Server.review.set_billing(Seen.of(Terms { id, number: 3, equal_billing: [0, 1] }), 0, false)
  )
  ann.send(Server.review.accept(Seen.of(Terms { id, number: 3, equal_billing: [1] })))
  order = Order { authors: ann.send(Server.papers.get(id)).lineup.authors, equal_billing: Set() }
  ann.send(Server.suggestions.suggest(id, 3, order, "A first thought from {name}"))
  ann.send(Server.suggestions.withdraw(SuggestionKey { id, round: 3, number: 1 }))
  bo.send(Server.suggestions.suggest(id, 3, order, "A suggestion from {name}"))
  ann.send(Server.suggestions.accept(SuggestionKey { id, round: 3, number: 2 }))
}

fn hand_in_evenly(id: Str, number: Int, authors: [TestClient]) {
  for author in authors {
    seat = author.send(Server.sheets.mine(id, number)).seat
    send_sheet(author, id, number, even_sheet(seat))
  }
}
