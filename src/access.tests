import calls { Seen }
import server/access_test { Customer }
import server/scenarios { TestClient, anonymous }
import server/two_worlds
import ../share/sheet { Points }
import ./account { joined, signed_in }
import ./group { hand_in_call }
import ./invitations { bring_in }
import ./main { play }
import ./papers { sample_plan }
import ./people { invited }
import ./authors
import ./ranking { sheet_of }
import ./rounds
import ./review { Terms }
import ./sheets

// This fails if a user can see or change what's another's, or use what's only for staff. It finds
// each export by itself, so a new one is covered too. If the app is meant to share
// something, list that here.
test "each route keeps users apart" with scenarios {
  set_time_limit(5m)
  access_test.run(play, set_up_users, [
    :shared("/_calls/account/join"),
    :shared("/_calls/reset/*"),
  ])
}

// The test above lets a `:shared` route send anything. This one plays a scene twice, changing only
// a secret, and fails if any route then sends an outsider something different. Copy it for each
// thing that your app hides, such as a private title or a bid.
test "only staff can tell what a member's email address is" with scenarios {
  set_time_limit(5m)
  two_worlds.run(play, worlds => {
    (admin, (bo, _)) = (signed_in("admin"), invited("bo"))
    _ = worlds.secretly_either(
      owner: admin,
      outsiders: [bo, anonymous()],
      () => admin.post_call(Server.people.invite("Ann", "ann@example.com", :member)),
      () => admin.post_call(Server.people.invite("Ann", "amy@example.com", :member)),
    )
  })
}

// List what a lower role may use after `except`, so that a route that's added later is refused too.
const only_for_admins = """
  /_calls/people/* except /_calls/people/list /_calls/people/invite /_calls/people/withdraw
  /_calls/people/set_disabled
  """

// This is called for each of two users, on one server. If the test can't make an export work, it
// prints a line to add here, and a release waits for that.
fn set_up_users(name: Str) -> Customer {
  (user, signed_out, admin) = (joined(name), joined("old-{name}"), signed_in("admin"))
  expect signed_out.post("/_calls/sign_out", "").status() == 204
  ((clerk, _), (leaver, leaver_id)) =
    (invited("clerk-{name}", :staff), invited("left-{name}", :staff))
  coauthor = joined("second-{name}")
  set_up_drafts(name, user, coauthor, leaver)
  set_up_rounds(name, user, coauthor, leaver)
  Customer {
    people: [user, coauthor],
    staff: [copy admin, copy clerk],  // They may see every user's data.
    staff_only: ["/_calls/people/*"],
    refused: [(signed_out, "/_calls/account/my_name"), (clerk, only_for_admins)],
    leavers: [(leaver, admin.new_call(Server.people.set_disabled(leaver_id, true)))],
  }
}

// In these helpers, `name` is the customer's, and Ann leads a paper with Bo and Cy.
fn paper_of_three(name: Str, ann: TestClient, bo: TestClient, cy: TestClient) -> Text {
  id = ann.send(Server.papers.start(sample_plan("A paper by {name}")))
  bring_in(ann, id, "second-{name}", bo)
  bring_in(ann, id, "left-{name}", cy)
  id
}

fn set_up_drafts(name: Str, ann: TestClient, bo: TestClient, cy: TestClient) {
  id = paper_of_three(name, ann, bo, cy)
  ann.send(Server.authors.hand_over(id, ann.send(Server.papers.get(id)).authors[1].id))
  bo.send(Server.authors.hand_over(id, ann.send(Server.papers.get(id)).authors[0].id))
  ann.send(Server.invitations.invite(id, ["spare-{name}@example.com"]))
  ann.send(Server.invitations.withdraw(id, "spare-{name}@example.com"))
  inviting = bo.send(Server.papers.start(sample_plan("A draft by {name}")))
  bo.send(Server.invitations.invite(inviting, ["{name}@example.com"]))
}

fn set_up_rounds(name: Str, ann: TestClient, bo: TestClient, cy: TestClient) {
  id = paper_of_three(name, ann, bo, cy)
  ann.send(Server.rounds.open(Seen.of(ann.send(Server.papers.get(id)).lineup)))
  ann.send(Server.rounds.call_off(id, 1, "A reason from {name}"))
  ann.send(Server.rounds.open(Seen.of(ann.send(Server.papers.get(id)).lineup)))
  hand_in_all(id, 2, [ann, bo, cy])
  bo.send(Server.review.ask_for_another(id, 2, "A request from {name}"))
  ann.send(Server.rounds.open(Seen.of(ann.send(Server.papers.get(id)).lineup)))
  hand_in_all(id, 3, [ann, bo, cy])
  ann.send(
    Server.review.set_billing(Seen.of(Terms { id, number: 3, equal_billing: [0, 1] }), 0, false)
  )
  ann.send(Server.review.accept(Seen.of(Terms { id, number: 3, equal_billing: [1] })))
}

fn hand_in_all(id: Str, number: Int, authors: [TestClient]) {
  for author in authors {
    seat = author.send(Server.sheets.mine(id, number)).seat
    row = List.filled_by(3, other => Points(if other == seat { 0 } else { 50 }))
    _ = author.send(hand_in_call(author, id, number, sheet_of(row, row)))
  }
}
