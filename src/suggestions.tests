// Suggesting, accepting and withdrawing an order, by calls and through the page.
import calls { ExportCall }
import test_tabs { BrowserTab, css, open_blank_tab }
import server/scenarios { TestClient, becomes_true, kill, start, wait }
import ./account { joined }
import ./main { play }
import ./review
import ./papers
import ./overview
import ./testing/group { full_names, Group, with_full_names, with_near_tie, with_totals }
import ./testing/large_papers { largest_paper }
import ./testing/orders {
  accept_proposed, accept_suggestion, acceptances, accepting_proposed, accepting_suggestion,
  all_accept_proposed, asking_for_another, order_of, seen_now, standing, suggesting, withdrawing,
}
import ./testing/samples { even_sheet }
import ./testing/steps { rename }

fn expect_refused(group: Group, caller: TestClient, call: ExportCall<()>, message: Str) {
  before = group.paper()
  expect caller.send(call) fails e and e.message.contains(message)
  expect group.paper() == before
}

test "a suggestion is refused if it's malformed, a duplicate or its maker's second" with scenarios {
  play(() => {
    (group, mal) = (with_totals(), joined("mal"))
    mal_id = mal.send(Server.papers.get(mal.send(Server.papers.start(group.paper().plan)))).lead.id
    group.cy.send(suggesting(group))
    expect standing(group).map(it => it.order) == [order_of(group, "Ann Cy Bo Di")]
    expect acceptances(group) == ["", "Cy"]

    for names in ["", "Bo Ann Cy", "Bo Ann Bo Di", "Bo Ann Cy Di {mal_id}", "Bo Ann Cy {mal_id}"] {
      expect_refused(group, group.di, suggesting(group, names), "exactly once")
    }

    for place in [-1, 3] {
      expect_refused(group, group.di, suggesting(group, "Bo Ann Cy Di", [place]), "two neighbors")
    }

    expect_refused(group, group.di, suggesting(group, "Ann Bo Cy Di"), "the proposed order")
    expect_refused(group, group.di, suggesting(group, reason: "Mine"), "Cy Ng's suggestion")
    expect_refused(group, group.cy, suggesting(group, "Cy Ann Bo Di"), "already have a suggestion")
    for call in [
      suggesting(group, "Bo Ann Cy Di"),
      accepting_suggestion(group),
      withdrawing(group),
    ] {
      expect_refused(group, mal, call, "There's no such paper")
    }
  })
}

test "a senior author stays last, and is billed equally with nobody" with scenarios {
  play(() => {
    group = with_full_names()
    group.ann.send(Server.authors.set_senior(group.id, group.id_of("Ann Abel")))
    group.play_round()
    expect_refused(group, group.cy, suggesting(group, "Cy Bo Ann Di"), "has to stay last")
    expect_refused(group, group.cy, suggesting(group, "Cy Bo Di Ann", [2]), "billed equally")
    group.cy.send(suggesting(group, "Cy Bo Di Ann"))
    group.di.send(suggesting(group, "Cy Bo Di Ann", [0, 1]))
    expect_refused(group, group.bo, suggesting(group, "Cy Bo Di Ann", [1, 0, 1]), "Di Roy's")
  })
}

test "a change of billing can't duplicate a suggestion, and undoes none of their acceptances"
    with scenarios {
  play(() => {
    group = with_near_tie()
    group.ann.send(accepting_proposed(group))
    group.cy.send(suggesting(group))
    expect acceptances(group) == ["Ann", "Cy"]
    group.bo.send(Server.review.set_billing(seen_now(group), 1, true))
    expect acceptances(group) == ["", "Cy"]

    // The order that was first proposed is no longer on offer, so Di can suggest it.
    expect_refused(group, group.di, suggesting(group, "Ann Bo Cy Di", [1]), "the proposed order")
    group.di.send(suggesting(group, "Ann Bo Cy Di"))
    rebilling = Server.review.set_billing(seen_now(group), 1, false)
    expect_refused(group, group.bo, rebilling, "Di Roy's suggestion")
  })
}

// The count in the list of papers, and the first names of those whose turn it is.
fn turns(group: Group) -> Text {
  listed = List.filled_by(4, seat => copy group.in_seat(seat).send(Server.overview.papers())[0])
  expect listed.all(it => it.done == listed[0].done and it.authors == full_names)
  var text: Text = "{listed[0].done}:"
  for seat, name in full_names {
    if listed[seat].is_your_turn { text.add(" {name.cut(' ').0}") }
  }

  text
}

test "acceptances of different orders don't add up, and the first with all is final"
    with scenarios {
  play(() => {
    group = with_totals()
    accept_proposed(group, [0, 1, 3])
    group.cy.send(suggesting(group))
    expect group.paper().stage is :review and turns(group) == "3: Cy"
    accept_suggestion(group, [0, 3])
    expect group.paper().stage is :review and turns(group) == "3: Bo Cy"

    seen_earlier = accepting_suggestion(group)
    group.cy.send(accepting_proposed(group))
    expect group.paper().stage is :final and turns(group) == "4:"
    expect_refused(group, group.bo, seen_earlier, "final")
    expect acceptances(group) == ["Ann Bo Cy Di", "Ann Cy Di"]
    expect group.paper().round?.final_suggestion is none
  })
}

test "a suggestion that everyone accepts is final, and then nothing changes" with scenarios {
  play(() => {
    group = with_near_tie()
    places = group.paper().round?.proposal?.places
    group.bo.send(suggesting(group, "Di Cy Bo Ann"))
    group.cy.send(suggesting(group))
    expect turns(group) == "1: Ann Bo Cy Di"
    accept_suggestion(group, [0, 1, 1], at: 1)
    expect group.paper().stage is :review and turns(group) == "3: Di"
    group.di.send(accepting_suggestion(group, at: 1))
    kill()
    start([])

    listed = copy group.bo.send(Server.overview.papers())[0]
    expect listed.stage is :final and listed.authors == ["Ann Abel", "Cy Ng", "Bo Diaz", "Di Roy"]
    expect group.paper().round?.proposal?.places == places
    for call in [
      accepting_proposed(group),
      accepting_suggestion(group),
      withdrawing(group),
      withdrawing(group, at: 1),
      suggesting(group, "Bo Ann Cy Di"),
      Server.review.set_billing(seen_now(group), 1, true),
      asking_for_another(group, "Second thoughts"),
      Server.authors.leave(group.id),
    ] {
      for seat in 1..4 { expect_refused(group, group.in_seat(seat), call, "final") }
    }
  })
}

test "a withdrawn suggestion takes no acceptance, even if it's been made again" with scenarios {
  play(() => {
    group = with_totals()
    group.cy.send(suggesting(group))
    accept_suggestion(group, [0, 1])
    (of_the_first, withdrawal) = (accepting_suggestion(group), withdrawing(group))
    expect_refused(group, group.ann, withdrawal, "Only the author who made")
    group.cy.send(withdrawal)
    expect acceptances(group) == [""]

    group.cy.send(suggesting(group))
    expect acceptances(group) == ["", "Cy"]
    expect_refused(group, group.di, of_the_first, "has been withdrawn")
    expect_refused(group, group.cy, withdrawal, "has been withdrawn")
  })
}

test "a change of billing is taken once the suggestion in its way has gone" with scenarios {
  play(() => {
    group = with_near_tie()
    group.ann.send(accepting_proposed(group))
    group.cy.send(suggesting(group))
    group.ann.send(accepting_suggestion(group))
    group.di.send(suggesting(group, "Ann Bo Cy Di", [1]))
    rebilling = Server.review.set_billing(seen_now(group), 1, true)
    expect_refused(group, group.bo, rebilling, "Di Roy's suggestion")
    group.di.send(withdrawing(group, at: 1))
    expect acceptances(group) == ["Ann", "Ann Cy"]

    group.bo.send(rebilling)
    expect acceptances(group) == ["", "Ann Cy"]
    expect standing(group).map(it => it.order) == [order_of(group, "Ann Cy Bo Di")]
  })
}

test "suggestions stay oldest first, through a withdrawal and a restart" with scenarios {
  play(() => {
    group = with_totals()
    for seat in [1, 3, 2] {
      group.in_seat(seat).send(suggesting(group, "Di Cy Bo Ann", [seat - 1]))
    }

    group.ann.send(suggesting(group))
    group.bo.send(withdrawing(group))
    group.bo.send(suggesting(group, "Bo Ann Cy Di"))
    kill()
    start([])
    expect acceptances(group) == ["", "Di", "Cy", "Ann", "Bo"]
  })
}

test "an account makes fifty suggestions a day, and can still withdraw and accept" with scenarios {
  play(() => {
    group = with_totals()
    group.cy.send(suggesting(group))
    group.di.send(suggesting(group, "Di Cy Bo Ann"))
    group.cy.send(withdrawing(group))
    for _ in 1..50 {
      group.cy.send(suggesting(group))
      group.cy.send(withdrawing(group, at: 1))
    }

    expect_refused(group, group.cy, suggesting(group), "up to 50 suggestions a day")
    for call in [accepting_proposed(group), accepting_suggestion(group)] { group.cy.send(call) }
    expect acceptances(group) == ["Cy", "Cy Di"]
    wait(24h)
    group.cy.send(suggesting(group))
  })
}

// ## Through the page

const warning =
  "Everyone else has accepted. If you do too, this order is final and can't be changed."

test "authors read a suggestion and accept it, and then it's the byline" with scenarios, test_tabs {
  play(() => {
    group = with_totals()
    group.bo.send(accepting_proposed(group))
    group.cy.send(suggesting(group))
    (proposed, agreed) = ("Ann Abel, Bo Diaz, Cy Ng, Di Roy", "Ann Abel, Cy Ng, Bo Diaz, Di Roy")
    di = group.di.open_tab(group.address())
    expect di.texts(css(".byline")) == [proposed, agreed]
    expect di.texts(css(".why")) == ["Suggested by Cy Ng I ran every experiment alone"]
    expect di.texts(css(".accepted-by"))
      == ["Accepted by 1 of 4: Bo Diaz.", "Accepted by 1 of 4: Cy Ng."]
    expect di.texts(css(".moves li"))
      == ["Cy Ng up 1 place", "Bo Diaz down 1 place", "Nobody else moves from the proposed order."]
    expect di.texts(css("aside hgroup")) == ["1 of 4 accepted For the proposed order"]

    for seat in 0..2 {
      tab = group.in_seat(seat).open_tab(group.address())
      expect not tab.is_visible(warning) and not tab.is_visible("Withdraw my suggestion")
      tab.click("Accept this suggestion from Cy Ng")
      expect tab.has_text(css(".suggestion"), "You've accepted.")
    }

    expect becomes_true(15s, () => di.has_text(css(".suggestion"), warning))
    expect di.count(css("[role=status]", text: warning)) == 1 and not di.is_visible("Copy as text")
    di.click("Accept this suggestion from Cy Ng")
    for _ in 0..2 {
      tab = group.cy.open_tab(group.address())
      expect tab.texts(css(".eyebrow")) == ["Final author order", "Proposed, but not agreed"]
      expect tab.texts(css(".byline")) == [agreed, proposed]
      expect tab.texts(css(".settled .why")) == ["Suggested by Cy Ng I ran every experiment alone"]
      expect tab.texts(css("aside hgroup")) == ["4 of 4 accepted For the final order"]
      expect tab.texts(css(".card button")) == ["Copy as text", "Copy as LaTeX"]
      expect tab.texts(css(".chart li"))
        == ["1 Ann Abel 40.0%", "2 Bo Diaz 30.0%", "3 Cy Ng 20.0%", "4 Di Roy 10.0%"]
      tab.click("Copy as text")
      expect tab.copied() == agreed
      tab.click("Copy as LaTeX")
      expect tab.copied() == `\author{Ann Abel \and Cy Ng \and Bo Diaz \and Di Roy}`
      tab.visit("/")
      expect tab.texts(css(".papers li")) == ["Moss on Mars {agreed} Final"]
      kill()
      start([])
    }
  })
}

test "a suggestion's equal billing is copied, and one that wasn't agreed is marked so"
    with scenarios, test_tabs {
  play(() => {
    group = with_totals()
    group.di.send(suggesting(group, "Di Ann Bo Cy", [1]))
    group.bo.send(suggesting(group, "Ann Bo Cy Di", [0]))
    accept_suggestion(group, [0, 2, 3], at: 1)
    tab = group.di.open_tab(group.address())
    tab.click("Copy as text")
    expect tab.copied()
      == "Ann Abel*, Bo Diaz*, Cy Ng, Di Roy\n* Ann Abel and Bo Diaz contributed equally."
    expect tab.texts(css(".eyebrow"))
      == ["Final author order", "Proposed, but not agreed", "Suggested, but not agreed"]
    expect tab.texts(css(".moves")) == [
      "Nobody moves from the proposed order. Only the billing differs.",
      "Di Roy up 3 places Ann Abel down 1 place Bo Diaz down 1 place Cy Ng down 1 place",
    ]
  })
}

test "if the proposed order is final, only that can be copied" with scenarios, test_tabs {
  play(() => {
    group = with_totals()
    group.cy.send(suggesting(group))
    all_accept_proposed(group)
    tab = group.cy.open_tab(group.address())
    expect tab.texts(css(".eyebrow")) == ["Final author order", "Suggested, but not agreed"]
    expect tab.count(css(".suggestion button")) == 0
    tab.click("Copy as text")
    expect tab.copied() == "Ann Abel, Bo Diaz, Cy Ng, Di Roy"
  })
}

test "a suggestion is only withdrawn once its maker confirms" with scenarios, test_tabs {
  play(() => {
    group = with_near_tie()
    group.di.send(suggesting(group, "Ann Bo Cy Di", [1]))
    tab = group.di.open_tab(group.address())
    tab.click("Bill equally: Bo Diaz and Cy Ng")
    expect tab.has_text(css("body"), "That would be the same as Di Roy's suggestion")

    for (choice, left) in [("Cancel", 1), ("Withdraw", 0)] {
      tab.click("Withdraw my suggestion")
      tab.click(choice)
      expect standing(group).size == left and tab.count(css(".suggestion")) == left
    }
  })
}

test "a round that ends keeps its suggestions, and the next has none" with scenarios, test_tabs {
  is_left = each(true, false)
  play(() => {
    group = with_totals()
    group.cy.send(suggesting(group))
    of_round_1 = accepting_suggestion(group)
    for seat in 0..2 { group.in_seat(seat).send(of_round_1) }
    rename(group.cy, "Cy Zed")
    asking = asking_for_another(group)
    group.di.send(if is_left { Server.authors.leave(group.id) } else { asking })
    expect group.paper().stage is :setup

    tab = group.bo.open_tab("{group.address()}/rounds/1")
    expect tab.texts(css(".eyebrow")) == ["Proposed, but not agreed", "Suggested, but not agreed"]
    expect tab.texts(css(".suggestion .byline")) == ["Ann Abel, Cy Ng, Bo Diaz, Di Roy"]
    expect tab.texts(css(".why")) == ["Suggested by Cy Ng I ran every experiment alone"]
    expect tab.texts(css(".accepted-by")) == ["Accepted by 3 of 4: Ann Abel, Bo Diaz, and Cy Ng."]
    expect tab.count(css(".suggestion button")) == 0

    if not is_left { group.di.send(Server.authors.leave(group.id)) }
    group.open_round()
    for seat in 0..3 {
      expect_refused(group, group.cy, suggesting(group, "Cy Bo Ann"), "until every sheet is in")
      group.hand_in_sheet(seat, even_sheet(seat, parts: 1))
    }

    expect acceptances(group) == [""]
    group.cy.send(suggesting(group, "Cy Bo Ann"))
    expect_refused(group, group.bo, of_round_1, "Round 1 has ended")
  })
}

// ## The form

const reason_field = "Your reason, for every author to read"

fn open_form(group: Group, author: TestClient) -> BrowserTab {
  tab = author.open_tab(group.address())
  tab.click("Suggest another order")
  tab
}

fn move_by_keys(tab: BrowserTab, name: Str, key: Str, times: Int = 1) {
  tab.press_in("Move {name}", "space")
  for _ in 0..times { tab.press(key) }
  tab.press("space")
}

fn preview(tab: BrowserTab) -> Text { tab.texts(css(".preview .byline")).join("") }

test "the form starts from the proposed order, previews the byline, and works by keyboard"
    with scenarios, test_tabs {
  play(() => {
    group = with_near_tie()
    group.bo.send(Server.review.set_billing(seen_now(group), 1, true))
    tab = open_form(group, group.cy)
    expect preview(tab) == "Ann Abel, Bo Diaz*, Cy Ng*, Di Roy"
    expect tab.has_text(css("form"), "Suggesting this order accepts it for you")

    // Bo and Cy move up a place together, and keep their billing.
    move_by_keys(tab, "Ann Abel", "arrowdown", times: 3)
    expect preview(tab) == "Bo Diaz*, Cy Ng*, Di Roy, Ann Abel"
    tab.press_in("Equal with next: Bo Diaz and Cy Ng", "space")
    tab.press_in("Equal with next: Di Roy and Ann Abel", "space")
    expect preview(tab) == "Bo Diaz, Cy Ng, Di Roy*, Ann Abel*"

    tab.type(reason_field, "Ann joined late.")
    tab.set_network(:lost_reply(1))
    tab.press_in("Suggest and accept", "enter")
    wait(45s)
    expect tab.address() == group.address() and not tab.is_visible("Suggest another order")
    expect tab.texts(css(".suggestion .byline")) == ["Bo Diaz, Cy Ng, Di Roy*, Ann Abel*"]
    expect tab.texts(css(".why")) == ["Suggested by Cy Ng Ann joined late."]
    expect acceptances(group) == ["", "Cy"]

    tab.visit("{group.address()}/rounds/1/suggest")
    expect tab.has_text(css("main"), "withdraw that one first") and tab.count(css("form")) == 0
  })
}

test "the form says why it's refused, and keeps what was entered" with scenarios, test_tabs {
  play(() => {
    group = with_totals()
    tab = open_form(group, group.di)
    tab.type(reason_field, "Cy did more.")
    tab.click("Suggest and accept")
    expect tab.has_text(css("form"), "That's the proposed order")

    move_by_keys(tab, "Cy Ng", "arrowup")
    group.cy.send(suggesting(group))
    tab.click("Suggest and accept")
    expect tab.has_text(css("form"), "the same as Cy Ng's suggestion")
    expect preview(tab) == "Ann Abel, Cy Ng, Bo Diaz, Di Roy"
    expect tab.value(reason_field) == "Cy did more."

    group.bo.send(asking_for_another(group))
    group.play_round()
    expect becomes_true(15s, () => tab.has_text(css("main"), "only takes suggestions"))
  })
}

test "the form and the server refuse a reason that's blank or too long" with scenarios, test_tabs {
  play(() => {
    group = with_totals()
    tab = open_form(group, group.di)
    move_by_keys(tab, "Bo Diaz", "arrowup")
    call = suggesting(group, "Bo Ann Cy Di", reason: "REASON")
    for reason in ["", " \u{3000}", "é".repeat(1_001)] {
      tab.type(reason_field, reason)
      tab.click("Suggest and accept")
      expect tab.has_text(css("form"), "Give a reason, in up to 1,000 characters.")
      reply = group.di.post("/_calls/suggestions/suggest", call.body.replace("REASON", reason))
      expect reply.status() == 400 and standing(group).is_empty()
    }

    tab.type(reason_field, "é".repeat(1_000))
    tab.click("Suggest and accept")
    expect acceptances(group) == ["", "Di"]
  })
}

test "the form can't move a senior author, or bill anyone equally with them"
    with scenarios, test_tabs {
  play(() => {
    group = with_full_names()
    group.ann.send(Server.authors.set_senior(group.id, group.id_of("Ann Abel")))
    group.play_round()
    tab = open_form(group, group.cy)
    expect not tab.is_visible("Move Ann Abel") and tab.count(css("[type=checkbox]")) == 2
    move_by_keys(tab, "Bo Diaz", "arrowdown", times: 3)
    expect preview(tab) == "Cy Ng, Di Roy, Bo Diaz, Ann Abel"
    tab.type(reason_field, "Bo only helped.")
    tab.click("Suggest and accept")
    expect standing(group).map(it => it.order) == [order_of(group, "Cy Di Bo Ann")]
  })
}

test "on a phone, the last of thirty authors can be made first" with scenarios, test_tabs {
  set_time_limit(2m)
  play(() => {
    (id, everyone) = largest_paper()
    everyone[27].open_tab("/", browser: "phone").close()
    tab = open_blank_tab(browser: "phone")
    tab.add_touch_screen()
    tab.resize(360, 740)
    tab.visit("/papers/{id}")
    tab.tap("Suggest another order")
    tab.tap("Move author27")
    tab.tap("Move author29")
    tab.tap("Equal with next: author29 and author28")
    expect preview(tab).starts_with("author27, author29*, author28*, author00†, author01†")
    expect not tab.overflows_horizontally(css("html"))

    tab.type(reason_field, "x".repeat(1_000))
    tab.tap("Suggest and accept")
    expect tab.count(css(".moves li")) == 30
    expect tab.texts(css(".moves .up")) == ["author27 up 29 places"]
    expect not tab.overflows_horizontally(css("html"))
  })
}
