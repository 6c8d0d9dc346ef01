import calls { Edit, Seen }
import tasks
import test_tabs { BrowserTab, css }
import server/scenarios { becomes_true, checkpoint, wait }
import ./main { play }
import ./papers
import ./invitations
import ./sheets
import ./review
import ./history
import ./testing/group { full_names, gathered, Group, with_full_names }
import ./testing/orders { accept_proposed, accepting_proposed, asking_for_another, seen_now }
import ./testing/samples { one_sided_sheet, sample_plan }
import ./testing/steps { hand_in_call, rename }

test "the lead removes one author, hands over to another, and leaves" with scenarios, test_tabs {
  play(() => {
    group = gathered()
    tab = group.ann.open_tab(group.address())
    tab.click("Options for di")
    tab.click("Remove from paper")
    tab.click("Remove")
    expect tab.texts(css(".author .name")) == ["ann (you)", "bo", "cy"]
    expect group.di.send(Server.papers.get(group.id)) fails e and e.kind is :not_found

    expect not tab.is_visible("Leave paper")
    expect group.ann.send(Server.authors.leave(group.id)) fails e
      and e.message == "Make another author the lead before you leave."
    tab.click("Options for bo")
    tab.click("Make lead")
    tab.click("Hand over")
    tab.click("Leave paper")
    tab.click("Leave")
    expect tab.is_visible("No papers yet")
    expect group.bo.send(Server.papers.get(group.id)).lead.is_you
  })
}

test "the server refuses an author each thing that only the lead may do" with scenarios {
  play(() => {
    group = gathered()
    (id, cy) = (copy group.id, group.id_of("cy"))
    for call in [
      Server.authors.remove(id, cy),
      Server.authors.hand_over(id, cy),
      Server.authors.set_senior(id, cy),
      Server.invitations.invite(id, ["mal@example.com"]),
      Server.invitations.withdraw(id, "mal@example.com"),
      Server.papers.delete(Seen.of(group.paper().lineup)),
    ] {
      expect group.bo.send(call) fails e and e.message == "Only the paper's lead can do that."
    }

    change = Server.papers.change_plan(id, Edit.of(sample_plan(), sample_plan("Mine")))
    expect group.bo.send(change) fails e and e.kind is :forbidden
  })
}

test "the lead can't remove themselves, or hand over to someone who has left" with scenarios {
  play(() => {
    group = gathered()
    (ann, bo) = (group.id_of("ann"), group.id_of("bo"))
    group.bo.send(Server.authors.leave(group.id))
    expect group.ann.send(Server.authors.hand_over(group.id, bo)) fails e
      and e.message == "They aren't an author of this paper."
    expect group.ann.send(Server.authors.remove(group.id, ann)) fails e and e.kind is :invalid
  })
}

test "coauthors from one paper are suggested for the next" with scenarios, test_tabs {
  play(() => {
    group = gathered()
    tab = group.bo.open_tab("/papers/{group.bo.send(Server.papers.start(sample_plan("Next")))}")
    tab.type("Invite coauthors", "cy")
    tab.click("cy (cy@example.com)")
    tab.click("Invite")
    expect group.cy.send(Server.invitations.mine()).map(it => it.title) == ["Next"]
  })
}

test "the senior author is announced before the sheets, and listed last" with scenarios, test_tabs {
  play(() => {
    group = gathered()
    lead = group.ann.open_tab(group.address())
    lead.click("Options for bo")
    lead.click("List last, as senior author")
    expect lead.texts(css(".author .badge")) == ["Lead", "Senior author"]

    group.open_round()
    tab = group.cy.open_tab(group.address())
    expect tab.is_visible("As senior author, bo is listed last whatever the totals.")
    group.hand_in_all()
    tab.reload()
    expect tab.texts(css(".byline")) == ["ann, cy, di, bo"]
    expect tab.texts(css(".chart .share")) == ["26.3%", "25.3%", "14.0%", "34.5%"]
    expect tab.is_visible("As senior author, bo is listed last whatever the totals.")
  })
}

test "the lead can list a senior author by their credit again" with scenarios, test_tabs {
  play(() => {
    group = with_full_names()
    tab = group.ann.open_tab(group.address())
    tab.click("Options for Bo Diaz")
    tab.click("List last, as senior author")
    expect tab.texts(css(".author .badge")) == ["Lead", "Senior author"]
    tab.click("Options for Bo Diaz")
    tab.click("List by credit")
    expect tab.texts(css(".author .badge")) == ["Lead"]

    group.play_round()
    tab.reload()
    expect tab.texts(css(".byline")) == ["Ann Abel, Bo Diaz, Cy Ng, Di Roy"]
    expect not tab.screen().lower_ascii().contains("senior")
  })
}

test "a senior author who leaves is no longer named" with scenarios {
  play(() => {
    group = gathered()
    naming = Server.authors.set_senior(group.id, group.id_of("bo"))
    group.ann.send(naming)
    group.bo.send(Server.authors.leave(group.id))
    expect group.paper().lineup.senior is none
    expect group.ann.send(naming) fails e and e.message == "They aren't an author of this paper."
  })
}

// Returns what follows each "Wang" in these elements that doesn't go on to give an address.
fn bare_mentions(tab: BrowserTab, selector: Str) -> List<Text> {
  text = tab.texts(css(selector)).join(" ")
  following = text.split_text("Wang").list()[1..].map(rest => Text(rest.replace(" (you)", "")))
  following.filter(rest => rest.words().list().first()?.contains("@example.com") != true)
}

// Only the byline, which is what goes on the paper, may have the name alone.
fn expect_told_apart(group: Group, path: Str) {
  tab = group.ann.open_tab("{group.address()}{path}")
  bare = bare_mentions(tab, "main")
  expect bare.size == bare_mentions(tab, ".byline, .footnote").size
  tab.close()
}

test "no screen of a paper names an author in a way that could mean another"
    with scenarios, test_tabs {
  set_time_limit(2m)
  (first, second, spelling) = each((0, 2, "Wei Wang"), (3, 1, "wei  Wang "))
  play(() => {
    group = gathered()
    group.ann.send(Server.authors.set_senior(group.id, group.id_of("di")))
    for (seat, name) in [(first, "Wei Wang"), (second, spelling)] {
      rename(group.in_seat(seat), name)
    }

    expect_told_apart(group, "")
    group.open_round()
    for path in ["", "/rounds/1/sheet"] { expect_told_apart(group, path) }

    // Everyone gets the same, so every two neighbors are in a tie.
    for seat in 0..4 {
      next = (group.in_seat(seat).send(Server.sheets.mine(group.id, 1)).seat + 1) % 4
      group.hand_in_sheet(seat, one_sided_sheet(next))
    }

    group.in_seat(second).send(Server.review.set_billing(seen_now(group), 0, false))
    group.ann.send(accepting_proposed(group))
    for path in ["", "/rounds/1/sheet"] { expect_told_apart(group, path) }
    group.in_seat(first).send(asking_for_another(group))
    for path in ["", "/rounds/1"] { expect_told_apart(group, path) }
  })
}

test "two names that differ only by a no-break space are told apart" with scenarios, test_tabs {
  play(() => {
    group = with_full_names()
    rename(group.cy, "Di\u{a0}Roy")
    group.open_round()
    tab = group.ann.open_tab("{group.address()}/rounds/1/sheet")

    // `texts` reads any space as a plain one.
    expect tab.texts(css(".who > span:last-child"))
      == ["Bo Diaz", "Di Roy (di@example.com)", "Di Roy (cy@example.com)"]
  })
}

test "whoever ended a round is told apart from an author who has since taken their name"
    with scenarios {
  play(() => {
    group = with_full_names()
    group.play_round()
    group.di.send(asking_for_another(group))
    rename(group.bo, "Di Roy")
    expect group.paper().history[0].by == "Di Roy (di@example.com)"
    rename(group.di, "Di Aaron")
    group.open_round()
    rename(group.bo, "Bo Diaz")
    expect group.paper().history[0].by == "Di Roy (di@example.com)"

    // The round's own screen shows only one of them.
    expect group.ann.send(Server.history.get(group.id, 1)).ending.by == "Di Roy"
  })
}

// ## Leaving during a round

test "an author leaves a round in which a sheet is missing, and it ends with no totals"
    with scenarios, test_tabs {
  (silent, leaver) = each((0, 1), (3, 3))
  play(() => {
    group = with_full_names()
    group.open_round()
    for seat in 0..4 {
      if seat != silent { group.hand_in(seat) }
    }

    late_sheet = hand_in_call(group.in_seat(silent), group.id, 1, group.sheets[silent])
    wait(10s)
    (since, leaving) = (checkpoint(), group.in_seat(leaver).open_tab(group.address()))
    leaving.click("Leave paper")
    expect leaving.has_text(css("dialog"), "This ends round 1 for everyone")
    leaving.click("Leave")
    expect leaving.is_visible("No papers yet")
    expect group.in_seat(leaver).send(Server.papers.get(group.id)) fails e and e.kind is :not_found

    wait(10s)
    for seat, name in ["ann", "bo", "cy", "di"] {
      subjects = since.outgoing_calls("MAIL {name}@example.com").map(it => it.header("subject"))
      expect subjects == if seat == leaver { [] } else { ["The round has ended"] }
    }

    expect group.in_seat(silent).send(late_sheet) fails e
      and if silent == leaver {
        e.kind is :not_found
      } else {
        e.message == "Round 1 has ended, so nothing was saved."
      }

    expect group.cy.send(Server.history.get(group.id, 1)).round.proposal is none
    tab = group.cy.open_tab(group.address())
    expect tab.has_text(css(".next"), "{full_names[leaver]} left the paper")
    tab.click("Round 1")
    expect tab.is_visible("Ended, with no totals") and tab.count(css("blockquote")) == 0
    expect tab.has_text(css("main"), "{full_names[leaver]} left the paper")
  })
}

fn accepted_by_all_but_di() -> Group {
  group = with_full_names()
  group.play_round()
  accept_proposed(group, [0, 1, 2])
  group
}

test "the only author who hasn't accepted leaves, and the order isn't final"
    with scenarios, test_tabs {
  play(() => {
    group = accepted_by_all_but_di()
    tab = group.ann.open_tab(group.address())
    expect not tab.is_visible("Leave paper")
    expect group.ann.send(Server.authors.leave(group.id)) fails e
      and e.message == "Make another author the lead before you leave."

    group.di.send(Server.authors.leave(group.id))
    expect group.paper().stage is :setup
    tab.visit("{group.address()}/rounds/1")
    expect tab.is_visible("Proposed, but not agreed") and tab.is_visible("3 of 4 accepted")
    expect tab.texts(css(".chart li"))
      == ["1 Ann Abel 40.0%", "2 Bo Diaz 30.0%", "3 Cy Ng 20.0%", "4 Di Roy 10.0%"]
    expect tab.has_text(css("main"), "Di Roy left the paper")

    tab.visit(group.address())
    tab.click("Open round 2")
    expect tab.texts(css(".author .name")) == ["Ann Abel (you)", "Bo Diaz", "Cy Ng"]
  })
}

test "nobody leaves a final order, even from a screen that was opened before"
    with scenarios, test_tabs {
  play(() => {
    group = accepted_by_all_but_di()
    tab = group.di.open_tab(group.address())
    tab.click("Leave paper")
    tab.set_network(:offline)
    group.di.send(accepting_proposed(group))
    tab.click("Leave")
    tab.set_network(:ok)
    expect becomes_true(30s, () => tab.has_text(css("body"), "it's final and nothing can change"))
    expect group.paper().stage is :final and group.paper().authors.size == 4
  })
}

test "leaving races the last sheet or the last acceptance, and never brings either about"
    with scenarios {
  has_totals = each(false, true)
  play(() => {
    group = with_full_names()
    group.open_round()
    for seat in 0..if has_totals { 4 } else { 3 } { group.hand_in(seat) }
    if has_totals { accept_proposed(group, [0, 1, 2]) }

    last_step = if has_totals {
      group.di.new_call(accepting_proposed(group))
    } else {
      group.di.new_call(hand_in_call(group.di, group.id, 1, group.sheets[3]))
    }

    leaving = Server.authors.leave(group.id)
    racing = [last_step, group.bo.new_call(leaving), group.cy.new_call(leaving)]
    simulate(only: [], () => {
      worked = tasks.map_index(3, at => racing[at].send().status() == 200)
      is_final = has_totals and worked[0]
      expect worked[1..] == [not is_final, not is_final]
      paper = group.paper()
      expect paper.stage == if is_final { :final } else { :setup }
      if is_final { return }
      expect paper.authors.map(it => it.name) == ["Ann Abel", "Di Roy"] and paper.history.size == 1
      expect paper.history[0].had_totals == (has_totals or worked[0])
    })
  })
}

test "a senior author leaves from a screen that was opened before the round"
    with scenarios, test_tabs {
  play(() => {
    group = gathered()
    group.ann.send(Server.authors.set_senior(group.id, group.id_of("bo")))
    tab = group.bo.open_tab(group.address())
    tab.click("Leave paper")
    expect tab.has_text(css("dialog"), "If a round opens before you confirm, this ends it.")
    group.open_round()
    wait(15s)
    tab.click("Leave")
    expect tab.is_visible("No papers yet")
    expect group.paper().stage is :setup and group.paper().lineup.senior is none
    expect group.ann.send(Server.history.get(group.id, 1)).round.senior == "bo"
  })
}
