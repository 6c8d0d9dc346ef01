import calls { Edit, ExportCall, Seen }
import tasks
import test_tabs { css }
import server/scenarios { becomes_true, kill, start, wait }
import ./main { play }
import ./papers
import ./authors
import ./testing/group { gathered, in_review }
import ./testing/orders {
  accept_proposed, accepting_proposed, all_accept_proposed, asking_for_another, seen_now,
}
import ./testing/samples { one_sided_sheet, sample_plan }
import ./testing/steps { opening_round }

test "nobody answers before the totals are out" with scenarios {
  play(() => {
    group = gathered()
    group.open_round()
    for call in [accepting_proposed(group), asking_for_another(group, "Just because")] {
      expect group.bo.send(call) fails e and e.message.contains("until every sheet is in")
    }
  })
}

test "an order is final only when the last author accepts, and then stays" with scenarios {
  play(() => {
    group = in_review()
    accept_proposed(group, [0, 1, 1, 2])
    expect group.paper().stage is :review
    group.di.send(accepting_proposed(group))
    kill()
    start([])
    expect group.paper().stage is :final

    for call in [
      asking_for_another(group, "Second thoughts"),
      Server.review.set_billing(seen_now(group), 1, true),
      Server.rounds.call_off(group.id, 1, "Second thoughts"),
      opening_round(group.ann, group.id),
      Server.papers.delete(Seen.of(group.paper().lineup)),
    ] {
      expect group.ann.send(call) fails e and e.message.contains("final")
    }

    change = Server.papers.change_plan(group.id, Edit.of(sample_plan(), sample_plan("New")))
    expect group.ann.send(change) fails e and e.message.contains("final")
    expect group.bo.send(Server.authors.leave(group.id)) fails e and e.message.contains("final")
  })
}

test "acceptances of one round don't count for the next" with scenarios {
  play(() => {
    group = in_review()
    of_round_1 = accepting_proposed(group)
    for seat in 0..3 { group.in_seat(seat).send(of_round_1) }
    group.di.send(asking_for_another(group, "Writing counts too little"))
    group.play_round()
    group.di.send(accepting_proposed(group))
    expect group.ann.send(of_round_1) fails e and e.message.contains("Round 1 has ended")
    expect group.paper().round?.seats.count(seat => seat.accepted is not none) == 1
  })
}

test "if the last acceptance races a request for another round, just one wins" with scenarios {
  play(() => {
    group = in_review()
    accept_proposed(group, [0, 1, 2])
    racing = [asking_for_another(group, "Second thoughts"), accepting_proposed(group)]
    simulate(only: [], () => {
      worked = tasks.map_index(2, at => group.in_seat(2 + at).post_call(racing[at]).status() == 200)
      expect worked[0] != worked[1]
      expect group.paper().stage == if worked[0] { :setup } else { :final }
    })
  })
}

test "a change of billing takes back every acceptance, and refuses a late one" with scenarios {
  play(() => {
    group = in_review()
    of_the_plain_order = accepting_proposed(group)
    for seat in 0..3 { group.in_seat(seat).send(of_the_plain_order) }
    proposing = Server.review.set_billing(seen_now(group), 1, true)
    group.cy.send(proposing)
    expect group.di.send(of_the_plain_order) fails e
      and e.message.contains("changed the equal billing")
    expect group.paper().round?.seats.count(seat => seat.accepted is not none) == 0

    // Ann had the same idea. Her call changes nothing, so Bo's new acceptance stands.
    group.bo.send(accepting_proposed(group))
    group.ann.send(proposing)
    expect group.paper().round?.seats.count(seat => seat.accepted is not none) == 1
  })
}

test "nobody undoes acceptances more than fifty times in a day" with scenarios {
  play(() => {
    group = in_review()
    for turn in 0..50 {
      group.bo.send(accepting_proposed(group))
      group.cy.send(Server.review.set_billing(seen_now(group), 1, turn % 2 == 0))
    }

    // With no acceptance to undo, a change mails nobody, and isn't counted.
    group.cy.send(Server.review.set_billing(seen_now(group), 1, true))
    group.bo.send(accepting_proposed(group))
    rebilling = Server.review.set_billing(seen_now(group), 1, false)
    expect group.cy.send(rebilling) fails e and e.message.contains("up to 50 times a day")
    expect group.paper().round?.seats.count(seat => seat.accepted is not none) == 1
    group.di.send(rebilling)
  })
}

test "equal billing is refused where there's no near tie" with scenarios {
  play(() => {
    group = in_review()
    for place in [-1, 0, 2, 3] {
      expect group.ann.send(Server.review.set_billing(seen_now(group), place, true)) fails e
        and e.message == "Equal billing is only for authors in a near tie."
    }
  })
}

type SeatNumber = Int where 0 <= it <= 3
type Step = accept(SeatNumber) | accept_old | bill(SeatNumber, Bool) | start_over(SeatNumber)

// The model is just who has accepted since the order or its billing last changed.
test "whatever the authors do, the order is final just when all have accepted the same thing" (
  steps: [Step; 10],
) with scenarios {
  set_time_limit(2m)
  play(() => {
    group = in_review()
    first_terms = accepting_proposed(group)
    var agreed = Set<Int>(), is_equal = false, is_first_round = true
    for step in steps {
      was_final = agreed.size == 4
      match step {
        :accept(seat) => {
          expect (group.in_seat(seat).send(accepting_proposed(group)) fails _) == was_final
          agreed.add(seat)
        }
        :accept_old => {
          counts = is_first_round and not is_equal and not was_final
          expect (group.di.send(first_terms) fails _) != counts
          if counts { agreed.add(3) }
        }
        :bill(seat, wanted) => {
          billing = Server.review.set_billing(seen_now(group), 1, wanted)
          expect (group.in_seat(seat).send(billing) fails _) == was_final
          if not was_final and wanted != is_equal { (agreed, is_equal) = (Set(), wanted) }
        }
        :start_over(seat) => {
          asking = asking_for_another(group, "Again")
          expect (group.in_seat(seat).send(asking) fails _) == was_final
          if was_final { continue }
          group.play_round()
          (agreed, is_equal, is_first_round) = (Set(), false, false)
        }
      }

      expect (group.paper().stage is :final) == (agreed.size == 4)
      expect group.paper().round?.seats.count(seat => seat.accepted is not none) == agreed.size
    }
  })
}

// ## Through the page

test "authors see who has accepted, and then that the order is final" with scenarios, test_tabs {
  play(() => {
    group = in_review()
    group.di.send(accepting_proposed(group))
    wait(48h)
    ann = group.ann.open_tab(group.address())
    ann.click("Accept this order")
    expect ann.is_visible("You've accepted. Waiting for bo and cy.")
    expect ann.is_visible("2 of 4 accepted") and not ann.is_visible("Accept this order")
    expect ann.texts(css(".author .status")) == ["Accepted", "Not yet", "Not yet", "Accepted"]

    group.bo.send(accepting_proposed(group))
    cy = group.cy.open_tab(group.address())
    expect cy.has_text(css(".next"), "Everyone else has accepted.")
    cy.set_network(:lost_reply(1))
    cy.click("Accept this order")
    wait(45s)
    for tab in [ann, cy] {
      expect tab.is_visible("All 4 authors accepted round 1, the last on March 3, 2027.")
      expect tab.texts(css(".byline")) == ["bo, ann, cy, di"]
      expect not tab.is_visible("Ask for another round")
    }
  })
}

test "when someone accepted can be read without a mouse" with scenarios, test_tabs {
  play(() => {
    group = in_review()
    group.di.send(accepting_proposed(group))
    wait(48h)
    tab = group.ann.open_tab(group.address())
    expect tab.texts(css("aside .author")).filter(row => row.contains("Mar 1, 2027")).size == 1
  })
}

test "an author who had accepted asks for another round, and everyone sees why"
    with scenarios, test_tabs {
  play(() => {
    group = in_review()
    (lead, cy) = (group.ann.open_tab(group.address()), group.cy.open_tab(group.address()))
    cy.click("Accept this order")
    cy.click("Ask for another round")
    cy.type("Your reason, for every author to read", "Writing counts too little.")
    cy.click("End this round")
    expect cy.is_visible("Waiting for ann to open round 2")
    expect becomes_true(15s, () => lead.is_visible("Open round 2"))
    expect lead.has_text(css(".next"), "cy asked for another round")
    expect lead.texts(css(".next blockquote")) == ["Writing counts too little."]
  })
}

test "one author proposes equal billing, and another isn't let accept it unread"
    with scenarios, test_tabs {
  play(() => {
    group = in_review()
    group.di.send(accepting_proposed(group))
    (bo, cy) = (group.bo.open_tab(group.address()), group.cy.open_tab(group.address()))
    expect cy.texts(css(".ties li > div")) == ["ann and cy 26.3% and 25.3%"]
    cy.click("Bill equally: ann and cy")
    cy.click("Change it")
    expect cy.is_visible("0 of 4 accepted")

    expect becomes_true(15s, () => bo.is_visible("* ann and cy contributed equally."))
    expect bo.texts(css(".byline")) == ["bo, ann*, cy*, di"]
    expect bo.has_text(css(".next"), "cy changed the equal billing")
    bo.click("Accept this order")
    expect bo.has_text(css("body"), "has changed since") and bo.is_visible("0 of 4 accepted")
    bo.click("Accept this order")
    expect bo.is_visible("1 of 4 accepted")
  })
}

test "exact ties are alphabetical, and start with equal billing" with scenarios, test_tabs {
  play(() => {
    group = gathered()
    group.open_round()
    for seat in 0..4 { group.hand_in_sheet(seat, one_sided_sheet(3 - seat)) }
    tab = group.ann.open_tab(group.address())
    expect tab.texts(css(".footnote")) == ["* ann, bo, cy, and di contributed equally."]
    expect tab.texts(css(".chart .tie")) == ["Exact tie", "Exact tie", "Exact tie"]
    tab.click("Bill separately: bo and cy")
    expect tab.texts(css(".byline")) == ["ann*, bo*, cy†, di†"]
  })
}

test "a final order is copied with its equal billing" with scenarios, test_tabs {
  play(() => {
    group = in_review()
    group.cy.send(Server.review.set_billing(seen_now(group), 1, true))
    expect not group.di.open_tab(group.address()).is_visible("Copy as text")
    all_accept_proposed(group)
    tab = group.di.open_tab(group.address())
    expect not tab.is_visible("Bill separately: ann and cy")
    tab.click("Copy as text")
    expect tab.copied() == "bo, ann*, cy*, di\n* ann and cy contributed equally."
    tab.click("Copy as LaTeX")
    expect tab.copied()
      == `\author{bo \and ann\thanks{ann and cy contributed equally.} \and cy\footnotemark[1] \and di}`
  })
}
