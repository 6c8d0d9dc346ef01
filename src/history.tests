import calls { Edit }
import test_tabs { css }
import server/scenarios
import ../share/plan { Part, Plan }
import ./account { joined }
import ./main { play }
import ./papers
import ./rounds
import ./sheets
import ./testing/group { gathered, in_review, with_full_names, with_totals }
import ./testing/orders { accepting_proposed, asking_for_another }
import ./testing/samples { sample_plan, sheet_of }
import ./testing/steps { bring_in }

test "an earlier round keeps its own weights, totals and sheet" with scenarios, test_tabs {
  play(() => {
    group = in_review()
    group.bo.send(accepting_proposed(group))
    group.cy.send(asking_for_another(group, "Writing counts too little."))
    parts = sample_plan().parts.map(part => Part { ..part, weight: 1 })
    _ = group.ann.send(Server.papers.change_plan(group.id, Edit.of(sample_plan(), Plan {
      ..sample_plan(),
      parts,
    })))

    group.play_round()

    // With even weights, Ann has 270 points out of 800, Bo 220, Cy 190 and Di 120.
    tab = group.di.open_tab(group.address())
    expect tab.texts(css(".chart li")) == ["1 ann 33.8%", "2 bo 27.5%", "3 cy 23.8%", "4 di 15.0%"]

    tab.click("Round 1")
    expect tab.texts(css(".byline")) == ["bo, ann, cy, di"]
    expect tab.texts(css(".chart .share")) == ["34.5%", "26.3%", "25.3%", "14.0%"]
    expect tab.texts(css(".weights li")) == ["Experiments 70%", "Writing 30%"]
    expect tab.is_visible("1 of 4 accepted") and not tab.is_visible("Accept this order")
    tab.click("See my sheet")
    expect tab.texts(css(".record li")) == ["ann 30", "bo 50", "cy 20", "ann 60", "bo 10", "cy 30"]
  })
}

test "a round that was called off never shows totals" with scenarios, test_tabs {
  play(() => {
    group = gathered()
    group.open_round()
    group.hand_in_each([0, 1, 2])
    group.ann.send(Server.rounds.call_off(group.id, 1, "Di is away."))
    expect group.ann.send(Server.history.get(group.id, 1)).round.proposal is none
    tab = group.di.open_tab("{group.address()}/rounds/1")
    expect tab.is_visible("Called off, with no totals") and not tab.is_visible("See my sheet")
  })
}

test "the newest round comes first, and a new sheet starts from it" with scenarios, test_tabs {
  play(() => {
    group = in_review()
    group.cy.send(asking_for_another(group, "First"))
    group.open_round()
    revised = sheet_of([0, 1, 2, 97], [0, 3, 4, 93])
    group.hand_in_sheet(0, revised)
    group.ann.send(Server.rounds.call_off(group.id, 2, "Second"))

    tab = group.ann.open_tab(group.address())
    expect tab.texts(css(".history blockquote")) == ["Second", "First"]
    expect tab.has_text(css(".next"), "ann called off the round")
    group.open_round()
    expect group.ann.send(Server.sheets.mine(group.id, 3)).sheet == revised
  })
}

test "someone who joins later sees an earlier round, but has no sheet for it or for the next"
    with scenarios, test_tabs {
  play(() => {
    (group, ed) = (with_totals(), joined("ed"))
    group.di.send(asking_for_another(group))
    bring_in(group.ann, group.id, "ed", ed)
    tab = ed.open_tab(group.address())
    tab.click("Round 1")
    expect tab.texts(css(".byline")) == ["Ann Abel, Bo Diaz, Cy Ng, Di Roy"]
    expect not tab.is_visible("See my sheet")

    for (path, message) in [
      ("1/sheet", "You weren't an author in that round."),
      ("2", "There's no such earlier round."),
      ("2/sheet", "There's no such round."),
    ] {
      tab.visit("{group.address()}/rounds/{path}")
      expect tab.texts(css("h1")) == [message]
    }
  })
}

test "after a round is called off, a sheet is only a record, or says that there was none"
    with scenarios, test_tabs {
  play(() => {
    group = with_full_names()
    group.open_round()
    group.hand_in(1)
    group.ann.send(Server.rounds.call_off(group.id, 1, "Wrong weights"))
    address: Text = "{group.address()}/rounds/1/sheet"
    (bo, cy) = (group.bo.open_tab(address), group.cy.open_tab(address))
    expect cy.is_visible("This round ended before you handed in a sheet.")
    expect cy.count(css(".record, input")) == 0
    expect bo.texts(css(".record li")) == ["Ann Abel 60", "Cy Ng 30", "Di Roy 10"]
    expect bo.count(css("input")) == 0
  })
}
