import test_tabs { css }
import server/scenarios { TestClient, becomes_true }
import ./main { play }
import ./testing/group { gathered, in_review, without_di }
import ./testing/large_papers { largest_paper }
import ./testing/steps { rename }

// The expected figures come from the sums in testing/samples.tests.
test "the results appear with the last sheet, and every figure is right" with scenarios, test_tabs {
  play(() => {
    group = gathered()
    group.open_round()
    group.hand_in_each([0, 1, 2])
    tab = group.ann.open_tab(group.address())
    expect tab.count(css(".chart")) == 0 and group.paper().round?.proposal is none

    group.hand_in(3)
    expect becomes_true(15s, () => tab.texts(css(".byline")) == ["bo, ann, cy, di"])
    expect tab.texts(css(".chart li"))
      == ["1 bo 34.5%", "2 ann 26.3% Near tie", "3 cy 25.3%", "4 di 14.0%"]
    expect tab.texts(css("thead th")) == ["Author", "Experiments", "Writing"]
    expect tab.texts(css("tbody tr:has(span)"))
      == ["bo 45.0% 10.0%", "ann 15.0% 52.5%", "cy 27.5% 20.0%", "di 12.5% 17.5%"]
    expect tab.texts(css(".most")) == ["45.0%", "52.5%"]
  })
}

test "each bar is as long as its share, and is divided by weight" with scenarios, test_tabs {
  play(() => {
    group = in_review()
    tab = group.ann.open_tab(group.address())
    style = tab.attribute(css(".chart li:nth-child(2) .bar"), "style") else ""
    expect style.contains("width: 76%")  // 26.3 out of 34.5

    // Ann's 15.0% of the experiments has weight 7, and her 52.5% of the writing has weight 3.
    for (part, size) in [(0, 1050), (1, 1575)] {
      segment = tab.attribute(css(".chart li:nth-child(2) .part-{part}"), "style") else ""
      expect segment.contains("flex-grow: {size}")
    }

    for (part, weight) in [(0, 7), (1, 3)] {
      segment = tab.attribute(css("aside .bar .part-{part}"), "style") else ""
      expect segment.contains("flex-grow: {weight}")
    }
  })
}

test "three authors are sent only their overall shares" with scenarios, test_tabs {
  play(() => {
    group = without_di()
    group.open_round()
    sheet_tab = group.bo.open_tab("{group.address()}/rounds/1/sheet")
    expect sheet_tab.has_text(css(".privacy"), "With only three authors")
    group.hand_in_each([0, 1, 2])
    places = copy (group.paper().round?.proposal else never).places
    expect places.all(place => place.part_shares.is_empty())

    tab = group.cy.open_tab(group.address())
    expect tab.texts(css(".chart li")) == ["1 bo 51.7%", "2 ann 26.7%", "3 cy 21.7%"]
    expect tab.count(css("table")) == 0
  })
}

test "two authors with the same name can tell which of them is first" with scenarios, test_tabs {
  play(() => {
    group = gathered().seated_as([0, 2, 3, 1])
    for author in [copy group.bo, copy group.di] { rename(author, "Wei Wang") }
    group.play_round()

    // The round still shows two of them.
    rename(group.di, "Di Roy")
    tab = group.di.open_tab(group.address())
    expect tab.texts(css(".chart .name"))
      == ["Wei Wang (bo@example.com)", "ann", "cy", "Wei Wang (di@example.com)"]

    // The byline is what goes on the paper.
    expect tab.texts(css(".byline")) == ["Wei Wang, ann, cy, Wei Wang"]
  })
}

test "the largest paper shows all thirty authors and twelve parts" with scenarios, test_tabs {
  set_time_limit(2m)
  play(() => {
    (id, everyone) = largest_paper()
    tab = everyone[0].open_tab("/papers/{id}")
    expect tab.texts(css(".chart li"))[..3]
      == ["1 author29 96.7%", "2 author28 3.3%", "3 author00 0.0% Exact tie"]
    expect tab.count(css("tbody tr:has(span)")) == 30 and tab.count(css("thead th")) == 13
  })
}
