// How a byline wraps on a narrow screen.
import test_tabs { BrowserTab, css }
import server/scenarios
import ./main { play }
import ./testing/group { with_full_names, with_totals }
import ./testing/orders { suggesting }
import ./testing/steps { rename }

// A comma that started a line would be at its paragraph's left edge.
fn expect_no_leading_comma(tab: BrowserTab, paragraph: Str) {
  edge = tab.bounding_boxes(css(paragraph)).map(box => box.x).max_by(x => x) else never
  for comma in tab.bounding_boxes(css("{paragraph} .comma")) { expect comma.x > edge + 1.0 }
  expect not tab.overflows_horizontally(css("html"))
}

test "on a phone, the second line of a preview starts with a name" with scenarios, test_tabs {
  play(() => {
    group = with_totals()
    tab = group.cy.open_tab("{group.address()}/rounds/1/suggest")
    tab.resize(360, 740)
    expect tab.texts(css(".byline > *")) == ["Ann Abel,", "Bo Diaz,", "Cy Ng,", "Di Roy"]
    names = tab.bounding_boxes(css(".byline bdi"))
    expect names.count(name => name.x == names[0].x) == 2
    expect_no_leading_comma(tab, ".byline")
  })
}

// At some of these widths, each of the long names just fills its last line.
test "no line starts with a comma, however long the name before it" with scenarios, test_tabs {
  set_time_limit(2m)
  play(() => {
    group = with_full_names()
    rename(group.ann, "a".repeat(100))
    rename(group.bo, "b".repeat(90))
    rename(group.cy, "Cy Ng ")
    group.play_round()
    group.di.send(suggesting(group, "Bo Ann Cy Di", [0]))
    for (address, paragraph) in [(group.address(), ".byline"), ("/", ".papers p")] {
      tab = group.di.open_tab(address)
      expect tab.has_text(css(paragraph), "Cy Ng, Di Roy")
      for width in 320..400 by 2 {
        tab.resize(width, 740)
        expect_no_leading_comma(tab, paragraph)
      }
    }
  })
}
