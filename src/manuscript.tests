// What's copied from a final order.
import test_tabs { BrowserTab, css }
import server/scenarios
import ./group { rename, with_full_names }
import ./main { play }
import ./review { accepting }
import ./suggestions { agreeing, suggesting }

fn copied_by(tab: BrowserTab, button: Str) -> Text {
  tab.click(button)
  tab.copied() else panic("nothing was copied")
}

test "a space after a name isn't copied" with scenarios, test_tabs {
  play(() => {
    group = with_full_names()
    rename(group.bo, "Bo Diaz ")
    group.play_round()
    group.ann.send(suggesting(group, "Bo Ann Cy Di", [0]))
    for seat in 1..4 { group.in_seat(seat).send(agreeing(group)) }
    tab = group.cy.open_tab(group.address())
    expect tab.texts(css(".settled .byline")) == ["Bo Diaz*, Ann Abel*, Cy Ng, Di Roy"]
    expect copied_by(tab, "Copy as text")
      == "Bo Diaz*, Ann Abel*, Cy Ng, Di Roy\n* Bo Diaz and Ann Abel contributed equally."
    expect copied_by(tab, "Copy as LaTeX")
      == `\author{Bo Diaz\thanks{Bo Diaz and Ann Abel contributed equally.} \and Ann Abel\footnotemark[1] \and Cy Ng \and Di Roy}`

    // The round has the name as it was saved, just as one from an earlier release does.
    expect group.paper().authors.any(author => author.name == "Bo Diaz ")
  })
}

test "a line break in a name is copied as one space" with scenarios, test_tabs {
  play(() => {
    group = with_full_names()
    rename(group.di, "Di\n  Roy")
    group.play_round()
    for seat in 0..4 { group.in_seat(seat).send(accepting(group)) }
    tab = group.cy.open_tab(group.address())
    expect copied_by(tab, "Copy as text") == "Ann Abel, Bo Diaz, Cy Ng, Di Roy"
    expect copied_by(tab, "Copy as LaTeX")
      == `\author{Ann Abel \and Bo Diaz \and Cy Ng \and Di Roy}`
  })
}
