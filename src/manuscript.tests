// What's copied from a final order.
import test_tabs { BrowserTab, css }
import server/scenarios { checkpoint, last_as_reply, wait }
import ./main { play }
import ./testing/group { with_full_names }
import ./testing/orders {
  accept_proposed, accept_suggestion, accepting_proposed, all_accept_proposed, suggesting,
}
import ./testing/steps { rename }

fn copied_by(tab: BrowserTab, button: Str) -> Text {
  tab.click(button)
  tab.copied() else panic("nothing was copied")
}

test "a space after a name isn't copied" with scenarios, test_tabs {
  play(() => {
    group = with_full_names()
    rename(group.bo, "Bo Diaz ")
    group.play_round()
    group.ann.send(suggesting(group, "Bo Ann Cy Di", [0]))
    accept_suggestion(group, [1, 2, 3])
    tab = group.cy.open_tab(group.address())
    expect tab.texts(css(".settled .byline")) == ["Bo Diaz*, Ann Abel*, Cy Ng, Di Roy"]
    expect copied_by(tab, "Copy as text")
      == "Bo Diaz*, Ann Abel*, Cy Ng, Di Roy\n* Bo Diaz and Ann Abel contributed equally."
    expect copied_by(tab, "Copy as LaTeX")
      == `\author{Bo Diaz\thanks{Bo Diaz and Ann Abel contributed equally.} \and Ann Abel\footnotemark[1] \and Cy Ng \and Di Roy}`

    // The round has the name as it was saved, just as one from an earlier release does.
    expect group.paper().authors.any(author => author.name == "Bo Diaz ")
  })
}

test "a line break in a name is copied as one space" with scenarios, test_tabs {
  play(() => {
    group = with_full_names()
    rename(group.di, "Di\n  Roy")
    group.play_round()
    all_accept_proposed(group)
    tab = group.cy.open_tab(group.address())
    expect copied_by(tab, "Copy as text") == "Ann Abel, Bo Diaz, Cy Ng, Di Roy"
    expect copied_by(tab, "Copy as LaTeX")
      == `\author{Ann Abel \and Bo Diaz \and Cy Ng \and Di Roy}`
  })
}

test "two groups with equal billing are copied with a mark each, and LaTeX escapes a name"
    with scenarios, test_tabs {
  play(() => {
    group = with_full_names()
    rename(group.cy, "Cy & Ng")
    group.play_round()
    group.ann.send(suggesting(group, "Ann Bo Cy Di", [0, 2]))
    accept_suggestion(group, [1, 2, 3])
    tab = group.di.open_tab(group.address())
    expect tab.texts(css(".eyebrow")) == ["Final author order", "Proposed, but not agreed"]
    expect tab.texts(css(".card:has(.accepted-by)"))
      == ["Proposed, but not agreed Ann Abel, Bo Diaz, Cy & Ng, Di Roy Accepted by nobody."]
    expect copied_by(tab, "Copy as text") == """
      Ann Abel*, Bo Diaz*, Cy & Ng†, Di Roy†
      * Ann Abel and Bo Diaz contributed equally.
      † Cy & Ng and Di Roy contributed equally.
      """
    expect copied_by(tab, "Copy as LaTeX")
      == `\author{Ann Abel\thanks{Ann Abel and Bo Diaz contributed equally.} \and Bo Diaz\footnotemark[1] \and Cy \& Ng\thanks{Cy \& Ng and Di Roy contributed equally.} \and Di Roy\footnotemark[2]}`
  })
}

test "a no-break space in a name is copied as it is, but is a plain one in a mail"
    with scenarios, test_tabs {
  play(() => {
    group = with_full_names()
    rename(group.ann, "Ann\u{a0}Abel")
    group.play_round()
    accept_proposed(group, [0, 1, 2])
    wait(10s)
    since = checkpoint()
    group.di.send(accepting_proposed(group))
    wait(10s)
    mail = last_as_reply(since.outgoing_calls("MAIL bo@example.com"))
    expect mail.header("subject") == "The author order is final"
    expect mail.body.starts_with("“Moss on Mars”, led by Ann Abel")
    expect copied_by(group.cy.open_tab(group.address()), "Copy as text")
      == "Ann\u{a0}Abel, Bo Diaz, Cy Ng, Di Roy"
  })
}
