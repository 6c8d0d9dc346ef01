// Plays the example in README.md, with the same presses and the same figures.
import test_tabs { BrowserTab, css, open_tab }
import server/scenarios { checkpoint }
import ./account { mailed_code }
import ./main { play }
import ./testing/group { full_names }

// Returns their tab, in a browser of their own.
fn create_account(name: Str) -> BrowserTab {
  mailbox = name.cut(' ').0.lower_ascii()
  (tab, since) = (open_tab("/", browser: mailbox), checkpoint())
  tab.click("Create an account")
  tab.type("Email", "{mailbox}@example.com")
  tab.type("Name", name)
  tab.type("Password", "a-password")
  tab.click("Join")
  tab.type("Code", mailed_code(mailbox, since))
  tab.click("Join")
  tab
}

fn start_paper(ann: BrowserTab) {
  ann.click("Start a paper")
  ann.type("Title", "Moss on Mars")
  for number in [3, 1] { ann.click("Remove part {number}") }
  ann.type("Weight of part 1", "70")
  ann.type("Weight of part 2", "30")
  ann.click("Start the paper")
}

// Each row has what one author gives the other three.
const experiments = [[60, 30, 10], [20, 60, 20], [10, 70, 20], [30, 50, 20]]
const writing = [[20, 40, 40], [80, 10, 10], [70, 10, 20], [60, 10, 30]]

fn fill_in_sheet(tab: BrowserTab, seat: Int) {
  tab.reload()
  tab.click("Fill in my sheet")
  for at, name in full_names.filter(name => name != full_names[seat]) {
    tab.type("Points for {name}, Experiments", "{experiments[seat][at]}")
    tab.type("Points for {name}, Writing", "{writing[seat][at]}")
  }

  tab.click("Hand in my sheet")
}

test "the example in README.md runs as shown" with scenarios, test_tabs {
  set_time_limit(2m)
  play(() => {
    ann = create_account("Ann Abel")
    start_paper(ann)
    ann.paste("Invite coauthors", "bo@example.com, cy@example.com, di@example.com")
    ann.click("Invite")
    tabs = [ann] + full_names[1..].map(name => create_account(name))
    for tab in tabs[1..] { tab.click(css("button", text: "Join the paper")) }

    ann.reload()
    ann.click("Open round 1")
    for seat, tab in tabs { fill_in_sheet(tab, seat) }
    di = tabs[3]
    expect di.texts(css(".chart li"))
      == ["1 Bo Diaz 34.5%", "2 Ann Abel 26.3% Near tie", "3 Cy Ng 25.3%", "4 Di Roy 14.0%"]

    di.click(css("button", text: "Bill equally"))
    for tab in tabs {
      tab.reload()
      tab.click("Accept this order")
    }

    di.click("Copy as text")
    expect di.copied() == """
      Bo Diaz, Ann Abel*, Cy Ng*, Di Roy
      * Ann Abel and Cy Ng contributed equally.
      """

    di.click("Copy the statement")
    expect di.copied() == """
      Experiments: Bo Diaz (45.0%), Cy Ng (27.5%).
      Writing: Ann Abel (52.5%).
      Also contributed: Di Roy.
      """
  })
}
