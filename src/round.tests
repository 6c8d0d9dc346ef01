// A round keeps the names that its authors had when it opened.
import test_tabs { css }
import server/scenarios { kill, start }
import ./main { play }
import ./review
import ./sheets
import ./papers
import ./history
import ./overview
import ./authors
import ./rounds
import ./testing/group { gathered, Group, with_full_names }
import ./testing/orders {
  accept_proposed, accepting_proposed, all_accept_proposed, asking_for_another, seen_now,
}
import ./testing/steps { rename }

test "a final byline has the names that were accepted, whoever renames themselves"
    with scenarios, test_tabs {
  play(() => {
    group = with_full_names()
    group.play_round()
    accept_proposed(group, [0, 1, 2])
    rename(group.di, "Di Roy, Gift Author")
    group.di.send(accepting_proposed(group))
    rename(group.bo, "Bo Diaz*")

    byline = "Ann Abel, Bo Diaz, Cy Ng, Di Roy"
    for _ in 0..2 {
      tab = group.cy.open_tab(group.address())
      expect tab.is_visible("Final author order") and tab.texts(css(".byline")) == [byline]
      tab.click("Copy as text")
      expect tab.copied() == byline
      tab.click("Copy as LaTeX")
      expect tab.copied() == `\author{Ann Abel \and Bo Diaz \and Cy Ng \and Di Roy}`
      tab.visit("/")
      expect tab.texts(css(".papers li")) == ["Moss on Mars {byline} Final"]
      tab.close()
      kill()
      start([])
    }
  })
}

test "the next round takes a new name, and the last one keeps the old" with scenarios, test_tabs {
  play(() => {
    group = with_full_names()
    group.play_round()
    rename(group.di, "Di Aaron")
    group.di.send(asking_for_another(group, "I've changed my name."))
    tab = group.bo.open_tab(group.address())
    expect tab.texts(css(".author .name")) == ["Ann Abel", "Bo Diaz (you)", "Cy Ng", "Di Aaron"]

    group.open_round()
    for seat in 0..4 {
      group.hand_in_sheet(seat, group.in_seat(seat).send(Server.sheets.mine(group.id, 2)).sheet)
    }

    tab.reload()
    expect tab.texts(css(".chart li"))
      == ["1 Ann Abel 40.0%", "2 Bo Diaz 30.0%", "3 Cy Ng 20.0%", "4 Di Aaron 10.0%"]
    expect tab.has_text(css(".history"), "Di Roy asked for another round")
    tab.click("Round 1")
    expect tab.texts(css(".byline")) == ["Ann Abel, Bo Diaz, Cy Ng, Di Roy"]
    expect tab.has_text(css("main"), "Di Roy asked for another round")
  })
}

// All that the authors are sent about round 1 and, until that has ended, about its paper.
fn replies(group: Group) -> List<Text> {
  has_ended = not group.paper().history.is_empty()
  var bodies = List<Text>()
  for seat in 0..4 {
    author = group.in_seat(seat)
    bodies.push(author.post_call(Server.sheets.mine(group.id, 1)).body)
    if has_ended {
      bodies.push(author.post_call(Server.history.get(group.id, 1)).body)
    } else {
      bodies.push(author.post_call(Server.papers.get(group.id)).body)
      bodies.push(author.post_call(Server.overview.papers()).body)
    }
  }

  bodies
}

type Reached = collecting | called_off | proposed | rebilled | asked_for_another | final

fn play_until(group: Group, reached: Reached) {
  group.ann.send(Server.authors.set_senior(group.id, group.id_of("di")))
  group.open_round()
  if reached is :called_off {
    group.ann.send(Server.rounds.call_off(group.id, 1, "Too soon"))
  }

  if reached is :collecting | :called_off { return }
  group.hand_in_all()
  if reached is :proposed { return }
  group.cy.send(Server.review.set_billing(seen_now(group), 1, true))
  if reached is :asked_for_another {
    group.bo.send(asking_for_another(group))
  } else if reached is :final {
    all_accept_proposed(group)
  }
}

// Each author in turn takes a coauthor's name, and then one that's new.
test "once a round has opened, no change of name alters anything that's sent about it"
    with scenarios {
  set_time_limit(2m)
  reached = each(Reached.all)
  play(() => {
    group = gathered()
    play_until(group, reached)
    before = replies(group)
    for seat, namesake in ["bo", "cy", "di", "ann"] {
      for name in [Text(namesake), "Author {seat}"] {
        rename(group.in_seat(seat), name)
        expect replies(group) == before
      }
    }
  })
}
