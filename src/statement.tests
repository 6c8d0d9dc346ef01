// The contribution statement, on the screen and as copied, and against a plain model.
import calls { Seen }
import random
import test_tabs { BrowserTab, css, open_blank_tab }
import server/scenarios { TestClient, becomes_true, kill, start }
import ../share/plan { Part, Plan }
import ../share/sheet { Points, Sheet }
import ./main { play }
import ./ranking { rank }
import ./review { Terms }
import ./round { Proposal }
import ./papers
import ./testing/group { Group, with_full_names, without_di }
import ./testing/large_papers { with_open_round }
import ./testing/orders {
  accept_proposed, accept_suggestion, accepting_proposed, all_accept_proposed, asking_for_another,
  suggesting,
}
import ./testing/samples { sheet_of }
import ./testing/steps { rename, send_sheet }

fn two_parts() -> Plan {
  parts: List<Part> = [
    Part { id: 1, name: "Experiments", weight: 1 },
    Part { id: 2, name: "Writing", weight: 3 },
  ]

  Plan { title: "Moss on Mars", parts, margin: 10 }
}

// Cy did most of the experiments, and Ann and Bo most of the writing.
fn with_divided_work(
  di_writing: List<Points> = [50, 30, 20, 0],
  plan: Plan = two_parts(),
) -> Group {
  sheets: List<Sheet> = [
    sheet_of([0, 10, 80, 10], [0, 50, 30, 20]),
    sheet_of([10, 0, 80, 10], [60, 0, 30, 10]),
    sheet_of([40, 40, 0, 20], [50, 40, 0, 10]),
    sheet_of([10, 10, 80, 0], di_writing),
  ]

  Group { ..with_full_names(plan: plan), sheets }
}

// Plays a round, whose proposed order everyone accepts, and opens the paper.
fn settled(group: Group) -> BrowserTab {
  group.play_round()
  all_accept_proposed(group)
  group.ann.open_tab(group.address())
}

const copy_button = "Copy the statement"

// The lines that are copied, which have to be the ones on the screen.
fn statement_in(tab: BrowserTab) -> List<Text> {
  tab.click(copy_button)
  lines = tab.texts(css(".statement p"))
  expect tab.copied() == lines.join("\n")
  lines
}

const usual: List<Text> = [
  "Experiments: Cy Ng (60.0%).",
  "Writing: Ann Abel (40.0%), Bo Diaz (30.0%).",
  "Also contributed: Di Roy.",
]

test "the statement comes with the last acceptance, and is always the same for everyone"
    with scenarios, test_tabs {
  play(() => {
    group = with_divided_work()
    group.play_round()
    accept_proposed(group, [0, 1, 2])
    watching = group.ann.open_tab(group.address())
    expect watching.count(css(".statement")) == 0 and group.paper().statement is none

    group.di.send(accepting_proposed(group))
    expect becomes_true(15s, () => watching.is_visible(copy_button))
    watching.click("Copy as text")
    expect watching.copied() == "Ann Abel, Cy Ng, Bo Diaz, Di Roy"
    expect watching.texts(css(".card h2"))[..2] == ["Final author order", "Contribution statement"]
    watching.close()

    for step in 0..3 {
      if step == 1 { rename(group.bo, "Bo Zed") }
      if step == 2 {
        kill()
        start([])
      }

      for seat in 0..4 {
        tab = group.in_seat(seat).open_tab(group.address())
        expect statement_in(tab) == usual
        tab.close()
      }
    }
  })
}

test "exactly an even share is enough to be named, and a point less isn't"
    with scenarios, test_tabs {
  (to_ann, line) = each(
    (30, "Writing: Ann Abel (35.0%), Bo Diaz (30.0%), Cy Ng (25.0%)."),
    (31, "Writing: Ann Abel (35.3%), Bo Diaz (30.0%)."),
  )

  play(() => {
    group = with_divided_work(di_writing: [to_ann, 30, 70 - to_ann, 0])
    expect statement_in(settled(group)) == [usual[0], line, usual[2]]
  })
}

test "equal points follow a suggestion that's final, without its marks" with scenarios, test_tabs {
  play(() => {
    group = with_divided_work(di_writing: [30, 50, 20, 0])
    group.play_round()
    group.bo.send(suggesting(group, "Bo Ann Cy Di", [0]))
    accept_suggestion(group, [0, 2, 3])
    tab = group.di.open_tab(group.address())
    expect statement_in(tab) == [usual[0], "Writing: Bo Diaz (35.0%), Ann Abel (35.0%).", usual[2]]
    expect tab.texts(css(".card h2"))[..3]
      == ["Final author order", "Contribution statement", "Proposed, but not agreed"]
  })
}

test "a senior author is named by their points" with scenarios, test_tabs {
  play(() => {
    group = with_divided_work()
    group.ann.send(Server.authors.set_senior(group.id, group.id_of("Ann Abel")))
    tab = settled(group)
    expect tab.texts(css(".byline")) == ["Cy Ng, Bo Diaz, Di Roy, Ann Abel"]
    expect statement_in(tab) == usual
  })
}

test "the figures are the final round's, and an earlier one has no statement"
    with scenarios, test_tabs {
  play(() => {
    var group = with_divided_work()
    group.play_round()
    group.di.send(asking_for_another(group))
    group.sheets[2].points[0] = [0, 0, 0, 100]
    tab = settled(group)
    expect statement_in(tab) == ["Experiments: Cy Ng (60.0%), Di Roy (30.0%).", usual[1]]
    tab.visit("{group.address()}/rounds/1")
    expect tab.is_visible("Proposed, but not agreed") and not tab.screen().contains("statement")
  })
}

test "a paper with a single part has no statement, and says why" with scenarios, test_tabs {
  play(() => {
    tab = settled(with_full_names())
    expect tab.texts(css(".statement p"))
      == ["With a single part, a statement would only repeat the shares, so there isn't one."]
    expect tab.count(css(".statement button")) == 0
  })
}

test "a paper with three authors has no statement, and says why" with scenarios, test_tabs {
  play(() => {
    group = without_di()
    group.open_round()
    group.hand_in_each([0, 1, 2])
    accept_proposed(group, [0, 1, 2])
    tab = group.cy.open_tab(group.address())
    expect tab.texts(css(".statement p"))
      == ["With three authors, a statement would give away your sheets, so there isn't one."]
    expect tab.count(css(".statement button")) == 0
  })
}

test "among thirty authors, the exact points decide, and it fits a phone"
    with scenarios, test_tabs {
  set_time_limit(2m)
  play(() => {
    names = List.filled_by(30, at => Text("A{at + 1}"))
    (id, everyone) = with_open_round(two_parts(), names)
    lead = everyone[0]
    for at, author in everyone {
      row = names.map(name => Points(match (at, name[..]) {
        (0, "A2") => 99
        (0, "A3") => 1
        else => if name == names[(at + 1) % 30] { 100 } else { 0 }
      }))

      send_sheet(author, id, 1, sheet_of(row, row))
    }

    equal_billing = lead.send(Server.papers.get(id)).round?.proposal?.equal_billing else never
    terms = Seen.of(Terms { id, number: 1, equal_billing })
    for author in everyone { author.send(Server.review.accept(terms)) }

    tab = lead.open_tab("/papers/{id}")
    tab.resize(360, 740)
    rest = names.filter(name => name != "A2" and name != "A3").map(name => "{name} (3.3%)")
    named = "A3 (3.4%), {rest.join(", ")}."
    expect statement_in(tab)
      == ["Experiments: {named}", "Writing: {named}", "Also contributed: A2."]
    expect not tab.overflows_horizontally(css("html"))
  })
}

test "the statement is the same in a browser that writes its numbers another way"
    with scenarios, test_tabs {
  play(() => {
    group = with_divided_work()
    settled(group).close()
    group.bo.open_tab("/", browser: "abroad").close()
    tab = open_blank_tab(browser: "abroad")
    tab.set_language("en-DE")
    tab.visit(group.address())
    expect tab.has_text(css(".chart"), "33,8") and statement_in(tab) == usual
  })
}

test "namesakes are both named, as in the byline, and a line break adds no line"
    with scenarios, test_tabs {
  play(() => {
    var plan = two_parts()
    plan.parts[0].name = "Field\nwork "

    // Di joined the paper before Cy, and so is seated first once they have the same name.
    group = with_divided_work(plan: plan).seated_as([0, 1, 3, 2])
    for author in [copy group.cy, copy group.di] { rename(author, "Wei\nWang") }
    expect statement_in(settled(group))
      == ["Field work: Wei Wang (60.0%).", usual[1], "Also contributed: Wei Wang."]
  })
}

test "a run of spaces in a name is copied as the one that the screen shows"
    with scenarios, test_tabs {
  play(() => {
    var plan = two_parts()
    plan.parts[0].name = "Field \twork"
    group = with_divided_work(plan: plan)
    rename(group.di, "Di\n  Roy")
    expect statement_in(settled(group)) == ["Field work: Cy Ng (60.0%).", usual[1], usual[2]]
  })
}

// ## Against a plain model

type AuthorCount = Int where 3 <= it <= 30
type PartCount = Int where 1 <= it <= 12

// Each author gives a part's points in two lots, often of 50, so ties and even shares are common.
fn random_sheet(edit rng: random.Rng, authors: Int, parts: Int, seat: Int) -> Sheet {
  var rows = List<List<Points>>()
  for _ in 0..parts {
    var row = List.filled(authors, Points(0))
    first = [50, 50, 49, 1][rng.below(4)]
    for lot in [first, 100 - first] { row[(seat + 1 + rng.below(authors - 1)) % authors] += lot }
    rows.push(row)
  }

  Sheet { points: rows }
}

// This counts down through every number of points that an author could have.
fn model(round: Round, sheets: [Sheet], order: [Text]) -> Contributions {
  var parts = List<PartLine>(), mentioned = Set<Text>()
  for at, part in round.plan.parts {
    whole = sheets.sum(sheet => sheet.points[at].sum(points => Int(points)))
    got = order.map(id => sheets.sum(it => Int(it.points[at][round.authors.find(id) else never])))
    var named = List<PartShare>()
    for points in reverse 0..=(got.max() else never) {
      for place, id in order {
        if got[place] != points or points * order.size < whole { continue }
        share = (10_000 * points / whole + 5) / 10
        named.push(PartShare { author: Contributor { id, name: "Dr {id}" }, share })
        mentioned.add(id)
      }
    }

    parts.push(PartLine { part: part.name, named })
  }

  others = order.filter(id => not mentioned.has(id)).map(id => Contributor { id, name: "Dr {id}" })
  Contributions { parts, others }
}

test "whatever the sheets and the final order, the statement follows the rules" (
  author_count: AuthorCount,
  part_count: PartCount,
  seed: u32,
  has_senior: Bool,
  is_suggested: Bool,
) {
  var rng = random.new(seed), sheets = List<Sheet>()
  ids = List.filled_by(author_count, seat => Text("a{seat}"))
  for seat in 0..ids.size {
    sheets.push(random_sheet(edit rng, ids.size, part_count, seat))
  }

  parts = List.filled_by(part_count, at => Part { id: -at, name: "Part {at}", weight: 1 + at })
  plan = Plan { title: "Moss on Mars", parts, margin: 10 }
  senior = if has_senior { some(ids[0]) } else { none }
  now = Clock.now()

  var proposal = Proposal { ranking: rank(plan, ids, sheets, senior: senior) }
  var order = proposal.order()
  if is_suggested {
    rng.shuffle(edit order.authors[..ids.size - if has_senior { 1 } else { 0 }])
    proposal = proposal.with_suggestion(ids[0], order, "Why not", now)
  }

  names = Map.of(ids, id => (id, Text("Dr {id}")))
  var round = Round { number: 1, plan, authors: ids, senior, opened: now, proposal, names }
  for id in ids {
    expect of(paper_with(round)) is none
    round = if is_suggested {
      round.with_suggestion_accepted(1, id, now)
    } else {
      round.accepted_by(id, now)
    }
  }

  expect of(paper_with(round))
    == if part_count == 1 {
      Statement.single_part
    } else if author_count == 3 {
      Statement.three_authors
    } else {
      Statement.given(model(round, sheets, order.authors))
    }
}

fn paper_with(round: Round) -> Paper {
  Round { plan, authors, senior, .. } = round
  Paper { plan, lead: authors[0], authors, senior, rounds_opened: 1, round }
}
