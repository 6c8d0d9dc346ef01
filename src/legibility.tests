// What authors check before they accept an order has to be readable, on a phone too.
import test_tabs { BrowserTab, css }
import server/scenarios
import ../share/plan { Part, Plan }
import ./main { play }
import ./review
import ./round { Order }
import ./suggestions
import ./papers
import ./invitations
import ./authors
import ./testing/group { Group, with_full_names }
import ./testing/orders {
  accept_proposed, accept_suggestion, accepting_proposed, asking_for_another, seen_now,
}
import ./testing/samples { plan_of }
import ./testing/steps { rename }

fn usual_plan() -> Plan { plan_of(["Experiments", "Writing"]) }

// ## Addresses

fn expect_listed_whole(tab: BrowserTab, path: Str, mailboxes: [Str]) {
  tab.visit(path)
  for width in [1_366, 360] {
    tab.resize(width, 740)
    expect not tab.overflows_horizontally(css("html"))
    for mailbox in mailboxes {
      address = css(".people :is(small, .name)", text: "{mailbox}@example.com")
      box = tab.bounding_box(address)
      expect not tab.overflows_horizontally(address) and box.x + box.width <= F64(width)
    }
  }
}

test "two addresses that differ at their ends are whole at every stage" with scenarios, test_tabs {
  set_time_limit(2m)
  play(() => {
    alike: [Str] = ["alexandra.papadopoulou", "alexandra.papadopoulou+2"]
    group = with_full_names(plan: usual_plan(), mailboxes: ["ann", alike[0], alike[1], "di"])
    next = group.ann.send(Server.papers.start(group.paper().plan))
    group.ann.send(Server.invitations.invite(next, alike.map(it => Text("{it}@example.com"))))
    tab = group.ann.open_tab("/")
    expect_listed_whole(tab, "/papers/{next}", alike)
    expect_listed_whole(tab, group.address(), alike)
    group.open_round()
    group.hand_in_each([0, 1, 2])
    expect_listed_whole(tab, group.address(), alike)
    group.hand_in(3)
    accept_proposed(group, [1, 2])
    expect_listed_whole(tab, group.address(), alike)
    group.di.send(asking_for_another(group))
    expect_listed_whole(tab, "{group.address()}/rounds/1", alike)
  })
}

// No element that has an address in it cuts anything off or lets it spill. A table may scroll.
fn expect_addresses_whole(tab: BrowserTab) {
  showing = css("body :not(:has(table), .sr-only, [aria-live])", showing: "@example.com")
  for width in [1_366, 360] {
    tab.resize(width, 740)
    expect tab.count(showing) > 0 and not tab.overflows_horizontally(showing)
    expect not tab.overflows_horizontally(css("html"))

    // Badges and buttons don't squeeze an address into a column of a few letters.
    if tab.count(css(".people")) > 0 {
      expect tab.bounding_boxes(css(".people > li > div")).all(box => box.width >= 120.0)
    }
  }
}

// They all have one name, so their addresses are added wherever they're mentioned.
test "no screen of a paper cuts off a long address, or scrolls sideways for it"
    with scenarios, test_tabs {
  set_time_limit(3m)
  play(() => {
    mailboxes = List.filled_by(4, seat => Text("{"w".repeat(63)}{seat}"))
    var group = with_full_names(plan: usual_plan(), mailboxes: mailboxes.map(it => it[..]))
    for seat in 0..4 { rename(group.in_seat(seat), "Wei Wang") }
    group.sheets[0].points = List.filled(2, [0, 32, 48, 20])  // for a near tie
    group = group.seated_as([0, 3, 1, 2])
    ids = group.paper().authors.map(author => author.id)

    group.ann.send(Server.authors.set_senior(group.id, ids[0]))
    guest: Text = "{"w".repeat(64)}@{"w".repeat(63)}.example.com"
    group.ann.send(Server.invitations.invite(group.id, [guest]))
    look(group, "")
    group.ann.send(Server.invitations.withdraw(group.id, guest))

    group.open_round()
    group.hand_in_each([0, 1])
    for path in ["", "/rounds/1/sheet"] { look(group, path) }

    group.hand_in_each([2, 3])
    tie = group.paper().round?.proposal?.places.find_where(it => it.tie_with_next is not none)
    group.bo.send(Server.review.set_billing(seen_now(group), tie else never, true))
    order = Order { authors: ids[1..] + [ids[0]], equal_billing: Set.of([0]) }
    group.bo.send(Server.suggestions.suggest(group.id, 1, order, "I did more"))
    group.ann.send(accepting_proposed(group))
    for path in ["", "/rounds/1/sheet", "/rounds/1/suggest"] { look(group, path) }

    group.di.send(asking_for_another(group))
    for path in ["", "/rounds/1"] { look(group, path) }

    group.play_round()
    group.bo.send(Server.suggestions.suggest(group.id, 2, order, "I did more"))
    accept_suggestion(group, [0, 2, 3])
    look(group, "")
  })
}

// Opens a screen as the lead, and as another author.
fn look(group: Group, path: Str) {
  for author in [copy group.ann, copy group.cy] {
    tab = author.open_tab("{group.address()}{path}")
    expect_addresses_whole(tab)
    tab.close()
  }
}

test "a long address is whole while it's being invited, and in a question about its author"
    with scenarios, test_tabs {
  set_time_limit(2m)
  play(() => {
    long: Text = "w".repeat(64)
    group = with_full_names(plan: usual_plan(), mailboxes: ["ann", long, "cy", "di"])
    rename(group.bo, "Cy Ng")
    tab = group.ann.open_tab(group.address())
    tab.click("Options for Cy Ng ({long}@example.com)")
    tab.click("Remove from paper")
    expect_addresses_whole(tab)
    tab.click("Cancel")

    tab.visit("/papers/{group.ann.send(Server.papers.start(group.paper().plan))}")
    tab.click("Invite coauthors")
    expect_addresses_whole(tab)
    tab.type("Invite coauthors", "{long}@example.com and cy@example.com")
    tab.click("Invite")
    expect tab.has_text(css(".invite"), "Separate addresses with commas.")
    expect_addresses_whole(tab)
  })
}

// ## Part by part

const scrolling_box = ".pin-first"

// Scrolls the table from end to end on a phone. Returns each row's name, and those of its figures
// that were at some point in full view, beside the whole name.
fn rows_read(group: Group) -> List<Text> {
  tab = group.ann.open_tab(group.address())
  tab.resize(360, 3_000)
  (names, figures) =
    (css("tbody tr:has(span) > :first-child"), css("tbody :not(:first-child) > span"))
  texts = tab.texts(figures)
  parts = texts.size / 4
  window = tab.bounding_box(css(scrolling_box))

  // A figure means nothing without its part's name, so that has to fit beside the authors' too.
  headings = tab.bounding_boxes(css("thead th"))
  expect headings[1..].all(heading => headings[0].width + heading.width <= window.width)
  expect not tab.overflows_horizontally(css("thead th"))

  var seen = Set<Int>(), last_x: F64? = none
  loop {
    expect not tab.overflows_horizontally(css("html")) and not tab.overflows_horizontally(names)
    (name_boxes, boxes) = (tab.bounding_boxes(names), tab.bounding_boxes(figures))
    if last_x == boxes[0].x { break }
    last_x = boxes[0].x
    for at, box in boxes {
      name = name_boxes[at / parts]
      is_beside = name.x >= window.x and name.x + name.width <= box.x
      if is_beside and box.x + box.width <= window.x + window.width { seen.add(at) }
    }

    tab.scroll_by(css(scrolling_box), 50.0, 0.0)
  }

  shown_names = tab.texts(names)
  List.filled_by(4, row => {
    read = List.filled_by(parts, part => row * parts + part).filter(at => seen.has(at))
    ([copy shown_names[row]] + read.map(at => texts[at])).join(" ")
  })
}

test "on a phone, a long name covers no figure" with scenarios, test_tabs {
  name = each(Text("María de los Ángeles Fernández Rodríguez de la Vega"), "w".repeat(100))
  play(() => {
    group = with_full_names(plan: usual_plan())
    rename(group.di, name)
    group.play_round()
    expect rows_read(group)
      == ["Ann Abel 40.0% 40.0%", "Bo Diaz 30.0% 30.0%", "Cy Ng 20.0% 20.0%", "{name} 10.0% 10.0%"]
  })
}

test "on a phone, a namesake's address covers no figure" with scenarios, test_tabs {
  play(() => {
    mailbox = "wei.wang-2.postgrad.chemistry"
    group = with_full_names(plan: usual_plan(), mailboxes: ["ann", "bo", "cy", mailbox])
      .seated_as([0, 1, 3, 2])
    for author in [copy group.cy, copy group.di] { rename(author, "Wei Wang") }
    group.play_round()
    expect rows_read(group)[2..]
      == ["Wei Wang (cy@example.com) 20.0% 20.0%", "Wei Wang ({mailbox}@example.com) 10.0% 10.0%"]
  })
}

// Each name is as long as is allowed, or as short, and has the longest address added to it.
test "on a phone, all twelve parts' figures can be read, whatever the names are written in"
    with scenarios, test_tabs {
  set_time_limit(2m)
  (letters, count) = each(
    ("W", 100),
    ("Word ", 20),
    ("Word\u{a0}", 20),
    ("李", 100),
    ("ش", 100),
    ("🦕", 100),
    ("i", 1),
  )

  play(() => {
    mailboxes = List.filled_by(4, seat => Text("{"w".repeat(63)}{seat}"))
    parts = List.filled_by(12, at => Text("{letters.repeat(count * 58 / 100)}{at}"))
    plan = plan_of(parts.map(it => it[..]))
    group = with_full_names(plan: plan, mailboxes: mailboxes.map(it => it[..]))
    for seat in 0..4 { rename(group.in_seat(seat), letters.repeat(count)) }
    group.seated_as([0, 3, 1, 2]).play_round()
    for seat, row in rows_read(group) {
      figures = " {40 - 10 * seat}.0%".repeat(12)
      expect row.ends_with("({mailboxes[seat]}@example.com){figures}")
    }
  })
}
