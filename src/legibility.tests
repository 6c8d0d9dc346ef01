// What authors check before they accept an order has to be readable, on a phone too.
import test_tabs { BrowserTab, css }
import server/scenarios
import ../share/plan { Part, Plan }
import ../share/sheet { Points, Sheet }
import ./group { full_names, gathered, Group, rename }
import ./main { play }
import ./review { accepting }
import ./papers
import ./invitations

const usual_parts: [Str] = ["Experiments", "Writing"]

// For each part, the sheets give Ann 40%, Bo 30%, Cy 20% and Di 10%.
fn group_of(mailboxes: [Str], parts: [Str] = usual_parts) -> Group {
  listed = List.filled_by(parts.size, at => Part { id: at, name: parts[at], weight: 1 })
  plan = Plan { title: "Moss on Mars", parts: listed, margin: 10 }
  group = gathered(plan: plan, mailboxes: mailboxes)
  for seat, name in full_names { rename(group.in_seat(seat), name) }
  rows: List<List<Points>> = [[0, 50, 30, 20], [60, 0, 30, 10], [50, 40, 0, 10], [50, 30, 20, 0]]
  Group { ..group, sheets: rows.map(row => Sheet { points: List.filled(parts.size, row) }) }
}

fn expect_listed_whole(tab: BrowserTab, path: Str, mailboxes: [Str]) {
  tab.visit(path)
  for width in [1_366, 360] {
    tab.resize(width, 740)
    expect not tab.overflows_horizontally(css("html"))
    for mailbox in mailboxes {
      address = css(".people :is(small, .name)", text: "{mailbox}@example.com")
      box = tab.bounding_box(address)
      expect not tab.overflows_horizontally(address) and box.x + box.width <= F64(width)
    }
  }
}

test "two addresses that differ at their ends are whole at every stage" with scenarios, test_tabs {
  set_time_limit(2m)
  play(() => {
    alike: [Str] = ["alexandra.papadopoulou", "alexandra.papadopoulou+2"]
    group = group_of(["ann", alike[0], alike[1], "di"])
    next = group.ann.send(Server.papers.start(group.paper().plan))
    group.ann.send(Server.invitations.invite(next, alike.map(it => Text("{it}@example.com"))))
    tab = group.ann.open_tab("/")
    expect_listed_whole(tab, "/papers/{next}", alike)
    expect_listed_whole(tab, group.address(), alike)
    group.open_round()
    for seat in 0..3 { group.hand_in(seat) }
    expect_listed_whole(tab, group.address(), alike)
    group.hand_in(3)
    for seat in [1, 2] { group.in_seat(seat).send(accepting(group)) }
    expect_listed_whole(tab, group.address(), alike)
    group.di.send(Server.review.ask_for_another(group.id, 1, "Once more"))
    expect_listed_whole(tab, "{group.address()}/rounds/1", alike)
  })
}
