import tasks
import test_tabs { BrowserTab, css }
import server/scenarios { becomes_true, kill, start, wait }
import ../share/plan { Part, Plan }
import ./main { play }
import ./papers
import ./rounds
import ./account { joined }
import ./authors
import ./testing/group { gathered, in_review, without_di }
import ./testing/orders { asking_for_another }
import ./testing/samples { sample_plan, sample_sheets, sheet_of }
import ./testing/steps { bring_in, hand_in_call }

test "a sheet is refused, with the reason, unless it gives the others 100 for each part"
    with scenarios {
  play(() => {
    group = gathered()
    group.open_round()
    for (sheet, reason) in [
      (sheet_of([1, 59, 30, 10], [0, 20, 40, 40]), "You can't give points to yourself."),
      (sheet_of([0, 60, 30, 10], [0, 20, 40, 39]), "The points for “Writing” add up to 99"),
      (sheet_of([0, 60, 30, 11], [0, 20, 40, 40]), "The points for “Experiments” add up to 101"),
      (sheet_of([0, 60, 40], [0, 60, 40]), "doesn't have this round's parts and authors"),
      (Sheet { points: [] }, "doesn't have this round's parts and authors"),
    ] {
      expect group.ann.send(hand_in_call(group.ann, group.id, 1, sheet)) fails e
        and e.message.contains(reason)
    }

    expect not group.ann.send(Server.sheets.mine(group.id, 1)).is_handed_in
  })
}

test "a sheet can change until the last one is in, and not after" with scenarios {
  play(() => {
    group = gathered()
    group.open_round()
    first_try = sheet_of([0, 100, 0, 0], [0, 100, 0, 0])
    group.hand_in_sheet(0, first_try)
    group.hand_in_each([0, 1, 2])
    expect group.paper().stage is :sheets

    late = hand_in_call(group.ann, group.id, 1, first_try)
    kill()
    start([])
    group.hand_in(3)
    expect group.paper().stage is :review
    expect group.ann.send(late) fails e and e.message.contains("Every sheet is in")
    expect group.ann.send(Server.sheets.mine(group.id, 1)).sheet == sample_sheets()[0]
    expect group.ann.send(Server.rounds.call_off(group.id, 1, "I don't like it")) fails e
      and e.message.contains("Every sheet is in")
  })
}

test "four authors hand in their sheets at once, and all of them count" with scenarios {
  play(() => {
    group = gathered()
    group.open_round()
    simulate(only: [], () => {
      _ = tasks.map_index(4, seat => group.hand_in(seat))
      expect group.paper().stage is :review
    })
  })
}

test "a sheet for a round that was called off doesn't count in the next" with scenarios {
  play(() => {
    group = gathered()
    group.open_round()
    late = hand_in_call(group.bo, group.id, 1, sample_sheets()[1])
    group.ann.send(Server.rounds.call_off(group.id, 1, "Wrong weights"))
    group.open_round()
    expect group.bo.send(late) fails e and e.message.contains("Round 1 has ended")
    expect not group.bo.send(Server.sheets.mine(group.id, 2)).is_handed_in
  })
}

test "a new sheet starts from the last, through changes of parts and seats" with scenarios {
  play(() => {
    group = gathered()
    group.open_round()
    group.hand_in(1)
    group.ann.send(Server.rounds.call_off(group.id, 1, "We forgot a part"))
    parts: List<Part> = [Part { id: 9, name: "Code", weight: 1 }, copy sample_plan().parts[1]]
    change = Edit.of(sample_plan(), Plan { ..sample_plan(), parts })
    _ = group.ann.send(Server.papers.change_plan(group.id, change))
    _ = group.ann.send(Server.account.rename(Edit.of("ann", "Ann Zhou")))
    group.open_round()

    own = group.bo.send(Server.sheets.mine(group.id, 2))
    expect own.seat == 0 and not own.is_handed_in
    expect own.sheet == sheet_of([0, 0, 0, 0], [0, 10, 10, 80])
    expect group.cy.send(Server.sheets.mine(group.id, 2)).sheet.points.all(row => row.sum() == 0)
  })
}

test "a new sheet is blank if one author has replaced another" with scenarios {
  play(() => {
    group = gathered()
    group.open_round()
    group.hand_in(1)
    group.ann.send(Server.rounds.call_off(group.id, 1, "Di is leaving"))
    group.di.send(Server.authors.leave(group.id))
    bring_in(group.ann, group.id, "ed", joined("ed"))
    group.open_round()
    expect group.bo.send(Server.sheets.mine(group.id, 2)).sheet
      == sheet_of([0, 0, 0, 0], [0, 0, 0, 0])
  })
}

test "a save from a tab that shows an outdated sheet doesn't undo a newer one" with scenarios {
  play(() => {
    group = gathered()
    group.open_round()
    from_old_tab = hand_in_call(group.ann, group.id, 1, sheet_of([0, 100, 0, 0], [0, 100, 0, 0]))
    group.hand_in(0)
    expect group.ann.send(from_old_tab) fails e and e.message.contains("changed")
    expect group.ann.send(Server.sheets.mine(group.id, 1)).sheet == sample_sheets()[0]
  })
}

test "the last sheet and its totals are saved together, whatever fails" with scenarios {
  set_time_limit(2m)
  play(() => {
    group = gathered()
    group.open_round()
    group.hand_in_each([0, 1, 2])
    last = hand_in_call(group.di, group.id, 1, sample_sheets()[3])
    same_call = group.di.with_header("idempotency-key", "last-sheet")
    _ = simulate(() => same_call.post_call(last))
    is_in = group.di.send(Server.sheets.mine(group.id, 1)).is_handed_in
    expect is_in == (group.paper().stage is :review)

    _ = same_call.send(last)
    expect group.paper().round?.proposal?.places.map(it => it.share) == [345, 263, 253, 140]
  })
}

// ## Through the page

fn give(tab: BrowserTab, part: Str, points: [(Str, Int)]) {
  for (name, amount) in points { tab.type("Points for {name}, {part}", "{amount}") }
}

fn balances(tab: BrowserTab) -> List<Text> { tab.texts(css("aside .balance")) }

test "an author fills in a sheet that has no field for themselves" with scenarios, test_tabs {
  play(() => {
    group = gathered()
    group.open_round()
    group.hand_in(3)
    tab = group.bo.open_tab(group.address())
    tab.click("Fill in my sheet")
    expect tab.texts(css(".who > span:last-child")) == ["ann", "cy", "di", "ann", "cy", "di"]
    expect tab.texts(css("form hgroup p")) == ["70% of the credit", "30% of the credit"]

    give(tab, "Experiments", [("ann", 80), ("cy", 40)])
    tab.type("Slider for di, Writing", "35")
    expect balances(tab) == ["20 too many", "65 left"]
    expect tab.is_disabled("Hand in my sheet")

    tab.click("Scale to 100: Experiments")
    tab.click("Split evenly: Writing")
    expect balances(tab) == ["All 100 given", "All 100 given"]
    tab.click("Hand in my sheet")
    expect group.bo.send(Server.sheets.mine(group.id, 1)).sheet
      == sheet_of([67, 0, 33, 0], [34, 0, 33, 33])
    expect tab.is_visible("2 of 4 sheets in")
    expect tab.texts(css(".author .status")) == ["Not yet", "Handed in", "Not yet", "Handed in"]
    expect tab.is_visible("The totals will appear once there's a sheet from ann and cy.")
  })
}

test "an entry that isn't valid is never taken for nothing" with scenarios, test_tabs {
  play(() => {
    group = gathered()
    group.open_round()
    tab = group.ann.open_tab("{group.address()}/rounds/1/sheet")
    give(tab, "Experiments", [("bo", 150), ("cy", 50)])
    expect tab.is_disabled("Scale to 100: Experiments")
    give(tab, "Writing", [("bo", 100)])
    tab.type("Points for cy, Writing", "12.5")
    expect balances(tab) == ["Whole numbers, 0–100", "Whole numbers, 0–100"]
  })
}

type Rough = Int where -20 <= it <= 160
type Entry = blank | whole(Rough) | and_a_half(Rough)

// Whatever figure the sheet gives, or fills in, has to agree with the numbers on the screen.
test "a part's balance and its scaling are true to whatever was typed" (rows: [[Entry; 3]; 6])
    with scenarios, test_tabs {
  set_time_limit(2m)
  play(() => {
    group = gathered()
    group.open_round()
    tab = group.ann.open_tab("{group.address()}/rounds/1/sheet")
    fields = ["bo", "cy", "di"].map(name => Text("Points for {name}, Writing"))

    // A drawn row seldom adds up to 100.
    balanced: [Entry; 3] = [:whole(60), :blank, :whole(40)]
    for row in rows[..] + [balanced] {
      typed = row.map(entry => match entry {
        :blank => ""
        :whole(number) => "{number}"
        :and_a_half(number) => "{number}.5"
      })

      for at, field in fields { tab.type(field, typed[at]) }
      numbers = typed.map(text => text.to_float() else 0.0)
      is_valid = typed.all(text => text.is_empty() or text.to_int() is some(0..=100))
      (sum, balance) = (numbers.sum(), copy balances(tab)[1])
      match balance.words().list() {
        ["All", ..] => expect sum == 100.0
        [left, "left"] => expect left.to_float() == 100.0 - sum
        [extra, "too", "many"] => expect extra.to_float() == sum - 100.0
        else => expect not is_valid
      }

      if tab.is_disabled("Scale to 100: Writing") {
        expect not is_valid or sum == 0.0 or sum == 100.0
        continue
      }

      tab.click("Scale to 100: Writing")
      for at, field in fields {
        scaled = tab.value(field).to_float() else panic("scaling fills in every field")
        expect (scaled - 100.0 * numbers[at] / sum).abs() < 1.0
      }
    }
  })
}

test "a half-done sheet survives a reload, and is handed in over a bad network"
    with scenarios, test_tabs {
  play(() => {
    group = gathered()
    group.open_round()
    tab = group.ann.open_tab("{group.address()}/rounds/1/sheet")
    give(tab, "Experiments", [("bo", 60), ("cy", 30), ("di", 10)])
    wait(5s)
    tab.reload()
    give(tab, "Writing", [("bo", 20), ("cy", 40), ("di", 40)])
    tab.set_network(each(:lost_request(1), :lost_reply(1), :repeat(5s)))
    tab.click("Hand in my sheet")
    wait(45s)
    expect tab.is_visible("Change my sheet")
    expect group.ann.send(Server.sheets.mine(group.id, 1)).sheet == sample_sheets()[0]
  })
}

test "if the last sheet comes in during an edit, the page shows what counted"
    with scenarios, test_tabs {
  play(() => {
    group = gathered()
    group.open_round()
    group.hand_in_each([0, 1, 2])
    tab = group.ann.open_tab("{group.address()}/rounds/1/sheet")
    give(tab, "Writing", [("bo", 99)])
    last = group.di.open_tab("{group.address()}/rounds/1/sheet")
    expect last.has_text(css(".privacy"), "It's the last one")
    expect tab.has_text(css(".privacy"), "You can edit it until the last sheet is in.")
    group.hand_in(3)
    expect becomes_true(15s, () => tab.count(css(".record")) == 1)
    expect tab.texts(css(".record li")) == ["bo 60", "cy 30", "di 10", "bo 20", "cy 40", "di 40"]
  })
}

test "three authors are warned that two rounds can give away each part" with scenarios, test_tabs {
  play(() => {
    group = without_di()
    sheets = [
      sheet_of([0, 50, 50], [0, 50, 50]),
      sheet_of([83, 0, 17], [36, 0, 64]),
      sheet_of([50, 50, 0], [50, 50, 0]),
    ]

    // Ann plays two rounds with different weights, and notes Cy's share, in thousandths.
    var shares = List<Int>()
    for number, weights in [[3, 1], [1, 3]] {
      plan = group.paper().plan
      parts = List.filled_by(2, at => Part { ..plan.parts[at], weight: weights[at] })
      _ = group.ann.send(Server.papers.change_plan(group.id, Edit.of(plan, Plan { ..plan, parts })))
      group.open_round()
      tab = group.bo.open_tab("{group.address()}/rounds/{number + 1}/sheet")
      expect tab.has_text(css(".privacy"), "from two rounds with different weights, each part")
      for seat, sheet in sheets { group.hand_in_sheet(seat, sheet) }

      places = copy (group.paper().round?.proposal else never).places
      shares.push(places.filter(it => it.author.name == "cy").sum(it => it.share))
      group.ann.send(asking_for_another(group, "Other weights?"))
    }

    // Less her own 50, that tells her what Bo gave Cy for each.
    for (first, second, by_bo) in [(0, 1, 17), (1, 0, 64)] {
      expect (3 * (3 * shares[first] - shares[second]) + 10) / 20 - 50 == by_bo
    }
  })
}

test "every sheet warns that a very high or low figure can give it away" with scenarios, test_tabs {
  play(() => {
    group = gathered()
    group.open_round()
    tab = group.bo.open_tab("{group.address()}/rounds/1/sheet")
    expect tab.has_text(
      css(".privacy"),
      "A very high or low figure in the results can show what everyone gave.",
    )
  })
}

test "in a later round, any author is warned that a change can show" with scenarios, test_tabs {
  play(() => {
    group = in_review()
    group.cy.send(asking_for_another(group))
    group.open_round()
    tab = group.bo.open_tab("{group.address()}/rounds/2/sheet")
    expect tab.has_text(css(".privacy"), "Comparing totals with an earlier round")
  })
}

test "two authors with the same name are told apart by their addresses" with scenarios, test_tabs {
  play(() => {
    group = gathered()
    _ = group.cy.send(Server.account.rename(Edit.of("cy", "bo")))
    group.open_round()
    tab = group.ann.open_tab("{group.address()}/rounds/1/sheet")
    expect tab.texts(css(".who > span:last-child"))[..3]
      == ["bo (bo@example.com)", "bo (cy@example.com)", "di"]
  })
}
