import test_tabs { css, open_tab }
import server/scenarios { anonymous, kill, wait }
import ./account { join_by_form, joined }
import ./main { play }
import ./invitations
import ./overview
import ./testing/samples { sample_plan }

test "a paper is started once, even if it's sent again after the server is killed" with scenarios {
  play(() => {
    ann = joined("ann")
    same_call = ann.with_header("idempotency-key", "k1")
    id = same_call.send(Server.papers.start(sample_plan()))
    kill()
    scenarios.start([])
    expect same_call.send(Server.papers.start(sample_plan())) == id
    expect ann.send(Server.overview.papers()).size == 1
    expect joined("bo").send(Server.overview.papers()).is_empty()
    expect anonymous().send(Server.overview.papers()) fails e and e.kind is :signed_out
  })
}

test "a newcomer starts two papers, and the newest is listed first" with scenarios, test_tabs {
  play(() => {
    tab = open_tab("/")
    join_by_form(tab, "ann")
    expect tab.is_visible("No papers yet")
    for title in ["Moss on Mars", "Lichen on Io"] {
      tab.click("Start a paper")
      tab.type("Title", title)
      tab.click("Start the paper")
      tab.visit("/")
    }

    expect tab.texts(css(".papers h2")) == ["Lichen on Io", "Moss on Mars"]
  })
}

test "the form shows each weight's share, and explains mistakes" with scenarios, test_tabs {
  play(() => {
    tab = joined("ann").open_tab("/new")
    tab.type("Title", "Moss on Mars")
    tab.click("Remove part 1")
    tab.type("Weight of part 1", "50")
    expect tab.texts(css("output")) == ["50%", "25%", "25%"]

    tab.click("Add a part")
    tab.type("Name of part 4", "writing")
    tab.type("Weight of part 4", "0")
    tab.click("Start the paper")
    expect tab.is_visible("Enter a whole number from 1 to 100.")
    tab.type("Weight of part 4", "5")
    tab.click("Start the paper")
    expect tab.has_text(css("form"), "Give each part a different name.")
  })
}

test "no shares are shown while a weight isn't valid" with scenarios, test_tabs {
  play(() => {
    tab = joined("ann").open_tab("/new")
    tab.type("Weight of part 1", each("120", "12.5"))
    expect tab.texts(css("output")).all(share => share.is_empty())
  })
}

test "the lead changes a weight, and later deletes the paper" with scenarios, test_tabs {
  play(() => {
    ann = joined("ann")
    tab = ann.open_tab("/papers/{ann.send(Server.papers.start(sample_plan()))}")
    expect tab.texts(css(".weights li")) == ["Experiments 70%", "Writing 30%"]
    tab.click("Edit the plan")
    tab.type("Weight of part 1", "1")
    tab.type("Near ties", "5")
    tab.click("Save")
    expect tab.texts(css(".weights li")) == ["Experiments 25%", "Writing 75%"]
    expect tab.is_visible("Near ties: Within 0.5 percentage points")

    tab.click("Delete paper")
    tab.click("Delete")
    expect tab.address() == "/" and tab.is_visible("No papers yet")
  })
}

test "a plan from an old screen doesn't undo a newer one" with scenarios {
  play(() => {
    ann = joined("ann")
    id = ann.send(Server.papers.start(sample_plan()))
    _ = ann.send(Server.papers.change_plan(id, Edit.of(sample_plan(), sample_plan("Newer"))))
    late = Server.papers.change_plan(id, Edit.of(sample_plan(), sample_plan("Older")))
    expect ann.send(late) fails e and e.code == "changed_elsewhere"
    expect ann.send(Server.papers.get(id)).plan.title == "Newer"
  })
}

// A paper needs two invitations, so the day's hundred are enough for fifty.
test "nobody starts more than fifty papers in a day, even by deleting them" with scenarios {
  play(() => {
    (ann, starting) = (joined("ann"), Server.papers.start(sample_plan()))
    for _ in 0..50 {
      id = ann.send(starting)
      ann.send(Server.invitations.invite(id, ["bo@example.com", "cy@example.com"]))
      ann.send(Server.papers.delete(Seen.of(ann.send(Server.papers.get(id)).lineup)))
    }

    expect ann.send(starting) fails e and e.message.contains("up to 50 papers a day")
    _ = joined("bo").send(starting)
    wait(15h)
    _ = ann.send(starting)
  })
}
