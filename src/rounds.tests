import calls { Edit }
import test_tabs { css }
import server/scenarios { becomes_true, wait }
import ./account { joined }
import ./invitations
import ./main { play }
import ./papers
import ./authors
import ./overview
import ./testing/group { gathered }
import ./testing/samples { sample_plan }
import ./testing/steps { bring_in, opening_round }

test "names are sorted by their last word, whatever its case" {
  names = ["Ann Young", "Zoe de Boer", "Bo adams", "Al Young"]
  expect names.sorted_by(name => alphabetical_key(name))
    == ["Bo adams", "Zoe de Boer", "Al Young", "Ann Young"]
}

test "any kind of space ends a word, and a name may have only one" {
  names = ["Al\u{a0}Young", "Bo\u{3000}Diaz\n", "Cher", " Ann \t Young"]
  expect names.sorted_by(name => alphabetical_key(name)) == [names[2], names[1], names[0], names[3]]
}

test "an accent doesn't move a name to the end of the alphabet" {
  names = ["Wei Zhou", "Ece Özdemir", "Jan Łuczak", "Bo Brown", "Ana Álvarez", "Pia Park"]
  expect names.sorted_by(name => alphabetical_key(name))
    == ["Ana Álvarez", "Bo Brown", "Jan Łuczak", "Ece Özdemir", "Pia Park", "Wei Zhou"]
}

test "a round waits for a third author, and for every invitation" with scenarios {
  play(() => {
    ann = joined("ann")
    id = ann.send(Server.papers.start(sample_plan()))
    bring_in(ann, id, "bo", joined("bo"))
    expect ann.send(opening_round(ann, id)) fails e and e.message.contains("at least three authors")

    bring_in(ann, id, "cy", joined("cy"))
    ann.send(Server.invitations.invite(id, ["di@example.com"]))
    opening = opening_round(ann, id)
    expect ann.send(opening) fails e and e.message.contains("every invitation")
    ann.send(Server.invitations.withdraw(id, "di@example.com"))
    ann.send(opening)
  })
}

test "a round isn't opened by anyone but the lead, or from an old screen" with scenarios {
  play(() => {
    group = gathered()
    opening = opening_round(group.ann, group.id)
    expect group.bo.send(opening) fails e and e.kind is :forbidden
    group.di.send(Server.authors.leave(group.id))
    expect group.ann.send(opening) fails e and e.code == "changed_elsewhere"
  })
}

test "the lead can't change the plan, invite anyone or hand over during a round" with scenarios {
  play(() => {
    group = gathered()
    group.open_round()
    change = Server.papers.change_plan(group.id, Edit.of(sample_plan(), sample_plan("New")))
    expect group.ann.send(change) fails e and e.message.contains("is under way")
    expect group.ann.send(Server.invitations.invite(group.id, ["ed@example.com"])) fails e
      and e.message.contains("is under way")
    expect group.ann.send(Server.authors.hand_over(group.id, group.id_of("bo"))) fails e
      and e.message.contains("is under way")
  })
}

test "a late call-off doesn't end the next round" with scenarios {
  play(() => {
    group = gathered()
    group.open_round()
    calling_off = Server.rounds.call_off(group.id, 1, "Wrong weights")
    expect group.bo.send(calling_off) fails e and e.kind is :forbidden
    group.ann.send(calling_off)
    group.open_round()
    expect group.ann.send(calling_off) fails e and e.message.contains("Round 1 has ended")
    expect group.paper().stage is :sheets
  })
}

test "nobody opens more than fifty rounds in a day" with scenarios {
  play(() => {
    group = gathered()
    for number in 1..=50 {
      group.open_round()
      group.ann.send(Server.rounds.call_off(group.id, number, "Again"))
    }

    opening = opening_round(group.ann, group.id)
    expect group.ann.send(opening) fails e and e.message.contains("up to 50 rounds a day")
    wait(15h)
    group.ann.send(opening)
  })
}

test "after a round, the lead can't get rid of an author, even by deleting" with scenarios {
  play(() => {
    group = gathered()
    group.open_round()
    group.ann.send(Server.rounds.call_off(group.id, 1, "Wrong weights"))
    expect group.ann.send(Server.authors.remove(group.id, group.id_of("bo"))) fails e
      and e.message.contains("take themselves off")
    expect group.ann.send(Server.papers.delete(Seen.of(group.paper().lineup))) fails e
      and e.kind is :forbidden

    for author in [copy group.bo, copy group.cy, copy group.di] {
      author.send(Server.authors.leave(group.id))
    }

    group.ann.send(Server.papers.delete(Seen.of(group.paper().lineup)))
    expect group.ann.send(Server.overview.papers()).is_empty()
  })
}

test "the lead opens a round and calls it off, and a coauthor's screen follows"
    with scenarios, test_tabs {
  play(() => {
    group = gathered()
    (lead, bo) = (group.ann.open_tab(group.address()), group.bo.open_tab(group.address()))
    expect bo.is_visible("Waiting for ann to open round 1") and not bo.is_visible("Open round 1")
    lead.click("Open round 1")
    expect becomes_true(15s, () => bo.texts(css("[aria-current=step] .label")) == ["Sheets"])
    expect bo.texts(css(".author .name")) == ["ann", "bo (you)", "cy", "di"]
    expect not bo.is_visible("Call off round") and not lead.is_visible("Edit the plan")

    lead.click("Call off round")
    lead.click("Call it off")
    expect lead.is_visible("Give a reason, in up to 1,000 characters.")
    lead.type("Your reason, for every author to read", "We forgot the fieldwork.")
    lead.click("Call it off")
    expect lead.is_enabled("Open round 2")
    expect becomes_true(15s, () => bo.is_visible("Waiting for ann to open round 2"))
    expect bo.texts(css(".next blockquote")) == ["We forgot the fieldwork."]
  })
}
