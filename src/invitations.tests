import test_tabs { css }
import server/scenarios { TestClient, becomes_true, checkpoint, wait }
import ./account { joined }
import ./main { play }
import ./papers
import ./people { invited }
import ./testing/group { with_full_names }
import ./testing/samples { sample_plan }

test "the lead invites two people who have no account yet, and one joins"
    with scenarios, test_tabs {
  play(() => {
    ann = joined("ann")
    id = ann.send(Server.papers.start(sample_plan()))
    lead = ann.open_tab("/papers/{id}")
    lead.paste("Invite coauthors", "BO@example.com, cy@example.com, ann@example.com")
    lead.click("Invite")
    expect lead.texts(css(".invited .name")) == ["bo@example.com", "cy@example.com"]

    (bo, cy) = (joined("bo").open_tab("/"), joined("cy").open_tab("/"))
    expect bo.is_visible("ann has invited you to be an author")
    bo.click("Join Moss on Mars")
    expect bo.address() == "/papers/{id}" and not bo.is_visible("Edit the plan")
    cy.click("Decline Moss on Mars")
    cy.click("Decline")
    expect cy.is_visible("No papers yet")

    expect becomes_true(15s, () => lead.count(css(".invited")) == 0)
    expect lead.texts(css(".author .name")) == ["ann (you)", "bo"]
  })
}

test "an invitation lets in only its addressee, and only until it's withdrawn" with scenarios {
  play(() => {
    (ann, bo, mal) = (joined("ann"), joined("bo"), joined("mal"))
    id = ann.send(Server.papers.start(sample_plan()))
    ann.send(Server.invitations.invite(id, ["bo@example.com"]))
    expect mal.send(Server.invitations.mine()).is_empty()
    expect mal.send(Server.invitations.answer(id, true)) fails e and e.kind is :not_found
    expect bo.send(Server.papers.get(id)) fails e and e.kind is :not_found

    ann.send(Server.invitations.withdraw(id, "bo@example.com"))
    expect bo.send(Server.invitations.answer(id, true)) fails e
      and e.message == "That invitation is no longer open."
  })
}

// The long s and the Kelvin sign are the two characters that Unicode folds to a plain letter.
test "an address that only looks like the invited one doesn't get its invitation" with scenarios {
  (name, is_added_by_staff) = (each("\u{17f}aki", "sa\u{212a}i"), each(false, true))
  play(() => {
    ann = joined("ann")
    id = ann.send(Server.papers.start(sample_plan()))
    ann.send(Server.invitations.invite(id, ["saki@example.com"]))
    impostor = if is_added_by_staff { invited(name).0 } else { joined(name) }
    expect impostor.send(Server.invitations.mine()).is_empty()
    expect impostor.send(Server.invitations.answer(id, true)) fails e and e.kind is :not_found

    // The name is in capitals, since those do make the same address.
    joined("SAKI").send(Server.invitations.answer(id, true))
    expect ann.send(Server.papers.get(id)).authors.map(it => it.name) == ["ann", "SAKI"]
  })
}

test "a list with a mistake in it, or with too many people, invites nobody" with scenarios {
  play(() => {
    ann = joined("ann")
    id = ann.send(Server.papers.start(sample_plan()))
    expect ann.send(Server.invitations.invite(id, ["bo@example.com", "cy"])) fails e
      and e.message == "“cy” isn't an email address."
    crowd = List.filled_by(30, number => "author{number}@example.com")
    expect ann.send(Server.invitations.invite(id, crowd)) fails e
      and e.message == "A paper can have up to 30 authors."
    expect ann.send(Server.papers.get(id)).invited.is_empty()

    ann.send(Server.invitations.invite(id, crowd[1..]))
    expect ann.send(Server.papers.get(id)).invited.size == 29
  })
}

test "an entry with two addresses invites nobody, and costs no invitation"
    with scenarios, test_tabs {
  (before, entry) = each(
    ("", "Bo Diaz <bo@example.com> and Cy Ng <cy@example.com>"),
    ("", "Bo Diaz <bo@example.com> Cy Ng <cy@example.com>"),
    ("", "ed@example.com and Fay Wu <fay@example.com>"),
    ("", "bo@example.com cy@example.com"),
    ("di@example.com, ", "Bo Diaz <bo@example.com>，Cy Ng <cy@example.com>"),
  )

  play(() => {
    ann = joined("ann")
    id = ann.send(Server.papers.start(sample_plan()))
    (since, lead) = (checkpoint(), ann.open_tab("/papers/{id}"))
    lead.paste("Invite coauthors", "{before}{entry}")
    lead.click("Invite")
    expect ann.send(Server.papers.get(id)).invited.is_empty()
    expect lead.is_visible("“{entry}” has more than one address. Separate addresses with commas.")
    wait(10s)
    for name in ["bo", "cy", "di", "ed", "fay"] {
      expect since.outgoing_calls("MAIL {name}@example.com").is_empty()
    }

    crowd = List.filled_by(25, number => "author{number}@example.com")
    for _ in 0..4 {
      ann.send(Server.invitations.invite(ann.send(Server.papers.start(sample_plan())), crowd))
    }
  })
}

test "a list with commas invites everyone, and an entry may repeat its address"
    with scenarios, test_tabs {
  (list, wanted) = each(
    ("Bo Diaz <bo@example.com>, Cy Ng <cy@example.com>", "bo@example.com cy@example.com"),
    (`"Diaz, Bo" <bo@example.com>; cy@example.com`, "bo@example.com cy@example.com"),
    ("bo@example.com\ncy@example.com", "bo@example.com cy@example.com"),
    ("bo@example.com <bo@example.com>", "bo@example.com"),
    (`"Bo@example.com" <bo@example.com>`, "bo@example.com"),
  )

  play(() => {
    ann = joined("ann")
    lead = ann.open_tab("/papers/{ann.send(Server.papers.start(sample_plan()))}")
    lead.paste("Invite coauthors", list)
    lead.click("Invite")
    expect lead.texts(css(".invited .name")).join(" ") == wanted
  })
}

test "the lead is told why an address with an accent can't be invited" with scenarios, test_tabs {
  play(() => {
    group = with_full_names()
    lead = group.ann.open_tab(group.address())
    lead.paste("Invite coauthors", "ed@example.com, josé@example.com")
    lead.click("Invite")
    expect lead.is_visible(
      "“josé@example.com” can't be invited because it has letters beyond A to Z."
    )
    expect group.paper().invited.is_empty()
  })
}

test "a tab separates addresses, and one with an unusual symbol stops its list"
    with scenarios, test_tabs {
  play(() => {
    group = with_full_names()
    lead = group.ann.open_tab(group.address())
    lead.paste("Invite coauthors", "ed@example.com\tfay@example.com")
    lead.click("Invite")
    expect group.paper().invited == ["ed@example.com", "fay@example.com"]

    lead.paste("Invite coauthors", "gus@example.com, a!b@example.com")
    lead.click("Invite")
    expect lead.is_visible(
      "“a!b@example.com” can't be invited because it has an unusual symbol or domain."
    )
    expect group.paper().invited == ["ed@example.com", "fay@example.com"]
  })
}

test "withdrawing an invitation from an old screen doesn't remove someone who has joined"
    with scenarios, test_tabs {
  play(() => {
    (group, ed) = (with_full_names(), joined("ed"))
    group.ann.send(Server.invitations.invite(group.id, ["ed@example.com"]))
    lead = group.ann.open_tab(group.address())
    lead.set_network(:offline)
    ed.send(Server.invitations.answer(group.id, true))
    lead.click("Withdraw the invitation to ed@example.com")
    lead.set_network(:ok)
    refusal = "That invitation has already been answered or withdrawn."
    expect becomes_true(30s, () => lead.has_text(css("body"), refusal))
    expect group.paper().authors.any(author => author.email == "ed@example.com")
  })
}

test "nobody sends more than a hundred invitations in a day" with scenarios {
  play(() => {
    ann = joined("ann")
    crowd = List.filled_by(25, number => "author{number}@example.com")
    for _ in 0..4 {
      ann.send(Server.invitations.invite(ann.send(Server.papers.start(sample_plan())), crowd))
    }

    one_more = Server.invitations.invite(ann.send(Server.papers.start(sample_plan())), crowd[..1])
    expect ann.send(one_more) fails e and e.message.contains("up to 100 invitations a day")
    wait(15h)
    ann.send(one_more)
  })
}

test "a list that would pass the day's limit invites nobody, and a repeat in one counts once"
    with scenarios {
  play(() => {
    ann = joined("ann")
    crowd = List.filled_by(25, number => "author{number}@example.com")
    for size in [25, 25, 25, 24] {
      id = ann.send(Server.papers.start(sample_plan()))
      ann.send(Server.invitations.invite(id, crowd[..size]))
    }

    id = ann.send(Server.papers.start(sample_plan()))
    expect ann.send(Server.invitations.invite(id, crowd[..2])) fails e
      and e.message.contains("up to 100 invitations a day")
    ann.send(Server.invitations.invite(id, ["bo@example.com", "BO@example.com"]))
    expect ann.send(Server.papers.get(id)).invited == ["bo@example.com"]
  })
}
