import test_tabs { css }
import server/scenarios { TestClient, becomes_true, checkpoint, wait }
import ./account { joined }
import ./main { play }
import ./papers
import ./people { invited }
import ./testing/group { with_full_names }
import ./testing/samples { sample_plan }

test "an address is read however a mail program wrote it" {
  expect read_address(each(" Bo@Example.com ", "Bo Diaz <bo@example.com>")) == "bo@example.com"
  expect read_address(each("", "bo", "Bo <bo@example.com")) fails _
}

// `accounts.is_email` is the rule for joining.
test "no address that can have an account is called invalid, wherever its odd character is" {
  ascii = List.filled_by(94, at => "{Char(u8(33 + at))}")
  beyond: List<Text> = ["é", "e\u{301}", "ß", "\u{17f}", "я", "李", "א"]
  for odd in ascii + beyond {
    for address in ["a{odd}b@example.com", "bo@a{odd}b.com", "bo@{odd}.com", "bo@example.{odd}"] {
      if not accounts.is_email(address) { continue }
      for typed in [copy address, "José Ng <{address}>"] {
        refusal = refusal_of(typed) else ""
        expect not refusal.contains("isn't an email address")
        expect refusal.contains("it has letters beyond A to Z") == beyond.has(odd)
      }
    }
  }
}

test "what can't have an account is still called invalid, even with an accent" {
  typed = each("josé", "josé@", "é é@example.com", "José <josé>")
  expect refusal_of(typed) == "“{typed}” isn't an email address."
}

// The ways in which people and mail programs set an address apart.
table Style       | opening: Str | closing: Str {
  bare            | ""           | ""
  angled          | "<"          | ">"
  named           | "Bo Diaz <"  | ">"
  quoted          | "\""         | "\""
  single_quoted   | "'"          | "'"
  curly_quoted    | "“"          | "”"
  after_name      | "Bo Diaz ("  | ")"
  chinese         | "李波（"     | "）"
  bracketed       | "[mailto:"   | "]"
  ending_sentence | ""           | "."
  left_to_right   | "\u{202a}"   | "\u{202c}"
}

fn Style.write(self, address: Str) -> Text { "{@opening}{address}{@closing}" }

// Some differ from bo@example.com only at one end, and one couldn't be invited by itself.
table Other   | address: Str {
  cy          | "cy@example.com"
  jimbo       | "jimbo@example.com"
  dotted      | "al.bo@example.com"
  underscored | "_bo@example.com"
  irish       | "o'bo@example.com"
  australian  | "bo@example.com.au"
  accented    | "josé@example.com"
}

test "two addresses in one entry are refused, however they're written and whatever is between them" (
  other: Other,
  other_style: Style,
  bo_style: Style,
  between: Text,
) {
  (one, bo) = (other_style.write(other.address), bo_style.write("bo@example.com"))
  for entry in ["{one}{between}{bo}", "{bo}{between}{one}", "{one}{between} <bo@example.com>"] {
    expect refusal_of(entry)
      == "“{entry}” has more than one address. Separate addresses with commas."
  }
}

test "an address that's repeated in its name is read once, however it's written there" {
  repeat = each(Style.all).write(each("bo@example.com", "Bo@Example.com"))
  expect read_address("{repeat} <bo@example.com>") == "bo@example.com"
}

test "an @ in a name isn't taken for an address" {
  name = each("Bo @ Lab", "Bo@Home", "Bo Diaz (@bo.example.com)")
  expect read_address("{name} <bo@example.com>") == "bo@example.com"
}

fn refusal_of(typed: Str) -> Text? {
  _ = read_address(typed) catch refusal { return refusal.message }
  none
}

test "the lead invites two people who have no account yet, and one joins"
    with scenarios, test_tabs {
  play(() => {
    ann = joined("ann")
    id = ann.send(Server.papers.start(sample_plan()))
    lead = ann.open_tab("/papers/{id}")
    lead.paste("Invite coauthors", "BO@example.com, cy@example.com, ann@example.com")
    lead.click("Invite")
    expect lead.texts(css(".invited .name")) == ["bo@example.com", "cy@example.com"]

    (bo, cy) = (joined("bo").open_tab("/"), joined("cy").open_tab("/"))
    expect bo.is_visible("ann has invited you to be an author")
    bo.click("Join Moss on Mars")
    expect bo.address() == "/papers/{id}" and not bo.is_visible("Edit the plan")
    cy.click("Decline Moss on Mars")
    cy.click("Decline")
    expect cy.is_visible("No papers yet")

    expect becomes_true(15s, () => lead.count(css(".invited")) == 0)
    expect lead.texts(css(".author .name")) == ["ann (you)", "bo"]
  })
}

test "an invitation lets in only its addressee, and only until it's withdrawn" with scenarios {
  play(() => {
    (ann, bo, mal) = (joined("ann"), joined("bo"), joined("mal"))
    id = ann.send(Server.papers.start(sample_plan()))
    ann.send(Server.invitations.invite(id, ["bo@example.com"]))
    expect mal.send(Server.invitations.mine()).is_empty()
    expect mal.send(Server.invitations.answer(id, true)) fails e and e.kind is :not_found
    expect bo.send(Server.papers.get(id)) fails e and e.kind is :not_found

    ann.send(Server.invitations.withdraw(id, "bo@example.com"))
    expect bo.send(Server.invitations.answer(id, true)) fails e
      and e.message == "That invitation is no longer open."
  })
}

// The long s and the Kelvin sign are the two characters that Unicode folds to a plain letter.
test "an address that only looks like the invited one doesn't get its invitation" with scenarios {
  (name, is_added_by_staff) = (each("\u{17f}aki", "sa\u{212a}i"), each(false, true))
  play(() => {
    ann = joined("ann")
    id = ann.send(Server.papers.start(sample_plan()))
    ann.send(Server.invitations.invite(id, ["saki@example.com"]))
    impostor = if is_added_by_staff { invited(name).0 } else { joined(name) }
    expect impostor.send(Server.invitations.mine()).is_empty()
    expect impostor.send(Server.invitations.answer(id, true)) fails e and e.kind is :not_found

    // The name is in capitals, since those do make the same address.
    joined("SAKI").send(Server.invitations.answer(id, true))
    expect ann.send(Server.papers.get(id)).authors.map(it => it.name) == ["ann", "SAKI"]
  })
}

test "a list with a mistake in it, or with too many people, invites nobody" with scenarios {
  play(() => {
    ann = joined("ann")
    id = ann.send(Server.papers.start(sample_plan()))
    expect ann.send(Server.invitations.invite(id, ["bo@example.com", "cy"])) fails e
      and e.message == "“cy” isn't an email address."
    crowd = List.filled_by(30, number => "author{number}@example.com")
    expect ann.send(Server.invitations.invite(id, crowd)) fails e
      and e.message == "A paper can have up to 30 authors."
    expect ann.send(Server.papers.get(id)).invited.is_empty()

    ann.send(Server.invitations.invite(id, crowd[1..]))
    expect ann.send(Server.papers.get(id)).invited.size == 29
  })
}

test "an entry with two addresses invites nobody, and costs no invitation"
    with scenarios, test_tabs {
  (before, entry) = each(
    ("", "Bo Diaz <bo@example.com> and Cy Ng <cy@example.com>"),
    ("", "Bo Diaz <bo@example.com> Cy Ng <cy@example.com>"),
    ("", "ed@example.com and Fay Wu <fay@example.com>"),
    ("", "bo@example.com cy@example.com"),
    ("di@example.com, ", "Bo Diaz <bo@example.com>，Cy Ng <cy@example.com>"),
  )

  play(() => {
    ann = joined("ann")
    id = ann.send(Server.papers.start(sample_plan()))
    (since, lead) = (checkpoint(), ann.open_tab("/papers/{id}"))
    lead.paste("Invite coauthors", "{before}{entry}")
    lead.click("Invite")
    expect ann.send(Server.papers.get(id)).invited.is_empty()
    expect lead.is_visible("“{entry}” has more than one address. Separate addresses with commas.")
    wait(10s)
    for name in ["bo", "cy", "di", "ed", "fay"] {
      expect since.outgoing_calls("MAIL {name}@example.com").is_empty()
    }

    crowd = List.filled_by(25, number => "author{number}@example.com")
    for _ in 0..4 {
      ann.send(Server.invitations.invite(ann.send(Server.papers.start(sample_plan())), crowd))
    }
  })
}

test "a list with commas invites everyone, and an entry may repeat its address"
    with scenarios, test_tabs {
  (list, wanted) = each(
    ("Bo Diaz <bo@example.com>, Cy Ng <cy@example.com>", "bo@example.com cy@example.com"),
    (`"Diaz, Bo" <bo@example.com>; cy@example.com`, "bo@example.com cy@example.com"),
    ("bo@example.com\ncy@example.com", "bo@example.com cy@example.com"),
    ("bo@example.com <bo@example.com>", "bo@example.com"),
    (`"Bo@example.com" <bo@example.com>`, "bo@example.com"),
  )

  play(() => {
    ann = joined("ann")
    lead = ann.open_tab("/papers/{ann.send(Server.papers.start(sample_plan()))}")
    lead.paste("Invite coauthors", list)
    lead.click("Invite")
    expect lead.texts(css(".invited .name")).join(" ") == wanted
  })
}

test "the lead is told why an address with an accent can't be invited" with scenarios, test_tabs {
  play(() => {
    group = with_full_names()
    lead = group.ann.open_tab(group.address())
    lead.paste("Invite coauthors", "ed@example.com, josé@example.com")
    lead.click("Invite")
    expect lead.is_visible(
      "“josé@example.com” can't be invited because it has letters beyond A to Z."
    )
    expect group.paper().invited.is_empty()
  })
}

test "a tab separates addresses, and one with an unusual symbol stops its list"
    with scenarios, test_tabs {
  play(() => {
    group = with_full_names()
    lead = group.ann.open_tab(group.address())
    lead.paste("Invite coauthors", "ed@example.com\tfay@example.com")
    lead.click("Invite")
    expect group.paper().invited == ["ed@example.com", "fay@example.com"]

    lead.paste("Invite coauthors", "gus@example.com, a!b@example.com")
    lead.click("Invite")
    expect lead.is_visible(
      "“a!b@example.com” can't be invited because it has an unusual symbol or domain."
    )
    expect group.paper().invited == ["ed@example.com", "fay@example.com"]
  })
}

test "withdrawing an invitation from an old screen doesn't remove someone who has joined"
    with scenarios, test_tabs {
  play(() => {
    (group, ed) = (with_full_names(), joined("ed"))
    group.ann.send(Server.invitations.invite(group.id, ["ed@example.com"]))
    lead = group.ann.open_tab(group.address())
    lead.set_network(:offline)
    ed.send(Server.invitations.answer(group.id, true))
    lead.click("Withdraw the invitation to ed@example.com")
    lead.set_network(:ok)
    refusal = "That invitation has already been answered or withdrawn."
    expect becomes_true(30s, () => lead.has_text(css("body"), refusal))
    expect group.paper().authors.any(author => author.email == "ed@example.com")
  })
}

test "nobody sends more than a hundred invitations in a day" with scenarios {
  play(() => {
    ann = joined("ann")
    crowd = List.filled_by(25, number => "author{number}@example.com")
    for _ in 0..4 {
      ann.send(Server.invitations.invite(ann.send(Server.papers.start(sample_plan())), crowd))
    }

    one_more = Server.invitations.invite(ann.send(Server.papers.start(sample_plan())), crowd[..1])
    expect ann.send(one_more) fails e and e.message.contains("up to 100 invitations a day")
    wait(15h)
    ann.send(one_more)
  })
}

test "a list that would pass the day's limit invites nobody, and a repeat in one counts once"
    with scenarios {
  play(() => {
    ann = joined("ann")
    crowd = List.filled_by(25, number => "author{number}@example.com")
    for size in [25, 25, 25, 24] {
      id = ann.send(Server.papers.start(sample_plan()))
      ann.send(Server.invitations.invite(id, crowd[..size]))
    }

    id = ann.send(Server.papers.start(sample_plan()))
    expect ann.send(Server.invitations.invite(id, crowd[..2])) fails e
      and e.message.contains("up to 100 invitations a day")
    ann.send(Server.invitations.invite(id, ["bo@example.com", "BO@example.com"]))
    expect ann.send(Server.papers.get(id)).invited == ["bo@example.com"]
  })
}
