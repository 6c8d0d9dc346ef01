import server/scenarios { Checkpoint, checkpoint, kill, last_as_reply, set_peer, start, wait }
import ./account { joined, signed_in }
import ./main { play }
import ./paper { Paper }
import ./papers
import ./people { invited, set_account_disabled }
import ./review
import ./invitations
import ./rounds
import ./testing/group { gathered, Group, in_review, with_full_names, with_totals }
import ./testing/orders {
  accept_proposed, accept_suggestion, accepting_proposed, accepting_suggestion, asking_for_another,
  seen_now, suggesting, withdrawing,
}
import ./testing/samples { sample_plan }

// Returns the names of those in the group who are sent this event's mail because of `step`.
fn told_of(event: Event, step: fn()) -> List<Text> {
  wait(10s)
  since = checkpoint()
  step()
  wait(10s)
  names: List<Text> = ["ann", "bo", "cy", "di"]
  names.filter(name => latest_mail(name, since)?.contains(event.text) else false)
}

fn latest_mail(name: Str, since: Checkpoint) -> Text? {
  sent = since.outgoing_calls("MAIL {name}@example.com")
  if sent.is_empty() { none } else { last_as_reply(sent).body }
}

test "an invitation is mailed once, with the title and a link, and the lead hears back"
    with scenarios {
  play(() => {
    (ann, bo) = (joined("ann"), joined("bo"))
    (id, since) = (ann.send(Server.papers.start(sample_plan())), checkpoint())
    for _ in 0..2 {
      ann.send(Server.invitations.invite(id, ["bo@example.com", "cy@example.com"]))
    }

    wait(10s)
    expect since.outgoing_calls("MAIL bo@example.com").size == 1
    text = latest_mail("bo", since) else ""
    expect text.starts_with("“Moss on Mars”, led by ann") and text.contains("https://app.example/")

    expect told_of(:all_answered, () => bo.send(Server.invitations.answer(id, true))).is_empty()
    cy = joined("cy")
    expect told_of(:all_answered, () => cy.send(Server.invitations.answer(id, false))) == ["ann"]
  })
}

test "the others hear when a round opens, and when its last sheet is in" with scenarios {
  play(() => {
    group = gathered()
    expect told_of(:opened, () => group.open_round()) == ["bo", "cy", "di"]
    expect told_of(:proposed, () => group.hand_in_each([0, 1, 2])).is_empty()

    expect told_of(:proposed, () => group.hand_in(3)) == ["ann", "bo", "cy"]
    asking = asking_for_another(group)
    expect told_of(:ended, () => group.bo.send(asking)) == ["ann", "cy", "di"]
  })
}

test "those who had accepted hear of a change of billing, and all of the end" with scenarios {
  play(() => {
    group = in_review()
    accept_proposed(group, [1, 2])
    proposing = Server.review.set_billing(seen_now(group), 1, true)
    expect told_of(:rebilled, () => group.cy.send(proposing)) == ["bo"]
    for seat in 1..4 {
      expect told_of(:settled, () => group.in_seat(seat).send(accepting_proposed(group))).is_empty()
    }

    expect told_of(:settled, () => group.ann.send(accepting_proposed(group))) == ["bo", "cy", "di"]
  })
}

test "the others are each told once of a suggestion, but not its order or reason" with scenarios {
  play(() => {
    group = with_totals()
    wait(10s)
    since = checkpoint()
    expect told_of(:suggested, () => group.cy.send(suggesting(group))) == ["ann", "bo", "di"]
    expect since.outgoing_calls("MAIL").size == 3
    expect latest_mail("bo", since)?.lines().filter(line => not line.is_blank()).join("|")
      == "“Moss on Mars”, led by Ann Abel|{Event.suggested.text}|https://app.example{group.address()}"
  })
}

test "only the others who had accepted a suggestion hear that it's withdrawn" with scenarios {
  play(() => {
    group = with_totals()
    group.cy.send(suggesting(group))
    accept_suggestion(group, [0, 1])
    group.di.send(accepting_proposed(group))
    wait(10s)
    since = checkpoint()
    expect told_of(:withdrawn, () => group.cy.send(withdrawing(group))) == ["ann", "bo"]
    expect since.outgoing_calls("MAIL").size == 2
  })
}

test "the others hear when a suggestion becomes final, and of no acceptance before" with scenarios {
  play(() => {
    group = with_totals()
    group.cy.send(suggesting(group))
    for seat in 0..2 {
      expect told_of(:settled, () => group.in_seat(seat).send(accepting_suggestion(group)))
        .is_empty()
    }

    expect told_of(:settled, () => group.di.send(accepting_suggestion(group)))
      == ["ann", "bo", "cy"]
  })
}

test "a mail that's still waiting is dropped if its reader is no longer on the paper" {
  var db = State {}
  paper = Paper { plan: sample_plan(), lead: "ann", authors: ["ann"], invited: ["bo@example.com"] }
  db.papers.put("p", paper)
  notice = Notice { paper: "p", address: "bo@example.com", event: :invited }
  expect text_of(db, "https://app.example", notice) is not none
  db.papers.put("p", Paper { ..paper, invited: [] })
  expect text_of(db, "https://app.example", notice) is none
}

// ## Disabled accounts

fn subjects(name: Str, since: Checkpoint) -> List<Text> {
  since.outgoing_calls("MAIL {name}@example.com").map(sent => sent.header("subject"))
}

test "a disabled author keeps her seat, and is only mailed what happens once she's enabled"
    with scenarios {
  play(() => {
    group = with_full_names()
    wait(10s)
    since = checkpoint()
    set_account_disabled("di", true)
    expect told_of(:opened, () => group.open_round()) == ["bo", "cy"]
    set_account_disabled("di", false)
    wait(1h)
    expect subjects("di", since).is_empty()

    enabled = Group { ..group, di: signed_in("di") }
    enabled.hand_in_each([0, 1, 3, 2])
    wait(10s)
    expect subjects("di", since) == ["An author order has been proposed"]
  })
}

type Step = news | set_disabled(Bool) | set_relay_down(Bool) | restart

// Di gets just the mail for which she was enabled from its cause until it could be sent. Bo is
// never disabled, so he gets it all.
fn expect_mail_follows_account(steps: [Step]) {
  play(() => {
    group = gathered()
    wait(10s)
    since = checkpoint()
    var is_disabled = false, is_down = false, events = 0, waiting = 0, delivered = 0
    for step in steps + [:set_relay_down(false)] {
      match step {
        :news => {
          if events % 2 == 0 {
            group.open_round()
          } else {
            group.ann.send(Server.rounds.call_off(group.id, events / 2 + 1, "Again"))
          }

          (events, waiting) = (events + 1, waiting + 1)
        }
        :set_disabled(wanted) => {
          set_account_disabled("di", wanted)
          is_disabled = wanted
        }
        :set_relay_down(wanted) => {
          set_peer("smtp", if wanted { :down } else { :ok }, optional: true)
          is_down = wanted
        }
        :restart => {
          kill()
          start([])
        }
      }

      if is_disabled { waiting = 0 }
      if is_down { continue }
      (delivered, waiting) = (delivered + waiting, 0)
      wait(20s)
      expect subjects("bo", since).size == events and subjects("di", since).size == delivered
    }
  })
}

test "whenever an account is disabled, it gets no mail from then or from before" (steps: [Step; 8])
    with scenarios {
  set_time_limit(2m)
  expect_mail_follows_account(steps)
}

test "mail that's held up by the relay isn't sent once its reader is enabled again" with scenarios {
  (disable, enable) = (Step.set_disabled(true), Step.set_disabled(false))
  held_up: List<Step> = each(
    [Step.news, disable],
    [Step.news, disable, enable, :news],
    [disable, :news, :restart, enable, :news],
    [Step.news, enable],
  )

  expect_mail_follows_account([Step.set_relay_down(true)] + held_up)
}

test "a disabled account isn't mailed an invitation, however it was made" with scenarios {
  name = each("joiner", "JOINER", "invitee", "newcomer", "admin")
  play(() => {
    (ann, (boss, _)) = (joined("ann"), invited("boss", :admin))
    match name {
      "invitee" => _ = invited(name)
      "newcomer" => boss.send(Server.people.invite(name, "{name}@example.com", :member))
      "admin" => {}
      else => _ = joined(name)
    }

    person = boss.send(Server.people.list())
      .first_where(it => it.email.equals_no_case_ascii("{name}@example.com"))
    boss.send(Server.people.set_disabled((person else never).id, true))
    wait(10s)
    (id, since) = (ann.send(Server.papers.start(sample_plan())), checkpoint())
    ann.send(Server.invitations.invite(id, ["{name}@example.com", "ed@example.com"]))
    wait(10s)
    expect subjects("ed", since).size == 1 and since.outgoing_calls("MAIL").size == 1
  })
}
