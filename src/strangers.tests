// The proofs cover calls about the hidden paper itself. These scenes also cover what an outsider is
// sent about their own papers, with writes that succeed.
import server/scenarios { Reply }
import server/two_worlds
import ../share/plan { Part }
import ./account { joined }
import ./invitations
import ./main { play }
import ./papers
import ./review
import ./testing/group { gathered, Group, in_review }
import ./testing/orders {
  accepting_suggestion, all_accept_proposed, asking_for_another, seen_now, suggesting, withdrawing,
}
import ./testing/samples { sample_plan }
import ./testing/secrets { try_more_calls }
import ./testing/steps { bring_in }

test "a group that settles its own paper learns nothing of another" with scenarios {
  set_time_limit(5m)
  two_worlds.run(play, worlds => {
    (ed, fay, gus) = (joined("ed"), joined("fay"), joined("gus"))
    group = gathered()

    // Di is on both papers, so she's no outsider.
    _ = worlds.secretly(owner: ed, outsiders: [copy group.ann, copy group.bo], () => {
      id = ed.send(Server.papers.start(sample_plan("Hidden")))
      for (name, author) in [("fay", copy fay), ("gus", copy gus), ("di", copy group.di)] {
        bring_in(ed, id, name, author)
      }

      hidden = Group { id, ann: copy group.di, bo: copy ed, cy: copy fay, di: copy gus }
      ed.send(Server.rounds.open(Seen.of(hidden.paper().lineup)))
      hidden.hand_in_all()
      ed.post_call(Server.review.ask_for_another(id, 1, "A hidden reason"))
    })

    use_every_write(group)
  })
}

// Ann and Bo make each kind of call that changes a paper, and all of them work.
fn use_every_write(group: Group) {
  (id, ann, bo) = (copy group.id, copy group.ann, copy group.bo)
  ann.send(Server.invitations.invite(id, ["ed@example.com"]))
  ann.send(Server.invitations.withdraw(id, "ed@example.com"))
  _ = ann.send(Server.papers.change_plan(id, Edit.of(sample_plan(), sample_plan("Hidden"))))
  ann.send(Server.authors.set_senior(id, group.id_of("di")))
  ann.send(Server.authors.remove(id, group.id_of("bo")))
  bring_in(ann, id, "bo", bo)
  ann.send(Server.authors.hand_over(id, group.id_of("bo")))
  bo.send(Server.authors.hand_over(id, group.id_of("ann")))
  bo.send(Server.authors.leave(id))
  bring_in(ann, id, "bo", bo)

  group.open_round()
  ann.send(Server.rounds.call_off(id, 1, "Too soon"))
  group.play_round()
  bo.send(asking_for_another(group))
  group.play_round()
  bo.send(Server.review.set_billing(seen_now(group), 1, true))
  bo.send(suggesting(group))
  ann.send(accepting_suggestion(group))
  bo.send(withdrawing(group))
  all_accept_proposed(group)

  draft = bo.send(Server.papers.start(sample_plan()))
  bo.send(Server.papers.delete(Seen.of(bo.send(Server.papers.get(draft)).lineup)))
}

test "someone who has left, or is only invited, can't tell how a paper has changed" with scenarios {
  set_time_limit(5m)
  two_worlds.run(play, worlds => {
    (group, ed) = (in_review(), joined("ed"))
    group.di.send(asking_for_another(group, "I'd rather not be on this"))
    group.di.send(Server.authors.leave(group.id))
    group.ann.send(Server.invitations.invite(group.id, ["ed@example.com"]))

    outsiders = [copy group.di, copy ed]
    _ = worlds.secretly(owner: group.ann, outsiders: outsiders, () => reweigh(group))
    for outsider in outsiders { try_more_calls(outsider, group.id, group.id_of("bo")) }
    expect ed.send(Server.invitations.mine()).map(it => it.title) == ["Moss on Mars"]
    _ = group.di.send(Server.account.rename(Edit.of("di", "Di Ng")))

    // Ed would be let in on the secret if he joined.
    ed.send(Server.invitations.answer(group.id, false))
  })
}

fn reweigh(group: Group) -> Reply {
  parts = sample_plan().parts.map(part => Part { ..part, weight: 1 })
  group.ann.send(Server.authors.set_senior(group.id, group.id_of("cy")))
  group.ann.post_call(Server.papers.change_plan(group.id, Edit.of(sample_plan(), Plan {
    ..sample_plan(),
    parts,
  })))
}
