// The proofs take one call at a time, and stop at the exports. These scenes go on for several
// rounds through the real server, with writes that succeed, and compare what it sends in two
// worlds.
import server/scenarios { Reply, TestClient }
import server/two_worlds
import ../share/sheet { Points }
import ./account { joined }
import ./main { play }
import ./review
import ./testing/group { gathered, Group, without_di }
import ./testing/orders {
  accept_proposed, accepting_proposed, accepting_suggestion, all_accept_proposed,
  asking_for_another, seen_now, suggesting, withdrawing,
}
import ./testing/samples { even_sheet, sample_sheets, sheet_of }
import ./testing/secrets { hand_in_opposites, try_more_calls }
import ./testing/steps { bring_in, hand_in_call }

// Reads all that there is about the first two rounds, of which some may be refused.
fn look_around(reader: TestClient, id: Str) {
  _ = reader.post_call(Server.papers.get(id))
  _ = reader.post_call(Server.overview.papers())
  for number in 1..=2 {
    _ = reader.post_call(Server.history.get(id, number))
    _ = reader.post_call(Server.sheets.mine(id, number))
  }
}

fn hand_in_for_bo(group: Group, sheet: Sheet) -> Reply {
  group.bo.post_call(hand_in_call(group.bo, group.id, 1, sheet))
}

test "a sheet that's carried into a second round stays its author's own" with scenarios {
  set_time_limit(5m)
  two_worlds.run(play, worlds => {
    group = gathered()
    group.open_round()
    group.hand_in(2)

    // Ann and Di hand in nothing for round 1, so they have no sheet of their own to start from.
    outsiders = [copy group.ann, copy group.cy, copy group.di]
    _ = worlds.secretly_either(
      owner: group.bo,
      outsiders: outsiders,
      () => hand_in_for_bo(group, sample_sheets()[1]),
      () => hand_in_for_bo(group, sheet_of([100, 0, 0, 0], [0, 0, 0, 100])),
    )

    group.ann.send(Server.rounds.call_off(group.id, 1, "Let's start again"))
    group.open_round()
    for outsider in outsiders { look_around(outsider, group.id) }

    carried_over = group.bo.send(Server.sheets.mine(group.id, 2)).sheet
    group.hand_in_sheet(1, carried_over)
    group.hand_in_each([0, 2])
    for outsider in outsiders {
      look_around(outsider, group.id)
      try_more_calls(outsider, group.id, group.id_of("bo"), number: 2)
    }

    group.ann.send(Server.rounds.call_off(group.id, 2, "Let's see what that shows"))
  })
}

test "neither an author who has left nor one who joins later can tell who gave which points"
    with scenarios {
  set_time_limit(5m)
  two_worlds.run(play, worlds => {
    (group, ed) = (gathered(), joined("ed"))
    group.open_round()
    group.hand_in_each([0, 3])
    outsiders = [copy group.ann, copy group.di, copy ed]
    _ = worlds.secretly_either(
      owner: group.bo,
      outsiders: outsiders,
      () => hand_in_opposites(group, 80),
      () => hand_in_opposites(group, 10),
    )

    // Ed takes Di's seat, so there are as many authors as before.
    group.di.send(asking_for_another(group, "I'd rather not be on this"))
    group.di.send(Server.authors.leave(group.id))
    bring_in(group.ann, group.id, "ed", ed)
    group.open_round()
    for outsider in outsiders { look_around(outsider, group.id) }
    expect ed.send(Server.history.get(group.id, 1)).round.proposal is not none
    expect group.di.send(Server.history.get(group.id, 1)) fails e and e.kind is :not_found

    // Round 2 has the same sheets in both worlds, and so has to end the same way.
    with_ed = Group { ..group, di: ed }
    with_ed.hand_in_all()
    group.ann.send(Server.review.set_billing(seen_now(group), 1, true))
    all_accept_proposed(with_ed)
    expect group.paper().stage is :final
  })
}

test "a round that someone leaves tells nothing of its sheets, even if only theirs was missing"
    with scenarios {
  set_time_limit(5m)
  two_worlds.run(play, worlds => {
    group = gathered()
    group.open_round()
    group.hand_in_each([0, 2])
    outsiders = [copy group.ann, copy group.di]
    _ = worlds.secretly_either(
      owner: group.bo,
      outsiders: outsiders,
      () => hand_in_for_bo(group, sample_sheets()[1]),
      () => hand_in_for_bo(group, sheet_of([100, 0, 0, 0], [0, 0, 0, 100])),
    )

    group.di.send(Server.authors.leave(group.id))
    group.open_round()
    for outsider in outsiders {
      look_around(outsider, group.id)
      try_more_calls(outsider, group.id, group.id_of("bo"), number: 2)
    }
  })
}

test "changing the billing, suggesting and accepting don't tell who gave which points"
    with scenarios {
  set_time_limit(5m)
  two_worlds.run(play, worlds => {
    group = gathered()
    group.open_round()

    // With these, all four authors tie exactly.
    row: List<Points> = [0, 50, 50, 0]
    for seat in [0, 3] { group.hand_in_sheet(seat, sheet_of(row, row)) }

    _ = worlds.secretly_either(
      owner: group.bo,
      outsiders: [copy group.ann, copy group.di],
      () => hand_in_opposites(group, 80),
      () => hand_in_opposites(group, 10),
    )

    for seat in [0, 3] {
      group.in_seat(seat).send(Server.review.set_billing(seen_now(group), 0, seat == 3))
      group.in_seat(seat).send(accepting_proposed(group))
      group.in_seat(seat).send(suggesting(group))
      group.in_seat(3 - seat).send(accepting_suggestion(group))
      look_around(group.in_seat(seat), group.id)
      group.in_seat(seat).send(withdrawing(group))
    }
  })
}

test "a final paper with three authors doesn't tell how one of them divided each part"
    with scenarios {
  set_time_limit(5m)
  two_worlds.run(play, worlds => {
    group = without_di()
    group.open_round()
    for seat in [0, 2] { group.hand_in_sheet(seat, even_sheet(seat)) }

    // With weights of 7 and 3, both of these give the same totals.
    outsiders = [copy group.ann, copy group.cy]
    _ = worlds.secretly_either(
      owner: group.bo,
      outsiders: outsiders,
      () => hand_in_for_bo(group, sheet_of([50, 0, 50], [50, 0, 50])),
      () => hand_in_for_bo(group, sheet_of([29, 0, 71], [99, 0, 1])),
    )

    accept_proposed(group, [0, 1, 2])
    expect group.paper().stage is :final
    for outsider in outsiders { look_around(outsider, group.id) }
  })
}
