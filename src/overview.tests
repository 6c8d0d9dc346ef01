import test_tabs { css }
import server/scenarios { TestClient }
import ./main { play }
import ./papers
import ./invitations
import ./testing/group { gathered, in_review }
import ./testing/orders { accept_proposed, accepting_proposed }
import ./testing/samples { sample_plan }
import ./testing/steps { rename }

fn cards(author: TestClient) -> List<Text> { author.open_tab("/").texts(css(".papers li")) }

test "the list says where a paper has got to, and whose turn it is" with scenarios, test_tabs {
  play(() => {
    group = gathered()
    expect cards(group.ann) == ["Moss on Mars ann, di, bo, cy Your turn Setting up"]
    expect cards(group.bo) == ["Moss on Mars ann, di, bo, cy Setting up"]

    group.open_round()
    group.hand_in(0)
    expect cards(group.ann) == ["Moss on Mars ann, bo, cy, di 1 of 4 sheets in"]
    expect cards(group.bo) == ["Moss on Mars ann, bo, cy, di Your turn 1 of 4 sheets in"]

    group.hand_in_each([1, 2, 3])
    accept_proposed(group, [1, 2, 3])
    expect cards(group.ann) == ["Moss on Mars bo, ann, cy, di Your turn 3 of 4 accepted"]
    expect cards(group.bo) == ["Moss on Mars bo, ann, cy, di 3 of 4 accepted"]

    group.ann.send(accepting_proposed(group))
    expect cards(group.ann) == ["Moss on Mars bo, ann, cy, di Final"]
  })
}

test "a paper that needs the user is listed before a newer one that doesn't" with scenarios {
  play(() => {
    group = in_review()
    newer = group.bo.send(Server.papers.start(sample_plan("Newer")))
    group.bo.send(Server.invitations.invite(newer, ["ed@example.com"]))
    expect group.bo.send(Server.overview.papers()).map(it => it.title) == ["Moss on Mars", "Newer"]
    group.bo.send(accepting_proposed(group))
    expect group.bo.send(Server.overview.papers()).map(it => it.title) == ["Newer", "Moss on Mars"]
  })
}

test "the order reads from left to right, whichever way each name is written"
    with scenarios, test_tabs {
  play(() => {
    group = gathered().seated_as([2, 3, 0, 1])
    rename(group.bo, "אבי לוי")
    rename(group.ann, "דנה כהן")
    group.play_round()
    for (address, names) in [(group.address(), ".byline bdi"), ("/", ".papers p bdi")] {
      tab = group.cy.open_tab(address)
      expect tab.texts(css(names)) == ["אבי לוי", "דנה כהן", "cy", "di"]
      starts = tab.bounding_boxes(css(names)).map(box => box.x)
      for at in 1..4 { expect starts[at - 1] < starts[at] }
    }
  })
}
