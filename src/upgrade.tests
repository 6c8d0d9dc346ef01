import server/scenarios { TestClient, anonymous, checkpoint, kill, start }
import ./account { mailed_code, signed_in }
import ./main { play_on }
import ./shown_round { ShownRound }
import ./reset
import ./overview
import ./history
import ./sheets
import ./papers
import ./testing/group { Group }
import ./testing/orders { accept_suggestion, acceptances, suggesting }
import ./testing/steps { rename }

// Starts the server on the files in an embedded folder.
fn play_on_store(store: [(Str, [u8])], scene: fn()) {
  paths = store.map(((name, _)) => Text("data/{name}"))
  play_on(List.filled_by(paths.size, at => (paths[at][..], store[at].1)), scene)
}

// A scene can't check a password that a real server saved.
fn with_new_password(name: Str) -> TestClient {
  since = checkpoint()
  anonymous().send(Server.reset.send_link("{name}@example.com"))
  anonymous().send(Server.reset.set_password(mailed_code(name, since), "a-password"))
  signed_in(name)
}

fn names_in(round: ShownRound) -> List<Text> { round.seats.map(seat => seat.author.name) }

// The last release whose rounds had no names wrote this store. Ann Abel, Bo Diaz, Cy Ng and Di Roy
// settled "Final" in round 2, after Di had asked for that, and "Collecting" is waiting for Di's
// sheet. She then became Di Aaron.
const store_without_names = embed "../test/without_names/"

test "an earlier release's rounds keep the names that their authors have at the upgrade"
    with scenarios {
  play_on_store(store_without_names, () => {
    di = with_new_password("di")
    at_upgrade: List<Text> = ["Ann Abel", "Bo Diaz", "Cy Ng", "Di Aaron"]
    for name in ["Di Aaron*", "Di Aaron, Gift Author"] {
      rename(di, name)
      [collecting, settled] = di.send(Server.overview.papers()) else panic("there are two papers")
      expect collecting.stage is :sheets and collecting.authors == at_upgrade
      expect settled.stage is :final and settled.authors == at_upgrade
      expect di.send(Server.papers.get(settled.id)).statement is some(:single_part)

      past = di.send(Server.history.get(settled.id, 1))
      expect names_in(past.round) == at_upgrade
      expect past.ending.by == "Di Aaron" and past.ending.reason == "Once more"
      expect di.send(Server.sheets.mine(settled.id, 1)).sheet.points == [[50, 30, 20, 0]]
      kill()
      start([])
    }
  })
}

// The last release that had no suggestions wrote this store. Its one paper proposes Ann, Bo, Cy and
// Di, with Bo and Cy billed equally, and Ann and Bo have accepted that.
const store_without_suggestions = embed "../test/without_suggestions/"

test "an earlier release's round that's awaiting acceptances can take a suggestion" with scenarios {
  play_on_store(store_without_suggestions, () => {
    [ann, bo, cy, di] = ["ann", "bo", "cy", "di"].map(name => with_new_password(name)) else never
    group = Group { id: ann.send(Server.overview.papers())[0].id, ann, bo, cy, di }
    group.cy.send(suggesting(group))
    expect acceptances(group) == ["Ann Bo", "Cy"]
    expect group.paper().round?.proposal?.equal_billing == [1]

    accept_suggestion(group, [0, 1, 3])
    kill()
    start([])
    expect group.di.send(Server.overview.papers())[0].authors
      == ["Ann Abel", "Cy Ng", "Bo Diaz", "Di Roy"]
  })
}
