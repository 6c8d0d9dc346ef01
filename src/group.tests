// A research group for the scenes to share.
import calls { Edit, ExportCall, Seen }
import server/scenarios { TestClient }
import ../share/sheet { Sheet }
import ./account { joined }
import ./invitations { bring_in }
import ./papers { ShownPaper, sample_plan }
import ./ranking { sample_sheets }
import ./rounds
import ./sheets

// The paper `id` has the sample plan. Ann leads it, and Bo, Cy and Di are its other authors.
pub data Group { id: Text, ann: TestClient, bo: TestClient, cy: TestClient, di: TestClient }

pub fn gathered() -> Group {
  (ann, bo, cy, di) = (joined("ann"), joined("bo"), joined("cy"), joined("di"))
  id = ann.send(Server.papers.start(sample_plan()))

  // They join out of order, which must make no difference to their seats.
  bring_in(ann, id, "di", di)
  bring_in(ann, id, "bo", bo)
  bring_in(ann, id, "cy", cy)
  Group { id, ann, bo, cy, di }
}

pub fn Group.paper(self) -> ShownPaper { @ann.send(Server.papers.get(@id)) }

pub fn Group.address(self) -> Text { "/papers/{@id}" }

pub fn Group.id_of(self, name: Str) -> Text {
  copy (@paper().authors.first_where(author => author.name == name) else panic("not an author")).id
}

pub fn Group.open_round(self) { @ann.send(Server.rounds.open(Seen.of(@paper().lineup))) }

pub fn Group.in_seat(self, seat: Int) -> TestClient {
  copy [copy @ann, copy @bo, copy @cy, copy @di][seat]
}

pub fn hand_in_call(author: TestClient, id: Str, number: Int, sheet: Sheet) -> ExportCall<Sheet> {
  shown = author.send(Server.sheets.mine(id, number)).sheet
  Server.sheets.hand_in(id, number, Edit.of(shown, sheet))
}

// Hands in the sample sheet for one seat.
pub fn Group.hand_in(self, seat: Int) {
  (author, number) = (@in_seat(seat), @paper().lineup.rounds_opened)
  _ = author.send(hand_in_call(author, @id, number, sample_sheets()[seat]))
}

pub fn Group.play_round(self) {
  @open_round()
  for seat in 0..4 { @hand_in(seat) }
}

// Round 1 has proposed Bo, Ann, Cy and Di, with a near tie between Ann and Cy.
pub fn in_review() -> Group {
  group = gathered()
  group.play_round()
  group
}
