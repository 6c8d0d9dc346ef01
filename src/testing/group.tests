// A research group for the scenes to share.
import calls { Edit, ExportCall, Seen }
import server/scenarios { TestClient }
import ../../share/plan { Part, Plan }
import ../../share/sheet { Points, Sheet }
import ../account { joined }
import ../authors
import ../papers { ShownPaper }
import ./samples { plan_of, sample_plan, sample_sheets, sample_sheets_of_three }
import ./steps { bring_in, opening_round, rename, send_sheet }

// Ann leads the paper `id`, and Bo, Cy and Di are its other authors. `sheets` has what each of them
// hands in.
pub data Group {
  id: Text,
  ann: TestClient,
  bo: TestClient,
  cy: TestClient,
  di: TestClient,
  sheets: List<Sheet> = sample_sheets(),
}

const usual_mailboxes: [Str] = ["ann", "bo", "cy", "di"]

// `mailboxes` has what comes before @example.com in each one's address, which is their name too.
pub fn gathered(plan: Plan = sample_plan(), mailboxes: [Str] = usual_mailboxes) -> Group {
  [ann, bo, cy, di] = mailboxes.map(name => joined(name)) else panic("a group has four authors")
  id = ann.send(Server.papers.start(plan))

  // They join out of order, which must make no difference to their seats.
  bring_in(ann, id, mailboxes[3], di)
  bring_in(ann, id, mailboxes[1], bo)
  bring_in(ann, id, mailboxes[2], cy)
  Group { id, ann, bo, cy, di }
}

// Di has left, and the sheets are for the other three.
pub fn without_di() -> Group {
  group = Group { ..gathered(), sheets: sample_sheets_of_three() }
  group.di.send(Server.authors.leave(group.id))
  group
}

pub const full_names: List<Text> = ["Ann Abel", "Bo Diaz", "Cy Ng", "Di Roy"]

// For each part, the sheets give Ann 40%, Bo 30%, Cy 20% and Di 10%.
pub fn with_full_names(
  plan: Plan = plan_of(["Everything"]),
  mailboxes: [Str] = usual_mailboxes,
) -> Group {
  group = gathered(plan: plan, mailboxes: mailboxes)
  for seat, name in full_names { rename(group.in_seat(seat), name) }
  rows: List<List<Points>> = [[0, 50, 30, 20], [60, 0, 30, 10], [50, 40, 0, 10], [50, 30, 20, 0]]
  Group { ..group, sheets: rows.map(row => Sheet { points: List.filled(plan.parts.size, row) }) }
}

// For when their names will seat them in another order, in which 0 is Ann and 3 is Di.
pub fn Group.seated_as(self, order: [Int]) -> Group {
  sheets = @sheets.map(it => Sheet { points: it.points.map(row => order.map(at => row[at])) })
  Group { ..self, sheets }
}

pub fn Group.paper(self) -> ShownPaper { @ann.send(Server.papers.get(@id)) }

pub fn Group.address(self) -> Text { "/papers/{@id}" }

pub fn Group.id_of(self, name: Str) -> Text {
  copy (@paper().authors.first_where(author => author.name == name) else panic("not an author")).id
}

pub fn Group.open_round(self) { @ann.send(opening_round(@ann, @id)) }

pub fn Group.in_seat(self, seat: Int) -> TestClient {
  copy [copy @ann, copy @bo, copy @cy, copy @di][seat]
}

// The author in this seat hands in their usual sheet for the latest round.
pub fn Group.hand_in(self, seat: Int) { @hand_in_sheet(seat, @sheets[seat]) }

pub fn Group.hand_in_each(self, seats: [Int]) {
  for seat in seats { @hand_in(seat) }
}

pub fn Group.hand_in_all(self) { @hand_in_each([0, 1, 2, 3]) }

pub fn Group.hand_in_sheet(self, seat: Int, sheet: Sheet) {
  send_sheet(@in_seat(seat), @id, @paper().lineup.rounds_opened, sheet)
}

pub fn Group.play_round(self) {
  @open_round()
  @hand_in_all()
}

// Round 1 has proposed Bo, Ann, Cy and Di, with a near tie between Ann and Cy.
pub fn in_review() -> Group {
  group = gathered()
  group.play_round()
  group
}

// Round 1 has proposed Ann, Bo, Cy and Di, with no near tie.
pub fn with_totals() -> Group {
  group = with_full_names()
  group.play_round()
  group
}

// The same order, but Bo has 25.5% and Cy has 24.5%, which is a near tie.
pub fn with_near_tie() -> Group {
  var group = with_full_names()
  group.sheets[0] = Sheet { points: [[0, 32, 48, 20]] }
  group.play_round()
  group
}
