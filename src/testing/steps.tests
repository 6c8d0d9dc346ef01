// What one author does, on any paper. group.tests has shorter ways for its group of four.
import calls { Edit, ExportCall, Seen }
import server/scenarios { TestClient }
import ../../share/sheet { Sheet }
import ../account
import ../invitations
import ../papers
import ../rounds
import ../sheets

pub fn rename(author: TestClient, name: Str) {
  _ = author.send(Server.account.rename(Edit.of(author.send(Server.account.my_name()), name)))
}

// Has the lead invite someone who has an account, and has them join the paper.
pub fn bring_in(lead: TestClient, id: Str, name: Str, coauthor: TestClient) {
  lead.send(Server.invitations.invite(id, ["{name}@example.com"]))
  coauthor.send(Server.invitations.answer(id, true))
}

// The call that opens a round, with the plan and authors that are on the lead's screen now.
pub fn opening_round(lead: TestClient, id: Str) -> ExportCall<()> {
  Server.rounds.open(Seen.of(lead.send(Server.papers.get(id)).lineup))
}

// The call that replaces the sheet that's on the author's screen now.
pub fn hand_in_call(author: TestClient, id: Str, number: Int, sheet: Sheet) -> ExportCall<Sheet> {
  shown = author.send(Server.sheets.mine(id, number)).sheet
  Server.sheets.hand_in(id, number, Edit.of(shown, sheet))
}

pub fn send_sheet(author: TestClient, id: Str, number: Int, sheet: Sheet) {
  _ = author.send(hand_in_call(author, id, number, sheet))
}
