// A research group for the scenes to share.
import calls { Seen }
import server/scenarios { TestClient }
import ./account { joined }
import ./invitations { bring_in }
import ./papers { ShownPaper, sample_plan }
import ./rounds

// The paper `id` has the sample plan. Ann leads it, and Bo, Cy and Di are its other authors.
pub data Group { id: Text, ann: TestClient, bo: TestClient, cy: TestClient, di: TestClient }

pub fn gathered() -> Group {
  (ann, bo, cy, di) = (joined("ann"), joined("bo"), joined("cy"), joined("di"))
  id = ann.send(Server.papers.start(sample_plan()))

  // They join out of order, which must make no difference to their seats.
  bring_in(ann, id, "di", di)
  bring_in(ann, id, "bo", bo)
  bring_in(ann, id, "cy", cy)
  Group { id, ann, bo, cy, di }
}

pub fn Group.paper(self) -> ShownPaper { @ann.send(Server.papers.get(@id)) }

pub fn Group.address(self) -> Text { "/papers/{@id}" }

pub fn Group.id_of(self, name: Str) -> Text {
  copy (@paper().authors.first_where(author => author.name == name) else panic("not an author")).id
}

pub fn Group.open_round(self) { @ann.send(Server.rounds.open(Seen.of(@paper().lineup))) }
