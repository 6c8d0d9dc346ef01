// Papers with as many authors as are allowed.
import calls { Seen }
import server/scenarios { TestClient }
import ../../share/plan { Part, Plan }
import ../../share/sheet { Points, Sheet }
import ../account { joined }
import ../papers
import ../rounds
import ./steps { bring_in, hand_in_call }

// Returns the paper's id and its authors, who are named from author00 to author29. Its totals are
// out.
pub fn largest_paper() -> (Text, List<TestClient>) {
  names = List.filled_by(30, seat => "author{seat.zero_pad(2)}")
  everyone = names.map(name => joined(name))
  lead = everyone[0]
  parts = List.filled_by(12, at => Part { id: at, name: "Part {at}", weight: 100 })
  id = lead.send(Server.papers.start(Plan { title: "Big science", parts, margin: 0 }))
  for seat in 1..30 { bring_in(lead, id, names[seat], everyone[seat]) }
  lead.send(Server.rounds.open(Seen.of(lead.send(Server.papers.get(id)).lineup)))

  // Everyone gives all their points to the last author, who gives theirs to the one before.
  for seat, author in everyone {
    favorite = if seat == 29 { 28 } else { 29 }
    row = List.filled_by(30, other => Points(if other == favorite { 100 } else { 0 }))
    _ = author.send(hand_in_call(author, id, 1, Sheet { points: List.filled(12, row) }))
  }

  (id, everyone)
}
