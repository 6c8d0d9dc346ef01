// Papers with as many authors as are allowed.
import calls { Seen }
import server/scenarios { TestClient }
import ../../share/plan { Part, Plan }
import ../account { joined }
import ../papers
import ./samples { one_sided_sheet }
import ./steps { bring_in, opening_round, send_sheet }

// Returns the paper's id and its authors, of whom the first is its lead.
pub fn with_open_round(plan: Plan, names: [Text]) -> (Text, List<TestClient>) {
  everyone = names.map(name => joined(name))
  lead = everyone[0]
  id = lead.send(Server.papers.start(plan))
  for at in 1..names.size { bring_in(lead, id, names[at], everyone[at]) }
  lead.send(opening_round(lead, id))
  (id, everyone)
}

// The same, with twelve parts and the totals out. The authors are named from author00 to author29.
pub fn largest_paper() -> (Text, List<TestClient>) {
  names = List.filled_by(30, seat => "author{seat.zero_pad(2)}")
  parts = List.filled_by(12, at => Part { id: at, name: "Part {at}", weight: 100 })
  (id, everyone) = with_open_round(Plan { title: "Big science", parts, margin: 0 }, names)

  // Everyone gives all their points to the last author, who gives theirs to the one before.
  for seat, author in everyone {
    sheet = one_sided_sheet(if seat == 29 { 28 } else { 29 }, authors: 30, parts: 12)
    send_sheet(author, id, 1, sheet)
  }

  (id, everyone)
}
