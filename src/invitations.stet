// The lead invites coauthors by email address. An invitation waits for whoever has an account with
// that address, or joins with it later, so inviting someone doesn't reveal whether they have one.
import calls
import email { Email }
import server/backend { User }
import ./access
import ./account
import ./paper { max_authors }
import ./state { email_key, State }

pub data Invitation { key id: Text, title: Text, lead: Text }

export query mine(user: User, db: State) -> List<Invitation> {
  access.invitations(db, user).map(((id, paper)) => Invitation {
    id,
    title: paper.plan.title,
    lead: account.name_of(db, paper.lead),
  })
}

// An address that's already on the paper is skipped, so a whole group's list can be pasted.
export mutation invite(user: User, edit db: State, id: Text, addresses: List<Text>) {
  var paper = access.paper(db, user, id, :prepare)
  if addresses.is_empty() { fail calls.invalid("Enter a coauthor's email address.") }
  taken = paper.authors.map(author => db.email_of(author))
  for typed in addresses {
    address = read_address(typed)
    if taken.has(address) or paper.invited.has(address) { continue }
    if paper.authors.size + paper.invited.size >= max_authors {
      fail calls.invalid("A paper can have up to {max_authors} authors.")
    }

    paper.invited.push(address)
  }

  db.papers.put(id, paper)
}

// Reads a bare address, or one that a mail program wrote as "Ann Lee <ann@example.com>".
fn read_address(typed: Str) -> Text {
  bare = typed.cut_last('<').1?.trim().strip_suffix(">") else typed
  address = Email.read(bare.trim())
    else fail calls.invalid("“{typed.first_bytes(100)}” isn't an email address.")
  email_key("{address}")
}

export mutation withdraw(user: User, edit db: State, id: Text, address: Text) {
  var paper = access.paper(db, user, id, :prepare)
  if not paper.invited.has(address) {
    fail calls.invalid("That invitation has already been answered or withdrawn.")
  }

  paper.invited.retain(other => other != address)
  db.papers.put(id, paper)
}

export mutation answer(user: User, edit db: State, id: Text, is_joining: Bool) {
  var paper = access.inviting_paper(db, user, id)
  address = db.email_of(user.id)
  paper.invited.retain(other => other != address)
  if is_joining { paper.authors.push(user.id) }
  db.papers.put(id, paper)
}
