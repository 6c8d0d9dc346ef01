// The lead invites coauthors by email address. An invitation waits for whoever has an account with
// that address, or joins with it later, so inviting someone doesn't reveal whether they have one.
import calls
import server/backend { Tx, User }
import ./access
import ./account
import ./addresses { read_address }
import ./news
import ./paper { max_authors, Paper }
import ./shown_round
import ./state { email_key, State }

pub data Invitation { key id: Text, title: Text, lead: Text }

export query mine(user: User, db: State) -> List<Invitation> {
  claim if succeeds {
    every invitation in result {
      db.papers.row(invitation.id) is some(saved)
        and saved.invited.has(db.email_of(user.id))
        and invitation.title == saved.plan.title
        and invitation.lead == shown_round.saved_name(db, saved.lead)
    }
  }

  access.invitations(db, user).map(((id, paper)) => Invitation {
    id,
    title: paper.plan.title,
    lead: account.name_of(db, paper.lead),
  })
}

// An address that's already on the paper is skipped, so a whole group's list can be pasted.
export mutation invite(user: User, edit db: State, edit tx: Tx, id: Text, addresses: List<Text>) {
  paper = access.paper(db, user, id, :prepare)
  if addresses.is_empty() { fail calls.invalid("Enter a coauthor's email address.") }
  taken = paper.authors.map(author => db.email_of(author)) + paper.invited
  added = new_addresses(addresses, taken)
  if added.is_empty() { return }
  db.spend(user.id, tx.now, :invitations, count: added.size)
  db.papers.put(id, Paper { ..paper, invited: paper.invited + added })
  news.tell_each(db, edit tx, id, added, :invited)
}

// `taken` has the address of everyone who is on the paper or is invited to it.
fn new_addresses(addresses: [Text], taken: [Text]) -> List<Text> {
  claim if succeeds { result.is_empty() or taken.size + result.size <= 30 }

  var added = List<Text>()
  for typed in addresses {
    address = read_address(typed)
    if taken.has(address) or added.has(address) { continue }
    if taken.size + added.size >= max_authors {
      fail calls.invalid("A paper can have up to {max_authors} authors.")
    }

    added.push(address)
  }

  added
}

export mutation withdraw(user: User, edit db: State, id: Text, address: Text) {
  var paper = access.paper(db, user, id, :prepare)
  if not paper.invited.has(address) {
    fail calls.invalid("That invitation has already been answered or withdrawn.")
  }

  paper.invited.retain(other => other != address)
  db.papers.put(id, paper)
}

export mutation answer(user: User, edit db: State, edit tx: Tx, id: Text, is_joining: Bool) {
  var paper = access.inviting_paper(db, user, id)
  address = db.email_of(user.id)
  paper.invited.retain(other => other != address)
  if is_joining and not paper.authors.has(user.id) { paper.authors.push(user.id) }
  if paper.invited.is_empty() {
    news.tell(db, edit tx, id, db.email_of(paper.lead), :all_answered)
  }

  db.papers.put(id, paper)
}
