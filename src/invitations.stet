// The lead invites coauthors by email address. An invitation waits for whoever has an account with
// that address, or joins with it later, so inviting someone doesn't reveal whether they have one.
import calls
import email { Email }
import time
import server/backend { Tx, User }
import ./access
import ./account
import ./news
import ./paper { max_authors }
import ./state { DailyCount, email_key, State }

const max_daily_invitations = 100

pub data Invitation { key id: Text, title: Text, lead: Text }

export query mine(user: User, db: State) -> List<Invitation> {
  access.invitations(db, user).map(((id, paper)) => Invitation {
    id,
    title: paper.plan.title,
    lead: account.name_of(db, paper.lead),
  })
}

// An address that's already on the paper is skipped, so a whole group's list can be pasted.
export mutation invite(user: User, edit db: State, edit tx: Tx, id: Text, addresses: List<Text>) {
  var paper = access.paper(db, user, id, :prepare)
  if addresses.is_empty() { fail calls.invalid("Enter a coauthor's email address.") }
  taken = paper.authors.map(author => db.email_of(author))
  for typed in addresses {
    address = read_address(typed)
    if taken.has(address) or paper.invited.has(address) { continue }
    if paper.authors.size + paper.invited.size >= max_authors {
      fail calls.invalid("A paper can have up to {max_authors} authors.")
    }

    count_invitation(edit db, user, time.date(tx.now))
    paper.invited.push(address)
    news.tell(edit tx, id, address, :invited)
  }

  db.papers.put(id, paper)
}

// Anyone can join, so without a limit they could use invitations to send junk mail.
fn count_invitation(edit db: State, user: User, today: time.Date) {
  sent = if db.invitations_sent.get(user.id) is some(last) and last.day == today {
    last.count
  } else {
    0
  }

  if sent >= max_daily_invitations {
    fail calls.invalid(
      "You can send up to {max_daily_invitations} invitations a day. Try again tomorrow."
    )
  }

  db.invitations_sent.put(user.id, DailyCount { day: today, count: sent + 1 })
}

// Reads a bare address, or one that a mail program wrote as "Ann Lee <ann@example.com>".
fn read_address(typed: Str) -> Text {
  bare = typed.cut_last('<').1?.trim().strip_suffix(">") else typed
  address = Email.read(bare.trim())
    else fail calls.invalid("“{typed.first_bytes(100)}” isn't an email address.")
  email_key("{address}")
}

export mutation withdraw(user: User, edit db: State, id: Text, address: Text) {
  var paper = access.paper(db, user, id, :prepare)
  if not paper.invited.has(address) {
    fail calls.invalid("That invitation has already been answered or withdrawn.")
  }

  paper.invited.retain(other => other != address)
  db.papers.put(id, paper)
}

export mutation answer(user: User, edit db: State, edit tx: Tx, id: Text, is_joining: Bool) {
  var paper = access.inviting_paper(db, user, id)
  address = db.email_of(user.id)
  paper.invited.retain(other => other != address)
  if is_joining and not paper.authors.has(user.id) { paper.authors.push(user.id) }
  if paper.invited.is_empty() {
    news.tell(edit tx, id, db.email_of(paper.lead), :all_answered)
  }

  db.papers.put(id, paper)
}
