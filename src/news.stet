// Mails people when a paper needs them. Each mail is queued in the change that causes it, and none
// has any points, totals or order in it.
import error
import json { Json }
import logging
import smtp
import server/backend { Tx }
import server/jobs
import server/mail
import server/store
import ../share/spacing { collapsed }
import ./account
import ./mail_settings { Mailer }
import ./state { database, State }

pub table Event | subject: Str                         | text: Str {
  invited       | "You're invited as an author"        | "The paper's lead has invited you to help settle its author order. Sign in, or create an account with this address, to join or decline."
  all_answered  | "Every invitation has been answered" | "See who has joined, and open the round when you're ready."
  opened        | "A round needs your sheet"           | "Divide 100 points for each part of the work among your coauthors."
  proposed      | "An author order has been proposed"  | "Every sheet is in. Accept the order, or ask for another round."
  rebilled      | "The equal billing has changed"      | "Everyone has to accept the proposed order again."
  suggested     | "Another order has been suggested"   | "An author has suggested it beside the proposed one. You can read why, and accept any of the orders on offer."
  withdrawn     | "A suggestion has been withdrawn"    | "You had accepted it, but it's no longer on offer. Any other acceptance of yours still stands."
  ended         | "The round has ended"                | "It didn't settle the order. You can read why, and the lead can open another."
  settled       | "The author order is final"          | "Every author has accepted it."
}

Event is Json { is_saved = true }

// `times_enabled` is its address's count when it was queued.
data Notice { paper: Text, address: Text, event: Event, times_enabled: Int = 0 }

Notice is Json { is_saved = true }

data Notices {}

Notices is jobs.Queue {
  name = "news"
  Value = Notice
}

// This is the same for a disabled account, so that whoever causes the mail can't tell.
pub fn tell(db: State, edit tx: Tx, id: Str, address: Str, event: Event) {
  times_enabled = db.times_enabled.get(address) else 0
  Notices {}.add(edit tx, id, Notice { paper: id, address, event, times_enabled })
}

// Tells each of these authors, apart from the one who caused it.
pub fn tell_others(db: State, edit tx: Tx, id: Str, authors: [Text], event: Event) {
  others = authors.filter(author => author != tx.user_id)
  tell_each(db, edit tx, id, others.map(author => db.email_of(author)), event)
}

pub fn tell_each(db: State, edit tx: Tx, id: Str, addresses: [Text], event: Event) {
  for address in addresses { tell(db, edit tx, id, address, event) }
}

// Call this as an account is enabled. Any mail that's still waiting for it is then never sent.
pub fn drop_waiting(edit db: State, address: Str) {
  db.times_enabled.put(address, (db.times_enabled.get(address) else 0) + 1)
}

// Sends the queued mail until the server stops.
pub fn send_queued() {
  (mailer, site_url) = (mail_settings.mailer(), mail_settings.site_url()) catch e {
    logging.warn("authors won't be told about their papers, since mail can't be sent: {e}")
    return
  }

  Notices {}.run_calls(database, :one_peer, job => send(mailer, site_url, job.value))
}

fn send(mailer: Mailer, site_url: Href, notice: Notice) {
  // The account is read first, so that the count shows if it has only just been enabled.
  if database.members().by_name(notice.address)?.disabled == true { return }
  text = text_of(database.state(), site_url, notice) else return
  address = smtp.Address.parse_international(notice.address)
    else fail jobs.give_up(error.other("mail can't be sent to that address"))

  message = smtp.Mail {
    sender: smtp.Mailbox { name: "Byline", address: mailer.sender },
    to: [smtp.Mailbox { name: "", address }],
    subject: notice.event.subject,
    text,
  }

  jobs.require_sent(mail.try_send_smtp(mailer.relay, "", message))
}

// Returns none if its reader has lost their place on the paper while the mail was waiting, or if
// their account has been enabled since, and so was disabled in that time.
fn text_of(db: State, site_url: Href, notice: Notice) -> Text? {
  if notice.times_enabled != (db.times_enabled.get(notice.address) else 0) { return none }
  paper = try db.papers.get(notice.paper)
  is_author = paper.authors.any(author => db.email_of(author) == notice.address)
  if not is_author and not paper.invited.has(notice.address) { return none }

  link: Href = if is_author { "{site_url}/papers/{notice.paper}" } else { "{site_url}/" }
  heading: Text =
    "“{collapsed(paper.plan.title)}”, led by {collapsed(account.name_of(db, paper.lead))}"
  "{heading}\n\n{notice.event.text}\n\n{link}\n"
}

// A mail would say the same with no sheets and no rounds, so it has no points, totals or order.
// This is only a proof, and nothing calls it.
pub fn mail_tells_no_results(
  edit db: State,
  site_url: Href,
  id: Text,
  address: Text,
  event: Event,
  times_enabled: Int,
) -> Bool {
  claim result

  notice = Notice { paper: id, address, event, times_enabled }
  before = text_of(db, site_url, notice)
  (db.sheets, db.past_rounds) = (store.Table(), store.Table())
  _ = db.papers.update(id, paper => { paper.round = none })
  before == text_of(db, site_url, notice)
}
