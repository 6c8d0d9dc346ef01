// What the server saves, and the rules that it follows. Rows are held in memory, and each change is
// synced to a log on disk before the reply is sent.
import time
import unicode
import server/members
import server/private_rows { Private }
import server/saved_state
import server/store
import ../share/sheet { Sheet }
import ./paper { Paper }
import ./roles { Role }
import ./round { PastRound }
import ./rules

// A form shows the message that follows each `where`.
pub type UserName = Text
  where not it.is_blank() and it.char_count() <= 100, "Enter a name of up to 100 characters."

// Coauthors see each other's profiles. `email` is the account's address, as `email_key` gives it.
pub data Profile { name: UserName, email: Text }

// Addresses that differ only in case belong to the same account.
pub fn email_key(address: Str) -> Text { unicode.fold_simple(address) }

// The page's type is kept apart from the row, so that a field added here isn't sent to anyone.
pub data SavedSheet { sheet: Sheet }

pub data DailyCount { day: time.Date, count: Int }

pub data PaperIndexes { author: store.Index<Text>, invited: store.Index<Text> }

pub PaperIndexes is store.Indexes<Text, Paper> {
  fn add_keys(edit self, _id: Text, paper: Paper) {
    for author in paper.authors { @author.add(author) }
    for address in paper.invited { @invited.add(address) }
  }
}

// Exports get their rows from access.stet.
pub type State {
  pub profiles: store.Table<Text, Profile> = store.Table(),  // by user id
  pub invitations_sent: store.Table<Text, DailyCount> = store.Table(),  // by user id
  pub papers: store.Table<Text, Paper, store.InMemory, PaperIndexes> = store.Table(),  // by id
  pub past_rounds: store.Table<(Text, Int), PastRound> = store.Table(),  // by paper and number

  // By paper, round number and author.
  pub sheets: store.Table<(Text, Int, Text), Private<SavedSheet>> = store.Table(),
}

pub State is store.Tables

pub fn State.email_of(self, user_id: Str) -> Text { @profiles.get(user_id)?.email else "" }

pub const database = saved_state.Database<State>.new()

// Users sign in with an email address that they've shown is theirs. Their session is in a cookie.
pub const store_options: saved_state.Options = saved_state.Options {
  members: members.Options {
    token_transport: :cookie,
    names: :confirmed_emails,
    // So that an admin who leaves can be removed by another.
    top_role: Role.admin.rank(),
  },
}

pub State is saved_state.Stored {
  keeps_members = true
  keeps_jobs = true
  staff_role = Role.staff.rank()  // The lowest rank for an export that takes `Staff`.

  // This runs after every change, whichever mutation, job or sign-up made it. If a rule is broken,
  // nothing is saved.
  fn rules(before: State, after: State, edit tx: saved_state.Tx) {
    State { profiles, invitations_sent: _, papers, past_rounds, sheets } = after

    only_own_profile =
      profiles.all_changes(before.profiles, (member_id, _, _) => member_id == tx.user_id)
    tx.guard_rule(
      "only staff can set someone else's profile",
      only_own_profile or tx.role >= Role.staff.rank(),
    )

    same_email = profiles.all_changes(before.profiles, (_, was, now) => {
      was is none or now is none or now?.email == was?.email
    })

    tx.guard_rule("a profile's address never changes", same_email)

    user = copy tx.user_id
    starts_alone =
      papers.all_changes(before.papers, (_, was, now) => rules.starts_alone(user, was, now))
    tx.guard_rule("whoever starts a paper is its only author", starts_alone)

    address = before.email_of(user)
    joins_freely = papers.all_changes(
      before.papers,
      (_, was, now) => rules.joins_by_invitation(user, address, was, now),
    )
    tx.guard_rule(
      "nobody becomes an author without being invited and choosing to join",
      joins_freely,
    )

    stay =
      papers.all_changes(before.papers, (_, was, now) => rules.nobody_is_pushed_out(user, was, now))
    tx.guard_rule("after the first round has opened, nobody is taken off a paper", stay)

    by_lead =
      papers.all_changes(before.papers, (_, was, now) => rules.only_lead_decides(user, was, now))
    tx.guard_rule("only the lead changes the plan, invites people or opens a round", by_lead)

    is_fixed = papers.all_changes(before.papers, (_, was, now) => rules.round_is_fixed(was, now))
    tx.guard_rule("a round's parts, weights and authors don't change", is_fixed)

    on_record = past_rounds.all_changes(before.past_rounds, ((id, _), was, now) => {
      if was is not none {
        now is none and not papers.has(id)
      } else {
        now?.round == before.papers.get(id)?.round
      }
    })

    tx.guard_rule("an earlier round stays on record as it ended", on_record)

    own_sheets = sheets.all_changes(before.sheets, ((id, number, author), _, now) => {
      stored = now else return not papers.has(id)
      author == user and stored.owner == user and rules.is_collecting(before.papers.get(id), number)
    })

    tx.guard_rule("only its author changes a sheet, and only until the totals are out", own_sheets)

    are_valid = sheets.all_changes(before.sheets, ((id, _, author), _, now) => {
      stored = now else return true
      stored.read(private_rows.read_as(stored.owner)) is some(saved)
        and rules.gives_all_to_others(saved.sheet, author, before.papers.get(id))
    })

    tx.guard_rule("a sheet gives 100 points for each part, and none to its author", are_valid)

    wait_for_all = papers.all_changes(before.papers, (id, was, now) => {
      round = now?.round else return true
      if was?.round?.proposal is some(earlier) { return round.proposal?.ranking == earlier.ranking }
      round.proposal is none or round.authors.all(author => sheets.has((id, round.number, author)))
    })

    tx.guard_rule("totals appear only when every sheet is in, and then never change", wait_for_all)

    own_acceptance =
      papers.all_changes(before.papers, (_, was, now) => rules.accepts_for_self(user, was, now))
    tx.guard_rule(
      "nobody accepts for someone else, or is held to a billing that they didn't accept",
      own_acceptance,
    )

    stays_final = papers.all_changes(before.papers, (_, was, now) => rules.final_stays(was, now))
    tx.guard_rule("a final order never changes", stays_final)
  }
}
