// Proves that no query or mutation gives away what's on a sheet. Each public function makes one
// call in two worlds that differ only in the secret, and compares what happens. Nothing calls them,
// and routes.tests fails if an export has none.
import calls { Edit, Seen }
import server/backend { Tx, User }
import server/private_rows { Private }
import server/store
import ../share/plan { Plan }
import ../share/sheet { Sheet }
import ./account { UserName }
import ./authors
import ./history
import ./invitations
import ./overview
import ./papers
import ./review { Terms }
import ./round { Order, Reason }
import ./rounds { Lineup }
import ./sheets
import ./state { SavedSheet, State }
import ./suggestions { SuggestionKey }

type SheetTable = store.Table<(Text, Int, Text), Private<SavedSheet>>

// `user` makes the call. The first world is `db`, and the second has `other_sheets` in place of its
// sheets. The secret is what's on those of `author`.
pub data Worlds { db: State, other_sheets: SheetTable, author: Text, user: User, tx: Tx }

pub type Outcome<T, E> = replied(T) | refused(E)

fn outcome<T, E>(call: fn() -> T fails E) -> Outcome<T, E> {
  :replied(call() catch refusal { return :refused(refusal) })
}

// The same sheets are in, and only those of `author` may have other points on them.
spec fn sheets_agree(first: SheetTable, second: SheetTable, author: Str) -> Bool {
  every id: Text, number: Int, writer: Text {
    key = (id, number, writer)
    first.row(key)?.owner == second.row(key)?.owner
      and (writer == author or identical(first.row(key), second.row(key)))
  }
}

// The secret hasn't been copied to any other row, so it's still all that the worlds differ in.
spec fn rows_agree(first: State, second: State, author: Str) -> Bool {
  // A new table won't compile until it's listed here.
  State { profiles, usage, papers: paper_rows, past_rounds, times_enabled, sheets: sheet_rows } =
    first
  sheets_agree(sheet_rows, second.sheets, author) and every id: Text {
    identical(profiles.row(id), second.profiles.row(id))
      and identical(usage.row(id), second.usage.row(id))
      and identical(times_enabled.row(id), second.times_enabled.row(id))
      and identical(paper_rows.row(id), second.papers.row(id))
      and every number: Int {
        identical(past_rounds.row((id, number)), second.past_rounds.row((id, number)))
      }
  }
}

spec fn Worlds.differ_only_in_secret(self) -> Bool {
  sheets_agree(@db.sheets, @other_sheets, @author)
}

fn Worlds.second(self) -> State {
  var db = copy @db
  db.sheets = copy @other_sheets
  db
}

// Anyone but the author gets the same reply, or the same refusal, in both worlds.
fn Worlds.query_hides_sheets<T: Owned, E>(self, query: fn(State) -> T fails E) -> ProofOnly<Bool> {
  other = @second()
  (first, second) = (outcome(() => query(@db)), outcome(() => query(other)))
  proof_only(if @differ_only_in_secret() and @user.id != @author { identical(first, second) })
}

// The reply is the same in both worlds, and so is what's saved, even if the author makes the call.
fn Worlds.mutation_hides_sheets<T: Owned, E>(
  self,
  mutation: fn(edit State, edit Tx) -> T fails E,
) -> ProofOnly<Bool> {
  (first, first_db) = tried(copy @db, copy @tx, mutation)
  (second, second_db) = tried(@second(), copy @tx, mutation)
  proof_only(
    if @differ_only_in_secret() {
      identical(first, second) and rows_agree(first_db, second_db, @author)
    }
  )
}

// Makes the call on a copy of the data, and returns how it ended and what it left.
pub fn tried<T: Owned, E>(
  take db: State,
  take tx: Tx,
  mutation: fn(edit State, edit Tx) -> T fails E,
) -> (Outcome<T, E>, State) {
  // allow(lost-edit): the mail that a call queues in `tx` isn't compared.
  reply = outcome(() => mutation(edit db, edit tx))
  (reply, db)
}

// ## Queries

pub fn get_paper(worlds: Worlds, id: Text) -> ProofOnly<Bool> fails nothing {
  claim result

  worlds.query_hides_sheets(db => papers.get(worlds.user, db, id))
}

pub fn plan_to_edit(worlds: Worlds, id: Text) -> ProofOnly<Bool> fails nothing {
  claim result

  worlds.query_hides_sheets(db => papers.plan_to_edit(worlds.user, db, id))
}

pub fn own_sheet(worlds: Worlds, id: Text, number: Int) -> ProofOnly<Bool> fails nothing {
  claim result

  worlds.query_hides_sheets(db => sheets.mine(worlds.user, db, id, number))
}

pub fn past_round(worlds: Worlds, id: Text, number: Int) -> ProofOnly<Bool> fails nothing {
  claim result

  worlds.query_hides_sheets(db => history.get(worlds.user, db, id, number))
}

pub fn own_papers(worlds: Worlds) -> ProofOnly<Bool> fails nothing {
  claim result

  worlds.query_hides_sheets(db => overview.papers(worlds.user, db))
}

pub fn own_invitations(worlds: Worlds) -> ProofOnly<Bool> fails nothing {
  claim result

  worlds.query_hides_sheets(db => invitations.mine(worlds.user, db))
}

pub fn coauthors(worlds: Worlds) -> ProofOnly<Bool> fails nothing {
  claim result

  worlds.query_hides_sheets(db => authors.known(worlds.user, db))
}

pub fn my_name(worlds: Worlds) -> ProofOnly<Bool> fails nothing {
  claim result

  worlds.query_hides_sheets(db => account.my_name(worlds.user, db))
}

// ## Mutations

pub fn rename(worlds: Worlds, name: Edit<UserName>) -> ProofOnly<Bool> fails nothing {
  claim result

  worlds.mutation_hides_sheets((db, _) => account.rename(worlds.user, edit db, name))
}

pub fn start(worlds: Worlds, plan: Plan) -> ProofOnly<Bool> fails nothing {
  claim result

  worlds.mutation_hides_sheets((db, tx) => papers.start(worlds.user, edit db, edit tx, plan))
}

pub fn change_plan(worlds: Worlds, id: Text, change: Edit<Plan>) -> ProofOnly<Bool> fails nothing {
  claim result

  worlds.mutation_hides_sheets((db, _) => papers.change_plan(worlds.user, edit db, id, change))
}

pub fn delete(worlds: Worlds, seen: Seen<Lineup>) -> ProofOnly<Bool> fails nothing {
  claim result

  worlds.mutation_hides_sheets((db, _) => papers.delete(worlds.user, edit db, seen))
}

pub fn invite(worlds: Worlds, id: Text, addresses: List<Text>) -> ProofOnly<Bool> fails nothing {
  claim result

  worlds.mutation_hides_sheets(
    (db, tx) => invitations.invite(worlds.user, edit db, edit tx, id, addresses)
  )
}

pub fn withdraw(worlds: Worlds, id: Text, address: Text) -> ProofOnly<Bool> fails nothing {
  claim result

  worlds.mutation_hides_sheets((db, _) => invitations.withdraw(worlds.user, edit db, id, address))
}

pub fn answer(worlds: Worlds, id: Text, is_joining: Bool) -> ProofOnly<Bool> fails nothing {
  claim result

  worlds.mutation_hides_sheets(
    (db, tx) => invitations.answer(worlds.user, edit db, edit tx, id, is_joining)
  )
}

pub fn remove(worlds: Worlds, id: Text, author: Text) -> ProofOnly<Bool> fails nothing {
  claim result

  worlds.mutation_hides_sheets((db, _) => authors.remove(worlds.user, edit db, id, author))
}

pub fn leave(worlds: Worlds, id: Text) -> ProofOnly<Bool> fails nothing {
  claim result

  worlds.mutation_hides_sheets((db, tx) => authors.leave(worlds.user, edit db, edit tx, id))
}

pub fn hand_over(worlds: Worlds, id: Text, author: Text) -> ProofOnly<Bool> fails nothing {
  claim result

  worlds.mutation_hides_sheets((db, _) => authors.hand_over(worlds.user, edit db, id, author))
}

pub fn set_senior(worlds: Worlds, id: Text, author: Text?) -> ProofOnly<Bool> fails nothing {
  claim result

  worlds.mutation_hides_sheets((db, _) => authors.set_senior(worlds.user, edit db, id, author))
}

pub fn open(worlds: Worlds, seen: Seen<Lineup>) -> ProofOnly<Bool> fails nothing {
  claim result

  worlds.mutation_hides_sheets((db, tx) => rounds.open(worlds.user, edit db, edit tx, seen))
}

pub fn call_off(worlds: Worlds, id: Text, number: Int, reason: Reason) -> ProofOnly<Bool>
    fails nothing {
  claim result

  worlds.mutation_hides_sheets(
    (db, tx) => rounds.call_off(worlds.user, edit db, edit tx, id, number, reason)
  )
}

pub fn accept(worlds: Worlds, seen: Seen<Terms>) -> ProofOnly<Bool> fails nothing {
  claim result

  worlds.mutation_hides_sheets((db, tx) => review.accept(worlds.user, edit db, edit tx, seen))
}

pub fn set_billing(worlds: Worlds, seen: Seen<Terms>, place: Int, is_equal: Bool) -> ProofOnly<Bool>
    fails nothing {
  claim result

  worlds.mutation_hides_sheets(
    (db, tx) => review.set_billing(worlds.user, edit db, edit tx, seen, place, is_equal)
  )
}

pub fn ask_for_another(worlds: Worlds, id: Text, number: Int, reason: Reason) -> ProofOnly<Bool>
    fails nothing {
  claim result

  worlds.mutation_hides_sheets(
    (db, tx) => review.ask_for_another(worlds.user, edit db, edit tx, id, number, reason)
  )
}

pub fn suggest(
  worlds: Worlds,
  id: Text,
  number: Int,
  order: Order,
  reason: Reason,
) -> ProofOnly<Bool> fails nothing {
  claim result

  worlds.mutation_hides_sheets(
    (db, tx) => suggestions.suggest(worlds.user, edit db, edit tx, id, number, order, reason)
  )
}

pub fn accept_suggestion(worlds: Worlds, key: SuggestionKey) -> ProofOnly<Bool> fails nothing {
  claim result

  worlds.mutation_hides_sheets((db, tx) => suggestions.accept(worlds.user, edit db, edit tx, key))
}

pub fn withdraw_suggestion(worlds: Worlds, key: SuggestionKey) -> ProofOnly<Bool> fails nothing {
  claim result

  worlds.mutation_hides_sheets((db, tx) => suggestions.withdraw(worlds.user, edit db, edit tx, key))
}

// ## Handing in a sheet
// This is too much for one proof, so it takes two.

// `sheets.hand_in` claims to reply or refuse just as this check does.
pub fn hand_in_reply(worlds: Worlds, id: Text, number: Int, change: Edit<Sheet>) -> ProofOnly<Bool>
    fails nothing {
  claim result

  worlds.query_hides_sheets(db => sheets.checked(db, worlds.user, id, number, change))
}

// The last sheet brings the totals, which do depend on the secret. Until then, no other row does,
// even if it's the author who hands in one sheet in the first world and another in the second.
// `sheets.hand_in` has a claim about all that the last one changes.
pub fn hand_in_rows(
  worlds: Worlds,
  id: Text,
  number: Int,
  change: Edit<Sheet>,
  other_change: Edit<Sheet>,
) -> ProofOnly<Bool> fails nothing {
  claim result

  user = worlds.user
  (first, first_db) = tried(
    copy worlds.db,
    copy worlds.tx,
    (db, tx) => sheets.hand_in(user, edit db, edit tx, id, number, change),
  )
  (second, second_db) = tried(
    worlds.second(),
    copy worlds.tx,
    (db, tx) => sheets.hand_in(user, edit db, edit tx, id, number, other_change),
  )
  proof_only(
    if worlds.differ_only_in_secret()
        and first is :replied(one)
        and second is :replied(other)
        and (one == other or user.id == worlds.author) {
      first_db.papers.row(id)?.round?.proposal is not none
        or rows_agree(first_db, second_db, worlds.author)
    }
  )
}
