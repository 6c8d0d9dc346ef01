// Proves that a call about a paper tells nothing to anyone who isn't one of its authors. They're
// refused just as they would be by a server with no data, and nothing changes. Nothing calls these
// functions, and routes.tests fails if an export that takes a paper's id has none.
import calls { Edit, Seen }
import server/backend { Tx, User }
import ../share/plan { Plan }
import ../share/sheet { Sheet }
import ./authors
import ./history
import ./invitations
import ./papers
import ./review { Terms }
import ./round { Order, Reason }
import ./rounds { Lineup }
import ./secrecy { tried }
import ./sheets
import ./state { State }
import ./suggestions { SuggestionKey }

pub data Caller { user: User, db: State, tx: Tx }

fn Caller.is_turned_away<T: Owned, E>(
  self,
  call: fn(edit State, edit Tx) -> T fails E,
) -> ProofOnly<Bool> {
  (reply, db) = tried(copy @db, copy @tx, call)
  (reply_with_no_data, _) = tried(State {}, copy @tx, call)
  proof_only(reply is :refused(_) and identical(reply, reply_with_no_data) and identical(db, @db))
}

// Being invited doesn't make someone an author.
fn Caller.needs_authorship<T: Owned, E>(
  self,
  id: Str,
  call: fn(edit State, edit Tx) -> T fails E,
) -> ProofOnly<Bool> {
  if @db.papers.get(id) is some(paper) and paper.authors.has(@user.id) { return proof_only(true) }
  @is_turned_away(call)
}

pub fn answer(caller: Caller, id: Text, is_joining: Bool) -> ProofOnly<Bool> fails nothing {
  claim result

  address = caller.db.email_of(caller.user.id)
  if caller.db.papers.get(id)?.invited.has(address) == true { return proof_only(true) }
  caller.is_turned_away(
    (db, tx) => invitations.answer(caller.user, edit db, edit tx, id, is_joining)
  )
}

pub fn get_paper(caller: Caller, id: Text) -> ProofOnly<Bool> fails nothing {
  claim result

  caller.needs_authorship(id, (db, _) => papers.get(caller.user, db, id))
}

pub fn plan_to_edit(caller: Caller, id: Text) -> ProofOnly<Bool> fails nothing {
  claim result

  caller.needs_authorship(id, (db, _) => papers.plan_to_edit(caller.user, db, id))
}

pub fn own_sheet(caller: Caller, id: Text, number: Int) -> ProofOnly<Bool> fails nothing {
  claim result

  caller.needs_authorship(id, (db, _) => sheets.mine(caller.user, db, id, number))
}

pub fn past_round(caller: Caller, id: Text, number: Int) -> ProofOnly<Bool> fails nothing {
  claim result

  caller.needs_authorship(id, (db, _) => history.get(caller.user, db, id, number))
}

pub fn change_plan(caller: Caller, id: Text, change: Edit<Plan>) -> ProofOnly<Bool> fails nothing {
  claim result

  caller.needs_authorship(id, (db, _) => papers.change_plan(caller.user, edit db, id, change))
}

pub fn delete(caller: Caller, seen: Seen<Lineup>) -> ProofOnly<Bool> fails nothing {
  claim result

  caller.needs_authorship(seen.value.id, (db, _) => papers.delete(caller.user, edit db, seen))
}

pub fn invite(caller: Caller, id: Text, addresses: List<Text>) -> ProofOnly<Bool> fails nothing {
  claim result

  caller.needs_authorship(
    id,
    (db, tx) => invitations.invite(caller.user, edit db, edit tx, id, addresses),
  )
}

pub fn withdraw(caller: Caller, id: Text, address: Text) -> ProofOnly<Bool> fails nothing {
  claim result

  caller.needs_authorship(id, (db, _) => invitations.withdraw(caller.user, edit db, id, address))
}

pub fn remove(caller: Caller, id: Text, author: Text) -> ProofOnly<Bool> fails nothing {
  claim result

  caller.needs_authorship(id, (db, _) => authors.remove(caller.user, edit db, id, author))
}

pub fn leave(caller: Caller, id: Text) -> ProofOnly<Bool> fails nothing {
  claim result

  caller.needs_authorship(id, (db, tx) => authors.leave(caller.user, edit db, edit tx, id))
}

pub fn hand_over(caller: Caller, id: Text, author: Text) -> ProofOnly<Bool> fails nothing {
  claim result

  caller.needs_authorship(id, (db, _) => authors.hand_over(caller.user, edit db, id, author))
}

pub fn set_senior(caller: Caller, id: Text, author: Text?) -> ProofOnly<Bool> fails nothing {
  claim result

  caller.needs_authorship(id, (db, _) => authors.set_senior(caller.user, edit db, id, author))
}

pub fn open(caller: Caller, seen: Seen<Lineup>) -> ProofOnly<Bool> fails nothing {
  claim result

  caller.needs_authorship(
    seen.value.id,
    (db, tx) => rounds.open(caller.user, edit db, edit tx, seen),
  )
}

pub fn call_off(caller: Caller, id: Text, number: Int, reason: Reason) -> ProofOnly<Bool>
    fails nothing {
  claim result

  caller.needs_authorship(
    id,
    (db, tx) => rounds.call_off(caller.user, edit db, edit tx, id, number, reason),
  )
}

pub fn hand_in(caller: Caller, id: Text, number: Int, change: Edit<Sheet>) -> ProofOnly<Bool>
    fails nothing {
  claim result

  caller.needs_authorship(
    id,
    (db, tx) => sheets.hand_in(caller.user, edit db, edit tx, id, number, change),
  )
}

pub fn accept(caller: Caller, seen: Seen<Terms>) -> ProofOnly<Bool> fails nothing {
  claim result

  caller.needs_authorship(
    seen.value.id,
    (db, tx) => review.accept(caller.user, edit db, edit tx, seen),
  )
}

pub fn set_billing(caller: Caller, seen: Seen<Terms>, place: Int, is_equal: Bool) -> ProofOnly<Bool>
    fails nothing {
  claim result

  caller.needs_authorship(
    seen.value.id,
    (db, tx) => review.set_billing(caller.user, edit db, edit tx, seen, place, is_equal),
  )
}

pub fn ask_for_another(caller: Caller, id: Text, number: Int, reason: Reason) -> ProofOnly<Bool>
    fails nothing {
  claim result

  caller.needs_authorship(
    id,
    (db, tx) => review.ask_for_another(caller.user, edit db, edit tx, id, number, reason),
  )
}

pub fn suggest(
  caller: Caller,
  id: Text,
  number: Int,
  order: Order,
  reason: Reason,
) -> ProofOnly<Bool> fails nothing {
  claim result

  caller.needs_authorship(
    id,
    (db, tx) => suggestions.suggest(caller.user, edit db, edit tx, id, number, order, reason),
  )
}

pub fn accept_suggestion(caller: Caller, key: SuggestionKey) -> ProofOnly<Bool> fails nothing {
  claim result

  caller.needs_authorship(
    key.id,
    (db, tx) => suggestions.accept(caller.user, edit db, edit tx, key),
  )
}

pub fn withdraw_suggestion(caller: Caller, key: SuggestionKey) -> ProofOnly<Bool> fails nothing {
  claim result

  caller.needs_authorship(
    key.id,
    (db, tx) => suggestions.withdraw(caller.user, edit db, edit tx, key),
  )
}
