// Brings an earlier release's data up to date, before the server takes any call.
import server/rules as actors
import ./authors { current_names }
import ./paper { Paper }
import ./round { PastRound, Round }
import ./state { database, State }

// A change can write 64 MB, and the largest round that has no names is about 30 KB.
const rounds_per_change = 500

// A round that was saved without names takes those that its authors have now. If the server stops
// partway, the next start does the rest.
pub fn name_old_rounds() {
  (papers, past_rounds) = without_names(database.state())
  for ids in papers.chunks(rounds_per_change) {
    database.change(actors.no_caller(), (db, _) => name_current_rounds(edit db, ids))
  }

  for keys in past_rounds.chunks(rounds_per_change) {
    database.change(actors.no_caller(), (db, _) => name_past_rounds(edit db, keys))
  }
}

fn without_names(db: State) -> (List<Text>, List<(Text, Int)>) {
  var papers = List<Text>(), past_rounds = List<(Text, Int)>()
  for row in db.papers.all() {
    if row.value().round?.names.is_empty() == true { papers.push(row.key()) }
  }

  for row in db.past_rounds.all() {
    if row.value().round.names.is_empty() { past_rounds.push(row.key()) }
  }

  (papers, past_rounds)
}

fn name_current_rounds(edit db: State, ids: [Text]) {
  for id in ids {
    if db.papers.get(id) is some(paper) and paper.round is some(round) and round.names.is_empty() {
      db.papers.put(id, Paper { ..paper, round: with_names(round, db) })
    }
  }
}

fn name_past_rounds(edit db: State, keys: [(Text, Int)]) {
  for key in keys {
    if db.past_rounds.get(key) is some(past) and past.round.names.is_empty() {
      db.past_rounds.put(key, PastRound { ..past, round: with_names(past.round, db) })
    }
  }
}

fn with_names(round: Round, db: State) -> Round {
  Round { ..round, names: current_names(db.profiles, round.authors) }
}
