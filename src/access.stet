// Who may see and do what. Queries and mutations get their rows from these functions, and don't
// test the user themselves.
import server/backend { User }
import ./paper { Paper }
import ./state { State }

// The papers that the user is an author of, with their ids, newest first.
pub fn own_papers(db: State, user: User) -> List<(Text, Paper)> {
  db.papers.all_with_key(it => it.author, user.id).reversed().map(row => (row.key(), row.value()))
}
