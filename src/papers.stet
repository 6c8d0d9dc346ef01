// Starting a paper, and listing a user's own.
import server/backend { Tx, User }
import ../share/plan { Plan }
import ./access
import ./account
import ./paper { Paper }
import ./state { State }

pub data ListedPaper { key id: Text, title: Text, authors: List<Text> }

export query list(user: User, db: State) -> List<ListedPaper> {
  access.own_papers(db, user).map(((id, paper)) => ListedPaper {
    id,
    title: paper.plan.title,
    authors: paper.authors.map(author => account.name_of(db, author)),
  })
}

// Returns the new paper's id.
export mutation start(user: User, edit db: State, edit tx: Tx, plan: Plan) -> Text {
  id = tx.new_id()
  db.papers.insert(id, Paper { plan, lead: user.id, authors: [user.id] })
  id
}
