// A paper's authors: how they see each other, what roles they have, and how they go.
import calls
import server/backend { User }
import ./access
import ./account
import ./paper { Paper }
import ./state { State }

pub data Author { key id: Text, name: Text, email: Text, is_you: Bool }

pub fn shown(db: State, user: User, id: Str) -> Author {
  Author { id, name: account.name_of(db, id), email: db.email_of(id), is_you: id == user.id }
}

// Everyone who shares a paper with the user, to suggest for the next one.
export query known(user: User, db: State) -> List<Author> {
  claim if succeeds {
    every other in result {
      any id: Text {
        db.papers.row(id) is some(shared)
          and shared.authors.has(user.id)
          and shared.authors.has(other.id)
      }
    }
  }

  everyone = Set.of(access.own_papers(db, user).flat_map(((_, paper)) => paper.authors))
  var others = List<Author>()
  for id in everyone {
    if id != user.id { others.push(shown(db, user, id)) }
  }

  others
}

export mutation remove(user: User, edit db: State, id: Text, author: Text) {
  var paper = access.paper(db, user, id, :remove_author)
  check_is_coauthor(paper, author)
  paper.drop(author)
  db.papers.put(id, paper)
}

export mutation leave(user: User, edit db: State, id: Text) {
  var paper = access.paper(db, user, id, :leave)
  paper.drop(user.id)
  db.papers.put(id, paper)
}

export mutation hand_over(user: User, edit db: State, id: Text, author: Text) {
  var paper = access.paper(db, user, id, :prepare)
  check_is_coauthor(paper, author)
  paper.lead = author
  db.papers.put(id, paper)
}

// Many fields list the head of the group last, whatever their share of the work.
export mutation set_senior(user: User, edit db: State, id: Text, author: Text?) {
  var paper = access.paper(db, user, id, :prepare)
  if author is some(chosen) { check_is_author(paper, chosen) }
  paper.senior = author
  db.papers.put(id, paper)
}

fn check_is_author(paper: Paper, author: Str) {
  if not paper.authors.has(author) { fail calls.invalid("They aren't an author of this paper.") }
}

fn check_is_coauthor(paper: Paper, author: Str) {
  check_is_author(paper, author)
  if author == paper.lead { fail calls.invalid("Choose an author other than yourself.") }
}
