// A paper's authors, as they see each other.
import server/backend { User }
import ./access
import ./account
import ./state { State }

pub data Author { key id: Text, name: Text, email: Text, is_you: Bool }

pub fn shown(db: State, user: User, id: Str) -> Author {
  Author { id, name: account.name_of(db, id), email: db.email_of(id), is_you: id == user.id }
}

// Everyone who shares a paper with the user, to suggest for the next one.
export query known(user: User, db: State) -> List<Author> {
  everyone = Set.of(access.own_papers(db, user).flat_map(((_, paper)) => paper.authors))
  var others = List<Author>()
  for id in everyone {
    if id != user.id { others.push(shown(db, user, id)) }
  }

  others
}
