// A paper's authors: how they see each other, what roles they have, and how they go.
import calls
import unicode
import server/backend { User }
import server/store
import ./access
import ./account
import ./paper { Paper }
import ./state { Profile, State }

// Show `label`, unless this is the byline or `email` is beside it.
pub data Author { key id: Text, name: Text, label: Text, email: Text, is_you: Bool }

pub fn shown(db: State, user: User, id: Str, among: [Text]) -> Author {
  Author {
    id,
    name: account.name_of(db, id),
    label: label(db.profiles, id, among),
    email: db.email_of(id),
    is_you: id == user.id,
  }
}

// An author's name, with their address if another of those in `among` has a name that reads the
// same.
pub fn label(profiles: store.Table<Text, Profile>, id: Str, among: [Text]) -> Text {
  claim if profiles.row(id) is some(own) {
    result == own.name or result == "{own.name} ({own.email})"
  }

  profile = profiles.get(id) else return ""
  key = as_read(profile.name)
  is_shared = among.any(other => other != id and as_read(profiles.get(other)?.name else "") == key)
  if is_shared { "{profile.name} ({profile.email})" } else { profile.name }
}

fn as_read(name: Str) -> Text { unicode.name_key(unicode.words(name).join(" ")) }

// Everyone who shares a paper with the user, to suggest for the next one.
export query known(user: User, db: State) -> List<Author> {
  claim if succeeds {
    every other in result {
      any id: Text {
        db.papers.row(id) is some(shared)
          and shared.authors.has(user.id)
          and shared.authors.has(other.id)
      }
    }
  }

  everyone = Set.of(access.own_papers(db, user).flat_map(((_, paper)) => paper.authors))
  var others = List<Author>()
  for id in everyone {
    if id != user.id { others.push(shown(db, user, id, [])) }
  }

  others
}

export mutation remove(user: User, edit db: State, id: Text, author: Text) {
  var paper = access.paper(db, user, id, :remove_author)
  check_is_coauthor(paper, author)
  paper.drop(author)
  db.papers.put(id, paper)
}

export mutation leave(user: User, edit db: State, id: Text) {
  var paper = access.paper(db, user, id, :leave)
  paper.drop(user.id)
  db.papers.put(id, paper)
}

export mutation hand_over(user: User, edit db: State, id: Text, author: Text) {
  var paper = access.paper(db, user, id, :prepare)
  check_is_coauthor(paper, author)
  paper.lead = author
  db.papers.put(id, paper)
}

// Many fields list the head of the group last, whatever their share of the work.
export mutation set_senior(user: User, edit db: State, id: Text, author: Text?) {
  var paper = access.paper(db, user, id, :prepare)
  if author is some(chosen) { check_is_author(paper, chosen) }
  paper.senior = author
  db.papers.put(id, paper)
}

fn check_is_author(paper: Paper, author: Str) {
  if not paper.authors.has(author) { fail calls.invalid("They aren't an author of this paper.") }
}

fn check_is_coauthor(paper: Paper, author: Str) {
  check_is_author(paper, author)
  if author == paper.lead { fail calls.invalid("Choose an author other than yourself.") }
}
