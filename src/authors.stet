// A paper's authors: how they see each other, what roles they have, and how they go.
import calls
import unicode
import server/backend { Tx, User }
import server/store
import ../share/spacing
import ./access
import ./paper { Paper }
import ./round { Names }
import ./rounds
import ./state { Profile, State }

// Show `label`, unless this is the byline or `email` is beside it.
pub data Author { key id: Text, name: Text, label: Text, email: Text, is_you: Bool }

pub fn current_names(profiles: store.Table<Text, Profile>, ids: [Text]) -> Names {
  claim every id: Text {
    result.get(id) == if ids.has(id) { some(profiles.row(id)?.name else "") } else { none }
  }

  Map.of(ids, id => (id, profiles.get(id)?.name else ""))
}

// A paper goes by its round's names while it has one, and by the current ones between rounds.
pub fn names_on(db: State, paper: Paper) -> Names {
  paper.round?.names else current_names(db.profiles, paper.authors)
}

pub fn name_in(names: Names, id: Str) -> Text {
  names.get(id) else panic("every author has a name")
}

pub fn shown(db: State, user: User, id: Str, names: Names) -> Author {
  Author {
    id,
    name: name_in(names, id),
    label: label(db.profiles, id, names),
    email: db.email_of(id),
    is_you: id == user.id,
  }
}

// An author's name in `names`, with their address if someone else's reads the same, there or among
// those that are shown `beside` them.
pub fn label(
  profiles: store.Table<Text, Profile>,
  id: Str,
  names: Names,
  beside: Names = Map(),
) -> Text {
  claim if profiles.row(id) is some(own) {
    names.get(id) is some(kept) and (result == kept or result == "{kept} ({own.email})")
  }

  profile = profiles.get(id) else return ""
  name = name_in(names, id)
  is_shared = has_namesake(id, name, names) or has_namesake(id, name, beside)
  if is_shared { "{name} ({profile.email})" } else { name }
}

fn has_namesake(id: Str, name: Str, among: Names) -> Bool {
  key = as_read(name)
  among.any((other, other_name) => other != id and as_read(other_name) == key)
}

fn as_read(name: Str) -> Text { unicode.name_key(spacing.collapsed(name)) }

// Everyone who shares a paper with the user, to suggest for the next one.
export query known(user: User, db: State) -> List<Author> {
  claim if succeeds {
    every other in result {
      any id: Text {
        db.papers.row(id) is some(shared)
          and shared.authors.has(user.id)
          and shared.authors.has(other.id)
      }
    }
  }

  everyone = Set.of(access.own_papers(db, user).flat_map(((_, paper)) => paper.authors))
  var others = List<Author>()
  for id in everyone {
    if id != user.id {
      others.push(shown(db, user, id, current_names(db.profiles, [id])))
    }
  }

  others
}

export mutation remove(user: User, edit db: State, id: Text, author: Text) {
  var paper = access.paper(db, user, id, :remove_author)
  check_is_coauthor(paper, author)
  paper.drop(author)
  db.papers.put(id, paper)
}

// Leaving during a round ends it.
export mutation leave(user: User, edit db: State, edit tx: Tx, id: Text) {
  // Nobody is kept on a paper by what others do or fail to do, or by a day's limit.
  claim succeeds
    == ((old db).papers.row(id) is some(saved)
      and saved.authors.has(user.id)
      and saved.lead != user.id
      and saved.stage() is not :final)
  claim if succeeds {
    db.papers.row(id) is some(after) and not after.authors.has(user.id)
  }

  var paper = access.paper(db, user, id, :leave)
  if paper.round is some(round) {
    rounds.end(edit db, edit tx, id, paper, round, none)
    paper.round = none
  }

  paper.drop(user.id)
  db.papers.put(id, paper)
}

export mutation hand_over(user: User, edit db: State, id: Text, author: Text) {
  var paper = access.paper(db, user, id, :prepare)
  check_is_coauthor(paper, author)
  paper.lead = author
  db.papers.put(id, paper)
}

// Many fields list the head of the group last, whatever their share of the work.
export mutation set_senior(user: User, edit db: State, id: Text, author: Text?) {
  var paper = access.paper(db, user, id, :prepare)
  if author is some(chosen) { check_is_author(paper, chosen) }
  paper.senior = author
  db.papers.put(id, paper)
}

fn check_is_author(paper: Paper, author: Str) {
  if not paper.authors.has(author) { fail calls.invalid("They aren't an author of this paper.") }
}

fn check_is_coauthor(paper: Paper, author: Str) {
  check_is_author(paper, author)
  if author == paper.lead { fail calls.invalid("Choose an author other than yourself.") }
}
