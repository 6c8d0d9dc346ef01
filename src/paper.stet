// A paper, as it's saved.
import ../share/plan { Plan }

pub const max_authors = 30

// `lead` and `authors` are user ids, and `invited` has the addresses that haven't answered yet.
pub data Paper { plan: Plan, lead: Text, authors: List<Text>, invited: List<Text> = [] }
  where authors.has(lead)

pub fn Paper.drop(edit self, author: Str) {
  require author != @lead

  @authors.retain(other => other != author)
}
