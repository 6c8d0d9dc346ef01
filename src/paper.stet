// A paper, as it's saved.
import ../share/plan { Plan }

pub const max_authors = 30

// `lead` and `authors` are user ids.
pub data Paper { plan: Plan, lead: Text, authors: List<Text> }
  where authors.has(lead) and authors.size <= max_authors
