// A round, as it's saved. It keeps the plan and the authors that it was opened with.
import ../share/plan { Plan }

pub const min_authors = 3

// `authors` has a user id for each seat.
pub data Round { number: Int, plan: Plan, authors: List<Text>, opened: Moment }
  where authors.size >= min_authors

pub type Reason = Text
  where not it.is_blank() and it.char_count() <= 1_000, "Give a reason, in up to 1,000 characters."

// A round that didn't settle the order, and who ended it.
pub data PastRound { round: Round, ended_by: Text, ended: Moment, reason: Reason }
