// A paper, as it's saved.
import ../share/plan { Plan }
import ./round { is_agreed, Round }

pub const max_authors = 30

// `lead` and `authors` are user ids, and so is `senior`, who is to be listed last. `invited` has
// the addresses that haven't answered yet.
// `round` is the latest one, unless that has ended without settling the order.
pub data Paper {
  plan: Plan,
  lead: Text,
  authors: List<Text>,
  senior: Text? = none,
  invited: List<Text> = [],
  rounds_opened: Size = 0,
  round: Round? = none,
}
  where authors.has(lead)
    and (round is none
      or (round?.authors == authors
        and round?.plan == plan
        and round?.senior == senior
        and round?.number == rounds_opened
        and invited.is_empty()))

pub type Stage = setup | sheets | review | final

pub fn Paper.stage(self) -> Stage {
  // A paper is final exactly when all of its authors have accepted one of its round's orders.
  claim (result is :final) == (@round?.proposal is some(it) and is_agreed(it, @authors))

  round = @round else return :setup
  if round.proposal is none { :sheets } else if round.is_final() { :final } else { :review }
}

pub fn Paper.drop(edit self, author: Str) {
  require author != @lead and @round is none
  claim every name: Text {
    @authors.count(it => it == name) <= (old @authors).count(it => it == name)
  }

  if @senior == author { @senior = none }
  @authors.retain(other => other != author)
}
