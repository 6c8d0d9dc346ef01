// The list of a user's papers, which says what each one is waiting for.
import server/backend { User }
import ./access
import ./authors
import ./paper { Paper, Stage }
import ./round { Proposal }
import ./shown_round
import ./state { State }

// `authors` is in the final order, or else the proposed one, once there is one. `done` counts those
// who have done their part in this stage.
pub data ListedPaper {
  key id: Text,
  title: Text,
  authors: List<Text>,
  stage: Stage,
  done: Int,
  is_your_turn: Bool,
}

// The papers that are waiting for the user come first, and those that are final come last.
export query papers(user: User, db: State) -> List<ListedPaper> {
  claim if succeeds {
    every listed in result {
      db.papers.row(listed.id) is some(saved)
        and saved.authors.has(user.id)
        and is_summary_of(listed, db, saved)
        and counts_leading_orders(listed.done, listed.is_your_turn, user, saved)
    }
  }

  listed = access.own_papers(db, user).map(((id, paper)) => describe(db, user, id, paper))
  listed.sorted_by(it => (not it.is_your_turn, it.stage is :final))
}

spec fn is_summary_of(listed: ListedPaper, db: State, paper: Paper) -> Bool {
  listed.title == paper.plan.title
    and listed.stage == paper.stage()
    and listed.authors.map(name => some(name))
      == order_to_list(paper).map(author => shown_round.name_on(db, paper, author))
}

spec fn order_to_list(paper: Paper) -> [Text] {
  proposal = paper.round?.proposal else return paper.authors
  if paper.round?.final_suggestion() is some(number)
      and proposal.suggestions.get(number) is some(agreed) {
    return agreed.order.authors
  }

  proposal.ranking.standings.map(standing => standing.author)
}

// The count is the most that any order on offer has, and it's the user's turn if any order with
// that many lacks theirs.
spec fn counts_leading_orders(done: Int, is_your_turn: Bool, user: User, paper: Paper) -> Bool {
  proposal = paper.round?.proposal else return true
  offers = acceptances(proposal)
  (every accepted in offers { tally(accepted, paper) <= done })
    and (any accepted in offers { tally(accepted, paper) == done })
    and is_your_turn
      == any accepted in offers { tally(accepted, paper) == done and not accepted.has(user.id) }
}

fn describe(db: State, user: User, id: Str, paper: Paper) -> ListedPaper {
  claim result.id == id and is_summary_of(result, db, paper)
  claim counts_leading_orders(result.done, result.is_your_turn, user, paper)

  ranked = paper.round?.order_so_far()
  (names, (done, is_your_turn)) = (authors.names_on(db, paper), progress(paper, user))
  ListedPaper {
    id,
    title: paper.plan.title,
    authors: (ranked else paper.authors).map(author => authors.name_in(names, author)),
    stage: paper.stage(),
    done,
    is_your_turn,
  }
}

// Returns how many authors have done their part, and whether it's the user's turn.
fn progress(paper: Paper, user: User) -> (Int, Bool) {
  claim counts_leading_orders(result.0, result.1, user, paper)

  if paper.round?.proposal is some(proposal) {
    offers = acceptances(proposal)
    most = offers.map(accepted => tally(accepted, paper)).max() else never
    return (most, offers.any(it => tally(it, paper) == most and not it.has(user.id)))
  }

  waiting = awaited(paper)
  (paper.authors.size - waiting.size, waiting.has(user.id))
}

// Who has accepted each order on offer.
fn acceptances(proposal: Proposal) -> List<Map<Text, Moment>> {
  // The code and the claims above both call this and `tally`, so each has a claim of its own.
  claim result == [proposal.accepted] + proposal.suggestions.values().map(it => it.accepted)

  [proposal.accepted] + proposal.suggestions.values().map(it => it.accepted)
}

fn tally(accepted: Map<Text, Moment>, paper: Paper) -> Int {
  claim result == paper.authors.count(author => accepted.has(author))

  paper.authors.count(author => accepted.has(author))
}

// The authors who have to act before the paper can have an order.
fn awaited(paper: Paper) -> List<Text> {
  round = paper.round else return if paper.invited.is_empty() { [paper.lead] } else { [] }
  round.authors.filter(author => not round.handed_in.has(author))
}
