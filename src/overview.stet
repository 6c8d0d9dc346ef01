// The list of a user's papers, which says what each one is waiting for.
import server/backend { User }
import ./access
import ./authors
import ./paper { Paper, Stage }
import ./round { Round }
import ./shown_round
import ./state { State }

// `authors` is in the final order, or else the proposed one, once there is one. `done` counts those
// who have done their part in this stage.
pub data ListedPaper {
  key id: Text,
  title: Text,
  authors: List<Text>,
  stage: Stage,
  done: Int,
  is_your_turn: Bool,
}

// The papers that are waiting for the user come first, and those that are final come last.
export query papers(user: User, db: State) -> List<ListedPaper> {
  claim if succeeds {
    every listed in result {
      db.papers.row(listed.id) is some(saved)
        and saved.authors.has(user.id)
        and is_summary_of(listed, db, saved)
    }
  }

  listed = access.own_papers(db, user).map(((id, paper)) => describe(db, user, id, paper))
  listed.sorted_by(it => (not it.is_your_turn, it.stage is :final))
}

spec fn is_summary_of(listed: ListedPaper, db: State, paper: Paper) -> Bool {
  listed.title == paper.plan.title
    and listed.stage == paper.stage()
    and listed.authors.map(name => some(name))
      == order_to_list(paper).map(author => shown_round.name_on(db, paper, author))
}

spec fn order_to_list(paper: Paper) -> [Text] {
  proposal = paper.round?.proposal else return paper.authors
  if paper.round?.final_suggestion() is some(number)
      and proposal.suggestions.get(number) is some(agreed) {
    return agreed.order.authors
  }

  proposal.ranking.standings.map(standing => standing.author)
}

fn describe(db: State, user: User, id: Str, paper: Paper) -> ListedPaper {
  claim result.id == id and is_summary_of(result, db, paper)

  ranked = if paper.round is some(round) { order_so_far(round) } else { none }
  (names, waiting) = (authors.names_on(db, paper), awaited(paper))
  fewest = waiting.map(those => those.size).min() else never
  ListedPaper {
    id,
    title: paper.plan.title,
    authors: (ranked else paper.authors).map(author => authors.name_in(names, author)),
    stage: paper.stage(),
    done: paper.authors.size - fewest,
    is_your_turn: waiting.any(those => those.size == fewest and those.has(user.id)),
  }
}

fn order_so_far(round: Round) -> List<Text>? {
  proposal = try round.proposal
  number = round.final_suggestion() else return proposal.order().authors
  proposal.suggestions[number].order.authors
}

// For each way that the paper can move on, the authors who have to act first. There's one for each
// order on offer, and otherwise just one.
fn awaited(paper: Paper) -> List<List<Text>> {
  round = paper.round else return [if paper.invited.is_empty() { [paper.lead] } else { [] }]
  proposal = round.proposal else return [round.authors.filter(it => not round.handed_in.has(it))]
  offers = [proposal.accepted] + proposal.suggestions.map((_, suggestion) => suggestion.accepted)
  offers.map(accepted => round.authors.filter(author => not accepted.has(author)))
}
