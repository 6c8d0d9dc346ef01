// The list of a user's papers, which says what each one is waiting for.
import server/backend { User }
import ./access
import ./authors
import ./paper { Paper, Stage }
import ./shown_round
import ./state { State }

// `authors` is in the proposed order, once there is one. `done` counts those who have done their
// part in this stage.
pub data ListedPaper {
  key id: Text,
  title: Text,
  authors: List<Text>,
  stage: Stage,
  done: Int,
  is_your_turn: Bool,
}

// The papers that are waiting for the user come first, and those that are final come last.
export query papers(user: User, db: State) -> List<ListedPaper> {
  claim if succeeds {
    every listed in result {
      db.papers.row(listed.id) is some(saved)
        and saved.authors.has(user.id)
        and is_summary_of(listed, db, saved)
    }
  }

  listed = access.own_papers(db, user).map(((id, paper)) => describe(db, user, id, paper))
  listed.sorted_by(it => (not it.is_your_turn, it.stage is :final))
}

spec fn is_summary_of(listed: ListedPaper, db: State, paper: Paper) -> Bool {
  listed.title == paper.plan.title
    and listed.stage == paper.stage()
    and listed.authors.map(name => some(name)) == match paper.round?.proposal {
      some(proposal) =>
        proposal.ranking.standings.map(it => shown_round.name_on(db, paper, it.author))
      none => paper.authors.map(author => shown_round.name_on(db, paper, author))
    }
}

fn describe(db: State, user: User, id: Str, paper: Paper) -> ListedPaper {
  claim result.id == id and is_summary_of(result, db, paper)

  ranked = paper.round?.proposal?.ranking.standings.map(standing => standing.author)
  (names, waiting) = (authors.names_on(db, paper), awaited(paper))
  ListedPaper {
    id,
    title: paper.plan.title,
    authors: (ranked else paper.authors).map(author => authors.name_in(names, author)),
    stage: paper.stage(),
    done: paper.authors.size - waiting.size,
    is_your_turn: waiting.has(user.id),
  }
}

// The authors who have to act before the paper can move on.
fn awaited(paper: Paper) -> List<Text> {
  round = paper.round else return if paper.invited.is_empty() { [paper.lead] } else { [] }
  match round.proposal {
    some(proposal) => round.authors.filter(author => not proposal.accepted.has(author))
    none => round.authors.filter(author => not round.handed_in.has(author))
  }
}
