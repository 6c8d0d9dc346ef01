// Opening a round, and ending one so that there can be another.
import calls { Seen }
import extra/text_order
import server/backend { Tx, User }
import ../share/plan { Plan }
import ../share/spacing
import ./access
import ./authors { current_names, name_in }
import ./news
import ./paper { Paper }
import ./round { min_authors, Names, PastRound, Reason, Round }
import ./state { State }

// What the lead saw when they chose to open a round or to delete the paper.
pub data Lineup { id: Text, plan: Plan, authors: List<Text>, senior: Text?, rounds_opened: Int }

pub fn lineup(id: Str, paper: Paper) -> Lineup {
  Lineup {
    id,
    plan: paper.plan,
    authors: paper.authors,
    senior: paper.senior,
    rounds_opened: paper.rounds_opened,
  }
}

// Says what has to happen before a round can open, if anything does.
pub fn obstacle(paper: Paper) -> Text? {
  if paper.authors.size + paper.invited.size < min_authors {
    return "A round needs at least three authors, since two could only give each other every point."
  }

  if not paper.invited.is_empty() {
    return "A round can open once every invitation has been answered or withdrawn."
  }

  none
}

export mutation open(user: User, edit db: State, edit tx: Tx, seen: Seen<Lineup>) {
  spec shown = seen.value
  claim succeeds
    == ((old db).papers.row(shown.id) is some(saved)
      and access.may(user.id, :prepare, saved)
      and saved.authors.size >= 3
      and saved.invited.is_empty()
      and (old db).usage_on(user.id, old tx.now).rounds < 50
      and shown == Lineup {
        id: shown.id,
        plan: saved.plan,
        authors: saved.authors,
        senior: saved.senior,
        rounds_opened: saved.rounds_opened,
      })

  claim if succeeds {
    db.papers.row(shown.id)?.round is some(round)
      and round.plan == shown.plan
      and round.senior == shown.senior
      and is_permutation(round.authors, shown.authors)
  }

  id = seen.value.id
  paper = access.paper(db, user, id, :prepare)
  if obstacle(paper) is some(reason) { fail calls.invalid(reason) }
  seen.check_unchanged(lineup(id, paper))
  db.spend(user.id, tx.now, :rounds)

  names = current_names(db.profiles, paper.authors)
  seats = by_name(paper.authors, names)
  number = paper.rounds_opened + 1
  round = Round {
    number,
    plan: paper.plan,
    authors: seats,
    names,
    senior: paper.senior,
    opened: tx.now,
  }

  db.papers.put(id, Paper { ..paper, authors: seats, rounds_opened: number, round })
  news.tell_others(db, edit tx, id, paper.authors, :opened)
}

fn by_name(ids: [Text], names: Names) -> List<Text> {
  ids.sorted_by(id => alphabetical_key(name_in(names, id)))
}

// Journals sort by family name, which is most often the last word.
fn alphabetical_key(name: Str) -> (Text, Text) {
  whole = spacing.collapsed(name)
  last_word = whole.cut_last(' ').1 else whole
  (text_order.sort_key(last_word), text_order.sort_key(whole))
}

export mutation call_off(
  user: User,
  edit db: State,
  edit tx: Tx,
  id: Text,
  number: Int,
  reason: Reason,
) {
  claim succeeds == access.may_in_round(old db, user.id, id, number, :call_off)
  claim if succeeds { has_ended(db, id, number, reason) }

  (paper, round) = access.round(db, user, id, number, :call_off)
  end(edit db, edit tx, id, paper, round, reason)
}

pub spec fn has_ended(db: State, id: Str, number: Int, reason: Reason) -> Bool {
  db.papers.row(id) is some(paper)
    and paper.round is none
    and db.past_rounds.row((id, number))?.reason == reason
}

// Files the round away, which puts the paper back in the lead's hands.
pub fn end(edit db: State, edit tx: Tx, id: Str, paper: Paper, round: Round, reason: Reason?) {
  db.past_rounds.insert((id, round.number), PastRound {
    round,
    ended_by: tx.user_id,
    ended: tx.now,
    reason,
  })

  db.papers.put(id, Paper { ..paper, round: none })
  news.tell_others(db, edit tx, id, paper.authors, :ended)
}
