// Starting a paper, showing it, changing its plan and deleting it.
import calls { Edit, Seen }
import server/backend { Tx, User }
import ../share/plan { Plan }
import ./access { Action }
import ./authors { Author }
import ./paper { Paper, Stage }
import ./rounds { Lineup }
import ./shown_round { Ending, ShownRound }
import ./state { State }
import ./statement { Statement }

pub data ShownPaper {
  id: Text,
  plan: Plan,
  lead: Author,
  authors: List<Author>,
  invited: List<Text>,
  stage: Stage,
  round: ShownRound?,
  statement: Statement?,
  history: List<Ending>,
  lineup: Lineup,
  obstacle: Text?,
  allowed: List<Action>,
}

export query get(user: User, db: State, id: Text) -> ShownPaper {
  claim if succeeds {
    db.papers.row(id) is some(saved)
      and result.plan == saved.plan
      and result.lineup.plan == saved.plan
      and result.stage == saved.stage()
      and result.allowed == access.allowed(user, saved)
      and match (result.round, saved.round) {
        (some(shown), some(round)) => shown_round.is_picture_of(shown, db, user, round)
        (none, none) => true
        else => false
      }
  }

  claim if succeeds and db.papers.row(id) is some(saved) {
    shown_round.name_on(db, saved, saved.lead) == result.lead.name
      and result.authors.map(it => some(it.name))
        == saved.authors.map(author => shown_round.name_on(db, saved, author))
  }

  // The statement depends on the saved paper alone, and so not on who asks or when.
  claim if succeeds and db.papers.row(id) is some(saved) { result.statement == statement.of(saved) }

  paper = access.paper(db, user, id, :see)
  names = authors.names_on(db, paper)
  ShownPaper {
    id,
    plan: paper.plan,
    lead: authors.shown(db, user, paper.lead, names),
    authors: paper.authors.map(author => authors.shown(db, user, author, names)),
    invited: paper.invited,
    stage: paper.stage(),
    round: paper.round.map(round => shown_round.show(db, user, round)),
    statement: statement.of(paper),
    history: access.past_rounds(db, user, id)
      .map(past => shown_round.ending(db, past, beside: names)),
    lineup: rounds.lineup(id, paper),
    obstacle: rounds.obstacle(paper),
    allowed: access.allowed(user, paper),
  }
}

// Returns the new paper's id.
export mutation start(user: User, edit db: State, edit tx: Tx, plan: Plan) -> Text {
  db.spend(user.id, tx.now, :papers)
  id = tx.new_id()
  db.papers.insert(id, Paper { plan, lead: user.id, authors: [user.id] })
  id
}

export query plan_to_edit(user: User, db: State, id: Text) -> Plan {
  access.paper(db, user, id, :prepare).plan
}

export mutation change_plan(user: User, edit db: State, id: Text, change: Edit<Plan>) -> Plan {
  var paper = access.paper(db, user, id, :prepare)
  paper.plan = change.over(paper.plan)
  db.papers.put(id, paper)
  paper.plan
}

export mutation delete(user: User, edit db: State, seen: Seen<Lineup>) {
  // The paper's rounds and sheets go with it, and no other paper's do.
  claim every other: Text, number: Int, author: Text {
    is_gone = succeeds and other == seen.value.id
    (round, sheet) = ((other, number), (other, number, author))
    identical(
      db.past_rounds.row(round),
      if is_gone { none } else { (old db).past_rounds.row(round) },
    ) and identical(db.sheets.row(sheet), if is_gone { none } else { (old db).sheets.row(sheet) })
  }

  id = seen.value.id
  seen.check_unchanged(rounds.lineup(id, access.paper(db, user, id, :delete)))
  db.papers.remove(id)
  _ = db.past_rounds.remove_range(:under(id))
  _ = db.sheets.remove_range(:under(id))
}
