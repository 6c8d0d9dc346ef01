// A round as its paper's authors see it. Nothing here reads a sheet.
import server/backend { User }
import ../share/plan { Plan }
import ./account
import ./authors { Author }
import ./round { PastRound, Round }
import ./state { State }

pub data Seat { author: Author, has_handed_in: Bool }

pub data ShownRound { number: Int, plan: Plan, opened: Moment, seats: List<Seat> }

pub fn show(db: State, user: User, round: Round) -> ShownRound {
  ShownRound {
    number: round.number,
    plan: round.plan,
    opened: round.opened,
    seats: round.authors.map(id => Seat {
      author: authors.shown(db, user, id),
      has_handed_in: round.handed_in.has(id),
    }),
  }
}

pub data Ending { key number: Int, by: Text, at: Moment, reason: Text }

pub fn ending(db: State, past: PastRound) -> Ending {
  Ending {
    number: past.round.number,
    by: account.name_of(db, past.ended_by),
    at: past.ended,
    reason: past.reason,
  }
}
