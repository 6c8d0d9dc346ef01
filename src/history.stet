// The rounds that didn't settle the order.
import calls
import server/backend { User }
import ./access
import ./shown_round { Ending, ShownRound }
import ./state { State }

pub data ShownPastRound { round: ShownRound, ending: Ending }

export query get(user: User, db: State, id: Text, number: Int) -> ShownPastRound {
  earlier = access.past_rounds(db, user, id)
  past = earlier.first_where(it => it.round.number == number)
    else fail calls.not_found("There's no such earlier round.")

  ShownPastRound {
    round: shown_round.show(db, user, past.round),
    ending: shown_round.ending(db, past),
  }
}
