// The rounds that didn't settle the order.
import server/backend { User }
import ./access
import ./shown_round { Ending, ShownRound }
import ./state { State }

pub data ShownPastRound { round: ShownRound, ending: Ending }

export query get(user: User, db: State, id: Text, number: Int) -> ShownPastRound {
  claim if succeeds {
    db.past_rounds.row((id, number)) is some(saved)
      and shown_round.is_picture_of(result.round, db, user, saved.round)
      and result.ending == shown_round.ending(db, saved)
  }

  past = access.past_round(db, user, id, number)
  ShownPastRound {
    round: shown_round.show(db, user, past.round),
    ending: shown_round.ending(db, past),
  }
}
