// What a round keeps once it's open, and its record once it has ended.
part of rules

// A round that appears has the next number, so no number is used twice.
pub fn round_is_fixed(before: State, after: State) -> Bool {
  after.papers.all_changes(before.papers, (_, was, now) => {
    later = now else return true
    opened_before = was?.rounds_opened else 0
    match (was?.round, later.round) {
      (some(earlier), some(round)) => round.number == earlier.number
        and round.plan == earlier.plan
        and round.authors == earlier.authors
        and round.senior == earlier.senior
      (none, some(round)) => round.number == opened_before + 1
      (_, none) => later.rounds_opened == opened_before
    }
  })
}

// So the names in a final byline are the ones that each author saw when they accepted it.
pub fn names_are_kept(before: State, after: State) -> Bool {
  after.papers.all_changes(before.papers, (_, was, now) => {
    round = now?.round else return true
    if was?.round is some(earlier) { return round.names == earlier.names }
    has_current_names(round, before)
  })
}

fn has_current_names(round: Round, db: State) -> Bool {
  round.authors.all(author => round.names.get(author) == (db.profiles.get(author)?.name else ""))
}

// A round is filed just as it ends, and stays until its paper is deleted.
pub fn rounds_stay_on_record(before: State, after: State) -> Bool {
  is_filed = after.papers.all_changes(before.papers, (id, was, now) => {
    round = was?.round else return true
    now is none
      or now?.round is not none
      or after.past_rounds.get((id, round.number))?.round == round
  })

  is_filed and after.past_rounds.all_changes(before.past_rounds, ((id, number), was, now) => {
    past = now else return not after.papers.has(id)
    was is none
      and past.round.number == number
      and before.papers.get(id)?.round == past.round
      and after.papers.get(id)?.round is none
  })
}

pub fn endings_are_own(user: Str, at: Moment, before: State, after: State) -> Bool {
  after.past_rounds.all_changes(before.past_rounds, ((id, _), _, now) => {
    past = now else return true
    has_left = after.papers.get(id)?.authors.has(user) == false
    past.ended_by == user and past.ended == at and (past.reason is none) == has_left
  })
}
