// The one exception to the other rules, which is for src/upgrade.stet.
part of rules

// Whether all that this change does is to give their authors' names to rounds that have none.
pub fn only_names_old_rounds(before: State, after: State) -> Bool {
  State { profiles, usage, papers, past_rounds, times_enabled, sheets } = after
  papers.all_changes(before.papers, (_, was, now) => {
    (some(earlier), some(later)) = (was, now) else return false
    (some(unnamed), some(named)) = (earlier.round, later.round) else return false
    gains_names(unnamed, named, before) and later == Paper { ..earlier, round: named }
  })
    and past_rounds.all_changes(before.past_rounds, (_, was, now) => {
      (some(earlier), some(later)) = (was, now) else return false
      gains_names(earlier.round, later.round, before)
        and later == PastRound { ..earlier, round: later.round }
    })
    and profiles.all_changes(before.profiles, (_, _, _) => false)
    and usage.all_changes(before.usage, (_, _, _) => false)
    and times_enabled.all_changes(before.times_enabled, (_, _, _) => false)
    and sheets.all_changes(before.sheets, (_, _, _) => false)
}

fn gains_names(was: Round, now: Round, db: State) -> Bool {
  was.names.is_empty() and now == Round { ..was, names: now.names } and has_current_names(now, db)
}
