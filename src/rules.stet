// How a saved paper may change. `State.rules` holds every change to these, whatever made it. `was`
// is none for a paper that's being started, and `now` is none for one that's being deleted.
import ../share/sheet { Sheet }
import ./paper { Paper }

pub fn starts_alone(user: Str, was: Paper?, now: Paper?) -> Bool {
  was is not none or now?.authors == [user]
}

pub fn joins_by_invitation(user: Str, address: Str, was: Paper?, now: Paper?) -> Bool {
  (some(earlier), some(later)) = (was, now) else return true
  later.authors.all(author => {
    earlier.authors.has(author) or (author == user and earlier.invited.has(address))
  })
}

pub fn only_lead_decides(user: Str, was: Paper?, now: Paper?) -> Bool {
  earlier = was else return true
  if earlier.lead == user { return true }
  later = now else return false
  later.plan == earlier.plan
    and later.lead == earlier.lead
    and (later.senior == earlier.senior or (later.senior is none and earlier.senior == user))
    and later.rounds_opened == earlier.rounds_opened
    and later.invited.all(address => earlier.invited.has(address))
}

// Deleting a paper takes every author off it.
pub fn nobody_is_pushed_out(user: Str, was: Paper?, now: Paper?) -> Bool {
  earlier = was else return true
  (earlier.lead == user and earlier.rounds_opened == 0)
    or earlier.authors.all(
      author => author == user or (now is some(later) and later.authors.has(author))
    )
}

// A round that appears has the next number, so no number is used twice.
pub fn round_is_fixed(was: Paper?, now: Paper?) -> Bool {
  later = now else return true
  opened_before = was?.rounds_opened else 0
  match (was?.round, later.round) {
    (some(earlier), some(round)) => round.number == earlier.number
      and round.plan == earlier.plan
      and round.authors == earlier.authors
      and round.senior == earlier.senior
    (none, some(round)) => round.number == opened_before + 1
    (_, none) => later.rounds_opened == opened_before
  }
}

pub fn is_collecting(paper: Paper?, number: Int) -> Bool {
  paper?.round is some(round) and round.number == number and round.proposal is none
}

pub fn gives_all_to_others(sheet: Sheet, author: Str, paper: Paper?) -> Bool {
  round = paper?.round else return false
  seat = round.authors.find(author) else return false
  sheet.is_valid(round.plan.parts.size, round.authors.size, seat)
}

// Every acceptance is either the user's own, or was already there for the same billing.
pub fn accepts_for_self(user: Str, was: Paper?, now: Paper?) -> Bool {
  later = now?.round?.proposal else return true
  later.accepted.all((author, _) => {
    author == user
      or (was?.round?.proposal is some(earlier)
        and earlier.equal_billing == later.equal_billing
        and earlier.accepted.has(author))
  })
}

pub fn final_stays(was: Paper?, now: Paper?) -> Bool { was?.stage() != :final or now == was }
