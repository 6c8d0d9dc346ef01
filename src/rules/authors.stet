// Who is on a paper, and what's only for its lead.
part of rules

// Someone who is invited isn't a stranger, since they have to be able to answer.
pub fn only_authors_act(user: Str, before: State, after: State) -> Bool {
  address = before.email_of(user)
  after.papers.all_changes(before.papers, (_, was, now) => {
    earlier = was else return now?.authors == [user]
    earlier.authors.has(user) or earlier.invited.has(address)
  })
}

pub fn joins_by_invitation(user: Str, before: State, after: State) -> Bool {
  address = before.email_of(user)
  after.papers.all_changes(before.papers, (_, was, now) => {
    (some(earlier), some(later)) = (was, now) else return true
    later.authors.all(author => {
      earlier.authors.has(author) or (author == user and earlier.invited.has(address))
    })
  })
}

// With two seats, an author could give points to themselves from one to the other.
pub fn nobody_has_two_seats(before: State, after: State) -> Bool {
  after.papers.all_changes(before.papers, (_, was, now) => {
    later = now else return true
    later.authors.all(author => {
      seats_before = was?.authors.count(other => other == author) else 0
      later.authors.count(other => other == author) <= max(1, seats_before)
    })
  })
}

// Deleting a paper takes every author off it.
pub fn nobody_is_pushed_out(user: Str, before: State, after: State) -> Bool {
  after.papers.all_changes(before.papers, (_, was, now) => {
    earlier = was else return true
    (earlier.lead == user and earlier.rounds_opened == 0)
      or earlier.authors.all(
        author => author == user or (now is some(later) and later.authors.has(author))
      )
  })
}

// Anyone else can only answer their own invitation, or stop being the senior author by leaving.
pub fn only_lead_decides(user: Str, before: State, after: State) -> Bool {
  own_address = before.email_of(user)
  after.papers.all_changes(before.papers, (_, was, now) => {
    earlier = was else return true
    if earlier.lead == user { return true }
    later = now else return false
    left_as_senior = earlier.senior == user and later.senior is none and not later.authors.has(user)
    later.plan == earlier.plan
      and later.lead == earlier.lead
      and (later.senior == earlier.senior or left_as_senior)
      and later.rounds_opened == earlier.rounds_opened
      and later.invited.all(address => earlier.invited.has(address))
      and earlier.invited.all(address => address == own_address or later.invited.has(address))
  })
}

// Any author may end a round by leaving, or once its totals are out.
pub fn only_lead_calls_off(user: Str, before: State, after: State) -> Bool {
  after.papers.all_changes(before.papers, (_, was, now) => {
    earlier = was else return true
    round = earlier.round else return true
    earlier.lead == user
      or round.proposal is not none
      or now?.round is not none
      or now?.authors.has(user) == false
  })
}

// Otherwise those who remain could get totals without someone's sheet, or a final order without
// their acceptance. The round that ends is filed as it stood (`rounds_stay_on_record`).
pub fn leaving_settles_nothing(before: State, after: State) -> Bool {
  after.papers.all_changes(before.papers, (_, was, now) => {
    (some(earlier), some(later)) = (was, now) else return true
    later.round is none or earlier.authors.all(author => later.authors.has(author))
  })
}
