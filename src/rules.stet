// How a saved paper may change. `State.rules` holds every change to these, whatever made it. `was`
// is none for a paper that's being started, and `now` is none for one that's being deleted.
import ./paper { Paper }

pub fn starts_alone(user: Str, was: Paper?, now: Paper?) -> Bool {
  was is not none or now?.authors == [user]
}

pub fn only_lead_decides(user: Str, was: Paper?, now: Paper?) -> Bool {
  earlier = was else return true
  earlier.lead == user or (now?.plan == earlier.plan and now?.lead == earlier.lead)
}
