// Anyone can join, so without these limits one account could fill the server or send junk mail.
import calls
import time
import server/store

// A rebilling is a change of billing that undoes an acceptance, and so mails whoever gave it.
pub table Allowance | limit: Int | refusal: Str {
  invitations       | 100        | "You can send up to 100 invitations a day."
  papers            | 50         | "You can start up to 50 papers a day."
  rounds            | 50         | "You can open up to 50 rounds a day."
  rebillings        | 50         | "You can undo acceptances up to 50 times a day."
  suggestions       | 50         | "You can make up to 50 suggestions a day."
}

// How much of each allowance one user has spent on `day`, in UTC.
pub data Usage {
  day: time.Date,
  invitations: Int,
  papers: Int = 0,
  rounds: Int = 0,
  rebillings: Int = 0,
  suggestions: Int = 0,
}

Usage is store.Row { invitations as "count" }

pub fn Usage.spent(self, allowance: Allowance) -> Int {
  match allowance {
    :invitations => @invitations
    :papers => @papers
    :rounds => @rounds
    :rebillings => @rebillings
    :suggestions => @suggestions
  }
}

pub fn Usage.after_spending(self, allowance: Allowance, count: Int) -> Usage {
  claim succeeds == (@spent(allowance) + count <= if allowance is :invitations { 100 } else { 50 })

  if @spent(allowance) + count > allowance.limit {
    fail calls.invalid("{allowance.refusal} Try again tomorrow.")
  }

  var usage = copy self
  match allowance {
    :invitations => usage.invitations += count
    :papers => usage.papers += count
    :rounds => usage.rounds += count
    :rebillings => usage.rebillings += count
    :suggestions => usage.suggestions += count
  }

  usage
}
