// What the server saves, and the rules that it follows. Rows are held in memory, and each change is
// synced to a log on disk before the reply is sent.
import time
import server/members
import server/private_rows { Private }
import server/saved_state
import server/store
import ../share/sheet { Sheet }
import ./allowance { Allowance, Usage }
import ./paper { Paper }
import ./roles { Role }
import ./round { PastRound }
import ./rules

// A form shows the message that follows each `where`.
pub type UserName = Text
  where not it.is_blank() and it.char_count() <= 100, "Enter a name of up to 100 characters."

// Coauthors see each other's profiles. `email` is the account's address, as `email_key` gives it.
pub data Profile { name: UserName, email: Text }

// Addresses that differ only in the case of A to Z are one mailbox. Unicode's folding goes further,
// and would give the owner of ſam@ the invitations for sam@.
pub fn email_key(address: Str) -> Text { address.lower_ascii() }

// The page's type is kept apart from the row, so that a field added here isn't sent to anyone.
pub data SavedSheet { sheet: Sheet }

pub data PaperIndexes { author: store.Index<Text>, invited: store.Index<Text> }

pub PaperIndexes is store.Indexes<Text, Paper> {
  fn add_keys(edit self, _id: Text, paper: Paper) {
    claim every name: Text {
      @author.has(name) == ((old @author).has(name) or paper.authors.has(name))
    }

    claim every name: Text {
      @invited.has(name) == ((old @invited).has(name) or paper.invited.has(name))
    }

    for author in paper.authors { @author.add(author) }
    for address in paper.invited { @invited.add(address) }
  }
}

// Exports get their rows from access.stet.
pub type State {
  pub profiles: store.Table<Text, Profile> = store.Table(),  // by user id
  pub usage: store.Table<Text, Usage> = store.Table(),  // by user id
  pub papers: store.Table<Text, Paper, store.InMemory, PaperIndexes> = store.Table(),  // by id
  pub past_rounds: store.Table<(Text, Int), PastRound> = store.Table(),  // by paper and number

  // How often the account at each address has been enabled again. See news.stet.
  pub times_enabled: store.Table<Text, Int> = store.Table(),

  // By paper, round number and author.
  pub sheets: store.Table<(Text, Int, Text), Private<SavedSheet>> = store.Table(),
}

pub State is store.Tables { usage as "invitations_sent" }

pub fn State.email_of(self, user_id: Str) -> Text {
  // The rules and the code both call this, so only this claim would notice a mistake in it.
  claim if @profiles.row(user_id) is some(profile) {
    result == profile.email
  } else {
    result.is_empty()
  }

  @profiles.get(user_id)?.email else ""
}

pub fn State.usage_on(self, user_id: Str, at: Moment) -> Usage {
  // The rules and the code share this too.
  claim if @usage.row(user_id) is some(saved) and saved.day == time.date(at) {
    result == saved
  } else {
    result == Usage { day: time.date(at), invitations: 0 }
  }

  day = time.date(at)
  if @usage.get(user_id) is some(saved) and saved.day == day { return saved }
  Usage { day, invitations: 0 }
}

// Refuses the call if that's more than the user has left for the day.
pub fn State.spend(edit self, user_id: Str, at: Moment, allowance: Allowance, count: Int = 1) {
  @usage.put(user_id, @usage_on(user_id, at).after_spending(allowance, count))
}

pub const database = saved_state.Database<State>.new()

// Users sign in with an email address that they've shown is theirs. Their session is in a cookie.
pub const store_options: saved_state.Options = saved_state.Options {
  members: members.Options {
    token_transport: :cookie,
    names: :confirmed_emails,
    // So that an admin who leaves can be removed by another.
    top_role: Role.admin.rank(),
  },
}

pub State is saved_state.Stored {
  keeps_members = true
  keeps_jobs = true
  staff_role = Role.staff.rank()  // The lowest rank for an export that takes `Staff`.

  // This runs after every change, whichever mutation, job or sign-up made it. If a rule is broken,
  // nothing is saved. Each `proved require` says that no mutation can break that rule.
  fn rules(before: State, after: State, edit tx: saved_state.Tx) {
    // A new table won't compile until it's listed here, as a reminder to give it rules.
    State { profiles: _, usage: _, papers: _, past_rounds: _, times_enabled: _, sheets: _ } = after

    // ## rules/upgrade.stet
    // An upgrade does this once to each old round, even one that has ended or is final.
    if rules.only_names_old_rounds(before, after) { return }

    user = copy tx.user_id

    // ## rules/profiles.stet
    tx.guard_rule(
      "only staff can set someone else's profile",
      rules.profiles_are_own(user, tx.role, before, after),
    )

    tx.guard_rule("a profile's address never changes", rules.address_stays(before, after))

    // ## rules/authors.stet
    only_authors_act =
      tx.keeps_rule("a stranger can't change a paper", rules.only_authors_act(user, before, after))
    proved require only_authors_act

    joins_by_invitation = tx.keeps_rule(
      "an author was invited, and chose to join",
      rules.joins_by_invitation(user, before, after),
    )
    proved require joins_by_invitation

    nobody_has_two_seats =
      tx.keeps_rule("nobody is listed twice", rules.nobody_has_two_seats(before, after))
    proved require nobody_has_two_seats

    nobody_is_pushed_out = tx.keeps_rule(
      "nobody is taken off a paper after a round",
      rules.nobody_is_pushed_out(user, before, after),
    )
    proved require nobody_is_pushed_out

    only_lead_decides = tx.keeps_rule(
      "only the lead prepares or opens a round",
      rules.only_lead_decides(user, before, after),
    )
    proved require only_lead_decides

    only_lead_calls_off = tx.keeps_rule(
      "only the lead calls off a round",
      rules.only_lead_calls_off(user, before, after),
    )
    proved require only_lead_calls_off

    leaving_settles_nothing = tx.keeps_rule(
      "leaving ends the round, and settles nothing",
      rules.leaving_settles_nothing(before, after),
    )
    proved require leaving_settles_nothing

    // ## rules/rounds.stet
    round_is_fixed =
      tx.keeps_rule("a round's plan and authors don't change", rules.round_is_fixed(before, after))
    proved require round_is_fixed

    names_are_kept = tx.keeps_rule(
      "a round keeps the names that it opened with",
      rules.names_are_kept(before, after),
    )
    proved require names_are_kept

    rounds_stay_on_record =
      tx.keeps_rule("an earlier round stays on record", rules.rounds_stay_on_record(before, after))
    proved require rounds_stay_on_record

    endings_are_own = tx.keeps_rule(
      "the record says who ended a round, when and how",
      rules.endings_are_own(user, tx.now, before, after),
    )
    proved require endings_are_own

    // ## rules/sheets.stet
    sheets_are_own = tx.keeps_rule(
      "only its author changes a sheet, and only in time",
      rules.sheets_are_own(user, before, after),
    )
    proved require sheets_are_own

    sheets_are_valid = tx.keeps_rule(
      "a sheet gives every point to the others",
      rules.sheets_are_valid(before, after),
    )
    proved require sheets_are_valid

    handed_in_means_saved = tx.keeps_rule(
      "a sheet counts as handed in just when it's saved",
      rules.handed_in_means_saved(before, after),
    )
    proved require handed_in_means_saved

    totals_wait_for_all = tx.keeps_rule(
      "totals wait for every sheet, and then stay",
      rules.totals_wait_for_all(before, after),
    )
    proved require totals_wait_for_all

    ranking_is_of_sheets = tx.keeps_rule(
      "a proposal ranks its own round's sheets",
      rules.ranking_is_of_sheets(before, after),
    )
    proved require ranking_is_of_sheets

    // ## rules/orders.stet
    accepts_for_self = tx.keeps_rule(
      "an acceptance is its author's own, of this billing",
      rules.accepts_for_self(user, tx.now, before, after),
    )
    proved require accepts_for_self

    acceptances_stand = tx.keeps_rule(
      "an acceptance stands until the billing changes",
      rules.acceptances_stand(before, after),
    )
    proved require acceptances_stand

    billing_is_own = tx.keeps_rule(
      "a round says who last changed its billing",
      rules.billing_is_own(user, before, after),
    )
    proved require billing_is_own

    suggestions_are_own = tx.keeps_rule(
      "a suggestion and its acceptances are their authors' own, and it's never edited",
      rules.suggestions_are_own(user, tx.now, before, after),
    )
    proved require suggestions_are_own

    suggestions_stand = tx.keeps_rule(
      "a suggestion and its acceptances stand until its maker withdraws it",
      rules.suggestions_stand(user, before, after),
    )
    proved require suggestions_stand

    suggestions_are_valid = tx.keeps_rule(
      "a suggestion lists each author once, with any senior author last and apart",
      rules.suggestions_are_valid(before, after),
    )
    proved require suggestions_are_valid

    offers_stay_distinct = tx.keeps_rule(
      "no two orders on offer are the same, or by the same author",
      rules.offers_stay_distinct(before, after),
    )
    proved require offers_stay_distinct

    one_order_is_final =
      tx.keeps_rule("at most one order is final", rules.one_order_is_final(before, after))
    proved require one_order_is_final

    final_stays = tx.keeps_rule("a final order never changes", rules.final_stays(before, after))
    proved require final_stays

    // ## rules/allowances.stet
    usage_is_limited = tx.keeps_rule(
      "a day's counts only go up, and stay within their limits",
      rules.usage_is_limited(user, tx.now, before, after),
    )
    proved require usage_is_limited

    growth_is_counted = tx.keeps_rule(
      "whatever adds a paper, a round or mail is counted",
      rules.growth_is_counted(user, tx.now, before, after),
    )
    proved require growth_is_counted
  }
}
