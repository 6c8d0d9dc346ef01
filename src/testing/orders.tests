// A group's orders on offer. A helper whose name starts with a word such as `accepting` returns a
// call about the paper's latest round, for any author to send.
import calls { ExportCall, Seen }
import ../review { Terms }
import ../round { Order, Reason }
import ../shown_round { ShownSuggestion }
import ../suggestions { SuggestionKey }
import ./group { Group }

// The first names of those who have accepted each order on offer, starting with the proposed one.
pub fn acceptances(group: Group) -> List<Text> {
  seats = copy (group.paper().round else panic("no round is open")).seats
  accepted = [seats.filter(seat => seat.accepted is not none)]
    + standing(group).map(it => seats.filter(seat => it.accepted.has(seat.author.id)))
  accepted.map(those => those.map(seat => Text(seat.author.name.cut(' ').0)).join(" "))
}

// ## The proposed order

pub fn seen_now(group: Group) -> Seen<Terms> {
  round = copy (group.paper().round else panic("no round is open"))
  equal_billing = round.proposal?.equal_billing else []
  Seen.of(Terms { id: group.id, number: round.number, equal_billing })
}

// This is for the billing as it stands now.
pub fn accepting_proposed(group: Group) -> ExportCall<()> { Server.review.accept(seen_now(group)) }

// The authors in these seats each accept it, in turn.
pub fn accept_proposed(group: Group, seats: [Int]) {
  for seat in seats { group.in_seat(seat).send(accepting_proposed(group)) }
}

pub fn all_accept_proposed(group: Group) { accept_proposed(group, [0, 1, 2, 3]) }

pub fn asking_for_another(group: Group, reason: Reason = "Once more") -> ExportCall<()> {
  Server.review.ask_for_another(group.id, group.paper().lineup.rounds_opened, reason)
}

// ## Suggestions

// `names` are first names, as in "Ann Cy Bo Di". A word that isn't one is taken for an id.
pub fn order_of(group: Group, names: Str, equal_billing: [Int] = []) -> Order {
  everyone = group.paper().authors
  ids = names.words().list().map(name => {
    everyone.first_where(it => it.email == "{name.lower_ascii()}@example.com")?.id else Text(name)
  })

  Order { authors: ids, equal_billing: Set.of(equal_billing) }
}

pub fn suggesting(
  group: Group,
  names: Str = "Ann Cy Bo Di",
  equal_billing: [Int] = [],
  reason: Reason = "I ran every experiment alone",
) -> ExportCall<()> {
  order = order_of(group, names, equal_billing: equal_billing)
  Server.suggestions.suggest(group.id, group.paper().lineup.rounds_opened, order, reason)
}

pub fn standing(group: Group) -> List<ShownSuggestion> {
  group.paper().round?.proposal?.suggestions else []
}

// Names the standing suggestion at this position.
pub fn key_of(group: Group, at: Int = 0) -> SuggestionKey {
  round = group.paper().lineup.rounds_opened
  SuggestionKey { id: group.id, round, number: standing(group)[at].number }
}

pub fn accepting_suggestion(group: Group, at: Int = 0) -> ExportCall<()> {
  Server.suggestions.accept(key_of(group, at: at))
}

pub fn accept_suggestion(group: Group, seats: [Int], at: Int = 0) {
  for seat in seats {
    group.in_seat(seat).send(accepting_suggestion(group, at: at))
  }
}

pub fn withdrawing(group: Group, at: Int = 0) -> ExportCall<()> {
  Server.suggestions.withdraw(key_of(group, at: at))
}
