// The orders on offer. The server sends the proposed one and the suggestions in different shapes,
// and this reads either as an Offer.
import ../../src/authors { Author }
import ../../src/round { Order }
import ../../src/shown_round { ShownProposal, ShownRound, ShownSuggestion }
import ./billing { MarkedName }

pub type Kind = proposed | suggested

// How things stand for one order, or for a whole round. An earlier round is `not_agreed`.
pub type Status = open | final | not_agreed

// `accepted` has those who have accepted this very order, by user id.
pub data Offer { kind: Kind, status: Status, order: Order, accepted: Map<Text, Moment> }

pub fn proposed(round: ShownRound, proposal: ShownProposal, round_status: Status) -> Offer {
  var accepted = Map<Text, Moment>()
  for seat in round.seats {
    if seat.accepted is some(at) { accepted[seat.author.id] = at }
  }

  status = status_in(round_status, was_passed_over: round.final_suggestion is not none)
  Offer { kind: :proposed, status, order: proposed_order(proposal), accepted }
}

pub fn suggested(round: ShownRound, suggestion: ShownSuggestion, round_status: Status) -> Offer {
  status = status_in(round_status, was_passed_over: round.final_suggestion != suggestion.number)
  Offer { kind: :suggested, status, order: suggestion.order, accepted: suggestion.accepted }
}

fn status_in(round_status: Status, was_passed_over: Bool) -> Status {
  if round_status is :final and was_passed_over { :not_agreed } else { round_status }
}

pub fn proposed_order(proposal: ShownProposal) -> Order {
  Order {
    authors: proposal.places.map(place => place.author.id),
    equal_billing: Set.of(proposal.equal_billing),
  }
}

pub fn Offer.is_awaiting_me(self, round: ShownRound) -> Bool {
  round.seats.any(seat => seat.author.is_you and not @accepted.has(seat.author.id))
}

pub fn marked_names_in(round: ShownRound, order: Order) -> List<MarkedName> {
  names = order.authors.map(id => author_in(round, id).name)
  billing.marked_names(names, order.equal_billing.keys())
}

pub fn author_in(round: ShownRound, id: Str) -> Author {
  round.seats.first_where(seat => seat.author.id == id)?.author
    else panic("every author has a seat")
}

pub fn final_suggestion(round: ShownRound) -> ShownSuggestion? {
  round.proposal?.suggestions.first_where(it => it.number == round.final_suggestion)
}

pub fn has_my_suggestion(proposal: ShownProposal) -> Bool {
  proposal.suggestions.any(suggestion => suggestion.maker.is_you)
}
