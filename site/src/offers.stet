// What the cards for the proposed order and for a suggestion share. `seats` says who has accepted
// the order that's being shown.
import locale
import ../../src/authors { Author }
import ../../src/round { Order }
import ../../src/shown_round { Seat, ShownProposal, ShownRound, ShownSuggestion }
import ./billing { Credit }
import ./byline { CopyButtons }

pub fn author_in(round: ShownRound, id: Str) -> Author {
  round.seats.first_where(seat => seat.author.id == id)?.author
    else panic("every author has a seat")
}

pub fn proposed_credits(proposal: ShownProposal) -> List<Credit> {
  billing.credits(proposal.places.map(place => place.author.name), proposal.equal_billing)
}

pub fn suggested_credits(round: ShownRound, order: Order) -> List<Credit> {
  names = order.authors.map(id => author_in(round, id).name)
  billing.credits(names, order.equal_billing.keys())
}

pub fn seats_for(round: ShownRound, suggestion: ShownSuggestion) -> List<Seat> {
  round.seats.map(seat => Seat { ..seat, accepted: suggestion.accepted.get(seat.author.id) })
}

pub fn final_suggestion(round: ShownRound) -> ShownSuggestion? {
  round.proposal?.suggestions.first_where(it => it.number == round.final_suggestion)
}

pub fn has_my_suggestion(proposal: ShownProposal) -> Bool {
  proposal.suggestions.any(suggestion => suggestion.maker.is_you)
}

pub fn is_awaiting_me(seats: [Seat]) -> Bool {
  seats.any(seat => seat.author.is_you and seat.accepted is none)
}

pub view Awaited(seats: [Seat]) {
  live awaited = seats.filter(seat => seat.accepted is none).map(seat => seat.author.label)
  live is_last = is_awaiting_me(seats) and @awaited.size == 1

  <p class={if @is_last { "warning" } else { "muted" }} role="status">
    if not is_awaiting_me(seats) {
      "You've accepted. Waiting for {locale.list(@awaited)}."
    } else if @is_last {
      "Everyone else has accepted. If you do too, this order is final and can't be changed."
    } else {
      "This order becomes final when all {seats.size} of you have accepted it."
    }
  </p>
}

pub view AcceptedBy(seats: [Seat]) {
  live names = seats.filter(seat => seat.accepted is not none).map(seat => seat.author.label)

  <p class="accepted-by">
    if @names.is_empty() {
      "Accepted by nobody."
    } else {
      "Accepted by {@names.size} of {seats.size}: {locale.list(@names)}."
    }
  </p>
}

pub view Settled(number: Int, seats: [Seat], credited: [Credit]) {
  if seats.filter_map(seat => seat.accepted).max() is some(settled) {
    <p class="muted">
      "All {seats.size} authors accepted round {number}, the last on {locale.moment_date(settled, :long)}."
    </p>
    <CopyButtons credited={credited}/>
  }
}
