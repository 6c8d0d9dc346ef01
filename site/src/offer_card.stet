// The card for an order on offer. ProposedCard and SuggestionCard add what's theirs alone.
import locale
import ../../src/shown_round { ShownRound }
import ./billing { MarkedName }
import ./byline { Byline, CopyButtons }
import ./offers { Kind, Offer, Status }

// `children` goes below the byline, and `buttons` is drawn while the order can be accepted.
pub view OfferCard(
  round: ShownRound,
  offer: Offer,
  lists_acceptances: Bool = true,
  children: view(),
  buttons: view(),
) {
  live marked = offers.marked_names_in(round, offer.order)

  <section
    class="card stack"
    class.suggestion={offer.kind is :suggested}
    class.next={offer.status is :open | :final}
    class.settled={offer.status is :final}
  >
    <h2 class="eyebrow">{heading(offer.kind, offer.status, round.number)}</h2>
    <Byline marked={@marked}/>
    children()
    if offer.status is :final {
      <Settled round={round} offer={offer} marked={@marked}/>
    } else if lists_acceptances {
      <AcceptedBy round={round} offer={offer}/>
    }
    if offer.status is :open {
      <Awaited round={round} offer={offer}/>
      buttons()
    }
  </section>
}

fn heading(kind: Kind, status: Status, number: Int) -> Text {
  how = if kind is :proposed { "Proposed" } else { "Suggested" }
  match status {
    :open => "{how} in round {number}"
    :final => "Final author order"
    :not_agreed => "{how}, but not agreed"
  }
}

view Settled(round: ShownRound, offer: Offer, marked: [MarkedName]) {
  if offer.accepted.values().max() is some(settled) {
    <p class="muted">
      "All {round.seats.size} authors accepted round {round.number}, the last on {locale.moment_date(settled, :long)}."
    </p>
    <CopyButtons marked={marked}/>
  }
}

view AcceptedBy(round: ShownRound, offer: Offer) {
  live names = labels(round, offer, have_accepted: true)

  <p class="accepted-by">
    if @names.is_empty() {
      "Accepted by nobody."
    } else {
      "Accepted by {@names.size} of {round.seats.size}: {locale.list(@names)}."
    }
  </p>
}

view Awaited(round: ShownRound, offer: Offer) {
  live awaited = labels(round, offer, have_accepted: false)
  live is_last = offer.is_awaiting_me(round) and @awaited.size == 1

  <p class={if @is_last { "warning" } else { "muted" }} role="status">
    if not offer.is_awaiting_me(round) {
      "You've accepted. Waiting for {locale.list(@awaited)}."
    } else if @is_last {
      "Everyone else has accepted. If you do too, this order is final and can't be changed."
    } else {
      "This order becomes final when all {round.seats.size} of you have accepted it."
    }
  </p>
}

fn labels(round: ShownRound, offer: Offer, have_accepted: Bool) -> List<Text> {
  round.seats
    .filter(seat => offer.accepted.has(seat.author.id) == have_accepted)
    .map(seat => seat.author.label)
}
