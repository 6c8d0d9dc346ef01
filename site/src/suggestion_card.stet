// An order that an author has suggested beside the proposed one.
import icons { Icon }
import widgets/dialog
import ../../src/shown_round { Place, ShownProposal, ShownRound, ShownSuggestion }
import ../../src/suggestions { SuggestionKey }
import ./offer_card { OfferCard }
import ./offers { Offer, Status }

pub view SuggestionCard(
  id: Str,
  round: ShownRound,
  proposal: ShownProposal,
  suggestion: ShownSuggestion,
  round_status: Status,
) {
  live offer = offers.suggested(round, suggestion, round_status)

  <OfferCard round={round} offer={@offer}>
    <Moves places={proposal.places} authors={suggestion.order.authors}/>
    <div class="why">
      <p>"Suggested by " <bdi>{suggestion.maker.label}</bdi></p>
      <blockquote>{suggestion.reason}</blockquote>
    </div>
    view buttons() {
      <SuggestionButtons id={id} round={round} suggestion={suggestion} offer={@offer}/>
    }
  </OfferCard>
}

// How far each of `authors` is from their place in the proposed order.
view Moves(places: [Place], authors: [Text]) {
  live proposed = places.map(place => place.author.id)
  live moved = authors.count(id => authors.find(id) != @proposed.find(id))

  <ul class="moves" aria-label="Moves from the proposed order">
    for to, id in authors key id {
      from = @proposed.find(id) else panic("every author has a place")
      if from == to { continue }
      <li class.up={to < from}>
        <Icon name={if to < from { icons.arrow_up } else { icons.arrow_down }}/>
        <span>
          <bdi>{places[from].author.label}</bdi>
          if to < from { " up " } else { " down " }
          {(to - from).abs().with_noun("place", "places")}
        </span>
      </li>
    }
    if @moved == 0 {
      <li class="muted">"Nobody moves from the proposed order. Only the billing differs."</li>
    } else if @moved < places.size {
      <li class="muted">"Nobody else moves from the proposed order."</li>
    }
  </ul>
}

view SuggestionButtons(id: Str, round: ShownRound, suggestion: ShownSuggestion, offer: Offer) {
  live suggestion_key = SuggestionKey { id, round: round.number, number: suggestion.number }

  action withdraw() {
    skip if running

    detail = "It goes for everyone, with its acceptances. You can then make another."
    if await dialog.confirm(
      "Withdraw your suggestion?",
      detail,
      accept: "Withdraw",
      is_destructive: true,
    ) {
      await Server.suggestions.withdraw(@suggestion_key)
    }
  }

  if offer.is_awaiting_me(round) {
    <div class="row">
      <button
        class="primary"
        aria-label="Accept this suggestion from {suggestion.maker.label}"
        on.click={await Server.suggestions.accept(@suggestion_key)}
      >
        <Icon name={icons.check}/>"Accept this suggestion"
      </button>
    </div>
  } else if suggestion.maker.is_you {
    <div class="row"><button on.click={withdraw()}>"Withdraw my suggestion"</button></div>
  }
}
