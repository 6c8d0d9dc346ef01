// An order that an author has suggested beside the proposed one.
import icons { Icon }
import widgets/dialog
import ../../src/shown_round { Place, Seat, ShownProposal, ShownRound, ShownSuggestion }
import ../../src/suggestions { SuggestionKey }
import ./byline { Byline }
import ./offers { AcceptedBy, Awaited, Settled }

// `is_open` says that the orders on offer can still be accepted.
pub view SuggestionCard(
  id: Str,
  round: ShownRound,
  proposal: ShownProposal,
  suggestion: ShownSuggestion,
  is_open: Bool = false,
) {
  live is_final = round.final_suggestion == suggestion.number
  live credited = offers.suggested_credits(round, suggestion.order)
  live seats = offers.seats_for(round, suggestion)

  <section
    class="card stack suggestion"
    class.next={is_open or @is_final}
    class.settled={@is_final}
  >
    <h2 class="eyebrow">
      if @is_final {
        "Final author order"
      } else if is_open {
        "Suggested in round {round.number}"
      } else {
        "Suggested, but not agreed"
      }
    </h2>
    <Byline credited={@credited}/>
    <Moves places={proposal.places} authors={suggestion.order.authors}/>
    <div class="why">
      <p>"Suggested by " <bdi>{suggestion.maker.label}</bdi></p>
      <blockquote>{suggestion.reason}</blockquote>
    </div>
    if @is_final {
      <Settled number={round.number} seats={@seats} credited={@credited}/>
    } else {
      <AcceptedBy seats={@seats}/>
    }
    if is_open {
      <Answer id={id} number={round.number} suggestion={suggestion} seats={@seats}/>
    }
  </section>
}

// How far each of `authors` is from their place in the proposed order.
view Moves(places: [Place], authors: [Text]) {
  live proposed = places.map(place => place.author.id)
  live moved = authors.count(id => authors.find(id) != @proposed.find(id))

  <ul class="moves" aria-label="Moves from the proposed order">
    for to, id in authors key id {
      from = @proposed.find(id) else panic("every author has a place")
      if from == to { continue }
      <li class.up={to < from}>
        <Icon name={if to < from { icons.arrow_up } else { icons.arrow_down }}/>
        <span>
          <bdi>{places[from].author.label}</bdi>
          if to < from { " up " } else { " down " }
          {(to - from).abs().with_noun("place", "places")}
        </span>
      </li>
    }
    if @moved == 0 {
      <li class="muted">"Nobody moves from the proposed order. Only the billing differs."</li>
    } else if @moved < places.size {
      <li class="muted">"Nobody else moves from the proposed order."</li>
    }
  </ul>
}

view Answer(id: Str, number: Int, suggestion: ShownSuggestion, seats: [Seat]) {
  live suggestion_key = SuggestionKey { id, round: number, number: suggestion.number }

  action withdraw() {
    skip if running

    detail = "It goes for everyone, with its acceptances. You can then make another."
    if await dialog.confirm(
      "Withdraw your suggestion?",
      detail,
      accept: "Withdraw",
      is_destructive: true,
    ) {
      await Server.suggestions.withdraw(@suggestion_key)
    }
  }

  <Awaited seats={seats}/>
  if offers.is_awaiting_me(seats) {
    <div class="row">
      <button
        class="primary"
        aria-label="Accept this suggestion from {suggestion.maker.label}"
        on.click={await Server.suggestions.accept(@suggestion_key)}
      >
        <Icon name={icons.check}/>"Accept this suggestion"
      </button>
    </div>
  } else if suggestion.maker.is_you {
    <div class="row"><button on.click={withdraw()}>"Withdraw my suggestion"</button></div>
  }
}
