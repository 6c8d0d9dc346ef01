// The near ties in a proposed order, for which any author can propose equal billing.
import calls
import widgets/dialog
import ../../src/review { Terms }
import ../../src/shown_round { ShownProposal, ShownRound }
import ./figures { percent }

pub view TiesCard(terms: Terms, round: ShownRound, proposal: ShownProposal) {
  live decision = calls.deciding_on(terms)

  action set_billing(place: Int, is_equal: Bool) {
    skip if running

    if round.seats.any(seat => seat.accepted is not none) {
      detail = "Those who have accepted the proposed order will have to accept it again."
      if not await dialog.confirm("Change the billing?", detail, accept: "Change it") { return }
    }

    await Server.review.set_billing(@decision.seen, place, is_equal)
  }

  <section class="card stack">
    <hgroup>
      <h2>"Near ties"</h2>
      <p>
        "These authors are close enough that they might deserve equal billing."
        if not proposal.suggestions.is_empty() { " A change here is only to the proposed order." }
      </p>
    </hgroup>
    <ul class="list ties">
      for at, place in proposal.places if place.tie_with_next is not none key at {
        next = proposal.places[at + 1]
        pair: Text = "{place.author.label} and {next.author.label}"
        is_equal = proposal.equal_billing.has(at)
        verb = if is_equal { "Bill separately" } else { "Bill equally" }
        <li>
          <div>
            {pair}
            <small>
              if place.tie_with_next is some(:exact) {
                "Exactly {percent(place.share)} each, so in alphabetical order"
              } else {
                "{percent(place.share)} and {percent(next.share)}"
              }
            </small>
          </div>
          if is_equal { <span class="badge success wide-only">"Equal billing"</span> }
          <button
            class="small"
            aria-label="{verb}: {pair}"
            on.click={set_billing(at, not is_equal)}
          >
            {verb}
          </button>
        </li>
      }
    </ul>
  </section>
}
