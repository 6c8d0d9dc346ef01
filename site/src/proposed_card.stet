// The order that a round's totals propose.
import calls
import icons { Icon }
import ../../src/review { Terms }
import ../../src/shown_round { Ending, ShownProposal, ShownRound }
import ./history_card { EndingNote }
import ./offer_card { OfferCard }
import ./offers { Offer, Status }
import ./reason_dialog { ReasonDialog }

// `ending` is for an earlier round's record, and takes the place of who had accepted. Otherwise
// they're listed only if there are suggestions to compare, since AcceptancesCard has them too.
pub view ProposedCard(
  id: Str,
  round: ShownRound,
  proposal: ShownProposal,
  round_status: Status,
  ending: Ending? = none,
) {
  live offer = offers.proposed(round, proposal, round_status)

  <OfferCard
    round={round}
    offer={@offer}
    lists_acceptances={ending is none and not proposal.suggestions.is_empty()}
  >
    if @offer.status is :open and proposal.rebilled_by is some(name) {
      <p class="muted">"{name} changed the equal billing, so only acceptances since then count."</p>
    }
    if ending is some(ended) { <div><EndingNote ending={ended}/></div> }
    view buttons() {
      <ProposedButtons id={id} round={round} proposal={proposal} offer={@offer}/>
    }
  </OfferCard>
}

// What an author agrees to by accepting the proposed order, as it's shown.
pub fn terms(id: Str, round: ShownRound, proposal: ShownProposal) -> Terms {
  Terms { id, number: round.number, equal_billing: proposal.equal_billing }
}

view ProposedButtons(id: Str, round: ShownRound, proposal: ShownProposal, offer: Offer) {
  live decision = calls.deciding_on(terms(id, round, proposal))
  var is_asking = false

  <div class="row">
    if offer.is_awaiting_me(round) {
      <button class="primary" on.click={await Server.review.accept(@decision.seen)}>
        <Icon name={icons.check}/>"Accept this order"
      </button>
    }
    if not offers.has_my_suggestion(proposal) {
      <a class="button" href="/papers/{id}/rounds/{round.number}/suggest">
        "Suggest another order"
      </a>
    }
    <button on.click={@is_asking = true}>"Ask for another round"</button>
  </div>
  if @is_asking {
    <ReasonDialog
      title="Ask for another round?"
      detail="This ends round {round.number} for everyone. The lead can adjust the weights, and then you'll all hand in new sheets."
      accept="End this round"
      on.send={await Server.review.ask_for_another(id, round.number, value)}
      on.close={@is_asking = false}
    />
  }
}
