// A paper whose round has orders on offer, one of which may have become final.
import calls
import icons { Icon }
import locale
import ../../src/papers { ShownPaper }
import ../../src/review { Terms }
import ../../src/shown_round { ShownProposal, ShownRound }
import ./authors_card { AuthorRow }
import ./byline { Byline }
import ./offers { AcceptedBy, Awaited, Settled }
import ./reason_dialog { ReasonDialog }
import ./results { CreditCard, PartsCard }
import ./statement_card { StatementCard }
import ./suggestion_card { SuggestionCard }
import ./ties_card { TiesCard }

pub view ReviewStage(paper: ShownPaper, round: ShownRound, proposal: ShownProposal) {
  live is_final = paper.stage is :final
  live terms = Terms { id: paper.id, number: round.number, equal_billing: proposal.equal_billing }
  live credited = offers.proposed_credits(proposal)

  if offers.final_suggestion(round) is some(agreed) {
    <SuggestionCard id={paper.id} round={round} proposal={proposal} suggestion={agreed}/>
    <StatementCard statement={paper.statement}/>
    <section class="card stack">
      <h2 class="eyebrow">"Proposed, but not agreed"</h2>
      <Byline credited={@credited}/>
      <AcceptedBy seats={round.seats}/>
    </section>
  } else {
    <section class="card stack next" class.settled={@is_final}>
      <h2 class="eyebrow">
        if @is_final { "Final author order" } else { "Proposed in round {round.number}" }
      </h2>
      <Byline credited={@credited}/>
      if @is_final {
        <Settled number={round.number} seats={round.seats} credited={@credited}/>
      } else {
        if proposal.rebilled_by is some(name) {
          <p class="muted">
            "{name} changed the equal billing, so only acceptances since then count."
          </p>
        }
        if not proposal.suggestions.is_empty() { <AcceptedBy seats={round.seats}/> }
        <Answer terms={@terms} round={round} proposal={proposal}/>
      }
    </section>
    <StatementCard statement={paper.statement}/>
  }
  for suggestion in proposal.suggestions if suggestion.number != round.final_suggestion {
    <SuggestionCard
      id={paper.id}
      round={round}
      proposal={proposal}
      suggestion={suggestion}
      is_open={not @is_final}
    />
  }
  if not @is_final and proposal.places.any(place => place.tie_with_next is not none) {
    <TiesCard terms={@terms} round={round} proposal={proposal}/>
  }
  <CreditCard round={round} places={proposal.places}/>
  <PartsCard plan={round.plan} places={proposal.places}/>
}

view Answer(terms: Terms, round: ShownRound, proposal: ShownProposal) {
  live decision = calls.deciding_on(terms)
  var is_asking = false

  <Awaited seats={round.seats}/>
  <div class="row">
    if offers.is_awaiting_me(round.seats) {
      <button class="primary" on.click={await Server.review.accept(@decision.seen)}>
        <Icon name={icons.check}/>"Accept this order"
      </button>
    }
    if not offers.has_my_suggestion(proposal) {
      <a class="button" href="/papers/{terms.id}/rounds/{round.number}/suggest">
        "Suggest another order"
      </a>
    }
    <button on.click={@is_asking = true}>"Ask for another round"</button>
  </div>
  if @is_asking {
    <ReasonDialog
      title="Ask for another round?"
      detail="This ends round {round.number} for everyone. The lead can adjust the weights, and then you'll all hand in new sheets."
      accept="End this round"
      on.send={await Server.review.ask_for_another(terms.id, round.number, value)}
      on.close={@is_asking = false}
    />
  }
}

// Who has accepted the final order, or else the proposed one.
pub view AcceptancesCard(round: ShownRound, has_ended: Bool = false) {
  live agreed = offers.final_suggestion(round)
  live seats = @agreed.map(suggestion => offers.seats_for(round, suggestion)) else round.seats

  <section class="card stack">
    <hgroup>
      <h2>"{@seats.count(seat => seat.accepted is not none)} of {@seats.size} accepted"</h2>
      if @agreed is not none {
        <p>"For the final order"</p>
      } else if round.proposal?.suggestions.is_empty() == false {
        <p>"For the proposed order"</p>
      }
    </hgroup>
    <ul class="people">
      for seat in @seats key seat.author.id {
        <AuthorRow author={seat.author} note={seat.accepted.map(at => locale.date_time(at))}>
          if seat.accepted is not none {
            <span class="status success">"Accepted"</span>
          } else if not has_ended {
            <span class="status">"Not yet"</span>
          }
        </AuthorRow>
      }
    </ul>
  </section>
}
