// A round that didn't settle the order, as it stood when it ended.
import ../../src/history
import ./byline { Byline }
import ./history_card { EndingNote }
import ./layout { BackLink, Shell }
import ./offers
import ./plan_card { PlanCard }
import ./results { CreditCard, OwnSheetLink, PartsCard }
import ./review_stage { AcceptancesCard }
import ./suggestion_card { SuggestionCard }

view PastRoundScreen(id: Text, number: Int) at "/papers/{id}/rounds/{number}" in Shell {
  live past = await Server.history.get(id, number)
  live round = @past.round

  <title>"Round {number}"</title>
  <main class="flow">
    <BackLink href="/papers/{id}" label={@round.plan.title}/>
    <h1>"Round {number}"</h1>
    <div class="with-aside">
      <div>
        <section class="card stack">
          if @round.proposal is some(proposal) {
            <h2 class="eyebrow">"Proposed, but not agreed"</h2>
            <Byline credited={offers.proposed_credits(proposal)}/>
          } else if @past.ending.reason is none {
            <h2 class="eyebrow">"Ended, with no totals"</h2>
          } else {
            <h2 class="eyebrow">"Called off, with no totals"</h2>
          }
          <div><EndingNote ending={@past.ending}/></div>
        </section>
        if @round.proposal is some(proposal) {
          for suggestion in proposal.suggestions {
            <SuggestionCard id={id} round={@round} proposal={proposal} suggestion={suggestion}/>
          }
          <CreditCard round={@round} places={proposal.places}/>
          <PartsCard plan={@round.plan} places={proposal.places}/>
        }
      </div>
      <aside>
        if @round.proposal is not none { <AcceptancesCard round={@round} has_ended={true}/> }
        <PlanCard plan={@round.plan}></PlanCard>
        <OwnSheetLink id={id} round={@round}/>
      </aside>
    </div>
  </main>
}
