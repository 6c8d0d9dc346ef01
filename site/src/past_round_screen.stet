// A round that didn't settle the order, as it stood when it ended.
import ../../src/history
import ./acceptances_card { AcceptancesCard }
import ./history_card { EndingNote }
import ./layout { BackLink, Shell }
import ./plan_card { PlanCard }
import ./proposed_card { ProposedCard }
import ./results { CreditCard, OwnSheetLink, PartsCard }
import ./suggestion_card { SuggestionCard }

view PastRoundScreen(id: Text, number: Int) at "/papers/{id}/rounds/{number}" in Shell {
  live past = await Server.history.get(id, number)
  live round = @past.round

  <title>"Round {number}"</title>
  <main class="flow">
    <BackLink href="/papers/{id}" label={@round.plan.title}/>
    <h1>"Round {number}"</h1>
    <div class="with-aside">
      <div>
        if @round.proposal is some(proposal) {
          <ProposedCard
            id={id}
            round={@round}
            proposal={proposal}
            round_status={:not_agreed}
            ending={@past.ending}
          />
          for suggestion in proposal.suggestions {
            <SuggestionCard
              id={id}
              round={@round}
              proposal={proposal}
              suggestion={suggestion}
              round_status={:not_agreed}
            />
          }
          <CreditCard round={@round} places={proposal.places}/>
          <PartsCard plan={@round.plan} places={proposal.places}/>
        } else {
          <section class="card stack">
            <h2 class="eyebrow">
              if @past.ending.reason is none {
                "Ended, with no totals"
              } else {
                "Called off, with no totals"
              }
            </h2>
            <div><EndingNote ending={@past.ending}/></div>
          </section>
        }
      </div>
      <aside>
        if @round.proposal is some(proposal) {
          <AcceptancesCard round={@round} proposal={proposal} round_status={:not_agreed}/>
        }
        <PlanCard plan={@round.plan}></PlanCard>
        <OwnSheetLink id={id} round={@round}/>
      </aside>
    </div>
  </main>
}
