// A paper whose round has proposed an order.
import ../../src/shown_round { ShownProposal, ShownRound }
import ./byline { Byline }
import ./results { CreditCard, PartsCard }

pub view ReviewStage(round: ShownRound, proposal: ShownProposal) {
  <section class="card stack next">
    <h2 class="eyebrow">"Proposed in round {round.number}"</h2>
    <Byline places={proposal.places}/>
  </section>
  <CreditCard plan={round.plan} places={proposal.places}/>
  <PartsCard plan={round.plan} places={proposal.places}/>
}
