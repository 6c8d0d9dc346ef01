// A paper whose round has orders on offer, one of which may have become final.
import ../../src/papers { ShownPaper }
import ../../src/shown_round { ShownProposal, ShownRound }
import ./offers { Status }
import ./proposed_card { ProposedCard, terms }
import ./results { CreditCard, PartsCard }
import ./statement_card { StatementCard }
import ./suggestion_card { SuggestionCard }
import ./ties_card { TiesCard }

pub fn round_status(paper: ShownPaper) -> Status {
  if paper.stage is :final { :final } else { :open }
}

pub view ReviewStage(paper: ShownPaper, round: ShownRound, proposal: ShownProposal) {
  live status = round_status(paper)

  // A final order comes first. Each branch has its own ProposedCard, since the browser would scroll
  // to follow one that stayed, past a suggestion that had just become final.
  if offers.final_suggestion(round) is some(agreed) {
    <SuggestionCard
      id={paper.id}
      round={round}
      proposal={proposal}
      suggestion={agreed}
      round_status={@status}
    />
    <StatementCard statement={paper.statement}/>
    <ProposedCard id={paper.id} round={round} proposal={proposal} round_status={@status}/>
  } else {
    <ProposedCard id={paper.id} round={round} proposal={proposal} round_status={@status}/>
    <StatementCard statement={paper.statement}/>
  }
  for suggestion in proposal.suggestions if suggestion.number != round.final_suggestion {
    <SuggestionCard
      id={paper.id}
      round={round}
      proposal={proposal}
      suggestion={suggestion}
      round_status={@status}
    />
  }
  if @status is :open and proposal.places.any(place => place.tie_with_next is not none) {
    <TiesCard terms={terms(paper.id, round, proposal)} round={round} proposal={proposal}/>
  }
  <CreditCard round={round} places={proposal.places}/>
  <PartsCard plan={round.plan} places={proposal.places}/>
}
