// Who has accepted the final order, or else the proposed one.
import locale
import ../../src/shown_round { ShownProposal, ShownRound }
import ./authors_card { AuthorRow }
import ./offers { Status }

pub view AcceptancesCard(round: ShownRound, proposal: ShownProposal, round_status: Status) {
  live offer = match offers.final_suggestion(round) {
    some(agreed) => offers.suggested(round, agreed, round_status)
    none => offers.proposed(round, proposal, round_status)
  }

  <section class="card stack">
    <hgroup>
      <h2>"{@offer.accepted.size} of {round.seats.size} accepted"</h2>
      if @offer.kind is :suggested {
        <p>"For the final order"</p>
      } else if not proposal.suggestions.is_empty() {
        <p>"For the proposed order"</p>
      }
    </hgroup>
    <ul class="people">
      for seat in round.seats key seat.author.id {
        accepted = @offer.accepted.get(seat.author.id)
        <AuthorRow author={seat.author} note={accepted.map(at => locale.date_time(at))}>
          if accepted is not none {
            <span class="status success">"Accepted"</span>
          } else if round_status is not :not_agreed {
            <span class="status">"Not yet"</span>
          }
        </AuthorRow>
      }
    </ul>
  </section>
}
