// A paper whose round has proposed an order, which may have become final.
import calls
import icons { Icon }
import locale
import ../../src/papers { ShownPaper }
import ../../src/review { Terms }
import ../../src/shown_round { Seat, ShownProposal, ShownRound }
import ./authors_card { AuthorRow }
import ./byline { Byline, CopyButtons }
import ./reason_dialog { ReasonDialog }
import ./results { CreditCard, PartsCard }
import ./ties_card { TiesCard }

pub view ReviewStage(paper: ShownPaper, round: ShownRound, proposal: ShownProposal) {
  live is_final = paper.stage is :final
  live terms = Terms { id: paper.id, number: round.number, equal_billing: proposal.equal_billing }

  <section class="card stack next" class.settled={@is_final}>
    <h2 class="eyebrow">
      if @is_final { "Final author order" } else { "Proposed in round {round.number}" }
    </h2>
    <Byline proposal={proposal}/>
    if not @is_final {
      if proposal.billed_by is some(name) {
        <p class="muted">
          "{name} changed the equal billing, so only acceptances since then count."
        </p>
      }
      <Answer terms={@terms} round={round}/>
    } else if round.seats.filter_map(seat => seat.accepted).max() is some(settled) {
      <p class="muted">
        "All {round.seats.size} authors accepted round {round.number}, the last on {locale.moment_date(settled, :long)}."
      </p>
      <CopyButtons proposal={proposal}/>
    }
  </section>
  if not @is_final and proposal.places.any(place => place.tie_with_next is not none) {
    <TiesCard terms={@terms} round={round} proposal={proposal}/>
  }
  <CreditCard round={round} places={proposal.places}/>
  <PartsCard plan={round.plan} places={proposal.places}/>
}

view Answer(terms: Terms, round: ShownRound) {
  live decision = calls.deciding_on(terms)
  live awaited = round.seats.filter(seat => seat.accepted is none).map(seat => seat.author)
  live is_my_turn = @awaited.any(author => author.is_you)
  var is_asking = false

  <p class="muted" role="status">
    if not @is_my_turn {
      "You've accepted. Waiting for {locale.list(@awaited.map(author => author.label))}."
    } else if @awaited.size == 1 {
      "Everyone else has accepted. If you do too, this order is final and can't be changed."
    } else {
      "This order becomes final when all {round.seats.size} of you have accepted it."
    }
  </p>
  <div class="row">
    if @is_my_turn {
      <button class="primary" on.click={await Server.review.accept(@decision.seen)}>
        <Icon name={icons.check}/>"Accept this order"
      </button>
    }
    <button on.click={@is_asking = true}>"Ask for another round"</button>
  </div>
  if @is_asking {
    <ReasonDialog
      title="Ask for another round?"
      detail="This ends round {round.number} for everyone. The lead can adjust the weights, and then you'll all hand in new sheets."
      accept="End this round"
      on.send={await Server.review.ask_for_another(terms.id, round.number, value)}
      on.close={@is_asking = false}
    />
  }
}

pub view AcceptancesCard(seats: [Seat], has_ended: Bool = false) {
  <section class="card stack">
    <h2>"{seats.count(seat => seat.accepted is not none)} of {seats.size} accepted"</h2>
    <ul class="people">
      for seat in seats key seat.author.id {
        <AuthorRow author={seat.author} note={seat.accepted.map(at => locale.date_time(at))}>
          if seat.accepted is not none {
            <span class="status success">"Accepted"</span>
          } else if not has_ended {
            <span class="status">"Not yet"</span>
          }
        </AuthorRow>
      }
    </ul>
  </section>
}
