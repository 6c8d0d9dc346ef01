// A paper whose round is collecting sheets.
import locale
import ../../src/papers { ShownPaper }
import ../../src/rounds
import ../../src/shown_round { ShownRound }
import ./authors_card { AuthorRow }
import ./reason_dialog { ReasonDialog }
import ./senior_note { SeniorNote }

pub view SheetsStage(paper: ShownPaper, round: ShownRound) {
  live missing = round.seats.filter(seat => not seat.has_handed_in).map(seat => seat.author)
  live is_mine_in = not @missing.any(author => author.is_you)

  <section class="card stack next">
    if @is_mine_in {
      <h2>"Your sheet is in"</h2>
      <p class="muted">
        "The totals will appear once there's a sheet from {locale.list(@missing.map(it => it.label))}."
      </p>
    } else {
      <h2>"Round {round.number} needs your sheet"</h2>
      <p class="muted">
        "Divide 100 points for each part among your coauthors. Nobody sees any totals until every sheet is in."
      </p>
    }
    <div class="row">
      <a
        class="button"
        class.primary={not @is_mine_in}
        href="/papers/{paper.id}/rounds/{round.number}/sheet"
      >
        if @is_mine_in { "Change my sheet" } else { "Fill in my sheet" }
      </a>
    </div>
  </section>
  <section class="card stack">
    <header>
      <h2>"{round.seats.size - @missing.size} of {round.seats.size} sheets in"</h2>
      if paper.allowed.has(:call_off) { <CallOffButton id={paper.id} number={round.number}/> }
    </header>
    <ul class="people">
      for seat in round.seats key seat.author.id {
        <AuthorRow author={seat.author}>
          if seat.has_handed_in {
            <span class="status success">"Handed in"</span>
          } else {
            <span class="status">"Not yet"</span>
          }
        </AuthorRow>
      }
    </ul>
    <SeniorNote round={round}/>
  </section>
}

view CallOffButton(id: Str, number: Int) {
  var is_asking = false

  <button class="small ghost" on.click={@is_asking = true}>"Call off round"</button>
  if @is_asking {
    <ReasonDialog
      title="Call off round {number}?"
      detail="Its totals will never be worked out. You can then change the weights or invite someone, and open another."
      accept="Call it off"
      on.send={await Server.rounds.call_off(id, number, value)}
      on.close={@is_asking = false}
    />
  }
}
