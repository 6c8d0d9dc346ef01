// A paper whose round is collecting sheets.
import ../../src/papers { ShownPaper }
import ../../src/rounds
import ../../src/shown_round { ShownRound }
import ./authors_card { AuthorRow }
import ./reason_dialog { ReasonDialog }

pub view SheetsStage(paper: ShownPaper, round: ShownRound) {
  <section class="card stack">
    <header>
      <h2>"Round {round.number} is open"</h2>
      if paper.allowed.has(:call_off) { <CallOffButton id={paper.id} number={round.number}/> }
    </header>
    <ul class="people">
      for seat in round.seats key seat.author.id { <AuthorRow author={seat.author}></AuthorRow> }
    </ul>
  </section>
}

view CallOffButton(id: Str, number: Int) {
  var is_asking = false

  <button class="small ghost" on.click={@is_asking = true}>"Call off round"</button>
  if @is_asking {
    <ReasonDialog
      title="Call off round {number}?"
      detail="Its totals will never be worked out. You can then change the weights or invite someone, and open another."
      accept="Call it off"
      on.send={await Server.rounds.call_off(id, number, value)}
      on.close={@is_asking = false}
    />
  }
}
