// A paper before its first round, or between two.
import calls
import ../../src/papers { ShownPaper }
import ../../src/rounds
import ./authors_card { AuthorsCard }
import ./history_card { EndingNote }

pub view SetupStage(paper: ShownPaper) {
  live decision = calls.deciding_on(paper.lineup)
  live number = paper.lineup.rounds_opened + 1
  live is_lead = paper.allowed.has(:prepare)

  <section class="card stack next">
    <h2>
      if @is_lead {
        "Get ready for round {@number}"
      } else {
        "Waiting for {paper.lead.label} to open round {@number}"
      }
    </h2>
    if paper.history.first() is some(latest) { <div><EndingNote ending={latest}/></div> }
    <p class="muted">
      if paper.obstacle is some(obstacle) {
        {obstacle}
      } else {
        "Opening the round fixes the authors and the weights, and gives everyone a sheet to fill in."
      }
    </p>
    if @is_lead {
      <div class="row">
        <button
          class="primary"
          disabled={paper.obstacle is not none}
          on.click={await Server.rounds.open(@decision.seen)}
        >
          "Open round {@number}"
        </button>
      </div>
    }
  </section>
  <AuthorsCard paper={paper}/>
}
