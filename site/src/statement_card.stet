// Who did what, below a final order.
import icons { Icon }
import ../../src/statement { Contributions, Statement }
import ./copying { copy_out }
import ./statement_lines

// This draws nothing until the order is final.
pub view StatementCard(statement: Statement?) {
  if statement is some(outcome) {
    <section class="card stack statement">
      <h2>"Contribution statement"</h2>
      match outcome {
        :given(contributions) => <Lines contributions={contributions}/>
        :single_part => <p class="muted">
          "With a single part, a statement would only repeat the shares, so there isn't one."
        </p>
        :three_authors => <p class="muted">
          "With three authors, a statement would give away your sheets, so there isn't one."
        </p>
      }
    </section>
  }
}

view Lines(contributions: Contributions) {
  live lines = statement_lines.of(contributions)
  live text = @lines.map(line => line.text()).join("\n")

  for at, line in @lines key at {
    <p>
      <strong><bdi>{line.heading}</bdi>": "</strong>
      for place, entry in line.entries key place { <bdi>{entry.name}</bdi> {entry.after} }
    </p>
  }
  <div class="row copy">
    <button on.click={await copy_out(@text, what: "statement")}>
      <Icon name={icons.clipboard}/>"Copy the statement"
    </button>
  </div>
}
