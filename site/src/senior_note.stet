// Says that a round has a senior author, if it does.
import ../../src/shown_round { ShownRound }

pub view SeniorNote(round: ShownRound) {
  if round.senior is some(name) {
    <small class="muted">"As senior author, {name} is listed last whatever the totals."</small>
  }
}
