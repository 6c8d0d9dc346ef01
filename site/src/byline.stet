// The authors in order, as they'd appear under the paper's title.
import ../../src/shown_round { ShownProposal, ShownRound }
import ./billing

pub view Byline(proposal: ShownProposal) {
  live credited = billing.credits(proposal.places.map(it => it.author.name), proposal.equal_billing)

  <div>
    <p class="byline">
      for at, credit in @credited key at {
        if at > 0 { ", " }
        <span>
          {credit.name} if not credit.mark.is_empty() { <sup>{credit.mark}</sup> }
        </span>
      }
    </p>
    for note in billing.footnotes(@credited) {
      <p class="footnote muted">"{note.mark} {note.text}"</p>
    }
  </div>
}

pub view SeniorNote(round: ShownRound) {
  if round.senior is some(name) {
    <small class="muted">"As senior author, {name} is listed last whatever the totals."</small>
  }
}
