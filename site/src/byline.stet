// The authors in order, as they'd appear under the paper's title.
import ../../src/shown_round { ShownProposal }
import ./billing

pub view Byline(proposal: ShownProposal) {
  live credited = billing.credits(proposal.places.map(it => it.author.name), proposal.equal_billing)

  <div>
    <p class="byline">
      for at, credit in @credited key at {
        if at > 0 { ", " }
        <span>
          {credit.name} if not credit.mark.is_empty() { <sup>{credit.mark}</sup> }
        </span>
      }
    </p>
    for note in billing.footnotes(@credited) {
      <p class="footnote muted">"{note.mark} {note.text}"</p>
    }
  </div>
}
