// The authors in order, as they'd appear under the paper's title.
import icons { Icon }
import ../../src/shown_round { ShownRound }
import ./billing { MarkedName }
import ./copying { copy_out }
import ./manuscript

pub view Byline(marked: [MarkedName]) {
  <div>
    <p class="byline"><Names marked={marked}/></p>
    for note in billing.footnotes(marked) {
      <p class="footnote muted">"{note.mark} {note.text}"</p>
    }
  </div>
}

// Each name is in a box with its mark and its comma, so they go to a new line together. The boxes
// also keep two names that are written from right to left from changing places.
pub view Names(marked: [MarkedName]) {
  for at, author in marked key at {
    if at > 0 { " " }
    <span class="marked-name">
      <bdi>{author.name}</bdi>
      if not author.mark.is_empty() { <sup>{author.mark}</sup> }
      if at < marked.size - 1 { <span class="comma">","</span> }
    </span>
  }
}

pub view CopyButtons(marked: [MarkedName]) {
  <div class="row copy">
    <button class="primary" on.click={await copy_out(manuscript.as_text(marked), what: "names")}>
      <Icon name={icons.clipboard}/>"Copy as text"
    </button>
    <button on.click={await copy_out(manuscript.as_latex(marked), what: "names")}>
      "Copy as LaTeX"
    </button>
  </div>
}
