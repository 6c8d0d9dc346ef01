// The authors in order, as they'd appear under the paper's title.
import icons { Icon }
import widgets/toasts
import ../../src/shown_round { ShownRound }
import ./billing { Credit }
import ./manuscript

pub view Byline(credited: [Credit]) {
  <div>
    <p class="byline"><Names credited={credited}/></p>
    for note in billing.footnotes(credited) {
      <p class="footnote muted">"{note.mark} {note.text}"</p>
    }
  </div>
}

// Each name is in a box with its mark and its comma, so they go to a new line together. The boxes
// also keep two names that are written from right to left from changing places.
pub view Names(credited: [Credit]) {
  for at, credit in credited key at {
    if at > 0 { " " }
    <span class="credit">
      <bdi>{credit.name}</bdi>
      if not credit.mark.is_empty() { <sup>{credit.mark}</sup> }
      if at < credited.size - 1 { <span class="comma">","</span> }
    </span>
  }
}

pub view CopyButtons(credited: [Credit]) {
  <div class="row copy">
    <button class="primary" on.click={await copy_out(manuscript.as_text(credited))}>
      <Icon name={icons.clipboard}/>"Copy as text"
    </button>
    <button on.click={await copy_out(manuscript.as_latex(credited))}>"Copy as LaTeX"</button>
  </div>
}

pub fn copy_out(text: Str, what: Str = "names") {
  if await Clipboard.write(text) {
    toasts.show("Copied.", kind: :success)
  } else {
    toasts.show("Your browser didn't allow copying. Select the {what} instead.", kind: :error)
  }
}

pub view SeniorNote(round: ShownRound) {
  if round.senior is some(name) {
    <small class="muted">"As senior author, {name} is listed last whatever the totals."</small>
  }
}
