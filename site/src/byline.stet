// The authors in order, as they'd appear under the paper's title.
import ../../src/shown_round { Place }

pub view Byline(places: [Place]) {
  <p class="byline">
    for at, place in places key place.author.id {
      if at > 0 { ", " }
      <span>{place.author.name}</span>
    }
  </p>
}
