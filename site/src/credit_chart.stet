// Each author's share of the credit, as a bar that's divided by the parts that it came from.
import ../../share/plan { Plan }
import ../../src/shown_round { Place }
import ./figures { percent }

pub view CreditChart(plan: Plan, places: [Place]) {
  live largest = places.map(place => place.share).max() else 1

  <ol class="chart">
    for at, place in places key place.author.id {
      <li class.tied={place.tie_with_next is not none}>
        <span class="place muted">"{at + 1}"</span>
        <span class="name">{place.author.label}</span>
        <span class="track" aria-hidden="true">
          <span
            class="bar"
            class.whole={place.part_shares.is_empty()}
            style.width="{100 * place.share / @largest}%"
          >
            for part, share in place.part_shares if share > 0 key part {
              <span class="part-{part}" style.flex-grow={share * plan.parts[part].weight}></span>
            }
          </span>
        </span>
        <span class="share number">{percent(place.share)}</span>
        if place.tie_with_next is some(tie) {
          <span class="tie">
            if tie is :exact { "Exact tie" } else { "Near tie" }
          </span>
        }
      </li>
    }
  </ol>
}
