// The fields of a sheet for one part of the work.
import avatar { Avatar }
import editing { Draft }
import ../../share/plan { Plan }
import ../../share/sheet { Points, points_per_part }
import ../../src/shown_round { ShownRound }
import ./dividing
import ./figures { weight_share }

pub view PartDivision(round: ShownRound, at: Int, own_seat: Int, edit row: Draft<List<Points>>) {
  live part = round.plan.parts[at]

  fn divide(rough: [Points]) {
    for seat, share in dividing.scaled(rough, own_seat) { @row[seat].set(share) }
  }

  <section class="card stack" aria-label={@part.name}>
    <header><PartHeading plan={round.plan} at={at}/><Balance row={@row} role="status"/></header>
    for seat, place in round.seats if seat != own_seat key seat {
      name = place.author.label
      <div class="division">
        <span class="who"><Avatar name={place.author.name}/><span>{name}</span></span>
        // The field beside it does the same job for a keyboard.
        <input
          type="range"
          min="0"
          max="100"
          tabindex="-1"
          aria-label="Slider for {name}, {@part.name}"
          value={@row[seat].value() else 0}
          on.input={if Points.of(value) is some(points) { @row[seat].set(points) }}
        />
        <input
          inputmode="numeric"
          aria-label="Points for {name}, {@part.name}"
          value={edit @row[seat]}
        />
      </div>
    }
    <div class="row">
      <button
        type="button"
        class="small"
        aria-label="Split evenly: {@part.name}"
        on.click={divide(@row.map(_ => Points(0)))}
      >
        "Split evenly"
      </button>
      <button
        type="button"
        class="small"
        aria-label="Scale to 100: {@part.name}"
        disabled={given(@row) is 0 | 100}
        on.click={divide(@row.map(points => points.value() else 0))}
      >
        "Scale to 100"
      </button>
    </div>
  </section>
}

pub fn given(row: Draft<List<Points>>) -> Int { row.sum(points => points.value() else 0) }

pub view PartHeading(plan: Plan, at: Int) {
  <hgroup>
    <h2><span class="swatch part-{at}"></span>" {plan.parts[at].name}"</h2>
    <p>"{weight_share(plan, plan.parts[at])} of the credit"</p>
  </hgroup>
}

// Says how far a part's points are from a hundred.
pub view Balance(row: Draft<List<Points>>, ...span) {
  live left = points_per_part - given(row)

  <span class="badge balance" class.success={@left == 0} class.danger={@left < 0} ...>
    if @left == 0 {
      "All 100 given"
    } else if @left > 0 {
      "{@left} left"
    } else {
      "{-@left} too many"
    }
  </span>
}
