// The fields of a sheet for one part of the work.
import avatar { Avatar }
import editing { Draft }
import ../../share/plan { Plan }
import ../../share/sheet { Points, points_per_part }
import ../../src/shown_round { ShownRound }
import ./dividing
import ./figures { weight_share }

pub view PartDivision(round: ShownRound, at: Int, own_seat: Int, edit row: Draft<List<Points>>) {
  live part = round.plan.parts[at]

  fn divide(rough: [Points]) {
    for position, share in dividing.scaled(rough, own_seat) { @row[position].set(share) }
  }

  <section class="card stack" aria-label={@part.name}>
    <header><PartHeading plan={round.plan} at={at}/><Balance row={@row} role="status"/></header>
    for position, seat in round.seats if position != own_seat key position {
      name = seat.author.label
      <div class="division">
        <span class="who"><Avatar name={seat.author.name}/><span>{name}</span></span>
        // The field beside it does the same job for a keyboard.
        <input
          type="range"
          min="0"
          max="100"
          tabindex="-1"
          aria-label="Slider for {name}, {@part.name}"
          value={@row[position].value() else 0}
          on.input={if Points.of(value) is some(points) { @row[position].set(points) }}
        />
        <input
          inputmode="numeric"
          aria-label="Points for {name}, {@part.name}"
          value={edit @row[position]}
        />
      </div>
    }
    <div class="row">
      <button
        type="button"
        class="small"
        aria-label="Split evenly: {@part.name}"
        on.click={divide(@row.map(_ => Points(0)))}
      >
        "Split evenly"
      </button>
      <button
        type="button"
        class="small"
        aria-label="Scale to 100: {@part.name}"
        disabled={given(@row) is none | some(0 | 100)}
        on.click={if entered(@row) is some(rough) { divide(rough) }}
      >
        "Scale to 100"
      </button>
    </div>
  </section>
}

// A blank field gives no points. This is none if a field has anything else that isn't valid.
fn entered(row: Draft<List<Points>>) -> List<Points>? {
  if row.any(field => field.value() is none and not field.text().is_blank()) { return none }
  row.map(field => field.value() else 0)
}

pub fn given(row: Draft<List<Points>>) -> Int? { entered(row)?.sum() }

pub view PartHeading(plan: Plan, at: Int) {
  <hgroup>
    <h2><span class="swatch part-{at}"></span>" {plan.parts[at].name}"</h2>
    <p>"{weight_share(plan, plan.parts[at])} of the credit"</p>
  </hgroup>
}

// Says how far a part's points are from a hundred.
pub view Balance(row: Draft<List<Points>>, ...span) {
  live left = given(row).map(points => points_per_part - points)
  live is_wrong = @left.map(points => points < 0) else true

  <span class="badge balance" class.success={@left == 0} class.danger={@is_wrong} ...>
    match @left {
      none => "Whole numbers, 0–100"
      some(0) => "All 100 given"
      some(points) if points > 0 => "{points} left"
      some(points) => "{-points} too many"
    }
  </span>
}
