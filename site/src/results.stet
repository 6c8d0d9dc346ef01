// What a round's sheets add up to.
import fields
import icons { Icon }
import extra/data_table
import ../../share/plan { Plan }
import ../../src/shown_round { Place, ShownRound }
import ./credit_chart { CreditChart }
import ./figures { percent }
import ./senior_note { SeniorNote }

pub view CreditCard(round: ShownRound, places: [Place]) {
  <section class="card stack">
    <h2>"Share of the credit"</h2>
    <CreditChart plan={round.plan} places={places}/>
    <SeniorNote round={round}/>
  </section>
}

pub view PartsCard(plan: Plan, places: [Place]) {
  <section class="card stack">
    <h2>"Part by part"</h2>
    if places.any(place => place.part_shares.is_empty()) {
      <p class="muted">
        "With three authors, the credit for each part would give away your sheets, so it isn't shown."
      </p>
    } else {
      <PartsTable plan={plan} places={places}/>
      <small class="muted">
        "Each figure is an author's share of all the points for that part."
      </small>
    }
  </section>
}

pub view OwnSheetLink(id: Str, round: ShownRound) {
  if round.seats.any(seat => seat.author.is_you and seat.has_handed_in) {
    <a class="button ghost" href="/papers/{id}/rounds/{round.number}/sheet">
      <Icon name={icons.lock}/>"See my sheet"
    </a>
  }
}

data Row { id: Text, name: Text, part_shares: List<Int> }

Row is fields.Fields

// All of a paper's authors fit on one page.
const everyone = data_table.Query { page_size: 50 }

// A part's column is named by its position in the plan.
view PartsTable(plan: Plan, places: [Place]) {
  live rows =
    places.map(it => Row { id: it.author.id, name: it.author.label, part_shares: it.part_shares })
  live columns = [data_table.column("name", "Author", sortable: false)]
    + List.filled_by(plan.parts.size, at => {
      data_table.column("{at}", plan.parts[at].name, numeric: true, has_data: false)
    })

  live table = data_table.table(@rows, row => row.id, @columns, everyone)

  <data_table.Table table={@table} label="Credit by part" cards={false} class="pin-first">
    view cell(row, field) {
      if field.to_int() is some(at) {
        share = row.part_shares[at]
        <span class.most={@rows.all(other => other.part_shares[at] <= share)}>
          {percent(share)}
        </span>
      } else {
        <span class="who">{row.name}</span>
      }
    }
  </data_table.Table>
}
