// An author's own sheet: a form while its round is collecting, and a record afterward.
import drafts
import editing { Draft }
import icons { Icon }
import router
import widgets/toasts
import ../../share/sheet { points_per_part }
import ../../src/sheets { OwnSheet }
import ../../src/shown_round { Seat }
import ./layout { BackLink, Shell }
import ./part_division { Balance, given, PartDivision, PartHeading }

view SheetScreen(id: Text, number: Int) at "/papers/{id}/rounds/{number}/sheet" in Shell {
  live own = await Server.sheets.mine(id, number)

  <title>"Your sheet"</title>
  <main class="flow">
    <BackLink href="/papers/{id}" label={@own.round.plan.title}/>
    <hgroup>
      <h1>"Your sheet for round {number}"</h1>
      <p>
        if @own.is_open {
          "Divide 100 points for each part among your coauthors. If none of them worked on a part, split it evenly."
        } else if @own.is_handed_in {
          "This is what you handed in. It can't change now, and only you can see it."
        } else {
          "This round ended before you handed in a sheet."
        }
      </p>
    </hgroup>
    if @own.is_open {
      <SheetForm id={id} own={@own}/>
    } else if @own.is_handed_in {
      <SheetRecord own={@own}/>
    }
  </main>
}

view SheetForm(id: Str, own: OwnSheet) {
  live round = own.round
  var draft = Draft.of(own.sheet)
  live is_balanced = @draft.points.all(row => given(row) == points_per_part)

  <form
    class="with-aside"
    edits={edit @draft}
    key={own.round.number}
    on.submit={
      await Server.sheets.hand_in(id, @round.number, form)
      toasts.show("Your sheet is in.", kind: :success)
      router.push("/papers/{id}")
    }
  >
    <div>
      for at in 0..@round.plan.parts.size {
        <PartDivision round={@round} at={at} own_seat={own.seat} row={edit @draft.points[at]}/>
      }
    </div>
    <aside>
      <section class="card stack">
        <h2>"Hand it in"</h2>
        <ul class="checklist">
          for at, part in @round.plan.parts {
            <li><span>{part.name}</span><Balance row={@draft.points[at]}/></li>
          }
        </ul>
        <button class="primary" disabled={not @is_balanced}>
          if own.is_handed_in { "Save my changes" } else { "Hand in my sheet" }
        </button>
        <drafts.Autosave name="sheet"/>
        <PrivacyNote number={@round.number} seats={@round.seats}/>
      </section>
    </aside>
  </form>
}

view PrivacyNote(number: Int, seats: [Seat]) {
  live is_last = seats.all(seat => seat.has_handed_in or seat.author.is_you)

  <p class="privacy muted">
    <Icon name={icons.lock}/>
    <small>
      "Nobody else is shown your sheet, and it can't change your own total. "
      if @is_last {
        "It's the last one, so handing it in reveals the totals, and you can't edit it afterward."
      } else {
        "You can edit it until the last sheet is in."
      }
      " A very high or low figure in the results can show what everyone gave."
      if seats.size == 3 {
        " With only three authors, the others could work out from the totals how you divided your points overall, and from two rounds with different weights, each part too."
      }
      if number > 1 {
        " Comparing totals with an earlier round can show what you've changed, if few others change theirs."
      }
    </small>
  </p>
}

view SheetRecord(own: OwnSheet) {
  <div class="record">
    for at in 0..own.round.plan.parts.size {
      <section class="card stack">
        <PartHeading plan={own.round.plan} at={at}/>
        <ul class="checklist">
          for position, seat in own.round.seats if position != own.seat key position {
            <li>
              <span>{seat.author.label}</span>
              <span class="number">{own.sheet.points[at][position]}</span>
            </li>
          }
        </ul>
      </section>
    }
  </div>
}
