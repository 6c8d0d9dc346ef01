// The form in which an author suggests another order.
import router
import extra/sortable { Move, Sortable }
import widgets/toasts
import ../../src/round { Order, Reason }
import ../../src/shown_round { ShownProposal, ShownRound }
import ./byline { Byline }
import ./layout { BackLink, Narrow }
import ./offers { author_in }
import ./reordering { rearranged }
import ../../src/papers
import ../../src/suggestions

view SuggestScreen(id: Text, number: Int) at "/papers/{id}/rounds/{number}/suggest" in Narrow {
  live paper = await Server.papers.get(id)

  <title>"Suggest another order"</title>
  <BackLink href="/papers/{id}" label={@paper.plan.title}/>
  <h1>"Suggest another order"</h1>
  if @paper.allowed.has(:answer)
      and @paper.round is some(round)
      and round.number == number
      and round.proposal is some(proposal) {
    if offers.has_my_suggestion(proposal) {
      <p>"Your suggestion is on offer. To make another, withdraw that one first."</p>
    } else {
      <SuggestionForm id={id} round={round} proposal={proposal}/>
    }
  } else {
    <p>
      "A round only takes suggestions from when its totals are out until it's final or has ended."
    </p>
  }
}

view SuggestionForm(id: Str, round: ShownRound, proposal: ShownProposal) {
  var order = offers.proposed_order(proposal)

  fn send(reason: Reason) {
    await Server.suggestions.suggest(id, round.number, @order, reason)
    toasts.show("Your suggestion is on offer.", kind: :success)
    router.push("/papers/{id}")
  }

  // allow(unchecked-edit): a suggestion is always new, and replaces nothing.
  <form class="card" key={round.number} on.submit={await send(form)}>
    <OrderFields round={round} order={edit @order}/>
    <div class="preview stack">
      <h2 class="eyebrow">"Preview"</h2>
      <Byline marked={offers.marked_names_in(round, @order)}/>
    </div>
    <div>
      <label>
        "Your reason, for every author to read"
        <textarea name="reason" rows="3"></textarea>
      </label>
    </div>
    <p class="muted">
      "Suggesting this order accepts it for you, and any other that you've accepted still counts. You can't edit it, but you can withdraw it until an order is final."
    </p>
    <footer>
      <button type="button" on.click={router.push("/papers/{id}")}>"Cancel"</button>
      <button class="primary">"Suggest and accept"</button>
    </footer>
  </form>
}

view OrderFields(round: ShownRound, edit order: Order) {
  // A senior author is always last, so they're left out of the list.
  live movable = @order.authors[..round.seats.size - if round.senior is none { 0 } else { 1 }]

  fn move(moved: Move<Text>) {
    var authors: List<Text> = @movable
    moved.apply(edit authors, author => author)
    @order = rearranged(@order, authors + @order.authors[authors.size..])
  }

  fn set_billing(place: Int, is_equal: Bool) {
    if is_equal {
      @order.equal_billing.add(place)
    } else {
      _ = @order.equal_billing.swap_remove(place)
    }
  }

  <p class="muted">
    "Drag an author by their handle, or tap it and then their new place. By keyboard, press Space on it, use the arrow keys, and press Space again."
  </p>
  <Sortable
    items={@movable}
    id={author => author}
    name={author => author_in(round, author).label}
    label="Authors, in your order"
    by_handle_only={true}
    on.move={move(value)}
  >
    view row(author) {
      place = @movable.find(author) else return
      label = author_in(round, author).label
      <div class="placed">
        <span class="name"><span class="muted number">"{place + 1}"</span><bdi>{label}</bdi></span>
        if @movable.get(place + 1) is some(next) {
          <label>
            <input
              type="checkbox"
              aria-label="Equal with next: {label} and {author_in(round, next).label}"
              checked={@order.equal_billing.has(place)}
              on.change={set_billing(place, checked)}
            />
            "Equal with next"
          </label>
        }
      </div>
    }
  </Sortable>
  if round.senior is some(name) {
    <p class="muted">"As senior author, {name} stays last, and is billed equally with nobody."</p>
  }
}
