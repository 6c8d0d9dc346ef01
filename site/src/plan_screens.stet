// The forms in which a lead sets out a paper's parts and weights.
import editing { Draft }
import icons { Icon }
import locale
import router
import ../../share/plan { Part, Plan, max_parts }
import ../../src/papers
import ./figures { margin_label }
import ./layout { BackLink, Narrow }

const usual_parts: List<Part> = [
  Part { id: 1, name: "Ideas and design", weight: 20 },
  Part { id: 2, name: "Experiments", weight: 30 },
  Part { id: 3, name: "Analysis", weight: 25 },
  Part { id: 4, name: "Writing", weight: 25 },
]

const margins = [0, 5, 10, 20, 30, 50]

view NewPaperScreen() at "/new" in Narrow {
  var draft = Draft<Plan>.blank().preset((edit plan) => {
    plan.parts.set(usual_parts)
    plan.margin.set(20)
  })

  <title>"Start a paper"</title>
  <BackLink href="/" label="Your papers"/>
  <hgroup>
    <h1>"Start a paper"</h1>
    <p>"You'll be its lead. Next you'll invite your coauthors."</p>
  </hgroup>
  <form
    class="card"
    edits={edit @draft}
    key={1}
    on.submit={
      id = await Server.papers.start(form)
      router.push("/papers/{id}")
    }
  >
    <PlanFields plan={edit @draft}/>
    <footer><button class="primary">"Start the paper"</button></footer>
  </form>
}

view EditPlanScreen(id: Text) at "/papers/{id}/plan" in Narrow {
  live saved = await Server.papers.plan_to_edit(id)
  var draft = Draft.of(@saved)

  <title>"Edit the plan"</title>
  <hgroup>
    <h1>"Edit the plan"</h1>
    <p>"Every author sees these weights before filling in their sheet."</p>
  </hgroup>
  <form
    class="card"
    edits={edit @draft}
    key={id}
    on.submit={
      await Server.papers.change_plan(id, form)
      router.push("/papers/{id}")
    }
  >
    <PlanFields plan={edit @draft}/>
    <footer>
      <button type="button" on.click={router.push("/papers/{id}")}>"Cancel"</button>
      <button class="primary">"Save"</button>
    </footer>
  </form>
}

view PlanFields(edit plan: Draft<Plan>) {
  <div>
    <label>"Title" <textarea class="title" rows="1" value={edit @plan.title}></textarea></label>
  </div>
  <PartFields plan={edit @plan}/>
  <label>
    "Near ties"
    <select aria-label="Near ties" value={edit @plan.margin}>
      for margin in margins { <option value={margin}>{margin_label(margin)}</option> }
    </select>
    <small>"Authors whose shares of the credit are this close are offered equal billing."</small>
  </label>
}

view PartFields(edit plan: Draft<Plan>) {
  live total = @plan.parts.sum(part => part.weight.value() else 0)

  // A weight that's still blank takes no share, but one that isn't valid leaves them all unknown.
  live has_shares =
    @plan.parts.all(part => part.weight.value() is not none or part.weight.text().is_blank())

  <div class="parts" role="group" aria-label="Parts of the work">
    <div class="part headings" aria-hidden="true">
      <span>"Part of the work"</span><span>"Weight"</span><span>"Share"</span>
    </div>
    for i, part in @plan.parts {
      <div class="part">
        <div><input aria-label="Name of part {i + 1}" value={edit @plan.parts[i].name}/></div>
        <div>
          <input
            aria-label="Weight of part {i + 1}"
            inputmode="numeric"
            value={edit @plan.parts[i].weight}
          />
        </div>
        <output>
          if @has_shares and part.weight.value() is some(weight) {
            {locale.percent(F64(weight) / F64(@total), max_decimals: 1)}
          }
        </output>
        <button
          type="button"
          class="icon ghost"
          aria-label="Remove part {i + 1}"
          disabled={@plan.parts.size == 1}
          on.click={_ = @plan.parts.remove(i)}
        >
          <Icon name={icons.x}/>
        </button>
      </div>
    }
    <button
      type="button"
      class="small"
      disabled={@plan.parts.size >= max_parts}
      on.click={@plan.parts.add().id.set(Random.below(1 << 50))}
    >
      <Icon name={icons.plus}/>"Add a part"
    </button>
  </div>
}
