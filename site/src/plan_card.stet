// A plan's parts and their weights. The children are buttons.
import ../../share/plan { Plan }
import ./figures { margin_label, weight_share }

pub view PlanCard(plan: Plan, children: view()) {
  <section class="card stack">
    <header><h2>"Weights"</h2>children()</header>
    <div class="bar" aria-hidden="true">
      for at, part in plan.parts {
        <span class="part-{at}" style.flex-grow={part.weight}></span>
      }
    </div>
    <ul class="weights">
      for at, part in plan.parts {
        <li>
          <span class="swatch part-{at}"></span>
          <span class="name">{part.name}</span>
          <span class="number">{weight_share(plan, part)}</span>
        </li>
      }
    </ul>
    <small class="muted">"Near ties: {margin_label(plan.margin)}"</small>
  </section>
}
