// The rounds that didn't settle the order.
import widgets/relative_time { RelativeTime }
import ../../src/shown_round { Ending }

pub view HistoryCard(id: Str, history: [Ending]) {
  <section class="card stack">
    <h2>"Earlier rounds"</h2>
    <ul class="history">
      for ending in history {
        <li>
          <a href="/papers/{id}/rounds/{ending.number}">"Round {ending.number}"</a>
          <EndingNote ending={ending}/>
        </li>
      }
    </ul>
  </section>
}

pub view EndingNote(ending: Ending) {
  <p>
    if ending.reason is none {
      "{ending.by} left the paper "
    } else if ending.had_totals {
      "{ending.by} asked for another round "
    } else {
      "{ending.by} called off the round "
    }
    <RelativeTime class="muted" at={ending.at} is_past={true}/>
  </p>
  if ending.reason is some(reason) { <blockquote>{reason}</blockquote> }
}
