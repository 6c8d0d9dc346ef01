// Shows how far a paper has come.
import icons { Icon }
import ../../src/paper { Stage }

const labels: List<Text> = ["Set up", "Sheets", "Review", "Final"]

pub view Steps(stage: Stage) {
  <ol class="steps" aria-label="Progress">
    for at, label in labels key at {
      <li class.done={at < Int(stage)} aria-current={if at == Int(stage) { "step" }}>
        <span class="dot" aria-hidden="true">
          if at < Int(stage) { <Icon name={icons.check}/> } else { "{at + 1}" }
        </span>
        <span class="label">{label}</span>
      </li>
    }
  </ol>
}
