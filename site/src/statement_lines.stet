// The wording of a contribution statement, which the screen and the copied text share.
import ../../src/statement { Contributions }
import ../../share/spacing

pub data Line { heading: Text, entries: List<Entry> }

// `after` is all that follows the name, up to the next one.
pub data Entry { name: Text, after: Text }

pub fn of(contributions: Contributions) -> List<Line> {
  var lines = contributions.parts.map(it => {
    named = it.named.map(one => Entry { name: one.author.name, after: figure(one.share) })
    line(it.part, named)
  })

  others = contributions.others.map(author => Entry { name: author.name, after: "" })
  if not others.is_empty() { lines.push(line("Also contributed", others)) }
  lines
}

pub fn Line.text(self) -> Text {
  names = @entries.map(entry => "{entry.name}{entry.after}").join("")
  "{@heading}: {names}"
}

fn line(heading: Str, take entries: List<Entry>) -> Line {
  last = entries.size - 1
  for at, edit entry in entries {
    entry.name = spacing.tidied(entry.name)
    entry.after.add(if at == last { "." } else { ", " })
  }

  Line { heading: spacing.tidied(heading), entries }
}

// Unlike figures.percent, this doesn't follow the browser's language, so everyone copies the same.
fn figure(thousandths: Int) -> Text { " ({thousandths / 10}.{thousandths % 10}%)" }
