// A final order, written out to paste into a manuscript.
import ./billing { MarkedName, footnotes }

pub fn as_text(marked: [MarkedName]) -> Text {
  var text = marked.map(it => "{it.name}{it.mark}").join(", ")
  for note in footnotes(marked) { text.add("\n{note.mark} {note.text}") }
  text
}

// The first author in a group has its footnote, and the rest refer to that by its number.
pub fn as_latex(marked: [MarkedName]) -> Text {
  notes = footnotes(marked)
  var entries = List<Text>()
  for at, author in marked {
    var entry = escaped(author.name)
    if notes.find_where(note => note.mark == author.mark) is some(number) {
      is_first = at == 0 or marked[at - 1].mark != author.mark
      entry.add(
        if is_first {
          "\\thanks\{{escaped(notes[number].text)}}"
        } else {
          "\\footnotemark[{number + 1}]"
        }
      )
    }

    entries.push(entry)
  }

  "\\author\{{entries.join(" \\and ")}}"
}

// Authors choose their own names, so a name mustn't be able to run a command.
fn escaped(text: Str) -> Text {
  var safe = ""
  for c in text.chars {
    match c {
      '&' | '%' | '$' | '#' | '_' | '{' | '}' => safe.add("\\{c}")
      '\\' => safe.add(`\textbackslash{}`)
      '~' => safe.add(`\textasciitilde{}`)
      '^' => safe.add(`\textasciicircum{}`)
      else => safe.push_char(c)
    }
  }

  safe
}

expect escaped(`R&D_\input{x}^~`)
  == `R\&D\_\textbackslash{}input\{x\}\textasciicircum{}\textasciitilde{}`
