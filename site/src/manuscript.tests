import messages { English, Intl }

with Intl = English {}

table Blank           | text: Str  | is_special: Bool {
  space               | " "        | false
  tab                 | "\t"       | false
  line_feed           | "\n"       | false
  carriage_return     | "\r"       | false
  vertical_tab        | "\u{b}"    | false
  form_feed           | "\u{c}"    | false
  next_line           | "\u{85}"   | false
  line_separator      | "\u{2028}" | false
  paragraph_separator | "\u{2029}" | false
  no_break_space      | "\u{a0}"   | true
  ideographic_space   | "\u{3000}" | true
}

fn run_of(blanks: [Blank]) -> Text { blanks.map(blank => Text(blank.text)).join("") }

// Both forms of a byline in which Bo has this name.
fn copies(name: Str) -> List<Text> {
  marked = billing.marked_names([Text(name), "Ann Abel", "Cy Ng"], [0])
  [as_text(marked), as_latex(marked)]
}

test "however a name is spaced, it's copied with one space between its words and none around them" (
  before: List<Blank>,
  first: Blank,
  more: List<Blank>,
  after: List<Blank>,
) {
  name = "{run_of(before)}Bo{first.text}{run_of(more)}Diaz{run_of(after)}"

  // A space of a special kind is part of how a name is written, if it's alone.
  bo = if first.is_special and more.is_empty() { "Bo{first.text}Diaz" } else { "Bo Diaz" }
  note = "{bo} and Ann Abel contributed equally."
  expect copies(name) == [
    "{bo}*, Ann Abel*, Cy Ng\n* {note}",
    "\\author\{{bo}\\thanks\{{note}} \\and Ann Abel\\footnotemark[1] \\and Cy Ng}",
  ]
}

test "no name can add a line to a copied byline" (start: Text, blank: Blank, rest: Text) {
  expect copies("{start}{blank.text}{rest}").map(text => text.split('\n').list().size) == [2, 1]
}
