// Names are saved as they were typed, and spaced in one of two ways as they're used. The two differ
// only on a lone special space, such as a no-break one, which `tidied` keeps and `collapsed`
// doesn't.
import unicode

// For a byline or a statement, on the screen and in a copy. It leaves no space at either end, and
// makes each run of spaces, tabs or line breaks one space, so a name can't add a line. A lone
// no-break or ideographic space is part of how the name is printed.
pub fn tidied(name: Str) -> Text {
  var text = "", space: Char? = none
  for c in unicode.trim(name).chars {
    if c.is_space() {
      is_plain = c is '\t'..='\r' | '\u{85}' | '\u{2028}' | '\u{2029}'
      space = if is_plain or space is not none { ' ' } else { c }
    } else {
      if space.take() is some(gap) { text.push_char(gap) }
      text.push_char(c)
    }
  }

  text
}

expect tidied(" Bo\nWriting:\rBo\u{2028}Diaz\n") == "Bo Writing: Bo Diaz"
expect tidied("山田\u{3000}太郎") == "山田\u{3000}太郎"

// For comparing and sorting names, and for a mail's heading. Every gap becomes one plain space.
pub fn collapsed(text: Str) -> Text { unicode.words(text).join(" ") }

expect collapsed(" Bo\n Diaz\t") == "Bo Diaz"
expect collapsed("山田\u{3000}太郎") == "山田 太郎"
